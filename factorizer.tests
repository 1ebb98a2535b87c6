import crc
import random
import ./bench/markets { Market }
import ./bench/searches { Search }

fn offer(outbound: Str, inbound: Str, cents: Cents, fare: Str = "") -> Offer {
  Offer { outbound, inbound, cents, fare }
}

// The plain version: what a payload has to hold, worked out with no compression at all.
fn distinct_offers(offers: [Offer]) -> List<Offer> {
  Set.of(offers).keys().sorted_by(one => (one.outbound, one.cents, one.inbound, one.fare))
}

// The plain version: in this order, a flight's first offer in a fare is the one that's shown.
fn plain_first_screen(offers: [Offer]) -> List<Offer> {
  var shown = List<Offer>()
  for one in offers.sorted_by(each => (each.cents, each.outbound, each.fare, each.inbound)) {
    if not shown.any(other => other.outbound == one.outbound and other.fare == one.fare) {
      shown.push(one)
    }
  }

  shown
}

// The plain version: what a page had to do by hand before it could give a default.
fn patched(offers: [Offer], default_fare: Str) -> List<Offer> {
  offers.map(one => if one.fare == "" { Offer { ..one, fare: default_fare } } else { one })
}

// Expects the payload to give exactly these offers, both all at once and a flight at a time.
fn expect_lists(payload: [u8], offers: [Offer], default_fare: Str = "") {
  expected = distinct_offers(offers)
  expect decode(payload, default_fare: default_fare) == expected

  opened = Catalog(payload, default_fare)
  names = Set.of(expected.map(one => one.fare[..])).keys().sorted()
  expect opened.fare_names() == names

  screen = plain_first_screen(expected)
  expect opened.first_screen() == screen
  for name in names + [""] {
    expect opened.first_screen(fare: name) == screen.filter(one => one.fare == name)
  }

  for run in expected.chunks_by(one => one.outbound[..]) {
    returns = run.map(one => Return { flight: one.inbound, cents: one.cents, fare: one.fare })
    expect opened.returns_for(run[0].outbound) == returns
    for name in names + [""] {
      expect opened.returns_for(run[0].outbound, fare: name)
        == returns.filter(one => one.fare == name)
    }
  }
}

// Expects that too, and that the payload has no other outbound flight.
fn expect_holds(payload: [u8], offers: [Offer]) {
  expect_lists(payload, offers)
  opened = Catalog(payload)
  expect opened.outbound_flights() == Set.of(offers.map(one => one.outbound)).keys().sorted()
}

test "the format, worked by hand" {
  payload = encode([offer("B", "x", 300), offer("A", "y", 5), offer("A", "x", 7)])
  expect payload == [1, 2, 1, 'A', 1, 'B', 2, 1, 'x', 1, 'y', 0, 2, 0, 7, 1, 5, 1, 0, 0xac, 0x02]
  expect encode([]) == [1, 0, 0, 0]
}

// The plain version: the refusal that's due, found a character at a time.
fn first_garbled(offers: [Offer]) -> Garbled? {
  for position, one in offers {
    for (leg, description) in [
      (Leg.outbound, one.outbound[..]),
      (Leg.inbound, one.inbound[..]),
      (Leg.fare, one.fare[..]),
    ] {
      if description.char_list().any(char => Int(char) == 0xfffd) {
        return Garbled { position, leg }
      }
    }
  }

  none
}

fn refusal_of(offers: [Offer]) -> Garbled? {
  _ = encode(offers) catch refusal { return refusal }
  none
}

fn expect_held_or_refused(offers: [Offer]) {
  due = first_garbled(offers)
  if due is none { expect_holds(encode(offers), offers) } else { expect refusal_of(offers) == due }
}

test "any offers come back exactly, unless one is garbled" (offers: List<Offer>) {
  expect_held_or_refused(offers)
}

test "a repeated offer is one offer, but a second price is another" {
  offers = [offer("A", "x", 9), offer("A", "x", 7), offer("A", "x", 9)]
  expect decode(encode(offers)) == [offer("A", "x", 7), offer("A", "x", 9)]
}

test "odd descriptions and prices come back" {
  offers = [offer("", "", 0), offer("Zürich ✈", "", plan.max_cents), offer("a", "a", 1)]
  expect decode(encode(offers)) == offers
}

test "the offers' order doesn't change the payload" (offers: List<Offer>) {
  if first_garbled(offers) is none {
    expect encode(offers.reversed()) == encode(offers)
  } else {
    expect refusal_of(offers.reversed()) == first_garbled(offers.reversed())
  }
}

test "a payload that's cut short anywhere is refused" {
  payload = encode([offer("AB", "x", 300), offer("C", "yz", 70_000)])
  for size in 0..payload.size { expect decode(payload[..size]) fails _ }
}

test "a refusal says what's wrong, and where" {
  expect decode([3, 0, 0]) fails :unknown_version
  expect decode([1, 0, 0x80]) fails :bad_number(2)
  expect decode([1, 0, 0, 0, 0]) fails :trailing_bytes(4)
  expect decode([1, 0xff, 0xff, 0xff, 0x7f, 0]) fails :out_of_range(1)
  expect decode([1, 1, 1, 0xff, 0, 0]) fails :bad_description(2)
  expect decode([1, 2, 1, 'A', 1, 'A', 0, 0, 0]) fails :bad_description(4)
  expect decode([1, 2, 1, 'B', 1, 'A', 0, 0, 0]) fails :bad_description(4)

  // A return flight that isn't in the list, and a price of 2^53.
  expect decode([1, 1, 0, 1, 0, 0, 1, 1, 5]) fails :out_of_range(7)
  expect decode([
    1, 1, 0, 1, 0, 0, 1, 0, 128, 128, 128, 128, 128, 128, 128, 16,
  ]) fails :out_of_range(8)
}

test "one flight's returns are listed cheapest first, and an unknown flight has none" {
  opened = Catalog(encode([
    offer("B", "x", 9),
    offer("B", "z", 7),
    offer("B", "y", 9),
    offer("D", "x", 1),
  ]))
  expect opened.returns_for("B").map(one => (one.flight, one.cents))
    == [("z", 7), ("x", 9), ("y", 9)]
  expect opened.returns_for(each("", "A", "C", "E", "x")).is_empty()
}

test "an offer that another writer stored twice appears once" {
  expect_holds([1, 1, 1, 'A', 1, 1, 'x', 0, 2, 0, 7, 0, 7], [offer("A", "x", 7)])
}

test "decoding stops at the caller's limit" {
  payload = encode([offer("A", "x", 7), offer("A", "yz", 7)])
  expect decode(payload, max_bytes: 117).size == 2
  expect decode(payload, max_bytes: 116) fails TooLarge { max_bytes: 116 }
}

test "a lookup stops at the caller's limit, which counts only that flight's offers" {
  opened = Catalog(encode([offer("A", "x", 7), offer("A", "yz", 7), offer("B", "x", 7)]))
  expect opened.returns_for("A", max_bytes: 117).size == 2
  expect opened.returns_for("A", max_bytes: 116) fails TooLarge { max_bytes: 116 }
  expect opened.returns_for("C", max_bytes: 0).is_empty()
}

// The version, the outbound flights A, B and C, and the returns x and y. It takes 13 bytes.
const header: List<u8> = [1, 3, 1, 'A', 1, 'B', 1, 'C', 2, 1, 'x', 1, 'y']

// A payload with one group, and the leftover offer of B and y for 9 cents.
fn with_group(group: [u8]) -> List<u8> { concat([header, group, [0, 0, 1, 1, 9, 0]]) }

test "a group, worked by hand" {
  // A costs 100 and C costs 120. The return x adds 5, and y adds nothing.
  payload = with_group([2, 100, 0, 0, 1, 20, 2, 0, 0, 5, 0, 0, 0])
  expect_holds(payload, [
    offer("A", "x", 105),
    offer("A", "y", 100),
    offer("B", "y", 9),
    offer("C", "x", 125),
    offer("C", "y", 120),
  ])

  expect writer.write(reader.read_plan(payload)) == payload
  for size in 0..payload.size { expect decode(payload[..size]) fails _ }
}

test "an offer that's both in a group and a leftover appears once" {
  expect decode(with_group([1, 4, 1, 0, 1, 5, 1, 0, 0])) == [offer("B", "y", 9)]
}

test "a group with an unknown flight, no returns or too high a price is refused" {
  expect decode(with_group([2, 0, 0, 0, 2, 0, 1, 0, 0, 0])) fails :out_of_range(17)
  expect decode(with_group([1, 0, 0, 0, 1, 0, 2, 0])) fails :out_of_range(19)
  expect decode(with_group([1, 0, 0, 0, 0, 0])) fails :out_of_range(17)

  highest: [u8; 8] = [255, 255, 255, 255, 255, 255, 255, 15]
  expect decode(with_group(concat([[1], highest, [0, 0, 1, 0, 0, 0, 0]])))[0].cents
    == plan.max_cents
  expect decode(with_group(concat([[1], highest, [0, 0, 1, 0, 0, 1]]))) fails :out_of_range(27)
}

// The group from above, whose prices are 105, 100, 125 and 120, with the given corrections.
fn with_corrections(corrections: [u8]) -> List<u8> {
  with_group(concat([[2, 100, 0, 0, 1, 20, 2, 0, 0, 5, 0, 0], corrections]))
}

test "corrections, worked by hand" {
  // The second pairing costs 3 more, and the fourth costs 1 less.
  payload = with_corrections([2, 1, 6, 1, 1])
  expect decode(payload).map(one => one.cents) == [103, 105, 9, 119, 125]
  expect writer.write(reader.read_plan(payload)) == payload
  for size in 0..payload.size { expect decode(payload[..size]) fails _ }
}

test "a correction that's outside its group, or makes a price negative, is refused" {
  expect decode(with_corrections([1, 4, 2])) fails :out_of_range(26)
  expect decode(with_corrections([2, 3, 2, 0, 2])) fails :out_of_range(28)
  expect decode(with_corrections([1, 1, 199, 1]))[0] == offer("A", "y", 0)
  expect decode(with_corrections([1, 1, 201, 1])) fails :out_of_range(27)
}

// Offers each pairing at the prices that a function gives it.
fn offer_table(rows: Size, columns: Size, prices: fn(Int, Int) -> List<Cents>) -> List<Offer> {
  var offers = List<Offer>()
  for row in 0..rows {
    for column in 0..columns {
      for cents in prices(row, column) {
        offers.push(offer("out {row.zero_pad(4)}", "back {column.zero_pad(4)}", cents))
      }
    }
  }

  offers
}

fn additive(row: Int, column: Int) -> Cents {
  20_000 + row * row * 37 % 9_001 + column * column * 53 % 7_001
}

// Encodes offers, checks the rules on the payload, and returns what's in it.
fn checked_plan(offers: [Offer]) -> plan.Plan {
  payload = encode(offers)
  expect_holds(payload, offers)

  // The reader would hide an offer that was stored twice, so count what's stored.
  stored = reader.read_plan(payload)
  grouped = shapes(stored).sum(((rows, columns)) => rows * columns)
  expect grouped + leftover_count(stored) == distinct_offers(offers).size

  for number, section in stored.sections {
    for at in 0..section.groups.size {
      expect payload.size < writer.write(dissolve(stored, number, at)).size
    }
  }

  stored
}

// Returns the same plan, but with one group's offers listed.
fn dissolve(take stored: plan.Plan, number: Size, at: Size) -> plan.Plan {
  edit section = stored.sections[number]
  group = section.groups.remove(at)
  for row, part in group.outbound { group.expand_row(row, edit section.leftovers[part.flight]) }
  stored
}

fn leftover_count(stored: plan.Plan) -> Int {
  stored.sections.sum(section => section.leftovers.sum(fares => fares.size))
}

fn shapes(stored: plan.Plan) -> List<(Size, Size)> {
  stored.sections
    .flat_map(section => section.groups)
    .map(group => (group.outbound.size, group.inbound.size))
}

test "a table whose prices add up is one group" {
  columns = each(5, 63, 64, 65, 129)
  stored = checked_plan(offer_table(9, columns, (row, column) => [additive(row, column)]))
  expect shapes(stored) == [(9, columns)] and leftover_count(stored) == 0
}

test "airlines that don't combine get a group each" {
  stored = checked_plan(offer_table(12, 15, (row, column) => {
    if row % 3 == column % 3 { [additive(row, column)] } else { [] }
  }))

  expect shapes(stored) == [(4, 5), (4, 5), (4, 5)] and leftover_count(stored) == 0
}

test "a pairing that wasn't offered stays out of the group" {
  stored = checked_plan(offer_table(10, 8, (row, column) => {
    if (row, column) == (4, 2) { [] } else { [additive(row, column)] }
  }))

  // The short row takes 28 bytes either way, so it's listed.
  expect shapes(stored) == [(9, 8)] and leftover_count(stored) == 7
}

test "basic and flexible fares get a group each" {
  stored = checked_plan(offer_table(6, 7, (row, column) => {
    [additive(row, column), 30_000 + additive(column, row)]
  }))

  expect shapes(stored) == [(6, 7), (6, 7)] and leftover_count(stored) == 0
}

test "offers that are cheaper to list form no group" {
  expect shapes(checked_plan(offer_table(2, 4, (_, _) => [9]))) == []
  expect shapes(checked_plan(offer_table(2, 5, (_, _) => [9]))) == [(2, 5)]
}

test "a table that's larger than a window is split" {
  tall = checked_plan(offer_table(260, 4, (row, column) => [additive(row, column)]))
  expect shapes(tall) == [(256, 4), (4, 4)]
  wide = checked_plan(offer_table(3, 1_030, (row, column) => [additive(row, column)]))
  expect shapes(wide) == [(3, 1_024), (3, 6)]
}

test "the rules hold in every kind of market" (seed: Int, size: Side) {
  for market in Market.all { _ = checked_plan(markets.offers(market, size, seed)) }
}

type Side = Int where 0 <= it <= 16

// How one pairing departs from a table whose prices add up.
type Quirk = missing | repeated | priced(Cents) | also_priced(Cents)

// The parts may be any size, so this reaches the lowest and highest prices.
test "the rules hold for any parts and quirks" (
  outbound: [Cents; 6],
  returns: [Cents; 7],
  quirks: List<(u8, Quirk)>,
) {
  by_cell = Map.of(quirks, ((cell, quirk)) => (Int(cell) % 42, quirk))
  _ = checked_plan(offer_table(6, 7, (row, column) => {
    sum = min(outbound[row] + returns[column], plan.max_cents)
    match by_cell.get(row * 7 + column) {
      none => [sum]
      some(:missing) => []
      some(:repeated) => [sum, sum]
      some(:priced(cents)) => [cents]
      some(:also_priced(cents)) => [sum, cents]
    }
  }))
}

test "a few odd prices are corrections, even in the first row and column" {
  odd: List<(Size, Size)> = [(0, 0), (0, 7), (5, 0), (11, 11)]
  stored = checked_plan(offer_table(12, 12, (row, column) => {
    [additive(row, column) - if odd.has((row, column)) { 500 + row + column } else { 0 }]
  }))

  expect shapes(stored) == [(12, 12)] and leftover_count(stored) == 0
  expect stored.sections[0].groups[0].corrections.map(fix => (fix.row, fix.column)) == odd
}

test "a surcharge on a whole corner makes a second group, and no corrections" {
  stored = checked_plan(offer_table(40, 40, (row, column) => {
    [additive(row, column) + if row >= 25 and column >= 30 { 9_000 } else { 0 }]
  }))

  expect stored.sections[0].groups.size == 2 and leftover_count(stored) == 0
  expect stored.sections[0].groups.all(group => group.corrections.is_empty())
}

test "a first row of unrelated prices doesn't spoil the others" {
  stored = checked_plan(offer_table(20, 20, (row, column) => {
    [additive(row, column) + if row == 0 { column * column * column } else { 0 }]
  }))

  expect shapes(stored).has((19, 20))
}

test "prices that stop at zero or at the highest price come back" {
  is_high = each(false, true)
  _ = checked_plan(offer_table(12, 12, (row, column) => {
    // Only the first pairing's sum is below zero.
    cents = max(100 * row + 100 * column - 50, 0)
    [if is_high { plan.max_cents - cents } else { cents }]
  }))
}

test "one flight and the first screen are listed from a payload that's too large to expand" {
  // 400 million offers, which would take over 20 GB.
  size = 20_000
  flights = List.filled_by(size, number => number.zero_pad(5))
  parts = List.filled_by(size, flight => plan.Fare { flight, cents: flight })
  corrections: List<plan.Correction> = [
    plan.Correction { row: 0, column: 0, cents: 50 },
    plan.Correction { row: 7, column: 9, cents: 1 },
  ]
  payload = writer.write(draft.merge([
    draft.Draft {
      outbound_flights: flights,
      return_flights: flights,
      groups: [plan.Group(parts, parts, corrections)],
      leftovers: List.filled(size, []),
    },
  ]))

  opened = Catalog(payload)
  listed = opened.returns_for("00007")
  expect listed.size == size
  expect listed[..2] == [Return { flight: "00009", cents: 1 }, Return { flight: "00000", cents: 7 }]
  expect decode(payload, max_bytes: 1_000) fails TooLarge { .. }

  screen = opened.first_screen(max_bytes: 66 * size)
  expect screen.size == size
  expect screen[..4] == [
    offer("00000", "00001", 1),
    offer("00001", "00000", 1),
    offer("00007", "00009", 1),
    offer("00002", "00000", 2),
  ]
}

test "a payload with any byte changed is refused, or still lists no offer twice" {
  payload = with_corrections([2, 1, 6, 1, 1])
  for at in 0..payload.size {
    for byte in 0..=255 {
      var changed = copy payload
      changed[at] = u8(byte)
      offers = decode(changed) catch Damaged(_) { continue }
      expect offers == distinct_offers(offers)
    }
  }
}

test "shuffling a market's offers doesn't change its payload" {
  offers = markets.offers(each(Market.mixed, :two_fares), 20)
  var shuffled = copy offers, rng = random.new(5)
  rng.shuffle(edit shuffled)
  expect encode(shuffled) == encode(offers)
}

// Listing the offers takes 4 bytes for each, and the rules would still hold if nothing were
// grouped.
test "thousands of offers take under half a byte each, apart from the descriptions" {
  market = each(Market.regular, :discounts, :sold_out, :classes, :rounding, :two_fares)
  offers = markets.offers(market, 80)
  descriptions = 160 * (1 + offers[0].outbound.size)
  expect encode(offers).size - descriptions < offers.size / 2
}

test "failures explain themselves" {
  expect "{Damaged.out_of_range(7)}" == "the number at byte 7 is out of range"
  expect "{TooLarge { max_bytes: 9 }}" == "the offers take more than max_bytes, which is 9"
  expect "{Garbled { position: 0, leg: :outbound }}"
    == "the outbound description of offer 0 has U+FFFD or half of a surrogate pair"
  expect "{Garbled { position: 12, leg: :inbound }}"
    == "the return description of offer 12 has U+FFFD or half of a surrogate pair"
  expect "{Garbled { position: 1, leg: :fare }}"
    == "the fare name of offer 1 has U+FFFD or half of a surrogate pair"
}

fn size_and_checksum(bytes: [u8]) -> (Size, u32) { (bytes.size, crc.crc32(0, bytes)) }

// The numbers come from the first version of the encoder, before it was tuned.
test "payloads are byte for byte what they always were" {
  expect size_and_checksum(encode(Search(9).offers())) == (37217, 0xce246d0d)

  searches = List.filled_by(12, number => encode(Search(number, 10, 30).offers()))
  expect size_and_checksum(searches.flatten()) == (148692, 0x851a5b49)

  every_market = Market.all.map(market => encode(markets.offers(market, 30)))
  expect size_and_checksum(every_market.flatten()) == (28575, 0x3ae5a5e0)
}

test "megabytes of long descriptions come back in order" {
  padding = "x".repeat(5_000)
  offers = markets.offers(:two_fares, 20)
    .map(one => { offer(padding + one.outbound, one.inbound, one.cents) })

  expect decode(encode(offers), max_bytes: 4_000_000) fails TooLarge { .. }
  expect_holds(encode(offers), offers)
}

// Returns what another writer might send: a group for each size, which pairs the first flights
// each way at no cost. So the groups overlap.
fn overlapping_groups(sizes: [Size]) -> List<u8> {
  flights = List.filled_by(sizes.max() else 0, number => number.zero_pad(2))
  groups = sizes.map(size => {
    parts = List.filled_by(size, flight => plan.Fare { flight, cents: 0 })
    plan.Group(parts, parts, [])
  })

  writer.write(draft.merge([
    draft.Draft {
      outbound_flights: flights,
      return_flights: flights,
      groups,
      leftovers: List.filled(flights.size, []),
    },
  ]))
}

test "a payload can't get around the limit by repeating a group" {
  // Its 400 offers would just fit, but it takes 40,000 to find that out.
  expect decode(overlapping_groups(List.filled(100, 20)), max_bytes: 24_000) fails TooLarge { .. }
}

test "the limit allows 56 bytes for each offer that's stored, repeat or not" (drawn: [Side; 4]) {
  sizes: List<Size> = drawn.map(side => side + 1)
  largest = sizes.max() else panic("there are four")
  needed = max(60 * largest * largest, 56 * sizes.sum(size => size * size))

  payload = overlapping_groups(sizes)
  expect decode(payload, max_bytes: needed).size == largest * largest
  expect decode(payload, max_bytes: needed - 1) fails TooLarge { .. }
}

test "repeats and order change nothing, even when they change the search" (seed: Int, side: Side) {
  var rng = random.new(seed)
  offers = markets.noisy_offers(edit rng, side + 1, rng.between(1, 16))

  // The fast path doesn't take 17 offers for one pairing.
  var repeated = offers + offers + List.filled(each(0, 16), offers[0])
  rng.shuffle(edit repeated)
  expect encode(repeated) == encode(offers)
  _ = checked_plan(repeated)
}

test "any payload that's cut short, or has more after it, is refused" (seed: Int, extra: u8) {
  var rng = random.new(seed)
  payload = encode(markets.noisy_offers(edit rng, 8, 8))
  for size in 0..payload.size { expect Catalog(payload[..size]) fails _ }

  expect Catalog(payload + [extra]) fails :trailing_bytes(_)
}

test "a repeated leftover counts against the limit too" {
  payload: List<u8> = [1, 1, 1, 'A', 1, 1, 'x', 0, 2, 0, 7, 0, 7]
  expect decode(payload, max_bytes: 112).size == 1
  expect decode(payload, max_bytes: 111) fails TooLarge { .. }
}

test "a real U+FFFD is refused, and the outbound is named if both have one" {
  expect encode([offer("Z\u{fffd}rich", "Z\u{fffd}rich", 100)]) fails Garbled {
    position: 0,
    leg: :outbound,
  }
}

test "a refusal counts the offers as they were passed, repeats and all" {
  plain = offer("C", "X", each(100, plan.max_cents))
  expect encode([
    plain,
    plain,
    offer("B", "\u{fffd}Y", 200),
    offer("A\u{fffd}", "X", 300),
  ]) fails Garbled { position: 2, leg: :inbound }
}

test "an emoji, U+FFFD's neighbors and its escape are accepted" {
  outbounds: List<Text> = ["\u{1f600}", "\u{fffe}", "\u{fffc}", `\ufffd`]
  offers = outbounds.map(outbound => offer(outbound, "X", 100))
  expect decode(encode(offers)) == offers.reversed()
}

test "a garbled return after 10,000 offers is refused, whichever search would take them" {
  var offers = List.filled_by(10_000, i => offer("out {i / 100}", "back {i % 100}", 10_000 + i))
  offers.push(offer("out 0", "back \u{fffd}", each(100, plan.max_cents)))
  expect encode(offers) fails Garbled { position: 10_000, leg: :inbound }
}

test "the first garbled description is named, wherever it is" (marks: List<(u8, Leg, Bool)>) {
  var offers = offer_table(5, 5, (row, column) => [additive(row, column)])
  offers[24].cents = each(100, plan.max_cents)
  for (cell, leg, is_lost) in marks {
    edit one = offers[cell % 25]
    edit description = if leg is :outbound {
      one.outbound
    } else if leg is :inbound {
      one.inbound
    } else {
      one.fare
    }

    description.insert(0, if is_lost { "\u{fffd}" } else { "\u{fffc}" })
  }

  expect_held_or_refused(offers)
}

test "an earlier payload with U+FFFD in it still reads" {
  expect_holds([1, 1, 3, 0xef, 0xbf, 0xbd, 1, 1, 'X', 0, 1, 0, 100], [offer("\u{fffd}", "X", 100)])
}

fn three_fares() -> List<u8> {
  encode([
    offer("B", "Y", 11_000, "Flex"),
    offer("A", "X", 15_500, "Flex"),
    offer("A", "X", 10_000, "Basic"),
    offer("A", "Y", 12_000, "Flex"),
    offer("A", "Y", 12_000, "Basic"),
    offer("B", "X", 11_000, "Flex"),
    offer("A", "X", 15_000, "Flex"),
    offer("A", "X", 10_000, "Basic"),
    Offer { outbound: "B", inbound: "Y", cents: 11_000 },
  ])
}

test "offers come back in their own fares, whose names count against the limit" {
  expect decode(three_fares(), max_bytes: 494) == [
    offer("A", "X", 10_000, "Basic"),
    offer("A", "Y", 12_000, "Basic"),
    offer("A", "Y", 12_000, "Flex"),
    offer("A", "X", 15_000, "Flex"),
    offer("A", "X", 15_500, "Flex"),
    offer("B", "X", 11_000, "Flex"),
    offer("B", "Y", 11_000, ""),
    offer("B", "Y", 11_000, "Flex"),
  ]
  expect decode(three_fares(), max_bytes: 493) fails TooLarge { max_bytes: 493 }
}

test "a garbled fare name is refused, after that offer's descriptions" {
  expect encode([
    offer("A", "X", 100, "Basic"),
    offer("A", "X", 200, "Fl\u{fffd}x"),
    offer("B\u{fffd}", "X", 300, "Basic"),
  ]) fails Garbled { position: 1, leg: :fare }
  expect refusal_of([offer("A", "X\u{fffd}", 100, "\u{fffd}")])
    == Garbled { position: 0, leg: :inbound }
}

// A payload with the flights of `header`, and these sections. The first begins at byte 14.
fn with_sections(sections: [List<u8>]) -> List<u8> {
  concat([[2], header[1..], [u8(sections.size)], sections.flatten()])
}

test "named fares, worked by hand" {
  // The fare b has A and C with both returns, as a group. The fare f has B with y, as a leftover.
  payload = with_sections([
    [1, 'b', 1, 1, 2, 2, 0, 2, 100, 0, 0, 0, 20, 2, 0, 0, 5, 0, 0, 0, 0, 0, 0],
    [1, 'f', 0, 1, 1, 0, 1, 1, 0, 1, 0, 9],
  ])
  expect_holds(payload, [
    offer("A", "x", 105, "b"),
    offer("A", "y", 100, "b"),
    offer("B", "y", 9, "f"),
    offer("C", "x", 125, "b"),
    offer("C", "y", 120, "b"),
  ])

  expect writer.write(reader.read_plan(payload)) == payload
  for size in 0..payload.size { expect decode(payload[..size]) fails _ }
  expect decode(payload + [0]) fails :trailing_bytes(_)
}

test "fares or their flights that are repeated, out of order or unknown are refused" {
  second: u8 = each('a', 'b')
  expect decode(with_sections([
    [1, 'b', 0, 0, 0, 0, 0],
    [1, second, 0, 0, 0, 0, 0],
  ])) fails :bad_description(21)
  expect decode(with_sections([[0, 4, 0, 0, 0, 0]])) fails :out_of_range(15)
  expect decode(with_sections([[0, 0, 1, 3, 0, 0, 0, 0]])) fails :out_of_range(17)
  expect decode(with_sections([[0, 1, 1, 0, 0, 0, 0, 0, 0]])) fails :out_of_range(17)
  expect decode(with_sections([[0, 0, 2, 1, 1, 0, 0, 0, 0, 0]])) fails :out_of_range(18)

  // The payload has a second return, but this fare doesn't.
  expect decode(with_sections([[0, 1, 0, 1, 0, 0, 1, 1, 9]])) fails :out_of_range(21)
}

const few_names: List<Text> = ["Flex", "", "Basic", "flex", "Économie"]

test "the rules hold for fares that share flights and prices" (drawn: List<[u8; 4]>) {
  offers = drawn.map(n => offer("{n[0] % 4}", "{n[1] % 4}", n[2] % 3, few_names[n[3] % 5]))
  _ = checked_plan(offers)
  expect encode(offers.reversed() + offers) == encode(offers)
}

test "the rules hold for named fares that form groups" (seed: Int) {
  var rng = random.new(seed), offers = List<Offer>()
  for name in few_names[..rng.between(1, 4)] {
    skipped = rng.below(8)
    for one in markets.noisy_offers(edit rng, rng.between(1, 8), rng.between(1, 8)) {
      if one.outbound == "out {skipped}" or one.inbound == "back {skipped}" { continue }
      offers.push(Offer { ..one, fare: name })
    }
  }

  payload = encode(offers)
  rng.shuffle(edit offers)
  expect writer.write(checked_plan(offers)) == payload
}

fn looked_up(returns: [Return]) -> Text {
  returns.map(one => "{one.flight}/{one.fare}/{one.cents}").join(" ")
}

test "a lookup can be limited to one fare, and then only that one counts" {
  opened = Catalog(three_fares())
  expect opened.fare_names() == ["", "Basic", "Flex"]
  expect looked_up(opened.returns_for("B")) == "X/Flex/11000 Y//11000 Y/Flex/11000"
  expect looked_up(opened.returns_for("B", fare: "")) == "Y//11000"
  expect opened.returns_for("B", 0, each("Basic", "flex", "C")).is_empty()
  expect looked_up(opened.returns_for("A", 186, "Flex")) == "Y/Flex/12000 X/Flex/15000 X/Flex/15500"
  expect opened.returns_for("A", 185, "Flex") fails TooLarge { max_bytes: 185 }
}

test "an old payload's offers have the empty name, and its flights may have no offers" {
  expect_lists([1, 2, 1, 'A', 1, 'B', 1, 1, 'X', 0, 0, 1, 0, 100], [offer("B", "X", 100)])
  expect_lists(encode([]), [])
  expect_lists([1, 1, 1, 'A', 1, 1, 'X', 0, 0], [])
}

test "a fare that another writer stored with no offers isn't listed" {
  payload = with_sections([[1, 'b', 3, 0, 2, 0, 0, 0, 0, 0], [1, 'f', 2, 0, 2, 0, 0, 0, 1, 1, 9]])
  expect_lists(payload, [offer("B", "y", 9, "f")])
  expect_lists(with_sections([]), [])
}

test "the first screen has each flight's lowest price in each fare, and only those count" {
  opened = Catalog(three_fares())
  screen = opened.first_screen(max_bytes: 245)
  expect screen == [
    offer("A", "X", 10_000, "Basic"),
    offer("B", "Y", 11_000, ""),
    offer("B", "X", 11_000, "Flex"),
    offer("A", "Y", 12_000, "Flex"),
  ]
  expect opened.first_screen(max_bytes: 244) fails TooLarge { max_bytes: 244 }
  expect opened.first_screen(124, "Flex") == screen[2..]
  expect opened.first_screen(123, "Flex") fails TooLarge { max_bytes: 123 }
  expect opened.first_screen(0, "flex").is_empty()
}

test "the first screen's limit doesn't count what another writer repeated" {
  expect Catalog(overlapping_groups(List.filled(100, 20))).first_screen(max_bytes: 20 * 60).size
    == 20
}

// Returns some of five flights, and at least one, with parts that often tie.
fn drawn_side(edit rng: random.Rng) -> List<plan.Fare> {
  certain = rng.below(5)
  parts = List.filled_by(5, flight => plan.Fare { flight, cents: rng.below(3) })
  parts.filter(part => part.flight == certain or rng.chance(0.5))
}

fn drawn_group(edit rng: random.Rng) -> plan.Group {
  outbound = drawn_side(edit rng)
  inbound = drawn_side(edit rng)
  corrected = rng.float()
  corrections = List.filled_by(outbound.size * inbound.size, cell => {
    plan.Correction { row: cell / inbound.size, column: cell % inbound.size, cents: rng.below(7) }
  })

  plan.Group(outbound, inbound, corrections.filter(_ => rng.chance(corrected)))
}

// These overlap, repeat offers, correct whole rows and leave flights with no offers.
test "every call agrees with decoding on what another writer might send" (seed: Int) {
  var rng = random.new(seed), drafts = List<draft.Draft>()
  for number in 0..rng.between(1, 3) {
    flights = List.filled_by(5, flight => "{flight + number}")
    groups = List.filled_by(rng.below(4), _ => drawn_group(edit rng))
    leftovers = List.filled_by(5, _ => {
      List.filled_by(rng.below(3), _ => plan.Fare { flight: rng.below(5), cents: rng.below(7) })
    })

    drafts.push(draft.Draft {
      name: "f".repeat(number),
      outbound_flights: flights,
      return_flights: flights,
      groups,
      leftovers,
    })
  }

  payload = writer.write(draft.merge(drafts))
  expect_lists(payload, decode(payload))
  for name in ["a", "f", "fa", "ff", "g"] {
    expect_lists(payload, patched(decode(payload), name), name)
  }
}

test "a named payload with any byte changed is refused, or every call still agrees" {
  payload = three_fares()
  for at in 0..payload.size {
    for byte in [0, 1, 2, 3, 0x41, 0x5a, 0x80, 0xff] {
      var changed = copy payload
      changed[at] = u8(byte)
      offers = decode(changed) catch Damaged(_) { continue }
      expect_lists(changed, offers)
      expect_lists(changed, patched(offers, "Flex"), "Flex")
    }
  }
}

// Unnamed, a dearer fare fills a sold-out one's gap, so the groups differ by a few percent either
// way.
test "a search with a few named fares takes about the room that it takes unnamed" {
  ordinary = Search(each(0..12), 20, 40)
  expect encode(ordinary.offers(is_named: true)).size <= encode(ordinary.offers()).size * 105 / 100
}

test "an old payload's offers take the default name, which counts against the limit" {
  payload: List<u8> = [1, 2, 1, 'A', 1, 'B', 1, 1, 'X', 0, 0, 1, 0, 100]
  opened = Catalog(payload, "Standard")
  expect opened.first_screen() == [offer("B", "X", 100, "Standard")]
  expect opened.fare_names() == ["Standard"]
  expect decode(payload, 66, "Standard") == [offer("B", "X", 100, "Standard")]
  expect decode(payload, 65, "Standard") fails TooLarge { max_bytes: 65 }
}

// These are in the order that they're decoded in with no default.
fn partly_named() -> List<Offer> {
  [
    offer("A", "Y", 90),
    offer("A", "X", 100),
    offer("A", "X", 100, "Basic"),
    offer("A", "X", 100, "Flex"),
    offer("B", "X", 90, "Flex"),
  ]
}

test "a default is ordered by its own bytes, and only where the payload was opened with it" {
  payload = encode(partly_named())
  opened = Catalog(payload, "Economy")
  for plain in [Catalog(payload), Catalog(payload, "")] {
    expect plain.fare_names() == ["", "Basic", "Flex"]
    expect plain.offers() == partly_named()
  }

  expect opened.fare_names() == ["Basic", "Economy", "Flex"]
  expect opened.offers() == [
    offer("A", "Y", 90, "Economy"),
    offer("A", "X", 100, "Basic"),
    offer("A", "X", 100, "Economy"),
    offer("A", "X", 100, "Flex"),
    offer("B", "X", 90, "Flex"),
  ]
  expect opened.first_screen() == [
    offer("A", "Y", 90, "Economy"),
    offer("B", "X", 90, "Flex"),
    offer("A", "X", 100, "Basic"),
    offer("A", "X", 100, "Flex"),
  ]
}

test "a call can be limited to the default, and the empty name then lists nothing" {
  opened = Catalog(encode(partly_named()), "Economy")
  expect looked_up(opened.returns_for("A", 130, "Economy")) == "Y/Economy/90 X/Economy/100"
  expect opened.returns_for("A", 129, "Economy") fails TooLarge { max_bytes: 129 }
  expect opened.returns_for("A", fare: "").is_empty()
  expect opened.first_screen(65, "Economy") == [offer("A", "Y", 90, "Economy")]
  expect opened.first_screen(64, "Economy") fails TooLarge { max_bytes: 64 }
  expect opened.first_screen(fare: "").is_empty()
}

test "a default changes nothing if no offer has the empty name" {
  flex = [offer("A", "X", 100, "Flex")]
  expect_lists(encode(flex), flex, "Standard")
  expect Catalog(encode(flex), "Standard").first_screen(fare: "Standard").is_empty()
  expect_lists(encode([]), [], "Standard")

  // Another writer stored the empty name with no offers.
  payload = with_sections([[0, 3, 0, 2, 0, 0, 0, 0, 0], [1, 'f', 2, 0, 2, 0, 0, 0, 1, 1, 9]])
  expect_lists(payload, [offer("B", "y", 9, "f")], each("a", "f", "g"))
}

test "a default that's already a fare's name joins that fare, and nothing is listed twice" {
  opened = Catalog(encode(partly_named()), "Flex")
  expect opened.fare_names() == ["Basic", "Flex"]
  expect looked_up(opened.returns_for("A", 124, "Flex")) == "Y/Flex/90 X/Flex/100"
  expect opened.first_screen(187)
    == [offer("A", "Y", 90, "Flex"), offer("B", "X", 90, "Flex"), offer("A", "X", 100, "Basic")]

  // These four take 249 bytes, but decoding has to allow 56 for each of the five that are stored.
  expect opened.offers(280) == [
    offer("A", "Y", 90, "Flex"),
    offer("A", "X", 100, "Basic"),
    offer("A", "X", 100, "Flex"),
    offer("B", "X", 90, "Flex"),
  ]
  expect opened.offers(279) fails TooLarge { max_bytes: 279 }
}

test "a default isn't checked for garbled text" {
  name = "Fl\u{fffd}x"
  expect_lists(encode([offer("A", "X", 100)]), [offer("A", "X", 100, name)], name)
}

test "any default gives what patching the offers would" (drawn: List<[u8; 4]>) {
  offers = drawn.map(n => offer("{n[0] % 4}", "{n[1] % 4}", n[2] % 3, few_names[n[3] % 5]))
  payload = encode(offers)
  for name in few_names + ["A", "Economy", "\u{1f600}"] {
    expect_lists(payload, patched(offers, name), name)
  }
}
