// Reads a payload as a plan, and checks all of it. FORMAT.md describes the bytes.
//
// A count is refused if there aren't that many bytes left, and only a little room is made for one
// before its items are read. So a false count can't fill memory.

must not panic

import leb128
import ./format {
  cell_after, correction_bytes, corrections_bytes, description_bytes, fare_bytes, fares_bytes,
  first_corrections_bytes, first_parts_bytes, flight_after, flights_bytes, group_bytes,
  is_countable, is_readable, is_readable_section, number_bytes, section_bytes, sections_bytes,
  selection_bytes, lowest_of, offers_bytes, part_bytes, plan_bytes, side_bytes, varint,
}
import ./plan {
  Cents, Correction, Fare, Group, Plan, Section, are_by_name, corrections_fit, flights_are_below,
  highest_part, is_ascending, is_side, max_cents, named_version, unnamed_version,
}
import ./selection { Selection, max_flight_count }

// Why a payload was refused. Each number is an offset in the payload.
pub type Damaged =
  | unknown_version
  | bad_number(Size)
  | out_of_range(Size)
  | bad_description(Size)
  | trailing_bytes(Size)

Damaged is Shown {
  fn text(self) -> Text {
    match self {
      :unknown_version => "the payload doesn't begin with a known format version"
      :bad_number(at) => "the number at byte {at} is cut short or too long"
      :out_of_range(at) => "the number at byte {at} is out of range"
      :bad_description(at) =>
        "the flight or fare at byte {at} is cut short, out of order or not UTF-8"
      :trailing_bytes(at) => "there's more data after the payload's end, at byte {at}"
    }
  }
}

// The most items that a list is given room for before they're read.
const max_reserved = 1024

pub fn read_plan(payload: [u8]) -> Plan fails Damaged {
  claim terminates
  claim if succeeds { result.is_valid() }

  // It undoes the writer.
  claim every plan: Plan {
    if is_readable(plan) and payload == plan_bytes(plan) { succeeds and result == plan }
  }

  is_named = payload.first() == named_version
  if not is_named and payload.first() != unnamed_version { fail :unknown_version }
  var input = Input { bytes: payload, at: 1 }
  outbound_flights = input.flights()
  return_flights = input.flights()
  sections: List<Section> = if is_named {
    input.sections(outbound_flights.size, return_flights.size)
  } else {
    [input.offers("", Selection(outbound_flights.size), Selection(return_flights.size))]
  }

  if input.at < payload.size { fail :trailing_bytes(input.at) }
  Plan { outbound_flights, return_flights, sections }
}

type Input { bytes: [u8], at: Size } where at <= bytes.size
  claim every method { @bytes == old @bytes and @at >= old @at }

spec fn Input.rest(self) -> [u8] { @bytes[@at..] }

// Whether some bytes come next. Each reader below claims that if a value's bytes come next, it
// returns that value and moves just past them.
spec fn Input.has_next(self, bytes: [u8]) -> Bool { @rest().starts_with(bytes) }

spec fn Input.has_passed(self, bytes: [u8], start: Input) -> Bool {
  start.rest() == bytes + @rest()
}

// What follows some bytes, if they come next.
spec fn Input.after(self, bytes: [u8]) -> [u8] {
  opaque

  claim if @has_next(bytes) { @rest() == bytes + result }

  @rest()[min(bytes.size, @rest().size)..]
}

// Reads a number that has to be less than `limit`.
inline fn Input.number_below(edit self, limit: Int) -> Size fails Damaged {
  require limit <= 1 << 56

  claim if succeeds { result < limit and @at > old @at }
  claim every n in 0..limit {
    if (old self).has_next(varint(n)) {
      succeeds and result == n and @has_passed(varint(n), old self)
    }
  }

  prove every n in 0..limit {
    if @has_next(varint(n)) {
      leb128.end(@rest(), 0) == varint(n).size and leb128.first(@rest()) == n
    }
  } by {
    unfold varint(n)
    leb128.reads_back(@rest(), u64(n))
  }

  var end: Int = @at
  number = leb128.read(@bytes, edit end) else fail :bad_number(@at)
  if i128(number) >= limit { fail :out_of_range(@at) }
  @at = end
  Int(number)
}

fn list_for<T>(count: Size) -> List<T> {
  var list = List<T>()
  list.reserve_exact(min(count, max_reserved))
  list
}

// Reads how many items follow. Each takes at least a byte.
fn Input.count(edit self) -> Size fails Damaged {
  claim every n in 0..(old self).rest().size {
    if (old self).has_next(varint(n)) {
      succeeds and result == n and @has_passed(varint(n), old self)
    }
  }

  @number_below(@bytes.size - @at)
}

fn Input.flights(edit self) -> List<Text> fails Damaged {
  claim if succeeds { is_ascending(result) }
  claim every flights: List<Text> {
    if is_ascending(flights) and (old self).has_next(flights_bytes(flights)) {
      succeeds and result == flights and @has_passed(flights_bytes(flights), old self)
    }
  }

  prove every flights: List<Text> { flights.flat_map(description_bytes).size >= flights.size } by {
    format.each_takes_a_byte(flights, description_bytes)
  }

  count = @count()
  var descriptions = list_for<Text>(count)
  for done in 0..count {
    invariant every flights: List<Text> {
      if is_ascending(flights) and (old self).has_next(flights_bytes(flights)) {
        count == flights.size
          and descriptions == flights[..done]
          and @has_passed(varint(count) + flights[..done].flat_map(description_bytes), old self)
      }
    }

    start = @at
    description = @description()

    // A repeat would let one offer appear twice, and a search needs the order.
    if descriptions.last() is some(previous) and previous >= description {
      fail :bad_description(start)
    }

    descriptions.push(description)
  }

  descriptions
}

inline fn Input.description(edit self) -> Text fails Damaged {
  claim every text: Text {
    if (old self).has_next(description_bytes(text)) {
      succeeds and result == text and @has_passed(description_bytes(text), old self)
    }
  }

  start = @at
  size = @count()
  description = copy (@bytes.slice(@at, @at + size)?.utf8() else fail :bad_description(start))
  @at += size
  description
}

fn Input.sections(edit self, outbound_count: Size, return_count: Size) -> List<Section>
    fails Damaged {
  require outbound_count <= max_flight_count, return_count <= max_flight_count

  claim if succeeds {
    are_by_name(result) and every section in result { section.fits(outbound_count, return_count) }
  }

  claim every all: List<Section> {
    if (old self).has_sections(all, outbound_count, return_count) {
      succeeds and result == all and @has_passed(sections_bytes(all), old self)
    }
  }

  prove every all: List<Section> { all.flat_map(section_bytes).size >= all.size } by {
    format.each_takes_a_byte(all, section_bytes)
  }

  count = @count()
  var sections = list_for<Section>(count)
  for done in 0..count {
    invariant are_by_name(sections)
    invariant every all: List<Section> {
      if (old self).has_sections(all, outbound_count, return_count) {
        count == all.size
          and sections == all[..done]
          and @has_passed(varint(count) + all[..done].flat_map(section_bytes), old self)
      }
    }

    prove every all: List<Section> {
      if (old self).has_sections(all, outbound_count, return_count) {
        @has_next(section_bytes(all[done]))
      }
    } by {
      prove all.flat_map(section_bytes)
        == all[..done].flat_map(section_bytes)
          + section_bytes(all[done])
          + all[done + 1..].flat_map(section_bytes)
    }

    start = @at
    section = @section(outbound_count, return_count)
    if sections.last() is some(previous) and previous.name >= section.name {
      fail :bad_description(start)
    }

    sections.push(section)
  }

  sections
}

spec fn Input.has_sections(self, all: [Section], outbound_count: Int, return_count: Int) -> Bool {
  are_by_name(all)
    and (every section in all { is_readable_section(section, outbound_count, return_count) })
    and @has_next(sections_bytes(all))
}

fn Input.section(edit self, outbound_count: Size, return_count: Size) -> Section fails Damaged {
  require outbound_count <= max_flight_count, return_count <= max_flight_count

  claim if succeeds { result.fits(outbound_count, return_count) }
  claim every section: Section {
    if is_readable_section(section, outbound_count, return_count)
        and (old self).has_next(section_bytes(section)) {
      succeeds and result == section and @has_passed(section_bytes(section), old self)
    }
  }

  name = @description()
  outbound = @selection(outbound_count)
  returns = @selection(return_count)
  @offers(name, outbound, returns)
}

fn Input.selection(edit self, flight_count: Size) -> Selection fails Damaged {
  require flight_count <= max_flight_count

  claim if succeeds { result.is_below(flight_count) }
  claim every picked: Selection {
    if (old self).has_selection(picked, flight_count) {
      succeeds and result == picked and @has_passed(selection_bytes(picked), old self)
    }
  }

  prove every flights: List<Size> { flights.flat_map(number_bytes).size >= flights.size } by {
    format.each_takes_a_byte(flights, number_bytes)
  }

  leading = @number_below(flight_count + 1)
  count = @count()
  var others = list_for<Size>(count), lowest = leading
  for done in 0..count {
    invariant selection.ascend_from(others, leading) and others.size == done
    invariant lowest == if done == 0 { leading } else { others[done - 1] + 1 }
    invariant every picked: Selection {
      if (old self).has_selection(picked, flight_count) {
        leading == picked.leading
          and count == picked.others.size
          and others == picked.others[..done]
          and @has_passed(
            varint(leading) + varint(count) + picked.others[..done].flat_map(number_bytes),
            old self,
          )
      }
    }

    start = @at
    flight = @number_below(flight_count)
    if flight < lowest { fail :out_of_range(start) }
    others.push(flight)
    lowest = flight + 1
  }

  Selection(leading, others)
}

spec fn Input.has_selection(self, picked: Selection, flight_count: Int) -> Bool {
  picked.is_below(flight_count) and @has_next(selection_bytes(picked))
}

// Reads the groups and leftovers of a section whose name and flights are known.
fn Input.offers(
  edit self,
  take name: Text,
  take outbound: Selection,
  take inbound: Selection,
) -> Section fails Damaged {
  claim terminates
  claim if succeeds {
    result.outbound == old outbound and result.returns == old inbound and result.has_known_flights()
  }

  claim every section: Section {
    if section.name == old name and (old self).has_offers(section, old outbound, old inbound) {
      succeeds and result == section and @has_passed(offers_bytes(section), old self)
    }
  }

  var groups = List<Group>()
  while @group(outbound.size(), inbound.size()) is some(group) {
    decreases @bytes.size - @at
    invariant every section: Section {
      if (old self).has_offers(section, outbound, inbound) {
        groups.size <= section.groups.size
          and groups == section.groups[..groups.size]
          and @rest()
            == section.groups[groups.size..].flat_map(group_bytes)
              + varint(0)
              + section.leftovers.flat_map(fares_bytes)
              + (old self).after(offers_bytes(section))
      }
    }

    groups.push(group)
  }

  var leftovers = list_for<List<Fare>>(outbound.size())
  for done in 0..outbound.size() {
    invariant every section: Section {
      if (old self).has_offers(section, outbound, inbound) {
        leftovers == section.leftovers[..done]
          and @rest()
            == section.leftovers[done..].flat_map(fares_bytes)
              + (old self).after(offers_bytes(section))
      }
    }

    leftovers.push(@leftovers(inbound.size()))
  }

  Section { name, outbound, returns: inbound, groups, leftovers }
}

spec fn Input.has_offers(self, section: Section, outbound: Selection, inbound: Selection) -> Bool {
  section.outbound == outbound
    and section.returns == inbound
    and section.has_known_flights()
    and (every group in section.groups { is_countable(group) })
    and @has_next(offers_bytes(section))
}

// Returns none at the marker that ends the groups.
fn Input.group(edit self, outbound_count: Size, return_count: Size) -> Group? fails Damaged {
  claim if succeeds and result is some(group) {
    group.has_flights_below(outbound_count, return_count)
  }

  claim if succeeds { @at > old @at }
  claim if (old self).has_next(varint(0)) {
    succeeds and result is none and @has_passed(varint(0), old self)
  }

  claim every group: Group {
    if (old self).has_group(group, outbound_count, return_count) {
      succeeds and result == group and @has_passed(group_bytes(group), old self)
    }
  }

  prove every side: List<Fare> { after_count(side).size >= side.size } by {
    format.sides_take_bytes(side)
  }

  prove every group: Group {
    group_bytes(group)
      == varint(group.outbound.size)
        + after_count(group.outbound)
        + varint(group.inbound.size)
        + after_count(group.inbound)
        + corrections_bytes(group)
  }

  row_count = @count()
  if row_count == 0 { return none }
  outbound = @parts(row_count, outbound_count, max_cents)
  prove every group: Group {
    if (old self).has_group(group, outbound_count, return_count) {
      outbound == group.outbound and @has_passed(side_bytes(outbound), old self)
    }
  }

  start = @at
  column_count = @count()
  if column_count == 0 { fail :out_of_range(start) }

  // Even the two highest parts have to add up to a price.
  inbound = @parts(column_count, return_count, max_cents - highest_part(outbound))
  prove every group: Group {
    if (old self).has_group(group, outbound_count, return_count) {
      inbound == group.inbound and @has_passed(side_bytes(outbound) + side_bytes(inbound), old self)
    }
  }

  corrections = @corrections(outbound, inbound)
  Group(outbound, inbound, corrections)
}

spec fn Input.has_group(self, group: Group, outbound_count: Int, return_count: Int) -> Bool {
  group.has_flights_below(outbound_count, return_count)
    and is_countable(group)
    and @has_next(group_bytes(group))
}

fn Input.corrections(edit self, outbound: [Fare], inbound: [Fare]) -> List<Correction>
    fails Damaged {
  require inbound.size > 0

  claim if succeeds { corrections_fit(result, outbound.size, inbound.size) }
  claim every group: Group {
    if has_sides(group, outbound, inbound) and (old self).has_next(corrections_bytes(group)) {
      succeeds and result == group.corrections and @has_passed(corrections_bytes(group), old self)
    }
  }

  prove every group: Group {
    first_corrections_bytes(group, group.corrections.size).size >= group.corrections.size
  } by {
    format.corrections_take_bytes(group)
  }

  count = @count()
  var corrections = list_for<Correction>(count), next_row: Size = 0, next_column: Size = 0
  for done in 0..count {
    invariant next_column <= inbound.size
    invariant corrections_fit(corrections, outbound.size, inbound.size)
    invariant every fix in corrections { fix.is_before(next_row, next_column) }
    invariant every group: Group {
      if has_sides(group, outbound, inbound) and (old self).has_next(corrections_bytes(group)) {
        count == group.corrections.size
          and corrections == group.corrections[..done]
          and next_row * inbound.size + next_column == cell_after(group, done)
          and @has_passed(varint(count) + first_corrections_bytes(group, done), old self)
      }
    }

    prove every group: Group {
      if has_sides(group, outbound, inbound) and (old self).has_next(corrections_bytes(group)) {
        @has_next(correction_bytes(group, done))
      }
    } by {
      format.next_correction(group, done, (old self).rest(), varint(count), @rest())
    }

    correction = @correction(outbound, inbound, next_row, next_column)
    corrections.push(correction)
    (next_row, next_column) = (correction.row, correction.column + 1)
  }

  corrections
}

spec fn has_sides(group: Group, outbound: [Fare], inbound: [Fare]) -> Bool {
  group.outbound == outbound and group.inbound == inbound and is_countable(group)
}

// Takes the first pairing that may be corrected.
inline fn Input.correction(
  edit self,
  outbound: [Fare],
  inbound: [Fare],
  next_row: Size,
  next_column: Size,
) -> Correction fails Damaged {
  require inbound.size > 0, next_column <= inbound.size

  claim if succeeds {
    result.row < outbound.size
      and result.column < inbound.size
      and not result.is_before(next_row, next_column)
  }

  claim every group: Group {
    every at, fix in group.corrections {
      if has_sides(group, outbound, inbound)
          and next_row * inbound.size + next_column == cell_after(group, at)
          and (old self).has_next(correction_bytes(group, at)) {
        succeeds and result == fix and @has_passed(correction_bytes(group, at), old self)
      }
    }
  }

  prove every group: Group {
    every at, fix in group.corrections {
      if has_sides(group, outbound, inbound)
          and next_row * inbound.size + next_column == cell_after(group, at) {
        0 <= format.skipped(group, at) <= max_cents
          and next_row + (next_column + format.skipped(group, at)) / inbound.size == fix.row
          and (next_column + format.skipped(group, at)) % inbound.size == fix.column
      }
    }
  }

  start = @at
  ahead = next_column + @number_below(max_cents + 1)
  row = next_row + ahead / inbound.size
  column = ahead % inbound.size
  if row >= outbound.size { fail :out_of_range(start) }

  difference_at = @at
  code = @number_below(2 * max_cents + 1)
  difference = leb128.from_zigzag(u64(code))
  prove format.zigzag(difference) == code by bits
  sum = outbound[row].cents + inbound[column].cents
  cents = Cents.of(i128(sum) + difference) else fail :out_of_range(difference_at)
  Correction { row, column, cents }
}

spec fn is_side_within(side: [Fare], count: Int, flight_count: Int, highest: Int) -> Bool {
  is_side(side)
    and side.size == count
    and flights_are_below(side, flight_count)
    and every part in side { part.cents <= highest }
}

spec fn after_count(side: [Fare]) -> List<u8> {
  varint(lowest_of(side)) + first_parts_bytes(side, side.size)
}

fn Input.parts(edit self, count: Size, flight_count: Size, highest: Cents) -> List<Fare>
    fails Damaged {
  require count > 0

  claim if succeeds {
    result.size == count and flights_are_below(result, flight_count) and is_side(result)
  }

  claim if succeeds {
    every part in result { part.cents <= highest }
  }

  claim every side: List<Fare> {
    if is_side_within(side, count, flight_count, highest)
        and (old self).has_next(after_count(side)) {
      succeeds and result == side and @has_passed(after_count(side), old self)
    }
  }

  lowest = @number_below(highest + 1)
  var parts = list_for<Fare>(count), next_flight = 0
  for done in 0..count {
    invariant every side: List<Fare> {
      if is_side_within(side, count, flight_count, highest)
          and (old self).has_next(after_count(side)) {
        lowest == lowest_of(side)
          and parts == side[..done]
          and next_flight == flight_after(side, done)
          and @has_passed(varint(lowest) + first_parts_bytes(side, done), old self)
      }
    }

    invariant parts.size == done and next_flight == flight_after(parts, done)
    invariant done == 0 or is_side(parts)

    prove every side: List<Fare> {
      if is_side_within(side, count, flight_count, highest)
          and (old self).has_next(after_count(side)) {
        @has_next(part_bytes(side, done))
      }
    } by {
      format.next_part(side, done, (old self).rest(), varint(lowest), @rest())
    }

    flight = next_flight + @number_below(flight_count - next_flight)
    parts.push(Fare { flight, cents: lowest + @number_below(highest + 1 - lowest) })
    next_flight = flight + 1
  }

  parts
}

fn Input.leftovers(edit self, return_count: Size) -> List<Fare> fails Damaged {
  claim if succeeds { flights_are_below(result, return_count) }
  claim every listed: List<Fare> {
    if flights_are_below(listed, return_count) and (old self).has_next(fares_bytes(listed)) {
      succeeds and result == listed and @has_passed(fares_bytes(listed), old self)
    }
  }

  prove every listed: List<Fare> { listed.flat_map(fare_bytes).size >= listed.size } by {
    format.each_takes_a_byte(listed, fare_bytes)
  }

  count = @count()
  var fares = list_for<Fare>(count)
  for done in 0..count {
    invariant every listed: List<Fare> {
      if flights_are_below(listed, return_count) and (old self).has_next(fares_bytes(listed)) {
        count == listed.size
          and fares == listed[..done]
          and @has_passed(varint(count) + listed[..done].flat_map(fare_bytes), old self)
      }
    }

    prove every listed: List<Fare> {
      if flights_are_below(listed, return_count) and (old self).has_next(fares_bytes(listed)) {
        @has_next(fare_bytes(listed[done]))
      }
    } by {
      prove listed.flat_map(fare_bytes)
        == listed[..done].flat_map(fare_bytes)
          + fare_bytes(listed[done])
          + listed[done + 1..].flat_map(fare_bytes)
    }

    fares.push(@fare(return_count))
  }

  fares
}

inline fn Input.fare(edit self, return_count: Size) -> Fare fails Damaged {
  claim if succeeds { result.flight < return_count }
  claim every fare: Fare {
    if fare.flight < return_count and (old self).has_next(fare_bytes(fare)) {
      succeeds and result == fare and @has_passed(fare_bytes(fare), old self)
    }
  }

  flight = @number_below(return_count)
  Fare { flight, cents: @number_below(max_cents + 1) }
}
