// Checks the sizes and times that are promised for named fares and the first screen.

import factorizer { Catalog, Offer }
import leb128

fn main() {
  three_full_fares()
  too_many_to_expand()
  too_many_to_rename()
  a_fare_for_each_offer()
}

fn three_full_fares() {
  var offers = List<Offer>()
  for i in 0..100 {
    for j in 0..100 {
      basic = 10_000 + 100 * i + j
      if (i, j) != (7, 0) {
        offers.push(padded(i, j, "Basic", if (i, j) == (8, 0) { 99_000 } else { basic }))
      }

      offers.push(padded(i, j, "Standard", basic + 5_000))
      offers.push(padded(i, j, "Flex", if (i, j) == (9, 50) { 1 } else { basic + 10_000 }))
    }
  }

  payload = factorizer.encode(offers)
  screen = Catalog(payload).first_screen()
  Console.print("three fares: {offers.size} offers, {payload.size} bytes")
  check(offers.size == 29_999 and payload.size < 44_000, "the payload is small")
  check(Set.of(factorizer.decode(payload)) == Set.of(offers), "the offers come back")
  check(screen.size == 300, "each flight has each fare")
  check(
    screen[..2] == [padded(9, 50, "Flex", 1), padded(0, 0, "Basic", 10_000)],
    "the cheapest are first",
  )
  check(screen.has(padded(7, 1, "Basic", 10_701)), "a sold-out offer is passed over")
  check(screen.has(padded(8, 1, "Basic", 10_801)), "a dearer offer is passed over")
  check(screen.has(padded(7, 0, "Standard", 15_700)), "only one fare is sold out")
}

fn padded(outbound: Int, inbound: Int, fare: Str, cents: Size) -> Offer {
  Offer {
    outbound: "out {outbound.zero_pad(2)}".pad_end(200, '.'),
    inbound: "back {inbound.zero_pad(2)}".pad_end(200, '.'),
    cents,
    fare,
  }
}

// Returns a payload of version 1 with one group, in which flight i with flight j costs i + j.
fn old_payload(size: Size, corrections: [Int]) -> List<u8> {
  var payload: List<u8> = [1]
  put_flights(edit payload, size)
  put_offers(edit payload, size, corrections)
  payload
}

// Returns a payload that has that group twice, with the empty name and with the name S.
fn twin_payload(size: Size) -> List<u8> {
  var payload: List<u8> = [2]
  put_flights(edit payload, size)
  put(edit payload, [2])
  for name in ["", "S"] {
    payload.extend(concat([[u8(name.size)], name]))
    put(edit payload, [size, 0, size, 0])
    put_offers(edit payload, size, [0])
  }

  payload
}

fn put_flights(edit payload: List<u8>, size: Size) {
  for _ in 0..2 {
    put(edit payload, [size])
    for flight in 0..size { payload.extend(concat([[5], flight.zero_pad(5)])) }
  }
}

fn put_offers(edit payload: List<u8>, size: Size, corrections: [Int]) {
  for _ in 0..2 {
    put(edit payload, [size, 0])
    for flight in 0..size { put(edit payload, [0, flight]) }
  }

  put(edit payload, corrections)
  payload.grow_by(1 + size, 0)
}

fn put(edit payload: List<u8>, numbers: [Int]) {
  for number in numbers { leb128.put(edit payload, u64(number)) }
}

fn too_many_to_expand() {
  // 0 with 0 is corrected to 50, and 7 with 9 to 1.
  catalog = Catalog(old_payload(20_000, [2, 0, 100, 7 * 20_000 + 8, 29]))
  screen = listed_within(100ms, "400 million offers", () => catalog.first_screen())
  check(screen.size == 20_000, "each flight of an old payload is listed")
  check(
    screen[..4] == [
      Offer { outbound: "00000", inbound: "00001", cents: 1 },
      Offer { outbound: "00001", inbound: "00000", cents: 1 },
      Offer { outbound: "00007", inbound: "00009", cents: 1 },
      Offer { outbound: "00002", inbound: "00000", cents: 2 },
    ],
    "corrections count, whether they raise a price or lower it",
  )
}

fn too_many_to_rename() {
  payload = old_payload(20_000, [0])
  screen = listed_within(100ms, "a default", () => Catalog(payload, "Standard").first_screen())
  check(screen == from_prices(20_000, "Standard"), "each flight is listed under the default")

  twins = twin_payload(20_000)
  joined = listed_within(100ms, "a default that's taken", () => Catalog(twins, "S").first_screen())
  check(joined == from_prices(20_000, "S"), "each flight of the two fares is listed once")
}

fn from_prices(size: Size, fare: Str) -> List<Offer> {
  List.filled_by(size, n => Offer { outbound: n.zero_pad(5), inbound: "00000", cents: n, fare })
}

fn a_fare_for_each_offer() {
  offers = List.filled_by(10_000, n => Offer {
    outbound: "o {n}",
    inbound: "X",
    cents: 100,
    fare: "f {n}",
  })

  screen =
    listed_within(1s, "10,000 fares", () => Catalog(factorizer.encode(offers)).first_screen())
  payload = factorizer.encode(offers)
  check(payload.size < 300_000, "a fare takes no room for flights that it doesn't have")
  check(screen.size == 10_000 and screen == factorizer.decode(payload), "every offer is listed")
}

// This has a few tries, since the machine may be busy.
fn listed_within<E>(limit: Duration, name: Str, work: fn() -> List<Offer> fails E) -> List<Offer>
    fails E {
  for _ in 0..3 {
    start = Clock.monotonic()
    screen = work()
    time = Clock.monotonic() - start
    Console.print("{name}: {time}")
    if time < limit { return screen }
  }

  panic("{name} took too long")
}

fn check(holds: Bool, rule: Str) {
  if not holds { panic("expected that {rule}") }
}
