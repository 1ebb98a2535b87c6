// Runs far more offers than a search returns through the built package, in ordinary shapes and in
// those that would make a careless search quadratic.

import factorizer { Catalog, Offer }
import ../bench/markets { Market }

const count = 100_000

fn main() {
  for market in Market.all { check(market.name, markets.offers(market, 300)) }

  check("one outbound flight", List.filled_by(count, i => offer(0, i, i)))
  check("one return", List.filled_by(count, i => offer(i, 0, i)))
  check("no flight twice", List.filled_by(count, i => offer(i, i, i)))
  check("one pairing", List.filled_by(count, i => offer(0, 0, i)))
  check("tall", List.filled_by(count, i => offer(i / 4, i % 4, i)))
  check("wide", List.filled_by(count, i => offer(i % 4, i / 4, i)))
  check("a hub", List.filled_by(count, i => offer(i / 2, i % 2 * i, i)))
  check("one pairing's fares", List.filled_by(count, i => offer(0, 0, i % 7, "{i}")))
  check("no flight or fare twice", List.filled_by(count, i => offer(i, i, i, "{i}")))
  check("a fare for each pairing", List.filled_by(count, i => offer(i / 300, i % 300, i, "{i}")))
  check("many full fares", List.filled_by(count, i => offer(i % 10, i / 10 % 10, i, "{i / 100}")))
}

fn offer(outbound: Int, inbound: Int, cents: Size, fare: Str = "") -> Offer {
  Offer { outbound: "out {outbound}", inbound: "back {inbound}", cents, fare }
}

fn check(name: Str, offers: [Offer]) {
  start = Clock.monotonic()
  payload = factorizer.encode(offers)
  Console.print("{name}: {offers.size} offers, {payload.size} bytes, {Clock.monotonic() - start}")

  catalog = Catalog(payload)
  decoded = catalog.offers()
  if decoded.size != offers.size or Set.of(decoded) != Set.of(offers) {
    panic("the offers didn't come back")
  }

  if catalog.outbound_flights().sum(flight => catalog.returns_for(flight).size) != offers.size {
    panic("the lookups didn't list every offer")
  }

  // Decoding lists a flight's cheapest in a fare before its others.
  var seen = Set<(Text, Text)>()
  lowest = decoded.filter(one => seen.add((one.outbound, one.fare)))
  if catalog.first_screen()
      != lowest.sorted_by(one => (one.cents, one.outbound[..], one.fare[..])) {
    panic("the first screen doesn't agree with decoding")
  }
}
