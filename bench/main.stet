// Prints the payload's size and the time taken for each kind of market, and checks the round trip.
// Its argument is the number of flights in each direction, which is 100 if it's left out.

import factorizer { Catalog }
import ./markets { Market }

type BadArgument {}

BadArgument is Shown {
  fn text(self) -> Text {
    "give the number of flights in each direction, which is 1 or more"
  }
}

fn main() {
  size = match Env.args() {
    [] => 100
    [argument] => argument.to_int() else fail BadArgument {}
    else => fail BadArgument {}
  }

  if size < 1 { fail BadArgument {} }
  Console.print(columns([
    "", "offers", "bytes", "of flights", "encode", "open", "one flight", "decode",
  ]))
  for market in Market.all { report(market, size) }
}

pub fn report(market: Market, size: Size) {
  offers = markets.offers(market, size)
  payload = factorizer.encode(offers)
  catalog = Catalog(payload)
  decoded = catalog.offers()
  if decoded.size != offers.size or Set.of(decoded) != Set.of(offers) {
    panic("the offers didn't come back")
  }

  first = catalog.outbound_flights().first() else return
  descriptions = Set.of(offers.flat_map(offer => [offer.outbound[..], offer.inbound[..]])).keys()
  Console.print(columns([
    market.name,
    offers.size.with_commas(),
    payload.size.with_commas(),
    descriptions.sum(description => 1 + description.size).with_commas(),
    best_time(() => factorizer.encode(offers).size),
    best_time(() => Catalog(payload).outbound_flights().size),
    best_time(() => catalog.returns_for(first).size),
    best_time(() => factorizer.decode(payload).size),
  ]))
}

// Repeats some work for about a tenth of a second. Using its result keeps it from being dropped.
fn best_time<E>(work: fn() -> Int fails E) -> Text fails E {
  var best = 24h, total = 0s
  for _ in 0..100 {
    start = Clock.monotonic()
    if work() == 0 { panic("the work has a result") }
    time = Clock.monotonic() - start
    best = min(best, time)
    total += time
    if total > 100ms { break }
  }

  "{best.micros().with_commas()} us"
}

fn columns(cells: [Text]) -> Text { cells.map(cell => cell.pad_start(13)).join("") }
