// A program that uses the package. The server's half packs a search's offers, and the browser's
// half lists the returns for the flight that a traveler picked.

import factorizer { Catalog, Offer }

fn search_results() -> List<Offer> {
  var offers = List<Offer>()
  for there in 6..22 {
    for back in 14..20 {
      // One pairing is sold out, and one is on sale.
      if (there, back) == (9, 16) { continue }
      discount = if (there, back) == (9, 18) { 5_000 } else { 0 }
      offers.push(Offer {
        outbound: "LHR-AMS Fri {there.zero_pad(2)}:05",
        inbound: "AMS-LHR Sun {back}:40",
        cents: (6_000 + 125 * there) + (4_000 + 210 * back) - discount,
      })
    }
  }

  offers
}

fn main() {
  offers = search_results()
  payload = factorizer.encode(offers)
  Console.print("{offers.size} offers in {payload.size} bytes")

  catalog = Catalog(payload)
  picked = catalog.outbound_flights()[3]
  Console.print("Returns for {picked}")
  for choice in catalog.returns_for(picked) {
    Console.print("  {choice.flight}  ${choice.cents / 100}.{(choice.cents % 100).zero_pad(2)}")
  }
}
