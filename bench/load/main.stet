// Times the package on a run of searches, as a site would call it. Each search is encoded, its
// payload is opened, the returns are listed for 20 flights, and one payload in ten is decoded.
//
// The totals go to standard output and the times to standard error, so two builds can be compared.
// With the argument `named`, the same searches have fare names.

import factorizer { Catalog }
import ../searches { Search }

const search_count = 400
const lookups_per_search = 20

data Times {
  making: Duration = 0s,
  encoding: Duration = 0s,
  opening: Duration = 0s,
  listing: Duration = 0s,
  decoding: Duration = 0s,
}

fn main() {
  is_named = Env.args() is ["named"]
  var times = Times {}, offer_count = 0, payload_bytes = 0, checksum = u64(0)
  for number in 0..search_count {
    search = timed(edit times.making, () => Search(number))
    offers = timed(edit times.making, () => search.offers(is_named))
    payload = timed(edit times.encoding, () => factorizer.encode(offers))
    offer_count += offers.size
    payload_bytes += payload.size
    for byte in payload { mix(edit checksum, byte) }

    catalog = timed(edit times.opening, () => Catalog(payload))
    for lookup in 0..lookups_per_search {
      picked = search.outbound[lookup * search.outbound.size / lookups_per_search]
      choices = timed(edit times.listing, () => catalog.returns_for(picked))
      for choice in choices { mix(edit checksum, choice.cents + choice.flight.size) }
    }

    if number % 10 == 0 {
      decoded = timed(edit times.decoding, () => factorizer.decode(payload))
      for offer in decoded {
        mix(edit checksum, offer.cents + offer.outbound.size + offer.inbound.size)
      }
    }
  }

  Console.print("{offer_count} offers, {payload_bytes} bytes, checksum {checksum.hex(16)}")
  total = times.encoding + times.opening + times.listing + times.decoding
  Log.line("encode {times.encoding.ms()} ms, open {times.opening.ms()} ms")
  Log.line("list {times.listing.ms()} ms, decode {times.decoding.ms()} ms")
  Log.line("{total.ms()} ms in the package, and {times.making.ms()} ms to make up the offers")
}

inline fn timed<T, E>(edit total: Duration, work: fn() -> T fails E) -> T fails E {
  start = Clock.monotonic()
  result = work()
  total += Clock.monotonic() - start
  result
}

fn mix(edit checksum: u64, number: Size) { checksum = (checksum ^ u64(number)) *% 0x100_0000_01b3 }
