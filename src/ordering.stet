// Puts one flight's fares in the order that they're listed.

must not panic

import sorted/numbers
import ./plan { Cents, Fare, flights_are_below, max_cents }

// An ordinary fare packs into 32 bits, as its price above the lowest and then its flight.
const packed_flights = 1 << 8
const packed_prices = 1 << 24

pub fn is_cheaper(a: Fare, b: Fare) -> Bool {
  a.cents < b.cents or (a.cents == b.cents and a.flight < b.flight)
}

pub simd fn sort_and_dedup(edit fares: List<Fare>, flight_count: Size) {
  proved require flights_are_below(fares, flight_count)

  claim every fare: Fare { fares.has(fare) == (old fares).has(fare) }
  claim every j in 0..fares.size {
    every i in 0..j { is_cheaper(fares[i], fares[j]) }
  }

  var lowest: Cents = max_cents, highest: Cents = 0
  for at, fare in fares {
    invariant every seen in fares[..at] { lowest <= seen.cents <= highest }

    (lowest, highest) = (min(lowest, fare.cents), max(highest, fare.cents))
  }

  if flight_count > packed_flights or highest - lowest >= packed_prices {
    fares.sort_with(is_cheaper)
    fares.dedup()
    return
  }

  // Plain numbers can be sorted by vector instructions, with no branch to mispredict.
  var keys = fares.map(fare => pack(fare, lowest))
  numbers.sort_u32s(edit keys)
  keys.dedup()

  // Packing loses nothing, so the keys stand for the same fares.
  prove every fare in fares {
    keys.has(pack(fare, lowest)) and unpack(pack(fare, lowest), lowest) == fare
  }

  prove every key in keys {
    any fare in fares { key == pack(fare, lowest) }
  }

  fares.truncate(keys.size)
  for at, key in keys {
    invariant every i in 0..at { fares[i] == unpack(keys[i], lowest) }

    fares[at] = unpack(key, lowest)
  }
}

inline fn pack(fare: Fare, lowest: Cents) -> u32 {
  u32((fare.cents - lowest) * packed_flights + fare.flight)
}

inline fn unpack(key: u32, lowest: Cents) -> Fare {
  Fare { flight: key % packed_flights, cents: lowest + key / packed_flights }
}
