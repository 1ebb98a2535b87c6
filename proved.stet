// The package's promises, each as a claim on a function that makes a user's calls. Nothing calls
// these, but `stet prove` proves them for all offers.

import ./factorizer { Catalog, Damaged, Garbled, Offer, TooLarge, decode, encode }
import ./src/catalog { size_in_memory }
import ./src/garbled { are_intact }

pub fn round_trip(offers: [Offer], max_bytes: Size) -> List<Offer>
    fails Garbled | Damaged | TooLarge {
  // Only garbled text or too low a limit can stop it.
  claim never fails Damaged(_)
  claim if are_intact(offers) { never fails Garbled(_) }
  claim if are_intact(offers) and offers.sum(size_in_memory) <= max_bytes { succeeds }

  // Every offer comes back, in its own fare, priced to the cent.
  claim if succeeds {
    every offer in offers { result.has(offer) }
  }

  // A pairing, a fare or a price that wasn't offered never appears.
  claim if succeeds {
    every offer in result { offers.has(offer) }
  }

  // No offer appears twice.
  claim if succeeds {
    every j in 0..result.size {
      every i in 0..j { result[i] != result[j] }
    }
  }

  decode(encode(offers), max_bytes)
}

// Whether a lookup of an offer's outbound flight lists its return at its price, in its fare.
pub fn is_looked_up(offers: [Offer], offer: Offer, max_bytes: Size) -> Bool
    fails Garbled | Damaged | TooLarge {
  // Only garbled text or too low a limit can stop it.
  claim never fails Damaged(_)
  claim if are_intact(offers) { never fails Garbled(_) }
  claim if are_intact(offers) and offers.sum(size_in_memory) <= max_bytes { succeeds }

  // A lookup gives all of that flight's offers, and only those.
  claim if succeeds { result == offers.has(offer) }

  opened = Catalog(encode(offers))
  opened.returns_for(offer.outbound, max_bytes)
    .any(one => one.flight == offer.inbound and one.cents == offer.cents and one.fare == offer.fare)
}

pub fn is_listed_as_outbound(offers: [Offer], flight: Text) -> Bool fails Garbled | Damaged {
  claim succeeds == are_intact(offers)

  // The outbound flights that are listed are those of the offers.
  claim if succeeds {
    result == any offer in offers { offer.outbound == flight }
  }

  Catalog(encode(offers)).outbound_flights().has(flight)
}

pub fn from_prices(offers: [Offer], max_bytes: Size) -> List<Offer>
    fails Garbled | Damaged | TooLarge {
  claim if are_intact(offers) and offers.sum(size_in_memory) <= max_bytes { succeeds }

  // Each "from" price is a real offer.
  claim if succeeds {
    every shown in result { offers.has(shown) }
  }

  // Nothing for that flight and fare is cheaper.
  claim if succeeds {
    every shown in result {
      every offer in offers {
        if offer.outbound == shown.outbound and offer.fare == shown.fare {
          shown.cents <= offer.cents
        }
      }
    }
  }

  // No flight and fare that was offered is missing.
  claim if succeeds {
    every offer in offers {
      any shown in result {
        shown.outbound == offer.outbound and shown.fare == offer.fare
      }
    }
  }

  Catalog(encode(offers)).first_screen(max_bytes)
}

pub fn is_listed_as_fare(offers: [Offer], name: Text) -> Bool fails Garbled | Damaged {
  claim succeeds == are_intact(offers)

  // The fare names that are listed are those of the offers.
  claim if succeeds {
    result == any offer in offers { offer.fare == name }
  }

  opened = Catalog(encode(offers))
  opened.fare_names().any(listed => listed == name)
}

// Decodes any bytes at all, both without a default fare name and with one.
pub fn decoded_both_ways(payload: [u8], max_bytes: Size, name: Text) -> (List<Offer>, List<Offer>)
    fails Damaged | TooLarge {
  // No offer is lost, and none has another flight, price or name, unless its name was empty.
  claim if succeeds {
    every stored in result.0 { result.1.has(with_default(stored, name)) }
  }

  // No other offer appears.
  claim if succeeds {
    every offer in result.1 {
      any stored in result.0 { offer == with_default(stored, name) }
    }
  }

  (decode(payload, max_bytes), decode(payload, max_bytes, name))
}

pub fn round_trip_with_default(offers: [Offer], max_bytes: Size, name: Text) -> List<Offer>
    fails Garbled | Damaged | TooLarge {
  spec named = offers.map(offer => with_default(offer, name))

  // No default is refused, so long as the limit allows for it.
  claim if are_intact(offers) and named.sum(size_in_memory) <= max_bytes { succeeds }
  claim if succeeds {
    every offer: Offer { result.has(offer) == named.has(offer) }
  }

  prove 56 * offers.size <= named.sum(size_in_memory)
  prove every offer: Offer {
    named.has(offer)
      == ((offer.fare != "" and offers.has(offer))
        or (offer.fare == name and offers.has(Offer { ..offer, fare: "" })))
  }

  decode(encode(offers), max_bytes, name)
}

spec fn with_default(offer: Offer, name: Text) -> Offer {
  if offer.fare == "" { Offer { ..offer, fare: name } } else { offer }
}
