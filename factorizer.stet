// Compresses round-trip flight offers into a small payload, and reads them back.

pub module

import ./src/plan
import ./src/reader
import ./src/sharing
import ./src/writer

pub type Cents = plan.Cents
pub type Offer = sharing.Offer
pub type Damaged = reader.Damaged

// Returns the payload for a set of offers. Their order doesn't matter, and nor do repeats.
export fn encode(offers: [Offer]) -> List<u8> { writer.write(sharing.share_flights(offers)) }

// Returns every offer in a payload.
export fn decode(payload: [u8]) -> List<Offer> fails Damaged {
  contents = reader.read_plan(payload)
  var offers = List<Offer>()
  for i, outbound in contents.outbound_flights {
    for fare in contents.leftovers[i] {
      offers.push(Offer {
        outbound,
        inbound: contents.return_flights[fare.flight],
        cents: fare.cents,
      })
    }
  }

  offers
}
