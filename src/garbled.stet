// U+FFFD marks text that was lost, so it can't be trusted to tell two flights apart. Half of a
// surrogate pair arrives from JavaScript as that character, whichever half it was.

import ./plan { Offer }

// One of an offer's two flights, or its fare, by the name of its field.
pub type Leg = outbound | inbound | fare

// The first offer that has a garbled description or fare name, counting from 0. If it has several,
// this names its outbound, or else its return.
pub data Garbled { position: Size, leg: Leg }

Garbled is Shown {
  fn text(self) -> Text {
    field = match @leg {
      :outbound => "outbound description"
      :inbound => "return description"
      :fare => "fare name"
    }

    "the {field} of offer {@position} has U+FFFD or half of a surrogate pair"
  }
}

// These bytes are U+FFFD in UTF-8, and can't be part of any other characters.
pub spec fn is_intact(description: Str) -> Bool {
  not description.bytes.contains([0xef, 0xbf, 0xbd])
}

pub spec fn are_intact(offers: [Offer]) -> Bool {
  every offer in offers {
    is_intact(offer.outbound) and is_intact(offer.inbound) and is_intact(offer.fare)
  }
}

// Whether a refusal names garbled text, and none comes before it.
pub spec fn Garbled.is_first_in(self, offers: [Offer]) -> Bool {
  @position < offers.size and are_intact(offers[..@position]) and match @leg {
    :outbound => not is_intact(offers[@position].outbound)
    :inbound => is_intact(offers[@position].outbound) and not is_intact(offers[@position].inbound)
    :fare => is_intact(offers[@position].outbound)
      and is_intact(offers[@position].inbound)
      and not is_intact(offers[@position].fare)
  }
}

pub fn is_garbled(description: Str) -> Bool {
  claim result == not is_intact(description)

  description.contains("\u{fffd}")
}

// This reads a description again for each of its offers, so test the distinct ones first.
pub fn refuse_garbled(offers: [Offer]) fails Garbled {
  claim succeeds == are_intact(offers)
  claim if fails Garbled(refusal) { refusal.is_first_in(offers) }

  for position, offer in offers {
    if is_garbled(offer.outbound) { fail Garbled { position, leg: :outbound } }
    if is_garbled(offer.inbound) { fail Garbled { position, leg: :inbound } }
    if is_garbled(offer.fare) { fail Garbled { position, leg: :fare } }
  }
}
