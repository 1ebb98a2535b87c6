// U+FFFD marks text that was lost, so it can't be trusted to tell two flights apart. Half of a
// surrogate pair arrives from JavaScript as that character, whichever half it was.

import ./plan { Offer }

// These bytes are U+FFFD in UTF-8, and can't be part of any other characters.
pub spec fn is_intact(description: Str) -> Bool {
  not description.bytes.contains([0xef, 0xbf, 0xbd])
}

pub spec fn are_intact(offers: [Offer]) -> Bool {
  every offer in offers { is_intact(offer.outbound) and is_intact(offer.inbound) }
}
