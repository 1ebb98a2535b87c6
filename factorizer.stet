// Compresses round-trip flight offers into a small payload, and reads them back.

pub module

import system
import ./src/catalog
import ./src/dense/dense
import ./src/draft { Draft }
import ./src/format
import ./src/garbled { are_intact, is_garbled }
import ./src/plan
import ./src/reader
import ./src/search
import ./src/sharing { Batch }
import ./src/writer

pub type Cents = plan.Cents
pub type Offer = plan.Offer
pub type Catalog = catalog.Catalog
pub type Return = catalog.Return
pub type Garbled = garbled.Garbled
pub type Leg = garbled.Leg
pub type Damaged = reader.Damaged
pub type TooLarge = catalog.TooLarge

// Returns the payload for a set of offers. Their order doesn't matter, and nor do repeats. It fails
// if a description or a fare name has U+FFFD, or from JavaScript, half of a surrogate pair.
export fn encode(offers: [Offer]) -> List<u8> fails Garbled {
  // No payload is made from text that was lost on its way here, and nothing else is refused.
  claim succeeds == are_intact(offers)
  claim if fails Garbled(refusal) { refusal.is_first_in(offers) }

  // The payload opens, and stands for these offers and no others.
  claim if succeeds { Catalog(result).holds(offers) }

  // It stores no more offers than it was given.
  claim if succeeds { reader.read_plan(result).stored_count() <= offers.size }

  // A group is formed only when it takes fewer bytes than listing its offers.
  claim if succeeds {
    every section in reader.read_plan(result).sections {
      every group in section.groups { format.is_worthwhile(group) }
    }
  }

  claim never panics
  claim terminates

  // This tries the whole round trip on each call that a test makes, with no spec function in it.
  tested claim if succeeds { holds_exactly(result, offers) }
  tested claim same as general_encode

  batches = sharing.split_by_fare(offers)
  var drafts = List<Draft>()
  for done, batch in batches {
    invariant drafts.size == done and draft.are_for(drafts, batches)
    invariant every at in 0..done { are_intact(batches[at].offers) }

    drafts.push(dense.factorize(batch) else general_draft(batch, offers))
  }

  spec found = drafts
  merged = draft.merge(drafts)
  proof draft.merging_keeps_offers(merged, found, batches, offers)
  writer.write(merged)
}

// This takes any batch at all. An ordinary one has a faster way to the same draft. A refusal is for
// the first of all the offers that's garbled, which may be in another batch.
fn general_draft(batch: Batch, offers: [Offer]) -> Draft fails Garbled {
  proved require every offer in batch.offers { offers.has(offer) }

  claim if fails Garbled(refusal) { refusal.is_first_in(offers) }
  claim if succeeds {
    are_intact(batch.offers) and result.name == batch.name and result.is_for(batch.offers)
  }

  claim never panics
  claim terminates

  listed = sharing.share_flights(batch)
  if is_garbled(listed.name)
      or listed.outbound_flights.any(is_garbled)
      or listed.return_flights.any(is_garbled) {
    garbled.refuse_garbled(offers)
  }

  search.factorize(listed)
}

// What `encode` does, with no fast path.
fn general_encode(offers: [Offer]) -> List<u8> fails Garbled {
  claim succeeds == are_intact(offers)
  claim if fails Garbled(refusal) { refusal.is_first_in(offers) }
  claim if succeeds { format.is_payload_for(result, offers) }
  claim never panics
  claim terminates

  garbled.refuse_garbled(offers)
  batches = sharing.split_by_fare(offers)
  drafts = batches.map(batch => search.factorize(sharing.share_flights(batch)))
  spec found = drafts
  merged = draft.merge(drafts)
  proof draft.merging_keeps_offers(merged, found, batches, offers)
  writer.write(merged)
}

// Returns every offer in a payload, as `Catalog.offers` does. To list only some, open a Catalog.
// The offers that are stored with the empty name are read as having the name `default_fare`.
export fn decode(
  payload: [u8],
  max_bytes: Size = system.default_decode_limit,
  default_fare: Str = "",
) -> List<Offer> fails Damaged | TooLarge {
  // These hold for any bytes, and not only for what `encode` writes.
  claim if succeeds { catalog.are_in_order(result) }
  claim if succeeds { result.sum(catalog.size_in_memory) <= max_bytes }

  claim never panics
  claim terminates

  Catalog(payload, default_fare).offers(max_bytes)
}

// Whether a payload decodes to each of these offers once, and to nothing else.
fn holds_exactly(payload: [u8], offers: [Offer]) -> Bool {
  decoded = decode(payload) catch _ { return false }
  wanted = Set.of(offers)
  decoded.size == wanted.size and Set.of(decoded) == wanted
}
