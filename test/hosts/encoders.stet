// Gives check.mjs each encoder by itself, and offers to try them on.

import factorizer { Offer }
import random
import ../../bench/markets { Market }
import ../../bench/searches { Search }
import ../../src/dense/dense
import ../../src/draft
import ../../src/search
import ../../src/sharing
import ../../src/writer

export fn fast_encode(offers: [Offer]) -> List<u8>? {
  var drafts = List<draft.Draft>()
  for batch in sharing.split_by_fare(offers) { drafts.push(try dense.factorize(batch)) }
  writer.write(draft.merge(drafts))
}

export fn general_encode(offers: [Offer]) -> List<u8> {
  batches = sharing.split_by_fare(offers)
  writer.write(draft.merge(batches.map(batch => search.factorize(sharing.share_flights(batch)))))
}

// Returns searches that the fast path takes. The noisy ones reach its highest price, and the last
// two have the most rows and the most columns.
export fn ordinary_searches() -> List<List<Offer>> {
  var rng = random.new(1), all = Market.all.map(market => markets.offers(market, 40))
  all.push(Search(0, 30, 40).offers())
  for number in 0..4 { all.push(Search(number, 30, 40).offers(is_named: true)) }
  for side in 4..44 {
    all.push(markets.noisy_offers(edit rng, side, rng.between(4, 40)))
  }

  all.push(markets.noisy_offers(edit rng, 255, 12))
  all.push(markets.noisy_offers(edit rng, 12, 255))
  all
}
