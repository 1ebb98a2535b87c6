import random
import ../../bench/markets { Market }
import ../../bench/searches { Search }
import ../search as general
import ../sharing

fn expect_same_payload(offers: [Offer]) {
  for batch in sharing.split_by_fare(offers) {
    expect factorize(batch) == general.factorize(sharing.share_flights(batch))
  }
}

type Side = u8 where 4 <= it <= 24

test "a search like the load's has the general search's payload" (number: Int, side: Side) {
  expect_same_payload(Search(number, side, side).offers(is_named: each(false, true)))
}

test "every kind of market has the general search's payload" (seed: Int, side: Side) {
  for market in Market.all { expect_same_payload(markets.offers(market, side, seed)) }
}

test "close votes and extreme prices give the general search's payload" (seed: Int, side: Side) {
  var rng = random.new(seed)
  expect_same_payload(markets.noisy_offers(edit rng, side, rng.between(4, 24)))
}

test "the most rows and the most columns give the general search's payload" {
  (height, width) = each((255, 6), (6, 255))
  var rng = random.new(each(0..3))
  expect_same_payload(markets.noisy_offers(edit rng, height, width))
}
