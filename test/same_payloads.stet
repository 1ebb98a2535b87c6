// Checks that the built encoder, with its vector code, writes what the general search
// would. Its argument is how many inputs of each kind to try.

import factorizer { Offer }
import random
import ../bench/markets { Market }
import ../bench/searches { Search }
import ../src/dense/dense
import ../src/search
import ../src/sharing

fn main() {
  count = Env.args().first()?.to_int() else 40
  var rng = random.new(1)
  for number in 0..count {
    check("search {number}", Search(number).offers())
    check("named search {number}", Search(number).offers(is_named: true))
    check("market {number}", markets.offers(Market.all[number % Market.all.size], 70, number))
    for most in [10, 20, 40, 255] {
      (height, width) = (rng.between(4, most), rng.between(4, most))
      check("noise {number}, up to {most}", markets.noisy_offers(edit rng, height, width))
    }
  }

  check("the largest table", markets.offers(:regular, 255))
  check("the largest table, with discounts", markets.offers(:discounts, 255))
  check("the most offers that the fast path takes", fullest_tables())
}

// Returns 16 fares for each of 255 by 255 pairings, from 0 up to the highest price that's taken.
fn fullest_tables() -> List<Offer> {
  highest = (1 << 30) - 1
  List.filled_by(255 * 255 * 16, at => {
    (fare, row, column) = (at % 16, at / 16 % 255, at / 16 / 255)
    cents = highest * fare / 15 + 7 * row - 7 * column + Int(at % 97 == 0)
    Offer { outbound: "out {row}", inbound: "back {column}", cents: cents.clamp(0, highest) }
  })
}

fn check(name: Str, offers: [Offer]) {
  for batch in sharing.split_by_fare(offers) {
    fast = dense.factorize(batch) else panic("{name} missed the fast path")
    if fast != search.factorize(sharing.share_flights(batch)) {
      panic("{name} has another payload")
    }
  }
}
