// Makes up search results, for the benchmark and the tests.

import factorizer { Offer }
import random

pub type Market =
  // Every pairing is offered, and every price adds up.
  | regular
  // Four airlines, none of which combines with another.
  | airlines
  // 3% of the prices have a discount of their own.
  | discounts
  // 2% of the pairings are missing.
  | sold_out
  // A round trip pays the higher of its two flights' booking classes, in both directions.
  | classes
  // A tax on the total is rounded, so many prices are a cent away from adding up.
  | rounding
  // A basic and a flexible fare for each pairing.
  | two_fares
  // Airlines, classes, discounts and missing pairings, all at once.
  | mixed
  // Every price is random.
  | unrelated
  // Every price is one of eight, at random. That makes many small groups, which is slow.
  | coincidences

data Flight { description: Text, airline: Size, class: Size, fares: [Int; 3] }

const airline_codes: List<Text> = ["AF", "BA", "KL", "LH"]

// Returns offers that combine `size` outbound flights with as many returns.
pub fn offers(market: Market, size: Size, seed: Int = 1) -> List<Offer> {
  var rng = random.new(seed), result = List<Offer>()
  outbound = List.filled_by(size, number => flight(edit rng, number, "JFK-AMS 2027-03-05"))
  returns = List.filled_by(size, number => flight(edit rng, number, "AMS-JFK 2027-03-19"))
  for there in outbound {
    for back in returns {
      if market is :airlines | :mixed and there.airline != back.airline { continue }
      if market is :sold_out | :mixed and rng.chance(0.02) { continue }
      class = if market is :classes | :mixed { max(there.class, back.class) } else { 0 }
      var cents = there.fares[class] + back.fares[class]
      if market is :discounts | :mixed and rng.chance(0.03) { cents -= 1 + rng.below(5_000) }
      if market is :rounding { cents = (cents * 1_075 + 500) / 1_000 }
      if market is :unrelated { cents = 30_000 + rng.below(90_000) }
      if market is :coincidences { cents = 30_000 + 9_900 * rng.below(8) }
      result.push(Offer { outbound: there.description, inbound: back.description, cents })
      if market is :two_fares {
        flexible = there.fares[2] + back.fares[2]
        result.push(Offer {
          outbound: there.description,
          inbound: back.description,
          cents: flexible,
        })
      }
    }
  }

  result
}

fn flight(edit rng: random.Rng, number: Int, route: Str) -> Flight {
  airline = rng.below(airline_codes.size)
  departure = "{rng.below(24).zero_pad(2)}:{(5 * rng.below(12)).zero_pad(2)}"
  Flight {
    description: "{route} {departure} {airline_codes[airline]}{100 + number}",
    airline,
    class: rng.below(3),
    fares: [15_000 + rng.below(10_000), 25_000 + rng.below(15_000), 40_000 + rng.below(30_000)],
  }
}

// Returns offers whose prices nearly add up, with so few different errors that the search meets
// many ties. The prices may stop at 0, or at the highest that the encoder's dense tables hold.
pub fn noisy_offers(edit rng: random.Rng, height: Size, width: Size) -> List<Offer> {
  highest = (1 << 30) - 1
  spread = [3, 200, 50_000, highest][rng.below(4)]
  base = [0, -spread / 3, 30_000, highest - spread][rng.below(4)]
  errors = List.filled_by(rng.between(1, 6), _ => rng.between(-spread, spread) / rng.between(1, 99))
  (missing, wrong) = (0.4 * rng.float() * rng.float(), rng.float() * rng.float())
  fare_count = rng.between(1, 3)

  parts = List.filled_by(height + width, _ => rng.below(spread))
  var result = List<Offer>()
  for row in 0..height {
    for column in 0..width {
      for fare in 0..fare_count {
        if row + column > 0 and rng.chance(missing) { continue }
        error = if rng.chance(wrong) { errors[rng.below(errors.size)] } else { 0 }
        cents = (base + parts[row] + parts[height + column] + 70 * fare + error).clamp(0, highest)
        result.push(Offer { outbound: "out {row}", inbound: "back {column}", cents })
      }
    }
  }

  rng.shuffle(edit result)
  result
}
