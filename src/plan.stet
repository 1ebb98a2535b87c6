// What a payload holds, as values. A flight is known by its position in a list of descriptions.

// The largest whole number that a browser holds exactly.
pub const max_cents = (1 << 53) - 1

pub type Cents = Int where 0 <= it <= max_cents

// A flight and an amount of money.
pub data Fare { flight: Size, cents: Cents }

pub data Plan {
  // Both lists of descriptions are in ascending order, with no repeats.
  outbound_flights: List<Text>,
  return_flights: List<Text>,

  // For each outbound flight, the returns that are listed one by one, with the round trip's price.
  leftovers: List<List<Fare>>,
}
