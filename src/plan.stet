// What a payload holds, as values. A flight is known by its position in a list of descriptions.

// The largest whole number that a browser holds exactly.
pub const max_cents = (1 << 53) - 1

pub type Cents = Int where 0 <= it <= max_cents

// A flight and an amount of money.
pub data Fare { flight: Size, cents: Cents }

// The real price of a group's pairing, where that isn't the sum of its parts.
pub data Correction { row: Size, column: Size, cents: Cents }

// Every one of these outbound flights is offered with every one of these returns, for the sum of
// their two amounts unless it's corrected.
pub data Group {
  // The rows and the columns. Each list is in ascending order of flight, and isn't empty.
  outbound: List<Fare>,
  returns: List<Fare>,

  // In ascending order of row, and then of column.
  corrections: List<Correction> = [],
}

// Appends the returns and prices that the group has for its outbound flight at `row`.
pub fn Group.expand_row(self, row: Size, edit fares: List<Fare>) {
  start = fares.size
  outbound_part = @outbound[row].cents
  for part in @returns {
    fares.push(Fare { flight: part.flight, cents: outbound_part + part.cents })
  }

  first = @corrections.partition_point(correction => correction.row < row)
  for correction in @corrections[first..] {
    if correction.row != row { break }
    fares[start + correction.column].cents = correction.cents
  }
}

pub data Plan {
  // Both lists of descriptions are in ascending order, with no repeats.
  outbound_flights: List<Text>,
  return_flights: List<Text>,

  groups: List<Group>,

  // For each outbound flight, the offers that are in no group, with the round trip's price.
  leftovers: List<List<Fare>>,
}
