// What a payload holds, as values. A flight is known by its position in a list of descriptions.

pub const format_version = 1

// The largest whole number that a browser holds exactly.
pub const max_cents = (1 << 53) - 1

pub type Cents = Int where 0 <= it <= max_cents

// A round trip. The return flight is called `inbound`, since `return` is a keyword.
pub data Offer { outbound: Text, inbound: Text, cents: Cents }

// A flight and an amount of money.
pub data Fare { flight: Size, cents: Cents }

// The real price of a group's pairing, where that isn't the sum of its parts.
pub data Correction { row: Size, column: Size, cents: Cents }

// Every one of these outbound flights is offered with every one of these returns, for the sum of
// their two amounts unless it's corrected.
pub type Group {
  // The rows and the columns. Each list is in ascending order of flight, and isn't empty.
  pub readonly outbound: List<Fare>,
  pub readonly inbound: List<Fare>,

  // In ascending order of row, and then of column.
  pub readonly corrections: List<Correction>,
}
  claim highest_part(@outbound) + highest_part(@inbound) <= max_cents
  claim corrections_fit(@corrections, @outbound.size, @inbound.size)

pub fn Group.new(
  take outbound: List<Fare>,
  take inbound: List<Fare>,
  take corrections: List<Correction>,
) -> Group {
  proved require highest_part(outbound) + highest_part(inbound) <= max_cents
  proved require corrections_fit(corrections, outbound.size, inbound.size)

  Group { outbound, inbound, corrections }
}

pub spec fn corrections_fit(corrections: [Correction], rows: Int, columns: Int) -> Bool {
  every correction in corrections { correction.row < rows and correction.column < columns }
}

pub fn highest_part(parts: [Fare]) -> Cents {
  claim every part in parts { part.cents <= result }
  claim result == 0 or any part in parts { part.cents == result }

  var highest: Cents = 0
  for part in parts { highest = max(highest, part.cents) }
  highest
}

pub spec fn flights_are_below(fares: [Fare], count: Int) -> Bool {
  every fare in fares { fare.flight < count }
}

// Appends the returns and prices that the group has for its outbound flight at `row`.
pub fn Group.expand_row(self, row: Size, edit fares: List<Fare>) {
  require row < @outbound.size

  // It adds one fare for each of the group's returns, and leaves the earlier ones alone.
  claim fares.size == old fares.size + @inbound.size
  claim every i in 0..old fares.size { fares[i] == (old fares)[i] }
  claim every i in old fares.size..fares.size {
    fares[i].flight == @inbound[i - old fares.size].flight
  }

  start = fares.size
  outbound_part = @outbound[row].cents
  for part in @inbound {
    fares.push(Fare { flight: part.flight, cents: outbound_part + part.cents })
  }

  first = @corrections.partition_point(correction => correction.row < row)
  for correction in @corrections[first..] {
    if correction.row != row { break }
    fares[start + correction.column].cents = correction.cents
  }
}

pub data Plan {
  // Both lists of descriptions are in ascending order, with no repeats.
  outbound_flights: List<Text>,
  return_flights: List<Text>,

  groups: List<Group>,

  // For each outbound flight, the offers that are in no group, with the round trip's price.
  leftovers: List<List<Fare>>,
}

// Whether every flight that a plan mentions has a description.
pub spec fn Plan.has_known_flights(self) -> Bool {
  @leftovers.size == @outbound_flights.size
    and (every fares in @leftovers { flights_are_below(fares, @return_flights.size) })
    and every group in @groups {
      group.has_flights_below(@outbound_flights.size, @return_flights.size)
    }
}

pub spec fn Group.has_flights_below(self, outbound_count: Int, return_count: Int) -> Bool {
  flights_are_below(@outbound, outbound_count) and flights_are_below(@inbound, return_count)
}

pub spec fn is_ascending(descriptions: [Text]) -> Bool {
  every j in 0..descriptions.size {
    every i in 0..j { descriptions[i] < descriptions[j] }
  }
}
