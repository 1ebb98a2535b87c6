// What a payload holds, as values. A flight is known by its position in a list of descriptions.

import ./selection { Selection }

// The first format has no fare names, and is still written for a search that has none.
pub const unnamed_version = 1
pub const named_version = 2

// The largest whole number that a browser holds exactly.
pub const max_cents = (1 << 53) - 1

pub type Cents = Int where 0 <= it <= max_cents

// A round trip. The return flight is called `inbound`, since `return` is a keyword. `fare` is the
// name of what the price buys, such as Basic or Flex.
pub data Offer { outbound: Text, inbound: Text, cents: Cents, fare: Text = "" }

// A flight and an amount of money. It has no name, since that's kept once for a whole Section.
pub data Fare { flight: Size, cents: Cents }

// The real price of a group's pairing, where that isn't the sum of its parts.
pub data Correction { row: Size, column: Size, cents: Cents }

// Every one of these outbound flights is offered with every one of these returns, for the sum of
// their two amounts unless it's corrected.
pub type Group {
  // The rows and the columns.
  pub readonly outbound: List<Fare>,
  pub readonly inbound: List<Fare>,

  pub readonly corrections: List<Correction>,
}
  claim are_sides(@outbound, @inbound)
  claim corrections_fit(@corrections, @outbound.size, @inbound.size)

pub fn Group.new(
  take outbound: List<Fare>,
  take inbound: List<Fare>,
  take corrections: List<Correction>,
) -> Group {
  proved require are_sides(outbound, inbound)
  proved require corrections_fit(corrections, outbound.size, inbound.size)

  Group { outbound, inbound, corrections }
}

pub spec fn are_sides(outbound: [Fare], inbound: [Fare]) -> Bool {
  is_side(outbound) and is_side(inbound) and every row in outbound {
    every column in inbound { row.cents + column.cents <= max_cents }
  }
}

// A side is in ascending order of flight, and isn't empty.
pub spec fn is_side(parts: [Fare]) -> Bool {
  parts.size > 0 and every i in 1..parts.size { parts[i - 1].flight < parts[i].flight }
}

// Corrections are inside their group, in ascending order of row and then of column.
pub spec fn corrections_fit(corrections: [Correction], rows: Int, columns: Int) -> Bool {
  (every correction in corrections { correction.row < rows and correction.column < columns })
    and every j in 0..corrections.size {
      every i in 0..j {
        corrections[i].is_before(corrections[j].row, corrections[j].column)
      }
    }
}

pub spec fn Correction.is_before(self, row: Int, column: Int) -> Bool {
  @row < row or (@row == row and @column < column)
}

// What a pairing costs: its correction's price if it has one, and otherwise the sum of its parts.
pub spec fn Group.price(self, row: Int, column: Int) -> Int {
  opaque

  require 0 <= row < @outbound.size, 0 <= column < @inbound.size

  claim 0 <= result <= max_cents
  claim every fix in @corrections {
    if fix.row == row and fix.column == column { result == fix.cents }
  }

  claim result == @outbound[row].cents + @inbound[column].cents
    or any fix in @corrections { fix.row == row and fix.column == column }

  match @corrections.find_where(fix => fix.row == row and fix.column == column) {
    some(at) => @corrections[at].cents
    none => @outbound[row].cents + @inbound[column].cents
  }
}

// Whether the outbound flight at `row` is offered with this return, at this price.
pub spec fn Group.row_has(self, row: Int, fare: Fare) -> Bool {
  0 <= row < @outbound.size and any column in 0..@inbound.size {
    @inbound[column].flight == fare.flight and @price(row, column) == fare.cents
  }
}

pub spec fn Group.has(self, outbound: Int, fare: Fare) -> Bool {
  any row in 0..@outbound.size { @outbound[row].flight == outbound and @row_has(row, fare) }
}

pub fn highest_part(parts: [Fare]) -> Cents {
  claim every part in parts { part.cents <= result }
  claim result == 0 or any part in parts { part.cents == result }

  var highest: Cents = 0
  for part in parts { highest = max(highest, part.cents) }
  highest
}

pub spec fn is_by_flight(fares: [Fare]) -> Bool {
  every i in 1..fares.size { fares[i - 1].flight <= fares[i].flight }
}

pub spec fn flights_are_below(fares: [Fare], count: Int) -> Bool {
  every fare in fares { fare.flight < count }
}

// Appends the returns and prices that the group has for its outbound flight at `row`.
pub fn Group.expand_row(self, row: Size, edit fares: List<Fare>) {
  require row < @outbound.size

  claim every fare: Fare {
    fares.has(fare) == ((old fares).has(fare) or @row_has(row, fare))
  }

  // It adds one fare for each of the group's returns, and leaves the earlier ones alone.
  claim fares.size == old fares.size + @inbound.size
  claim every i in 0..old fares.size { fares[i] == (old fares)[i] }
  claim every column in 0..@inbound.size {
    fares[old fares.size + column].flight == @inbound[column].flight
      and fares[old fares.size + column].cents == @price(row, column)
  }

  start = fares.size
  outbound_part = @outbound[row].cents
  for part in @inbound {
    fares.push(Fare { flight: part.flight, cents: outbound_part + part.cents })
  }

  first = @corrections.partition_point(correction => correction.row < row)
  for at in first..@corrections.size {
    invariant every column in 0..@inbound.size {
      fares[start + column].cents
        == if any i in first..at { @corrections[i].column == column } {
          @price(row, column)
        } else {
          outbound_part + @inbound[column].cents
        }
    }

    correction = @corrections[at]
    if correction.row != row { break }
    fares[start + correction.column].cents = correction.cents
  }
}

pub data Plan {
  // Both lists of descriptions are in ascending order, with no repeats.
  outbound_flights: List<Text>,
  return_flights: List<Text>,

  // So are these, by name.
  sections: List<Section>,
}

// The offers that have one fare name. Its groups and leftovers know a flight by its position in
// one of its selections.
pub data Section {
  name: Text,
  outbound: Selection,
  returns: Selection,
  groups: List<Group>,

  // For each outbound flight, the offers that are in no group, with the round trip's price.
  leftovers: List<List<Fare>>,
}

// An offer, by the positions of its flights and its fare in a plan.
pub data Entry { outbound: Size, inbound: Size, section: Size, cents: Cents }

// Whether a plan stands for an offer. This is what a payload means.
pub spec fn Plan.has(self, offer: Offer) -> Bool {
  any entry: Entry { @stores(entry) and @offer_for(entry) == offer }
}

pub spec fn Plan.stores(self, entry: Entry) -> Bool {
  @knows(entry) and @sections[entry.section].has(entry.outbound, entry.inbound, entry.cents)
}

pub spec fn Plan.knows(self, entry: Entry) -> Bool {
  entry.outbound < @outbound_flights.size
    and entry.inbound < @return_flights.size
    and entry.section < @sections.size
}

pub inline fn Plan.offer_for(self, entry: Entry) -> Offer {
  proved require @knows(entry)

  // `has` rests on this, so a slip here would otherwise change the claims along with the code.
  claim result.outbound == @outbound_flights[entry.outbound]
  claim result.inbound == @return_flights[entry.inbound]
  claim result.cents == entry.cents and result.fare == @sections[entry.section].name

  Offer {
    outbound: @outbound_flights[entry.outbound],
    inbound: @return_flights[entry.inbound],
    cents: entry.cents,
    fare: @sections[entry.section].name,
  }
}

// The sections from `start` up to `end`.
pub data Span { start: Size, end: Size }

pub fn Span.has(self, section: Size) -> Bool { @start <= section < @end }

// Whether a call that's limited to a fare, or to none, covers a name.
pub spec fn is_wanted(name: Str, fare: Str?) -> Bool {
  if fare is some(only) { name == only } else { true }
}

pub fn Plan.sections_for(self, fare: Str?) -> Span {
  proved require are_by_name(@sections)

  claim result.start <= result.end <= @sections.size
  claim every at, section in @sections { result.has(at) == is_wanted(section.name, fare) }

  name = fare else return Span { start: 0, end: @sections.size }
  Span {
    start: @sections.partition_point(section => section.name < name),
    end: @sections.partition_point(section => section.name <= name),
  }
}

// Another writer may store a fare that has none.
pub fn Section.has_offers(self) -> Bool {
  not @groups.is_empty() or @leftovers.any(fares => not fares.is_empty())
}

pub spec fn Plan.has_offer_in(self, name: Str) -> Bool {
  any offer: Offer { @has(offer) and offer.fare == name }
}

pub proof fn has_an_offer(plan: Plan, at: Size) {
  require plan.is_valid(), at < plan.sections.size

  claim if plan.sections[at].has_offers() { plan.has_offer_in(plan.sections[at].name) }

  section = plan.sections[at]
  if section.groups.first() is some(group) {
    fare = Fare { flight: group.inbound[0].flight, cents: group.price(0, 0) }
    is_an_offer(plan, at, group.outbound[0].flight, fare)
  } else if section.leftovers.find_where(fares => not fares.is_empty()) is some(row) {
    is_an_offer(plan, at, row, section.leftovers[row][0])
  }
}

proof fn is_an_offer(plan: Plan, at: Size, row: Size, fare: Fare) {
  require plan.is_valid(), at < plan.sections.size, plan.sections[at].has_fare(row, fare)

  claim plan.has_offer_in(plan.sections[at].name)

  section = plan.sections[at]
  entry = Entry {
    outbound: section.outbound.flight(row),
    inbound: section.returns.flight(fare.flight),
    section: at,
    cents: fare.cents,
  }

  prove plan.stores(entry) and plan.has(plan.offer_for(entry))
}

// Takes the flights' positions in the plan.
pub spec fn Section.has(self, outbound: Int, inbound: Int, cents: Cents) -> Bool {
  any row in 0..@outbound.size() {
    any column in 0..@returns.size() {
      @outbound.flight(row) == outbound
        and @returns.flight(column) == inbound
        and @has_fare(row, Fare { flight: column, cents })
    }
  }
}

// Whether a plan stands for each of these offers, and no other, and describes no other outbound
// flight.
pub spec fn Plan.holds(self, offers: [Offer]) -> Bool {
  (every offer: Offer { @has(offer) == offers.has(offer) }) and every flight in @outbound_flights {
    any offer in offers { offer.outbound == flight }
  }
}

pub spec fn Section.has_fare(self, outbound: Int, fare: Fare) -> Bool {
  is_listed(@leftovers, outbound, fare) or is_grouped(@groups, outbound, fare)
}

pub spec fn is_listed(lists: [List<Fare>], outbound: Int, fare: Fare) -> Bool {
  0 <= outbound < lists.size and lists[outbound].has(fare)
}

pub spec fn is_grouped(groups: [Group], outbound: Int, fare: Fare) -> Bool {
  any group in groups { group.has(outbound, fare) }
}

// How many offers a plan stores. One that it stores twice counts twice.
pub spec fn Plan.stored_count(self) -> Int { @sections.sum(section => section.stored_count()) }

pub spec fn Section.stored_count(self) -> Int {
  @groups.sum(pairing_count) + listed_count(@leftovers)
}

pub spec fn pairing_count(group: Group) -> Int { group.outbound.size * group.inbound.size }

pub spec fn listed_count(lists: [List<Fare>]) -> Int { lists.sum(fares => fares.size) }

// The count itself could overflow, so this stops once it's past the limit.
pub fn Plan.stores_more_than(self, limit: Size) -> Bool {
  claim result == (@stored_count() > limit)

  var room: i128 = limit
  for section in @sections {
    for group in section.groups {
      room -= i128(group.outbound.size) * group.inbound.size
      if room < 0 { return true }
    }

    for fares in section.leftovers {
      room -= fares.size
      if room < 0 { return true }
    }
  }

  false
}

// Whether a plan's lists are in order, and every flight that it mentions has a description.
pub spec fn Plan.is_valid(self) -> Bool {
  is_ascending(@outbound_flights)
    and is_ascending(@return_flights)
    and are_by_name(@sections)
    and every section in @sections { section.fits(@outbound_flights.size, @return_flights.size) }
}

pub spec fn are_by_name(sections: [Section]) -> Bool {
  every j in 0..sections.size {
    every i in 0..j { sections[i].name < sections[j].name }
  }
}

pub spec fn Section.fits(self, outbound_count: Int, return_count: Int) -> Bool {
  @outbound.is_below(outbound_count) and @returns.is_below(return_count) and @has_known_flights()
}

pub spec fn Section.has_known_flights(self) -> Bool {
  are_known(@groups, @leftovers, @outbound.size(), @returns.size())
}

pub spec fn are_known(
  groups: [Group],
  leftovers: [List<Fare>],
  outbound_count: Int,
  return_count: Int,
) -> Bool {
  leftovers.size == outbound_count
    and (every fares in leftovers { flights_are_below(fares, return_count) })
    and every group in groups { group.has_flights_below(outbound_count, return_count) }
}

pub spec fn Group.has_flights_below(self, outbound_count: Int, return_count: Int) -> Bool {
  flights_are_below(@outbound, outbound_count) and flights_are_below(@inbound, return_count)
}

// Groups and leftovers mention only the flights of their offers.
pub proof fn flights_are_known(groups: [Group], leftovers: [List<Fare>], return_count: Int) {
  require leftovers.size <= 1 << 56
  require every outbound: Size {
    every fare: Fare {
      if is_listed(leftovers, outbound, fare) or is_grouped(groups, outbound, fare) {
        outbound < leftovers.size and fare.flight < return_count
      }
    }
  }

  claim every fares in leftovers { flights_are_below(fares, return_count) }
  claim every group in groups { group.has_flights_below(leftovers.size, return_count) }

  prove every group in groups {
    every row, outbound in group.outbound {
      every column, inbound in group.inbound {
        outbound.flight < leftovers.size and inbound.flight < return_count
      }
    }
  } by {
    fare = Fare { flight: inbound.flight, cents: group.price(row, column) }
    prove group.row_has(row, fare) and is_grouped(groups, outbound.flight, fare)
  }
}

pub spec fn is_ascending(descriptions: [Text]) -> Bool {
  every j in 0..descriptions.size {
    every i in 0..j { descriptions[i] < descriptions[j] }
  }
}
