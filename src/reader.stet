// Reads a payload as a plan, and checks all of it. FORMAT.md describes the bytes.
//
// A count is refused if there aren't that many bytes left, and only a little room is made for one
// before its items are read. So a false count can't fill memory.

must not panic

import leb128
import ./plan {
  Cents, Correction, Fare, Group, Plan, corrections_fit, flights_are_below, format_version,
  highest_part, is_ascending, is_side, max_cents,
}

// Why a payload was refused. Each number is an offset in the payload.
pub type Damaged =
  | unknown_version
  | bad_number(Size)
  | out_of_range(Size)
  | bad_description(Size)
  | trailing_bytes(Size)

Damaged is Shown {
  fn text(self) -> Text {
    match self {
      :unknown_version => "the payload doesn't begin with a known format version"
      :bad_number(at) => "the number at byte {at} is cut short or too long"
      :out_of_range(at) => "the number at byte {at} is out of range"
      :bad_description(at) => "the flight at byte {at} is cut short, out of order or not UTF-8"
      :trailing_bytes(at) => "there's more data after the payload's end, at byte {at}"
    }
  }
}

// The most items that a list is given room for before they're read.
const max_reserved = 1024

pub fn read_plan(payload: [u8]) -> Plan fails Damaged {
  claim terminates
  claim if succeeds { result.has_known_flights() }
  claim if succeeds {
    is_ascending(result.outbound_flights) and is_ascending(result.return_flights)
  }

  if payload.first() != format_version { fail :unknown_version }
  var input = Input { bytes: payload, at: 1 }
  outbound_flights = input.flights()
  return_flights = input.flights()

  var groups = List<Group>()
  while input.group(outbound_flights.size, return_flights.size) is some(group) {
    decreases payload.size - input.at

    groups.push(group)
  }

  var leftovers = list_for<List<Fare>>(outbound_flights.size)
  for _ in 0..outbound_flights.size { leftovers.push(input.leftovers(return_flights.size)) }

  if input.at < payload.size { fail :trailing_bytes(input.at) }
  Plan { outbound_flights, return_flights, groups, leftovers }
}

type Input { bytes: [u8], at: Size } where at <= bytes.size
  claim every method { @bytes.size == old @bytes.size and @at >= old @at }

// Reads a number that has to be less than `limit`.
inline fn Input.number_below(edit self, limit: Int) -> Size fails Damaged {
  require limit <= 1 << 56

  claim if succeeds { result < limit and @at > old @at }

  var end: Int = @at
  number = leb128.read(@bytes, edit end) else fail :bad_number(@at)
  if i128(number) >= limit { fail :out_of_range(@at) }
  @at = end
  Int(number)
}

fn list_for<T>(count: Size) -> List<T> {
  var list = List<T>()
  list.reserve_exact(min(count, max_reserved))
  list
}

// Reads how many items follow. Each takes at least a byte.
fn Input.count(edit self) -> Size fails Damaged { @number_below(@bytes.size - @at) }

fn Input.flights(edit self) -> List<Text> fails Damaged {
  claim if succeeds { is_ascending(result) }

  count = @count()
  var descriptions = list_for<Text>(count)
  for _ in 0..count {
    start = @at
    size = @count()
    description = @bytes.slice(@at, @at + size)?.utf8() else fail :bad_description(start)

    // A repeat would let one offer appear twice, and a search needs the order.
    if descriptions.last() is some(previous) and previous >= description {
      fail :bad_description(start)
    }

    descriptions.push(description)
    @at += size
  }

  descriptions
}

// Returns none at the marker that ends the groups.
fn Input.group(edit self, outbound_count: Size, return_count: Size) -> Group? fails Damaged {
  claim if succeeds and result is some(group) {
    group.has_flights_below(outbound_count, return_count)
  }

  claim if succeeds { @at > old @at }

  row_count = @count()
  if row_count == 0 { return none }
  outbound = @parts(row_count, outbound_count, max_cents)

  start = @at
  column_count = @count()
  if column_count == 0 { fail :out_of_range(start) }

  // Even the two highest parts have to add up to a price.
  inbound = @parts(column_count, return_count, max_cents - highest_part(outbound))
  corrections = @corrections(outbound, inbound)
  Group(outbound, inbound, corrections)
}

fn Input.corrections(edit self, outbound: [Fare], inbound: [Fare]) -> List<Correction>
    fails Damaged {
  require inbound.size > 0

  claim if succeeds { corrections_fit(result, outbound.size, inbound.size) }

  count = @count()
  var corrections = list_for<Correction>(count), next_row = 0, next_column = 0
  for _ in 0..count {
    invariant 0 <= next_row and 0 <= next_column <= inbound.size
    invariant corrections_fit(corrections, outbound.size, inbound.size)
    invariant every fix in corrections { fix.is_before(next_row, next_column) }

    start = @at
    ahead = next_column + @number_below(max_cents + 1)
    row = next_row + ahead / inbound.size
    column = ahead % inbound.size
    if row >= outbound.size { fail :out_of_range(start) }
    prove row > next_row or (row == next_row and column >= next_column) by {
      cases ahead < inbound.size
    }

    difference_at = @at
    difference = leb128.from_zigzag(u64(@number_below(2 * max_cents + 1)))
    sum = outbound[row].cents + inbound[column].cents
    cents = Cents.of(i128(sum) + difference) else fail :out_of_range(difference_at)
    corrections.push(Correction { row, column, cents })
    (next_row, next_column) = (row, column + 1)
  }

  corrections
}

fn Input.parts(edit self, count: Size, flight_count: Size, highest: Cents) -> List<Fare>
    fails Damaged {
  require count > 0

  claim if succeeds {
    result.size == count and flights_are_below(result, flight_count) and is_side(result)
  }

  claim if succeeds {
    every part in result { part.cents <= highest }
  }

  lowest = @number_below(highest + 1)
  var parts = list_for<Fare>(count), next_flight = 0
  for _ in 0..count {
    flight = next_flight + @number_below(flight_count - next_flight)
    parts.push(Fare { flight, cents: lowest + @number_below(highest + 1 - lowest) })
    next_flight = flight + 1
  }

  parts
}

fn Input.leftovers(edit self, return_count: Size) -> List<Fare> fails Damaged {
  claim if succeeds { flights_are_below(result, return_count) }

  count = @count()
  var fares = list_for<Fare>(count)
  for _ in 0..count {
    flight = @number_below(return_count)
    fares.push(Fare { flight, cents: @number_below(max_cents + 1) })
  }

  fares
}
