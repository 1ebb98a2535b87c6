// Reads a payload as a plan, and checks all of it. FORMAT.md describes the bytes.
//
// Nothing is allocated for a count before its items are read, so a false count can't fill memory.

import leb128
import ./plan { Cents, Correction, Fare, Group, Plan, max_cents }
import ./writer { format_version }

// Why a payload was refused. Each number is an offset in the payload.
pub type Damaged =
  | unknown_version
  | bad_number(Size)
  | out_of_range(Size)
  | bad_description(Size)
  | trailing_bytes(Size)

Damaged is Shown {
  fn text(self) -> Text {
    match self {
      :unknown_version => "the payload doesn't begin with a known format version"
      :bad_number(at) => "the number at byte {at} is cut short or too long"
      :out_of_range(at) => "the number at byte {at} is out of range"
      :bad_description(at) => "the flight at byte {at} is cut short, out of order or not UTF-8"
      :trailing_bytes(at) => "there's more data after the payload's end, at byte {at}"
    }
  }
}

pub fn read_plan(payload: [u8]) -> Plan fails Damaged {
  if payload.first() != format_version { fail :unknown_version }
  var input = Input { bytes: payload, at: 1 }
  outbound_flights = input.flights()
  return_flights = input.flights()

  var groups = List<Group>()
  while input.group(outbound_flights.size, return_flights.size) is some(group) {
    groups.push(group)
  }

  var leftovers = List<List<Fare>>()
  for _ in outbound_flights { leftovers.push(input.leftovers(return_flights.size)) }

  if input.at < payload.size { fail :trailing_bytes(input.at) }
  Plan { outbound_flights, return_flights, groups, leftovers }
}

type Input { bytes: [u8], at: Size } where at <= bytes.size

// Reads a number that has to be less than `limit`.
fn Input.number_below(edit self, limit: Int) -> Size fails Damaged {
  require limit <= 1 << 56

  claim if succeeds { result < limit }

  var end: Int = @at
  number = leb128.read(@bytes, edit end) else fail :bad_number(@at)
  if i128(number) >= limit { fail :out_of_range(@at) }
  @at = end
  Int(number)
}

// Reads how many items follow. Each takes at least a byte.
fn Input.count(edit self) -> Size fails Damaged { @number_below(@bytes.size - @at) }

fn Input.flights(edit self) -> List<Text> fails Damaged {
  var descriptions = List<Text>()
  for _ in 0..@count() {
    start = @at
    size = @count()
    description = @bytes.slice(@at, @at + size)?.utf8() else fail :bad_description(start)

    // A repeat would let one offer appear twice, and a search needs the order.
    if descriptions.last() is some(previous) and previous >= description {
      fail :bad_description(start)
    }

    descriptions.push(description)
    @at += size
  }

  descriptions
}

// Returns none at the marker that ends the groups.
fn Input.group(edit self, outbound_count: Size, return_count: Size) -> Group? fails Damaged {
  row_count = @count()
  if row_count == 0 { return none }
  outbound = @parts(row_count, outbound_count, max_cents)

  start = @at
  column_count = @count()
  if column_count == 0 { fail :out_of_range(start) }

  // Even the two highest parts have to add up to a price.
  var highest: Cents = 0
  for part in outbound { highest = max(highest, part.cents) }
  returns = @parts(column_count, return_count, max_cents - highest)
  Group { corrections: @corrections(outbound, returns), outbound, returns }
}

fn Input.corrections(edit self, outbound: [Fare], returns: [Fare]) -> List<Correction>
    fails Damaged {
  require returns.size > 0

  var corrections = List<Correction>(), next_row = 0, next_column = 0
  for _ in 0..@count() {
    start = @at
    ahead = next_column + @number_below(max_cents + 1)
    row = next_row + ahead / returns.size
    column = ahead % returns.size
    if row >= outbound.size { fail :out_of_range(start) }

    difference_at = @at
    difference = leb128.from_zigzag(u64(@number_below(2 * max_cents + 1)))
    sum = outbound[row].cents + returns[column].cents
    cents = Cents.of(i128(sum) + difference) else fail :out_of_range(difference_at)
    corrections.push(Correction { row, column, cents })
    (next_row, next_column) = (row, column + 1)
  }

  corrections
}

fn Input.parts(edit self, count: Size, flight_count: Size, highest: Cents) -> List<Fare>
    fails Damaged {
  lowest = @number_below(highest + 1)
  var parts = List<Fare>(), next_flight = 0
  for _ in 0..count {
    flight = next_flight + @number_below(flight_count - next_flight)
    parts.push(Fare { flight, cents: lowest + @number_below(highest + 1 - lowest) })
    next_flight = flight + 1
  }

  parts
}

fn Input.leftovers(edit self, return_count: Size) -> List<Fare> fails Damaged {
  var fares = List<Fare>()
  for _ in 0..@count() {
    flight = @number_below(return_count)
    fares.push(Fare { flight, cents: @number_below(max_cents + 1) })
  }

  fares
}
