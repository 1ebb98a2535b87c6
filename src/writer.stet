// Writes a plan as a payload. FORMAT.md describes the bytes.

import leb128
import ./plan { Fare, Group, Plan, format_version }

// Every number in a payload is below this, and so takes at most eight bytes.
type Number = Int where 0 <= it < 1 << 56

pub fn write(plan: Plan) -> List<u8> {
  var groups = Output(0)
  for group in plan.groups { groups.put_group(group) }
  assemble(
    plan.outbound_flights.map(description => description[..]),
    plan.return_flights.map(description => description[..]),
    [groups.written()],
    plan.leftovers,
  )
}

// Returns a payload, given its groups as pieces that `put_group` has written.
pub simd fn assemble(
  outbound_flights: [Str],
  return_flights: [Str],
  groups: [[u8]],
  leftovers: [List<Fare>],
) -> List<u8> {
  // This is a little high for ordinary prices, so that the output seldom has to grow.
  likely_size = 32
    + outbound_flights.sum(description => description.size + 3)
    + return_flights.sum(description => description.size + 2)
    + groups.sum(piece => piece.size)
    + leftovers.sum(fares => 5 * fares.size)

  var out = Output(likely_size)
  out.put(format_version)
  out.put_flights(outbound_flights)
  out.put_flights(return_flights)
  for piece in groups { out.put_bytes(piece) }

  // The groups end with a marker, and have no count, so each adds just its own bytes.
  out.put(0)
  for fares in leftovers {
    out.put(fares.size)
    for fare in fares { spell_leftover(fare, number => out.put(number)) }
  }

  out.bytes.truncate(out.size)
  take out.bytes
}

// Whether a group takes fewer bytes than listing its offers would. It measures the very numbers
// that would be written, so it can't disagree with the format. It leaves out the leftovers' counts,
// which listing more offers could only make longer.
pub simd fn saves_bytes(group: Group) -> Bool {
  var grouped = 0, listed = 0, next = 0
  spell_group(group, number => { grouped += size_of(number) })
  for row, outbound in group.outbound {
    for inbound in group.inbound {
      listed += listed_size(Fare { flight: inbound.flight, cents: outbound.cents + inbound.cents })
    }

    while group.corrections.get(next) is some(correction) and correction.row == row {
      inbound = group.inbound[correction.column]
      listed -= listed_size(Fare { flight: inbound.flight, cents: outbound.cents + inbound.cents })
      listed += listed_size(Fare { flight: inbound.flight, cents: correction.cents })
      next += 1
    }

    if grouped < listed { return true }
  }

  false
}

inline fn listed_size(fare: Fare) -> Int {
  var size = 0
  spell_leftover(fare, number => { size += size_of(number) })
  size
}

// Each of these passes a part's numbers to `put`, in the format's order.
inline fn spell_group(group: Group, put: fn(Number)) {
  spell_parts(group.outbound, put)
  spell_parts(group.inbound, put)
  put(group.corrections.size)
  var next_cell = 0
  for correction in group.corrections {
    cell = correction.row * group.inbound.size + correction.column
    sum = group.outbound[correction.row].cents + group.inbound[correction.column].cents
    put(cell - next_cell)
    put(Int(leb128.zigzag(correction.cents - sum)))
    next_cell = cell + 1
  }
}

inline fn spell_parts(parts: [Fare], put: fn(Number)) {
  var lowest = parts[0].cents
  for part in parts { lowest = min(lowest, part.cents) }
  put(parts.size)
  put(lowest)
  var next_flight = 0
  for part in parts {
    put(part.flight - next_flight)
    put(part.cents - lowest)
    next_flight = part.flight + 1
  }
}

inline fn spell_leftover(fare: Fare, put: fn(Number)) {
  put(fare.flight)
  put(fare.cents)
}

// The bytes that are written so far, and room for more after them.
pub type Output { bytes: List<u8>, pub readonly size: Size }

pub fn Output.new(room: Size) -> Output { Output { bytes: List.filled(room, 0), size: 0 } }

pub fn Output.written(self) -> [u8] { @bytes[..@size] }

pub simd fn Output.put_group(edit self, group: Group) { spell_group(group, number => @put(number)) }

fn Output.put_flights(edit self, descriptions: [Str]) {
  @put(descriptions.size)
  for description in descriptions {
    @put(description.size)
    @put_bytes(description)
  }
}

fn Output.put_bytes(edit self, more: [u8]) {
  @bytes.grow_to(@size + more.size, 0)
  @bytes[@size..@size + more.size].copy_from(more)
  @size += more.size
}

// A loop over the bytes would be mispredicted at most prices, so three are written at once.
inline fn Output.put(edit self, number: Number) {
  if number >= 1 << 21 or @bytes.size - @size < 4 { return @put_slowly(number) }
  (has_second, has_third) = (Int(number >= 1 << 7), Int(number >= 1 << 14))
  digits = (number & 0x7f) | ((number & 0x3f80) << 1) | ((number & 0x1f_c000) << 2)
  @bytes.store_le32(@size, u32(digits | (has_second << 7) | (has_third << 15)))
  @size += 1 + has_second + has_third
}

fn Output.put_slowly(edit self, number: Number) {
  if @bytes.size - @size < leb128.max_size { @bytes.grow_by(leb128.max_size + @size / 4, 0) }
  var rest = number
  while rest >= 128 {
    @bytes[@size] = u8(rest % 128 + 128)
    (@size, rest) = (@size + 1, rest / 128)
  }

  @bytes[@size] = u8(rest)
  @size += 1
}

inline fn size_of(number: Number) -> Int { (u64(number | 1).bit_width() + 6) / 7 }
