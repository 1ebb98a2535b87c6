// Writes a plan as a payload. FORMAT.md describes the bytes.

part lemmas/writer

import leb128
import ./format {
  cell_after, corrections_bytes, description_bytes, fare_bytes, fares_bytes,
  first_corrections_bytes, first_parts_bytes, flight_after, flights_bytes, group_bytes,
  is_worthwhile, listed_offer_size, listed_row_size, listed_size, lowest_of, number_bytes,
  offers_bytes, plan_bytes, section_bytes, sections_bytes, selection_bytes, side_bytes, varint,
}
import ./plan { Cents, Fare, Group, Plan, Section, is_side, named_version, unnamed_version }
import ./selection { Selection, max_flight_count }

// Every number in a payload is below this, and so takes at most eight bytes.
type Number = Int where 0 <= it < 1 << 56

// Whether all of a group's numbers are Numbers.
pub spec fn is_writable(group: Group) -> Bool {
  format.is_countable(group) and group.has_flights_below(max_flight_count, max_flight_count)
}

pub fn write(plan: Plan) -> List<u8> {
  proved require format.is_readable(plan)

  claim result == plan_bytes(plan)
  claim never panics
  claim terminates

  unnamed = is_unnamed(plan)
  var out = Output(likely_size(plan))
  out.put(if unnamed { unnamed_version } else { named_version })
  out.put_flights(plan.outbound_flights)
  out.put_flights(plan.return_flights)
  if unnamed { out.put_offers(plan.sections[0]) } else { out.put_sections(plan.sections) }
  out.bytes.truncate(out.size)
  take out.bytes
}

fn is_unnamed(plan: Plan) -> Bool {
  claim result == format.is_unnamed(plan)

  [only] = plan.sections else return false
  only.name == ""
    and only.outbound.is_all_of(plan.outbound_flights.size)
    and only.returns.is_all_of(plan.return_flights.size)
}

// This is a little high for ordinary prices, so that the output seldom has to grow.
inline fn likely_size(plan: Plan) -> Size {
  var size: i128 = 32
  for description in plan.outbound_flights { size += description.size + 2 }
  for description in plan.return_flights { size += description.size + 2 }
  for section in plan.sections { size += likely_section_size(section) }
  Size(min(size, Size.largest()))
}

inline fn likely_section_size(section: Section) -> Size {
  var size: i128 = 8 + section.name.size
  size += 2 * (section.outbound.others.size + section.returns.others.size)
  for group in section.groups {
    size += 8 + 4 * (group.outbound.size + group.inbound.size + group.corrections.size)
  }

  for fares in section.leftovers { size += 1 + 5 * fares.size }
  Size(min(size, Size.largest()))
}

// Whether a group takes fewer bytes than listing its offers would.
pub simd fn saves_bytes(group: Group) -> Bool {
  proved require is_writable(group)

  claim result == is_worthwhile(group)
  claim never panics
  claim terminates

  grouped = side_size(group.outbound) + side_size(group.inbound) + corrections_size(group)
  prove grouped == group_bytes(group).size
  var listed = 0, next = 0
  for row in 0..group.outbound.size {
    invariant listed == listed_size(group, row) and listed <= grouped
    invariant has_reached(group, next, row)

    listed += row_size(group, row, edit next)
    if grouped < listed {
      proof listing_grows(group, row + 1, group.outbound.size)
      return true
    }
  }

  false
}

// Whether `next` is where the corrections for `row` and later rows begin.
spec fn has_reached(group: Group, next: Int, row: Int) -> Bool {
  0 <= next <= group.corrections.size
    and every at, fix in group.corrections { (at < next) == (fix.row < row) }
}

// Returns what a row's offers would take as leftovers, and moves `next` past its corrections.
inline fn row_size(group: Group, row: Size, edit next: Int) -> Int {
  require row < group.outbound.size
  proved require has_reached(group, next, row)

  claim result == listed_row_size(group, row)
  claim has_reached(group, next, row + 1)

  spec width = group.inbound.size
  outbound = group.outbound[row]
  var size = 0
  for at, inbound in group.inbound {
    invariant size == range_list(0, at).sum(column => uncorrected_size(group, row, column))

    size += size_of(inbound.flight) + size_of(outbound.cents + inbound.cents)
  }

  // The columns before this one have been corrected.
  spec var done = 0
  while group.corrections.get(next) is some(correction) and correction.row == row {
    invariant 0 <= next <= group.corrections.size and 0 <= done <= width
    invariant every at, fix in group.corrections { (at < next) == fix.is_before(row, done) }
    invariant size == partly_corrected_size(group, row, done)

    proof skip_uncorrected(group, row, done, correction.column)
    proof correct_one(group, row, correction.column)
    size -= size_of(outbound.cents + group.inbound[correction.column].cents)
    size += size_of(correction.cents)
    next += 1
    spec done = correction.column + 1
  }

  proof skip_uncorrected(group, row, done, width)
  size
}

spec fn uncorrected_size(group: Group, row: Int, column: Int) -> Int {
  outbound = group.outbound.get(row) else return 0
  inbound = group.inbound.get(column) else return 0
  varint(inbound.flight).size + varint(outbound.cents + inbound.cents).size
}

spec fn partly_corrected_size(group: Group, row: Int, done: Int) -> Int {
  range_list(0, done).sum(column => listed_offer_size(group, row, column))
    + range_list(done, group.inbound.size).sum(column => uncorrected_size(group, row, column))
}

inline fn side_size(parts: [Fare]) -> Int {
  proved require is_side(parts)

  claim result == side_bytes(parts).size

  lowest = lowest_part(parts)
  var size = 0, next_flight = 0
  for at, part in parts {
    invariant next_flight == flight_after(parts, at)
    invariant size == first_parts_bytes(parts, at).size

    size += size_of(part.flight - next_flight) + size_of(part.cents - lowest)
    next_flight = part.flight + 1
  }

  size_of(parts.size) + size_of(lowest) + size
}

inline fn corrections_size(group: Group) -> Int {
  claim result == corrections_bytes(group).size

  var size = 0, next_cell = 0
  for at, correction in group.corrections {
    invariant next_cell == cell_after(group, at)
    invariant size == first_corrections_bytes(group, at).size

    cell = correction.row * group.inbound.size + correction.column
    sum = group.outbound[correction.row].cents + group.inbound[correction.column].cents
    size += size_of(cell - next_cell) + size_of(zigzag(correction.cents - sum))
    next_cell = cell + 1
  }

  size_of(group.corrections.size) + size
}

// The bytes that are written so far, and room for more after them.
type Output { bytes: List<u8>, size: Size }
  claim @size <= @bytes.size

fn Output.new(room: Size) -> Output { Output { bytes: List.filled(room, 0), size: 0 } }

fn Output.written(self) -> [u8] { @bytes[..@size] }

fn Output.put_sections(edit self, sections: [Section]) {
  proved require every section in sections {
    format.is_readable_section(section, max_flight_count, max_flight_count)
  }

  claim @written() == (old self).written() + sections_bytes(sections)
  claim never panics

  @put(sections.size)
  spec start = @written()
  for at, section in sections {
    invariant @written() == start + sections[..at].flat_map(section_bytes)

    @put(section.name.size)
    @put_bytes(section.name)
    @put_selection(section.outbound)
    @put_selection(section.returns)
    @put_offers(section)
  }
}

fn Output.put_selection(edit self, selected: Selection) {
  proved require selected.is_below(max_flight_count)

  claim @written() == (old self).written() + selection_bytes(selected)
  claim never panics

  @put(selected.leading)
  @put(selected.others.size)
  spec start = @written()
  for at, flight in selected.others {
    invariant @written() == start + selected.others[..at].flat_map(number_bytes)

    @put(flight)
  }
}

simd fn Output.put_offers(edit self, section: Section) {
  proved require format.is_readable_section(section, max_flight_count, max_flight_count)

  claim @written() == (old self).written() + offers_bytes(section)
  claim never panics

  proof selection.few_flights(section.returns, max_flight_count)
  for at, group in section.groups {
    invariant @written() == (old self).written() + section.groups[..at].flat_map(group_bytes)

    @put_group(group)
  }

  // The groups end with a marker, and have no count, so each adds just its own bytes.
  @put(0)
  spec grouped = @written()
  for at, fares in section.leftovers {
    invariant @written() == grouped + section.leftovers[..at].flat_map(fares_bytes)

    @put_leftovers(fares)
  }
}

simd fn Output.put_group(edit self, group: Group) {
  proved require is_writable(group)

  claim @written() == (old self).written() + group_bytes(group)
  claim never panics
  claim terminates

  @put_side(group.outbound)
  @put_side(group.inbound)
  @put_corrections(group)
}

inline fn Output.put_side(edit self, parts: [Fare]) {
  proved require is_side(parts)

  claim @written() == (old self).written() + side_bytes(parts)

  lowest = lowest_part(parts)
  @put(parts.size)
  @put(lowest)
  spec start = @written()
  var next_flight = 0
  for at, part in parts {
    invariant next_flight == flight_after(parts, at)
    invariant @written() == start + first_parts_bytes(parts, at)

    @put(part.flight - next_flight)
    @put(part.cents - lowest)
    next_flight = part.flight + 1
  }
}

inline fn lowest_part(parts: [Fare]) -> Cents {
  claim result == lowest_of(parts)

  var lowest: Cents = plan.max_cents
  for part in parts { lowest = min(lowest, part.cents) }
  lowest
}

inline fn Output.put_corrections(edit self, group: Group) {
  claim @written() == (old self).written() + corrections_bytes(group)

  @put(group.corrections.size)
  spec start = @written()
  var next_cell = 0
  for at, correction in group.corrections {
    invariant next_cell == cell_after(group, at)
    invariant @written() == start + first_corrections_bytes(group, at)

    cell = correction.row * group.inbound.size + correction.column
    sum = group.outbound[correction.row].cents + group.inbound[correction.column].cents
    @put(cell - next_cell)
    @put(zigzag(correction.cents - sum))
    next_cell = cell + 1
  }
}

inline fn zigzag(difference: Int) -> Number {
  require -plan.max_cents <= difference <= plan.max_cents

  claim result == format.zigzag(difference)

  Int(leb128.zigzag(difference))
}

inline fn Output.put_leftovers(edit self, fares: List<Fare>) {
  claim @written() == (old self).written() + fares_bytes(fares)

  @put(fares.size)
  spec start = @written()
  for at, fare in fares {
    invariant @written() == start + fares[..at].flat_map(fare_bytes)

    @put(fare.flight)
    @put(fare.cents)
  }
}

fn Output.put_flights(edit self, descriptions: [Text]) {
  claim @written() == (old self).written() + flights_bytes(descriptions)

  @put(descriptions.size)
  spec start = @written()
  for at, description in descriptions {
    invariant @written() == start + descriptions[..at].flat_map(description_bytes)

    @put(description.size)
    @put_bytes(description)
  }
}

fn Output.put_bytes(edit self, more: [u8]) {
  claim @written() == (old self).written() + more

  @bytes.grow_to(@size + more.size, 0)
  @bytes[@size..@size + more.size].copy_from(more)
  @size += more.size
}

// A loop over the bytes would be mispredicted at most prices, so three are written at once.
inline fn Output.put(edit self, number: Number) {
  claim @written() == (old self).written() + varint(number)

  if number >= 1 << 21 or @bytes.size - @size < 4 { return @put_slowly(number) }
  (has_second, has_third) = (Int(number >= 1 << 7), Int(number >= 1 << 14))
  digits = (number & 0x7f) | ((number & 0x3f80) << 1) | ((number & 0x1f_c000) << 2)
  word = u32(digits | (has_second << 7) | (has_third << 15))
  prove word % 256 == number % 128 + 128 * has_second by bits
  prove word / 256 % 256 == number / 128 % 128 + 128 * has_third by bits
  prove word / 65_536 % 256 == number / 16_384 by bits
  proof short_varint(number)
  @bytes.store_le32(@size, word)
  @size += 1 + has_second + has_third
}

fn Output.put_slowly(edit self, number: Number) {
  claim @written() == (old self).written() + varint(number)

  if @bytes.size - @size < leb128.max_size { @bytes.grow_by(leb128.max_size + @size / 4, 0) }
  var rest = number
  while rest >= 128 {
    invariant @bytes[..@size] + leb128.encoding(rest) == (old self).written() + varint(number)

    @bytes[@size] = u8(rest % 128 + 128)
    (@size, rest) = (@size + 1, rest / 128)
  }

  @bytes[@size] = u8(rest)
  @size += 1
}

inline fn size_of(number: Number) -> Int {
  claim result == varint(number).size
  claim 1 <= result <= 8

  size = (u64(number | 1).bit_width() + 6) / 7
  prove size == varint_size(number) by bits
  size
}

spec fn varint_size(number: Int) -> Int {
  1
    + Int(number >= 1 << 7)
    + Int(number >= 1 << 14)
    + Int(number >= 1 << 21)
    + Int(number >= 1 << 28)
    + Int(number >= 1 << 35)
    + Int(number >= 1 << 42)
    + Int(number >= 1 << 49)
}
