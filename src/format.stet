// FORMAT.md as spec functions, which give the bytes of each part of a plan. The writer is proved to
// write these, and the reader is proved to turn them back into the same plan.

part lemmas/format

import leb128
import ./plan { Fare, Group, Offer, Plan, Section, max_cents, named_version, unnamed_version }
import ./selection { Selection }

pub spec fn plan_bytes(plan: Plan) -> List<u8> {
  [u8(if is_unnamed(plan) { unnamed_version } else { named_version })]
    + flights_bytes(plan.outbound_flights)
    + flights_bytes(plan.return_flights)
    + if is_unnamed(plan) { offers_bytes(plan.sections[0]) } else { sections_bytes(plan.sections) }
}

// Whether a plan has just the fare with the empty name, and that has all of the flights.
pub spec fn is_unnamed(plan: Plan) -> Bool {
  plan.sections.size == 1
    and plan.sections[0].name == ""
    and plan.sections[0].outbound.is_all_of(plan.outbound_flights.size)
    and plan.sections[0].returns.is_all_of(plan.return_flights.size)
}

// What each encoder has to return.
pub spec fn is_payload_for(payload: [u8], offers: [Offer]) -> Bool {
  any plan: Plan { is_plan_for(plan, offers) and payload == plan_bytes(plan) }
}

pub spec fn is_plan_for(plan: Plan, offers: [Offer]) -> Bool {
  is_readable(plan)
    and plan.holds(offers)
    and plan.stored_count() <= offers.size
    and every section in plan.sections {
      every group in section.groups { is_worthwhile(group) }
    }
}

// Whether the reader accepts a plan's bytes.
pub spec fn is_readable(plan: Plan) -> Bool {
  plan.is_valid() and every section in plan.sections {
    every group in section.groups { is_countable(group) }
  }
}

pub spec fn is_readable_section(section: Section, outbound_count: Int, return_count: Int) -> Bool {
  section.fits(outbound_count, return_count)
    and every group in section.groups { is_countable(group) }
}

// Whether any number of a group's pairings could be skipped before a correction.
pub spec fn is_countable(group: Group) -> Bool {
  group.outbound.size * group.inbound.size <= max_cents
}

pub spec fn varint(number: Int) -> List<u8> {
  opaque

  claim result.size >= 1

  leb128.encoding(max(number, 0))
}

pub spec fn flights_bytes(descriptions: [Text]) -> List<u8> {
  varint(descriptions.size) + descriptions.flat_map(description_bytes)
}

pub spec fn description_bytes(description: Text) -> List<u8> {
  varint(description.size) + description.bytes
}

pub spec fn sections_bytes(sections: [Section]) -> List<u8> {
  varint(sections.size) + sections.flat_map(section_bytes)
}

pub spec fn section_bytes(section: Section) -> List<u8> {
  description_bytes(section.name)
    + selection_bytes(section.outbound)
    + selection_bytes(section.returns)
    + offers_bytes(section)
}

pub spec fn selection_bytes(selected: Selection) -> List<u8> {
  varint(selected.leading) + varint(selected.others.size) + selected.others.flat_map(number_bytes)
}

pub spec fn number_bytes(flight: Size) -> List<u8> { varint(flight) }

pub spec fn offers_bytes(section: Section) -> List<u8> {
  section.groups.flat_map(group_bytes) + varint(0) + section.leftovers.flat_map(fares_bytes)
}

pub spec fn fares_bytes(fares: List<Fare>) -> List<u8> {
  varint(fares.size) + fares.flat_map(fare_bytes)
}

pub spec fn fare_bytes(fare: Fare) -> List<u8> { varint(fare.flight) + varint(fare.cents) }

pub spec fn group_bytes(group: Group) -> List<u8> {
  opaque

  side_bytes(group.outbound) + side_bytes(group.inbound) + corrections_bytes(group)
}

pub spec fn side_bytes(parts: [Fare]) -> List<u8> {
  varint(parts.size) + varint(lowest_of(parts)) + first_parts_bytes(parts, parts.size)
}

pub spec fn lowest_of(parts: [Fare]) -> Int {
  opaque

  claim 0 <= result <= max_cents
  claim every part in parts { result <= part.cents }
  claim parts.size == 0 or any part in parts { result == part.cents }

  last = parts.last() else return max_cents
  min(lowest_of(parts[..parts.size - 1]), last.cents)
}

pub spec fn first_parts_bytes(parts: [Fare], count: Int) -> List<u8> {
  range_list(0, count).flat_map(at => part_bytes(parts, at))
}

pub spec fn part_bytes(parts: [Fare], at: Int) -> List<u8> {
  part = parts.get(at) else return []
  varint(part.flight - flight_after(parts, at)) + varint(part.cents - lowest_of(parts))
}

// The lowest flight that can follow the first `count` parts.
pub spec fn flight_after(parts: [Fare], count: Int) -> Int {
  if 0 < count <= parts.size { parts[count - 1].flight + 1 } else { 0 }
}

pub spec fn corrections_bytes(group: Group) -> List<u8> {
  varint(group.corrections.size) + first_corrections_bytes(group, group.corrections.size)
}

pub spec fn first_corrections_bytes(group: Group, count: Int) -> List<u8> {
  range_list(0, count).flat_map(at => correction_bytes(group, at))
}

pub spec fn correction_bytes(group: Group, at: Int) -> List<u8> {
  fix = group.corrections.get(at) else return []
  sum = group.outbound[fix.row].cents + group.inbound[fix.column].cents
  varint(skipped(group, at)) + varint(zigzag(fix.cents - sum))
}

// How many pairings are skipped before a correction.
pub spec fn skipped(group: Group, at: Int) -> Int {
  fix = group.corrections.get(at) else return 0
  fix.row * group.inbound.size + fix.column - cell_after(group, at)
}

// The first pairing that can follow the first `count` corrections.
pub spec fn cell_after(group: Group, count: Int) -> Int {
  fix = group.corrections.get(count - 1) else return 0
  fix.row * group.inbound.size + fix.column + 1
}

pub spec fn zigzag(difference: Int) -> Int {
  if difference >= 0 { 2 * difference } else { -2 * difference - 1 }
}

// Whether a group takes fewer bytes than its offers would as leftovers. This leaves out the
// leftovers' counts, which listing more offers could only make longer.
pub spec fn is_worthwhile(group: Group) -> Bool {
  opaque

  group_bytes(group).size < listed_size(group, group.outbound.size)
}

// What the offers in a group's first rows would take as leftovers.
pub spec fn listed_size(group: Group, rows: Int) -> Int {
  range_list(0, rows).sum(row => listed_row_size(group, row))
}

pub spec fn listed_row_size(group: Group, row: Int) -> Int {
  range_list(0, group.inbound.size).sum(column => listed_offer_size(group, row, column))
}

pub spec fn listed_offer_size(group: Group, row: Int, column: Int) -> Int {
  if not (0 <= row < group.outbound.size and 0 <= column < group.inbound.size) { return 0 }
  fare_bytes(Fare { flight: group.inbound[column].flight, cents: group.price(row, column) }).size
}
