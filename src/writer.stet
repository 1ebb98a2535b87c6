// Writes a plan as a payload. FORMAT.md describes the bytes.

import leb128
import ./plan { Fare, Group, Plan, format_version }

pub fn write(plan: Plan) -> List<u8> {
  var out: List<u8> = [format_version]
  put_flights(edit out, plan.outbound_flights)
  put_flights(edit out, plan.return_flights)
  for group in plan.groups { put_group(edit out, group) }

  // The groups end with a marker, and have no count, so each adds just its own bytes.
  put_number(edit out, 0)
  for fares in plan.leftovers {
    put_number(edit out, fares.size)
    for fare in fares { put_leftover(edit out, fare) }
  }

  out
}

// Whether a group takes fewer bytes than listing its offers would. It measures both by writing
// them, so it can't disagree with the format. It leaves out the leftovers' counts, which listing
// more offers could only make longer.
pub fn saves_bytes(group: Group) -> Bool {
  var grouped = List<u8>(), listed = List<u8>(), fares = List<Fare>()
  put_group(edit grouped, group)
  for row in 0..group.outbound.size {
    fares.clear()
    group.expand_row(row, edit fares)
    for fare in fares { put_leftover(edit listed, fare) }
    if grouped.size < listed.size { return true }
  }

  false
}

fn put_flights(edit out: List<u8>, descriptions: [Text]) {
  put_number(edit out, descriptions.size)
  for description in descriptions {
    put_number(edit out, description.size)
    out.extend(description)
  }
}

fn put_group(edit out: List<u8>, group: Group) {
  put_parts(edit out, group.outbound)
  put_parts(edit out, group.inbound)
  put_number(edit out, group.corrections.size)
  var next_cell = 0
  for correction in group.corrections {
    cell = correction.row * group.inbound.size + correction.column
    sum = group.outbound[correction.row].cents + group.inbound[correction.column].cents
    put_number(edit out, cell - next_cell)
    leb128.put_zigzag(edit out, correction.cents - sum)
    next_cell = cell + 1
  }
}

fn put_parts(edit out: List<u8>, parts: [Fare]) {
  lowest = parts.min_by(part => part.cents)?.cents else panic("a group has flights on both sides")
  put_number(edit out, parts.size)
  put_number(edit out, lowest)
  var next_flight = 0
  for part in parts {
    put_number(edit out, part.flight - next_flight)
    put_number(edit out, part.cents - lowest)
    next_flight = part.flight + 1
  }
}

fn put_leftover(edit out: List<u8>, fare: Fare) {
  put_number(edit out, fare.flight)
  put_number(edit out, fare.cents)
}

fn put_number(edit out: List<u8>, number: Size) { leb128.put(edit out, u64(number)) }
