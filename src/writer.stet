// Writes a plan as a payload. FORMAT.md describes the bytes.

import leb128
import ./plan { Fare, Plan }

pub const format_version = 1

pub fn write(plan: Plan) -> List<u8> {
  var out: List<u8> = [format_version]
  put_flights(edit out, plan.outbound_flights)
  put_flights(edit out, plan.return_flights)
  for fares in plan.leftovers {
    put_number(edit out, fares.size)
    for fare in fares { put_leftover(edit out, fare) }
  }

  out
}

fn put_flights(edit out: List<u8>, descriptions: [Text]) {
  put_number(edit out, descriptions.size)
  for description in descriptions {
    put_number(edit out, description.size)
    out.extend(description)
  }
}

fn put_leftover(edit out: List<u8>, fare: Fare) {
  put_number(edit out, fare.flight)
  put_number(edit out, fare.cents)
}

fn put_number(edit out: List<u8>, number: Size) { leb128.put(edit out, u64(number)) }
