// Makes a group of what a search proposes. The searches aren't proved to propose sides that the
// format can hold, so those are checked here.

import ./format
import ./grid { max_columns, max_rows }
import ./plan { Correction, Fare, Group, corrections_fit, highest_part, is_side, max_cents }

pub fn checked_group(
  take outbound: List<Fare>,
  take inbound: List<Fare>,
  take corrections: List<Correction>,
) -> Group {
  proved require corrections_fit(corrections, outbound.size, inbound.size)

  claim result.outbound == outbound and result.inbound == inbound
  claim result.corrections == corrections and format.is_countable(result)

  if outbound.size > max_rows or inbound.size > max_columns { panic("a block fits a window") }
  if not has_ascending_flights(outbound) or not has_ascending_flights(inbound) {
    panic("a block's flights are in order")
  }

  if highest_part(outbound) + highest_part(inbound) > max_cents {
    panic("a block's sums are prices")
  }

  Group(outbound, inbound, corrections)
}

inline fn has_ascending_flights(parts: [Fare]) -> Bool {
  claim result == is_side(parts)

  parts.size > 0 and every i in 1..parts.size { parts[i - 1].flight < parts[i].flight }
}
