// Finds each outbound flight's cheapest offer in each fare, and expands no group.
//
// Apart from their corrections, all of a group's rows rank its returns alike. So a row's cheapest
// is one of its corrections, or else the first return in that ranking that it doesn't correct.

import ./ordering { is_cheaper }
import ./plan { Correction, Entry, Fare, Group, Plan, Section, Span }

// The first screen's order.
pub fn is_shown_before(a: Entry, b: Entry) -> Bool {
  (a.cents, a.outbound, a.section) < (b.cents, b.outbound, b.section)
}

pub fn lowest_entries(plan: Plan, wanted: Span) -> List<Entry> {
  var entries = List<Entry>()
  for number in wanted.start..wanted.end {
    section = plan.sections[number]
    for row, found in lowest_fares(section) {
      fare = found else continue
      entries.push(Entry {
        outbound: section.outbound.flight(row),
        inbound: section.returns.flight(fare.flight),
        section: number,
        cents: fare.cents,
      })
    }
  }

  entries.sort_with(is_shown_before)
  entries
}

// Returns the cheapest offer of each of a section's outbound flights, if it has any.
fn lowest_fares(section: Section) -> List<Fare?> {
  var lowest = section.leftovers.map(fares => lowest_listed(fares))
  for group in section.groups {
    ranking = group.inbound.sorted_indexes(is_cheaper)
    for row, part in group.outbound {
      keep_cheaper(edit lowest[part.flight], lowest_in_row(group, row, ranking))
    }
  }

  lowest
}

fn lowest_listed(fares: [Fare]) -> Fare? {
  var lowest: Fare? = none
  for fare in fares { keep_cheaper(edit lowest, fare) }
  lowest
}

// This looks at the row's corrections, and at most one more of its pairings.
fn lowest_in_row(group: Group, row: Size, ranking: [Int]) -> Fare {
  corrections = corrections_in(group, row)
  var lowest: Fare? = none
  for column in ranking {
    if is_corrected(corrections, column) { continue }
    part = group.inbound[column]
    lowest = Fare { flight: part.flight, cents: group.outbound[row].cents + part.cents }
    break
  }

  for fix in corrections {
    keep_cheaper(edit lowest, Fare { flight: group.inbound[fix.column].flight, cents: fix.cents })
  }

  lowest else panic("a row has a return")
}

fn corrections_in(group: Group, row: Size) -> [Correction] {
  start = group.corrections.partition_point(fix => fix.row < row)
  end = group.corrections.partition_point(fix => fix.row <= row)
  group.corrections[start..end]
}

// Takes one row's corrections.
fn is_corrected(corrections: [Correction], column: Int) -> Bool {
  at = corrections.partition_point(fix => fix.column < column)
  at < corrections.size and corrections[at].column == column
}

fn keep_cheaper(edit lowest: Fare?, fare: Fare) {
  if lowest is some(kept) and not is_cheaper(fare, kept) { return }
  lowest = fare
}
