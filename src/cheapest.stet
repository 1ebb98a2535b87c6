// Finds each outbound flight's cheapest offer in each fare, and expands no group.
//
// Apart from their corrections, all of a group's rows rank its returns alike. So a row's cheapest
// is one of its corrections, or else the first return in that ranking that it doesn't correct.

import ./ordering { is_cheaper }
import ./plan { Correction, Entry, Fare, Group, Plan, Section, Span, is_listed }

// The first screen's order.
pub fn is_shown_before(a: Entry, b: Entry) -> Bool {
  (a.cents, a.outbound, a.section) < (b.cents, b.outbound, b.section)
}

// Whether one of the entries is for the same flight and fare as another, and is at least as good.
pub spec fn is_covered(other: Entry, entries: [Entry]) -> Bool {
  any entry in entries {
    entry.outbound == other.outbound
      and entry.section == other.section
      and (entry.cents < other.cents
        or (entry.cents == other.cents and entry.inbound <= other.inbound))
  }
}

// Whether no two entries are for the same flight and fare.
pub spec fn are_apart(entries: [Entry]) -> Bool {
  every j in 0..entries.size {
    every i in 0..j {
      entries[i].outbound != entries[j].outbound or entries[i].section != entries[j].section
    }
  }
}

pub fn lowest_entries(plan: Plan, wanted: Span) -> List<Entry> {
  proved require plan.is_valid() and wanted.start <= wanted.end <= plan.sections.size

  claim every entry in result { wanted.has(entry.section) and plan.stores(entry) }
  claim every other: Entry {
    if wanted.has(other.section) and plan.stores(other) { is_covered(other, result) }
  }

  claim are_apart(result)
  claim every j in 0..result.size {
    every i in 0..j { is_shown_before(result[i], result[j]) }
  }

  var entries = List<Entry>()
  for number in wanted.start..wanted.end {
    invariant every entry in entries {
      wanted.start <= entry.section < number and plan.stores(entry)
    }

    // The sections so far have nothing cheaper, and none of their flights is missing.
    invariant every other: Entry {
      if wanted.start <= other.section < number and plan.stores(other) {
        is_covered(other, entries)
      }
    }

    entries.append(lowest_in_section(plan, number))
  }

  entries.sort_with(is_shown_before)
  entries
}

fn lowest_in_section(plan: Plan, number: Size) -> List<Entry> {
  proved require plan.is_valid() and number < plan.sections.size

  claim are_apart(result)
    and every entry in result { entry.section == number and plan.stores(entry) }
  claim every other: Entry {
    if other.section == number and plan.stores(other) { is_covered(other, result) }
  }

  section = plan.sections[number]
  var entries = List<Entry>()
  for row, found in lowest_fares(section) {
    invariant every entry in entries {
      entry.section == number
        and plan.stores(entry)
        and any done in 0..row { section.outbound.flight(done) == entry.outbound }
    }

    invariant every other: Entry {
      every done in 0..row {
        if other.section == number
            and other.outbound == section.outbound.flight(done)
            and plan.stores(other) {
          is_covered(other, entries)
        }
      }
    }

    fare = found else continue
    entries.push(Entry {
      outbound: section.outbound.flight(row),
      inbound: section.returns.flight(fare.flight),
      section: number,
      cents: fare.cents,
    })
  }

  entries
}

// Returns the cheapest offer of each of a section's outbound flights, if it has any.
fn lowest_fares(section: Section) -> List<Fare?> {
  proved require section.has_known_flights()

  claim result.size == section.outbound.size() and are_real(result, section)
  claim every outbound, found in result {
    every fare: Fare {
      if section.has_fare(outbound, fare) { is_as_cheap(found, fare) }
    }
  }

  var lowest = section.leftovers.map(fares => lowest_listed(fares))
  for done, group in section.groups {
    invariant are_real(lowest, section) and are_as_cheap(lowest, section, done)

    ranking = group.inbound.sorted_indexes(is_cheaper)
    for row, part in group.outbound {
      invariant are_real(lowest, section) and are_as_cheap(lowest, section, done)
      invariant every earlier in 0..row {
        every fare: Fare {
          if group.row_has(earlier, fare) {
            is_as_cheap(lowest[group.outbound[earlier].flight], fare)
          }
        }
      }

      keep_cheaper(edit lowest[part.flight], lowest_in_row(group, row, ranking))
    }
  }

  lowest
}

spec fn are_real(lowest: [Fare?], section: Section) -> Bool {
  every outbound, found in lowest {
    if found is some(fare) {
      fare.flight < section.returns.size() and section.has_fare(outbound, fare)
    }
  }
}

// Whether nothing in the leftovers or the first `count` groups is cheaper.
spec fn are_as_cheap(lowest: [Fare?], section: Section, count: Int) -> Bool {
  every outbound, found in lowest {
    every fare: Fare {
      if is_listed(section.leftovers, outbound, fare)
          or (any at, group in section.groups { at < count and group.has(outbound, fare) }) {
        is_as_cheap(found, fare)
      }
    }
  }
}

spec fn is_as_cheap(found: Fare?, other: Fare) -> Bool {
  found is some(fare) and not is_cheaper(other, fare)
}

fn lowest_listed(fares: [Fare]) -> Fare? {
  claim if result is some(fare) { fares.has(fare) }
  claim every fare in fares { is_as_cheap(result, fare) }

  var lowest: Fare? = none
  for fare in fares { keep_cheaper(edit lowest, fare) }
  lowest
}

// This looks at the row's corrections, and at most one more of its pairings.
fn lowest_in_row(group: Group, row: Size, ranking: [Int]) -> Fare {
  proved require row < group.outbound.size and is_ranking_of(ranking, group.inbound)

  claim group.row_has(row, result)
  claim every fare: Fare {
    if group.row_has(row, fare) { not is_cheaper(fare, result) }
  }

  corrections = corrections_in(group, row)
  var lowest: Fare? = none
  for at, column in ranking {
    invariant lowest is none and every i in 0..at {
      any fix in corrections { fix.column == ranking[i] }
    }

    if is_corrected(corrections, column) { continue }
    part = group.inbound[column]
    lowest = Fare { flight: part.flight, cents: group.outbound[row].cents + part.cents }
    break
  }

  for at, fix in corrections {
    invariant every column, part in group.inbound {
      is_as_cheap(lowest, Fare { flight: part.flight, cents: group.price(row, column) })
        or any i in at..corrections.size { corrections[i].column == column }
    }

    keep_cheaper(edit lowest, Fare { flight: group.inbound[fix.column].flight, cents: fix.cents })
  }

  lowest else panic("a row has a return")
}

spec fn is_ranking_of(ranking: [Int], parts: [Fare]) -> Bool {
  (every column in ranking { 0 <= column < parts.size })
    and (every column in 0..parts.size { ranking.has(column) })
    and every j in 0..ranking.size {
      every i in 0..j { not is_cheaper(parts[ranking[j]], parts[ranking[i]]) }
    }
}

fn corrections_in(group: Group, row: Size) -> [Correction] {
  claim every fix in result { fix.row == row and group.corrections.has(fix) }
  claim every fix in group.corrections {
    if fix.row == row { result.has(fix) }
  }

  claim are_by_column(result)

  start = group.corrections.partition_point(fix => fix.row < row)
  end = group.corrections.partition_point(fix => fix.row <= row)
  group.corrections[start..end]
}

spec fn are_by_column(corrections: [Correction]) -> Bool {
  every j in 0..corrections.size {
    every i in 0..j { corrections[i].column < corrections[j].column }
  }
}

fn is_corrected(corrections: [Correction], column: Int) -> Bool {
  proved require are_by_column(corrections)

  claim result == any fix in corrections { fix.column == column }

  at = corrections.partition_point(fix => fix.column < column)
  at < corrections.size and corrections[at].column == column
}

fn keep_cheaper(edit lowest: Fare?, fare: Fare) {
  if lowest is some(kept) and not is_cheaper(fare, kept) { return }
  lowest = fare
}
