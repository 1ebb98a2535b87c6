part of naming

// These take an entry's flights and price, and ignore its section.
spec fn is_in(section: Section, entry: Entry) -> Bool {
  section.has(entry.outbound, entry.inbound, entry.cents)
}

spec fn is_in_group(section: Section, group: Group, entry: Entry) -> Bool {
  any row in 0..section.outbound.size() {
    any column in 0..section.returns.size() {
      section.outbound.flight(row) == entry.outbound
        and section.returns.flight(column) == entry.inbound
        and group.has(row, Fare { flight: column, cents: entry.cents })
    }
  }
}

spec fn is_in_row(section: Section, row: Int, entry: Entry) -> Bool {
  0 <= row < section.outbound.size()
    and section.outbound.flight(row) == entry.outbound
    and any column in 0..section.returns.size() {
      section.returns.flight(column) == entry.inbound
        and is_listed(section.leftovers, row, Fare { flight: column, cents: entry.cents })
    }
}

spec fn fare_of(entry: Entry) -> Fare { Fare { flight: entry.inbound, cents: entry.cents } }

spec fn is_renumbering_of(moved: Group, group: Group, section: Section) -> Bool {
  are_renumbered(moved.outbound, group.outbound, section.outbound)
    and are_renumbered(moved.inbound, group.inbound, section.returns)
    and moved.corrections == group.corrections
}

spec fn are_renumbered(moved: [Fare], parts: [Fare], flights: Selection) -> Bool {
  moved.size == parts.size and every at, part in parts {
    part.flight < flights.size()
      and moved[at].flight == flights.flight(part.flight)
      and moved[at].cents == part.cents
  }
}

proof fn renumbering_keeps_offers(moved: Group, group: Group, section: Section, entry: Entry) {
  require is_renumbering_of(moved, group, section)

  claim moved.has(entry.outbound, fare_of(entry)) == is_in_group(section, group, entry)

  prove every row, outbound in group.outbound {
    every column, inbound in group.inbound {
      if moved.outbound[row].flight == entry.outbound
          and moved.inbound[column].flight == entry.inbound
          and moved.price(row, column) == entry.cents {
        is_in_group(section, group, entry)
      }
    }
  } by {
    fare = Fare { flight: inbound.flight, cents: entry.cents }
    prove group.row_has(row, fare) and group.has(outbound.flight, fare)
  }
}

// The stored plan's first section is now at `at`, along with the `joined_count` sections that had
// its new name already.
proof fn moving_keeps_offers(plan: Plan, stored: Plan, at: Int, joined_count: Int) {
  require 0 <= at < plan.sections.size, 0 <= joined_count <= 1
  require stored.sections.size == plan.sections.size + joined_count
  require plan.outbound_flights == stored.outbound_flights
  require plan.return_flights == stored.return_flights
  require every i, section in stored.sections { (section.name == "") == (i == 0) }
  require every i in 0..at { plan.sections[i] == stored.sections[i + 1] }
  require every i in at + 1..plan.sections.size {
    plan.sections[i] == stored.sections[i + joined_count]
  }

  require joined_count == 0 or stored.sections[at + 1].name == plan.sections[at].name
  require every entry: Entry {
    is_in(plan.sections[at], entry)
      == (is_in(stored.sections[0], entry)
        or (joined_count == 1 and is_in(stored.sections[at + 1], entry)))
  }

  spec name = plan.sections[at].name

  claim every offer: Offer { plan.has(offer) == is_read_from(stored, offer, name) }

  prove every entry: Entry {
    if plan.stores(entry) { is_read_from(stored, plan.offer_for(entry), name) }
  } by {
    unnamed = Entry { ..entry, section: 0 }
    if entry.section == at and stored.stores(unnamed) {
      prove stored.offer_for(unnamed) == Offer { ..plan.offer_for(entry), fare: "" }
    } else {
      source = Entry {
        ..entry,
        section: entry.section + if entry.section < at { 1 } else { joined_count },
      }

      prove stored.stores(source) and stored.offer_for(source) == plan.offer_for(entry)
    }
  }

  prove every entry: Entry {
    if stored.stores(entry) {
      plan.has(Offer {
        ..stored.offer_for(entry),
        fare: if entry.section == 0 { name } else { stored.sections[entry.section].name },
      })
    }
  } by {
    section = if entry.section == 0 {
      at
    } else {
      entry.section - if entry.section <= at { 1 } else { joined_count }
    }

    moved = Entry { ..entry, section }
    prove plan.stores(moved) and plan.has(plan.offer_for(moved))
  }
}
