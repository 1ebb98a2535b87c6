// Gives a plan's unnamed fare a name. That's done once, as a payload is opened, so every call then
// reads it like any other fare.

part lemmas/naming

import ./plan {
  Entry, Fare, Group, Offer, Plan, Section, flights_are_below, is_grouped, is_listed, listed_count,
  pairing_count,
}
import ./selection { Selection, max_flight_count }

// Whether a plan has just the offers of another, with `name` in place of the empty name.
pub spec fn is_renaming_of(plan: Plan, stored: Plan, name: Str) -> Bool {
  plan.outbound_flights == stored.outbound_flights
    and plan.stored_count() == stored.stored_count()
    and every offer: Offer { plan.has(offer) == is_read_from(stored, offer, name) }
}

spec fn is_read_from(stored: Plan, offer: Offer, name: Str) -> Bool {
  (offer.fare != "" and stored.has(offer))
    or (offer.fare == name and stored.has(Offer { ..offer, fare: "" }))
}

// If a fare has that name already, the two become one. No group is expanded.
pub fn name_unnamed_fare(edit plan: Plan, name: Str) {
  proved require plan.is_valid()

  claim plan.is_valid()
  claim is_renaming_of(plan, old plan, name)
  claim if name == "" { plan == old plan }

  // The empty name comes before any other.
  if name == "" or plan.sections.is_empty() or plan.sections[0].name != "" { return }
  spec stored = plan
  var named = plan.sections.remove(0)
  named.name = name

  at = plan.sections.partition_point(section => section.name < name)
  if at < plan.sections.size and plan.sections[at].name == name {
    plan.sections[at] =
      joined(named, plan.sections[at], plan.outbound_flights.size, plan.return_flights.size)
    proof moving_keeps_offers(plan, stored, at, 1)
  } else {
    plan.sections.insert(at, named)
    proof moving_keeps_offers(plan, stored, at, 0)
  }
}

// The result selects all of the plan's flights. An offer that's in both sections is stored twice,
// and listed once, like another writer's repeat.
fn joined(a: Section, b: Section, outbound_count: Size, return_count: Size) -> Section {
  proved require outbound_count <= max_flight_count and return_count <= max_flight_count
  proved require a.fits(outbound_count, return_count) and b.fits(outbound_count, return_count)

  claim result.name == a.name and result.fits(outbound_count, return_count)
  claim result.stored_count() == a.stored_count() + b.stored_count()
  claim every entry: Entry { is_in(result, entry) == (is_in(a, entry) or is_in(b, entry)) }

  var whole = Section {
    name: a.name,
    outbound: Selection(outbound_count),
    returns: Selection(return_count),
    groups: [],
    leftovers: List.filled(outbound_count, []),
  }

  add_offers(edit whole, a)
  add_offers(edit whole, b)
  whole
}

fn add_offers(edit whole: Section, section: Section) {
  proved require whole.outbound.others.is_empty() and whole.returns.others.is_empty()
  proved require whole.has_known_flights()
  proved require section.fits(whole.outbound.size(), whole.returns.size())

  claim whole.has_known_flights()
  claim whole.stored_count() == (old whole).stored_count() + section.stored_count()
  claim every entry: Entry {
    is_in(whole, entry) == (is_in(old whole, entry) or is_in(section, entry))
  }

  for done, group in section.groups {
    invariant whole.groups.sum(pairing_count)
      == (old whole).groups.sum(pairing_count) + section.groups[..done].sum(pairing_count)
    invariant every entry: Entry {
      is_grouped(whole.groups, entry.outbound, fare_of(entry))
        == (is_grouped((old whole).groups, entry.outbound, fare_of(entry))
          or any i in 0..done { is_in_group(section, section.groups[i], entry) })
    }

    whole.groups.push(renumbered_group(group, section))
  }

  for row, fares in section.leftovers {
    invariant every entry: Entry {
      is_listed(whole.leftovers, entry.outbound, fare_of(entry))
        == (is_listed((old whole).leftovers, entry.outbound, fare_of(entry))
          or any done in 0..row { is_in_row(section, done, entry) })
    }

    whole.leftovers[section.outbound.flight(row)].append(renumbered(fares, section.returns))
  }
}

fn renumbered_group(group: Group, section: Section) -> Group {
  proved require group.has_flights_below(section.outbound.size(), section.returns.size())

  claim is_renumbering_of(result, group, section) and pairing_count(result) == pairing_count(group)
  claim every entry: Entry {
    result.has(entry.outbound, fare_of(entry)) == is_in_group(section, group, entry)
  } by {
    renumbering_keeps_offers(result, group, section, entry)
  }

  outbound = renumbered(group.outbound, section.outbound)
  inbound = renumbered(group.inbound, section.returns)
  Group(outbound, inbound, group.corrections)
}

// Turns flights' positions in a selection into their positions in the plan.
fn renumbered(fares: [Fare], flights: Selection) -> List<Fare> {
  proved require flights_are_below(fares, flights.size())

  fares.map(fare => Fare { flight: flights.flight(fare.flight), cents: fare.cents })
}
