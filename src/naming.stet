// Gives a plan's unnamed fare a name. That's done once, as a payload is opened, so every call then
// reads it like any other fare.

import ./plan { Fare, Group, Plan, Section, flights_are_below }
import ./selection { Selection }

// If a fare has that name already, the two become one. No group is expanded.
pub fn name_unnamed_fare(edit plan: Plan, name: Str) {
  proved require plan.is_valid()

  claim plan.is_valid()

  // The empty name comes before any other.
  if name == "" or plan.sections.is_empty() or plan.sections[0].name != "" { return }
  var named = plan.sections.remove(0)
  named.name = name

  at = plan.sections.partition_point(section => section.name < name)
  if at < plan.sections.size and plan.sections[at].name == name {
    plan.sections[at] =
      joined(named, plan.sections[at], plan.outbound_flights.size, plan.return_flights.size)
  } else {
    plan.sections.insert(at, named)
  }
}

// The result selects all of the plan's flights. An offer that's in both sections is stored twice,
// and listed once, like another writer's repeat.
fn joined(a: Section, b: Section, outbound_count: Size, return_count: Size) -> Section {
  var whole = Section {
    name: a.name,
    outbound: Selection(outbound_count),
    returns: Selection(return_count),
    groups: [],
    leftovers: List.filled(outbound_count, []),
  }

  add_offers(edit whole, a)
  add_offers(edit whole, b)
  whole
}

fn add_offers(edit whole: Section, section: Section) {
  for group in section.groups {
    outbound = renumbered(group.outbound, section.outbound)
    inbound = renumbered(group.inbound, section.returns)
    whole.groups.push(Group(outbound, inbound, group.corrections))
  }

  for row, fares in section.leftovers {
    whole.leftovers[section.outbound.flight(row)].append(renumbered(fares, section.returns))
  }
}

// Turns flights' positions in a selection into their positions in the plan.
fn renumbered(fares: [Fare], flights: Selection) -> List<Fare> {
  proved require flights_are_below(fares, flights.size())

  fares.map(fare => Fare { flight: flights.flight(fare.flight), cents: fare.cents })
}
