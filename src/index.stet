// Finds one outbound flight's offers in a plan, and visits no other flight's.

import ./ordering { is_cheaper, sort_and_dedup }
import ./plan { Entry, Fare, Group, Plan, Section, Span, flights_are_below }

pub type Index {
  // For each of the plan's outbound flights, where the sections list it.
  mentions: List<List<Mention>>,

  // For each section, and each of its outbound flights, where its groups list that.
  places: List<List<List<Place>>>,
}

data Mention { section: Size, at: Size }
data Place { group: Size, row: Size }

// A flight is seldom in more of a section's groups than this.
const usual_places = 16

pub spec fn Index.is_for(self, plan: Plan) -> Bool {
  @mentions.size == plan.outbound_flights.size
    and @places.size == plan.sections.size
    and (every at, places in @places { are_places_of(places, plan.sections[at]) })
    and are_true(@mentions, plan.sections)
    and lists_flights(@mentions, plan.sections, plan.sections.size)
}

// Whether each flight's mentions are of that flight, and are in ascending order of section.
spec fn are_true(mentions: [List<Mention>], sections: [Section]) -> Bool {
  every outbound, listed in mentions {
    every j, mention in listed {
      mention.section < sections.size
        and mention.at < sections[mention.section].outbound.size()
        and sections[mention.section].outbound.flight(mention.at) == outbound
        and every i in 0..j { listed[i].section < mention.section }
    }
  }
}

// Whether every outbound flight of the first `count` sections is mentioned.
spec fn lists_flights(mentions: [List<Mention>], sections: [Section], count: Int) -> Bool {
  every section in 0..min(count, sections.size) {
    every at in 0..sections[section].outbound.size() {
      has_mention(mentions, sections[section].outbound.flight(at), section, at)
    }
  }
}

spec fn has_mention(mentions: [List<Mention>], outbound: Size, section: Int, at: Int) -> Bool {
  outbound < mentions.size
    and any mention in mentions[outbound] { mention.section == section and mention.at == at }
}

spec fn are_places_of(places: [List<Place>], section: Section) -> Bool {
  places.size == section.leftovers.size
    and lists_rows(places, section.groups, section.groups.size)
    and every outbound, listed in places {
      every place in listed {
        place.group < section.groups.size
          and place.row < section.groups[place.group].outbound.size
          and section.groups[place.group].outbound[place.row].flight == outbound
      }
    }
}

// Whether every row of the first `count` groups is listed under its flight.
spec fn lists_rows(places: [List<Place>], groups: [Group], count: Int) -> Bool {
  every group in 0..min(count, groups.size) {
    every row, part in groups[group].outbound { has_place(places, part.flight, group, row) }
  }
}

spec fn has_place(places: [List<Place>], outbound: Size, group: Int, row: Int) -> Bool {
  outbound < places.size
    and any place in places[outbound] { place.group == group and place.row == row }
}

pub fn Index.new(plan: Plan) -> Index {
  proved require plan.is_valid()

  claim result.is_for(plan)

  var mentions = List.filled(plan.outbound_flights.size, List<Mention>())
  for section, listed in plan.sections {
    invariant are_true(mentions, plan.sections) and lists_flights(mentions, plan.sections, section)

    for at in 0..listed.outbound.size() {
      invariant every done in 0..at {
        has_mention(mentions, listed.outbound.flight(done), section, done)
      }

      invariant every each in mentions {
        every mention in each {
          mention.section < section or (mention.section == section and mention.at < at)
        }
      }

      mentions[listed.outbound.flight(at)].push(Mention { section, at })
    }
  }

  Index { mentions, places: plan.sections.map(section => places_in(section)) }
}

fn places_in(section: Section) -> List<List<Place>> {
  proved require section.has_known_flights()

  claim are_places_of(result, section)

  var places = List.filled_by(section.leftovers.size, _ => {
    var room = List<Place>()
    room.reserve_exact(min(section.groups.size, usual_places))
    room
  })

  for group, listed in section.groups {
    for row, part in listed.outbound {
      invariant every done in 0..row {
        has_place(places, listed.outbound[done].flight, group, done)
      }

      places[part.flight].push(Place { group, row })
    }
  }

  places
}

// The order of one flight's offers.
pub fn is_listed_before(a: Entry, b: Entry) -> Bool {
  (a.cents, a.inbound, a.section) < (b.cents, b.inbound, b.section)
}

pub fn Index.entries_for(self, plan: Plan, outbound: Size, wanted: Span) -> List<Entry> {
  proved require plan.is_valid() and @is_for(plan) and outbound < plan.outbound_flights.size

  claim every entry: Entry {
    result.has(entry)
      == (entry.outbound == outbound and wanted.has(entry.section) and plan.stores(entry))
  }

  claim every j in 0..result.size {
    every i in 0..j { is_listed_before(result[i], result[j]) }
  }

  var entries = List<Entry>()
  for done, mention in @mentions[outbound] {
    invariant every entry: Entry {
      entries.has(entry)
        == (entry.outbound == outbound
          and wanted.has(entry.section)
          and plan.stores(entry)
          and any i in 0..done { @mentions[outbound][i].section == entry.section })
    }

    invariant done > 0 or entries.is_empty()
    invariant every j in 0..entries.size {
      every i in 0..j {
        entries[i] != entries[j] and (done > 1 or is_listed_before(entries[i], entries[j]))
      }
    }

    if not wanted.has(mention.section) { continue }
    found = entries_at(plan, @places[mention.section], mention)
    if entries.is_empty() { entries = found } else { entries.append(found) }
  }

  // One section's are in order already.
  if @mentions[outbound].size > 1 { entries.sort_with(is_listed_before) }
  entries
}

// Returns one flight's offers in one section.
inline fn entries_at(plan: Plan, places: [List<Place>], mention: Mention) -> List<Entry> {
  proved require plan.is_valid() and mention.section < plan.sections.size
  proved require are_places_of(places, plan.sections[mention.section]) and mention.at < places.size

  claim every entry: Entry {
    result.has(entry)
      == (entry.section == mention.section
        and entry.outbound == plan.sections[mention.section].outbound.flight(mention.at)
        and plan.stores(entry))
  }

  claim every j in 0..result.size {
    every i in 0..j { is_listed_before(result[i], result[j]) }
  }

  section = plan.sections[mention.section]
  outbound = section.outbound.flight(mention.at)
  fares_for(section, places, mention.at).map(fare => Entry {
    outbound,
    inbound: section.returns.flight(fare.flight),
    section: mention.section,
    cents: fare.cents,
  })
}

fn fares_for(section: Section, places: [List<Place>], outbound: Size) -> List<Fare> {
  proved require section.has_known_flights()
    and are_places_of(places, section)
    and outbound < places.size

  claim every fare: Fare { result.has(fare) == section.has_fare(outbound, fare) }
  claim flights_are_below(result, section.returns.size())
  claim every j in 0..result.size {
    every i in 0..j { is_cheaper(result[i], result[j]) }
  }

  // This is room for a few fares with each return.
  var fares = List<Fare>()
  fares.reserve(min(3 * section.returns.size(), 512))
  fares.extend(section.leftovers[outbound])
  for at, place in places[outbound] {
    invariant every fare: Fare {
      fares.has(fare)
        == (section.leftovers[outbound].has(fare) or any i in 0..at {
          section.groups[places[outbound][i].group].row_has(places[outbound][i].row, fare)
        })
    }

    section.groups[place.group].expand_row(place.row, edit fares)
  }

  // `encode` stores each offer once, but a payload from another writer might not.
  sort_and_dedup(edit fares, section.returns.size())
  fares
}
