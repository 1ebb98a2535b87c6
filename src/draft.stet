// Each fare is searched by itself, as a draft. The drafts are then merged into a plan, which has
// each description once.

part lemmas/draft

import ./format
import ./plan {
  Entry, Fare, Group, Offer, Plan, Section, are_known, is_ascending, is_grouped, is_listed,
  listed_count, pairing_count,
}
import ./selection { Selection }
import ./sharing { Batch, are_batches_of }

// One fare's offers. It's like a Section, but has its flights' descriptions.
pub data Draft {
  name: Text = "",

  // Both lists of descriptions are in ascending order, with no repeats.
  outbound_flights: List<Text>,
  return_flights: List<Text>,

  groups: List<Group>,
  leftovers: List<List<Fare>>,
}

pub spec fn Draft.has(self, offer: Offer) -> Bool {
  offer.fare == @name and any outbound in 0..@outbound_flights.size {
    any inbound in 0..@return_flights.size {
      @outbound_flights[outbound] == offer.outbound
        and @return_flights[inbound] == offer.inbound
        and @has_fare(outbound, Fare { flight: inbound, cents: offer.cents })
    }
  }
}

// Whether a draft stands for each of these offers, and no other, and describes no other outbound
// flight.
pub spec fn Draft.holds(self, offers: [Offer]) -> Bool {
  (every offer: Offer { @has(offer) == offers.has(offer) }) and every flight in @outbound_flights {
    any offer in offers { offer.outbound == flight }
  }
}

pub spec fn Draft.has_fare(self, outbound: Int, fare: Fare) -> Bool {
  is_listed(@leftovers, outbound, fare) or is_grouped(@groups, outbound, fare)
}

pub spec fn Draft.stored_count(self) -> Int {
  @groups.sum(pairing_count) + listed_count(@leftovers)
}

pub spec fn Draft.has_known_flights(self) -> Bool {
  are_known(@groups, @leftovers, @outbound_flights.size, @return_flights.size)
}

pub spec fn Draft.is_valid(self) -> Bool {
  is_ascending(@outbound_flights)
    and is_ascending(@return_flights)
    and @has_known_flights()
    and every group in @groups { format.is_countable(group) }
}

// What each search has to return.
pub spec fn Draft.is_for(self, offers: [Offer]) -> Bool {
  @is_valid()
    and @holds(offers)
    and @stored_count() <= offers.size
    and every group in @groups { format.is_worthwhile(group) }
}

spec fn picks_out(picked: Selection, wanted: [Text], all: [Text]) -> Bool {
  picked.is_below(all.size)
    and picked.size() == wanted.size
    and every at, description in wanted { all[picked.flight(at)] == description }
}

spec fn Draft.is_stored_as(self, section: Section, outbound: [Text], inbound: [Text]) -> Bool {
  section.name == @name
    and picks_out(section.outbound, @outbound_flights, outbound)
    and picks_out(section.returns, @return_flights, inbound)
    and section.groups == @groups
    and section.leftovers == @leftovers
}

pub spec fn is_merged_from(plan: Plan, drafts: [Draft]) -> Bool {
  plan.sections.size == drafts.size
    and (every at, draft in drafts {
      draft.is_stored_as(plan.sections[at], plan.outbound_flights, plan.return_flights)
    })
    and every flight in plan.outbound_flights {
      any draft in drafts { draft.outbound_flights.has(flight) }
    }
}

// Whether each draft is for the batch in the same position.
pub spec fn are_for(drafts: [Draft], batches: [Batch]) -> Bool {
  drafts.size <= batches.size and every at, draft in drafts {
    draft.name == batches[at].name and draft.is_for(batches[at].offers)
  }
}

// Takes the drafts in ascending order of name.
pub fn merge(take drafts: List<Draft>) -> Plan {
  proved require every draft in drafts { draft.is_valid() }
  proved require every j in 0..drafts.size {
    every i in 0..j { drafts[i].name < drafts[j].name }
  }

  claim format.is_readable(result) and is_merged_from(result, old drafts)
  claim never panics
  claim terminates

  outbound_flights = distinct(drafts.flat_map(draft => borrowed(draft.outbound_flights)))
  return_flights = distinct(drafts.flat_map(draft => borrowed(draft.return_flights)))
  var sections = List<Section>()
  for done, draft in take drafts {
    invariant sections.size == done and every at, section in sections {
      (old drafts)[at].is_stored_as(section, outbound_flights, return_flights)
    }

    sections.push(Section {
      name: draft.name,
      outbound: select(draft.outbound_flights, outbound_flights),
      returns: select(draft.return_flights, return_flights),
      groups: draft.groups,
      leftovers: draft.leftovers,
    })
  }

  Plan { outbound_flights, return_flights, sections }
}

fn borrowed(descriptions: [Text]) -> List<Str> { descriptions.map(description => description[..]) }

fn distinct(take mentions: List<Str>) -> List<Text> {
  claim is_ascending(result)
  claim every mention in old mentions {
    any description in result { description == mention }
  }

  claim every description in result {
    any mention in old mentions { description == mention }
  }

  mentions.sort()
  mentions.dedup()
  mentions.map(description => copy description)
}

fn select(wanted: [Text], all: [Text]) -> Selection {
  proved require is_ascending(wanted) and is_ascending(all)
  proved require every description in wanted { all.has(description) }

  claim picks_out(result, wanted, all)
  claim never panics

  if wanted == all { return Selection(all.size) }
  Selection.of(wanted.map(description => Size(all.partition_point(each => each < description))))
}
