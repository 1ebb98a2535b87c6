// Each fare is searched by itself, as a draft. The drafts are then merged into a plan, which has
// each description once.

import ./format
import ./plan {
  Entry, Fare, Group, Offer, Plan, Section, are_known, is_ascending, is_grouped, is_listed,
  listed_count, pairing_count,
}
import ./selection { Selection }

// One fare's offers. It's like a Section, but has its flights' descriptions.
pub data Draft {
  name: Text = "",

  // Both lists of descriptions are in ascending order, with no repeats.
  outbound_flights: List<Text>,
  return_flights: List<Text>,

  groups: List<Group>,
  leftovers: List<List<Fare>>,
}

pub spec fn Draft.has(self, offer: Offer) -> Bool {
  offer.fare == @name and any outbound in 0..@outbound_flights.size {
    any inbound in 0..@return_flights.size {
      @outbound_flights[outbound] == offer.outbound
        and @return_flights[inbound] == offer.inbound
        and @has_fare(outbound, Fare { flight: inbound, cents: offer.cents })
    }
  }
}

// Whether a draft stands for each of these offers, and no other, and describes no other outbound
// flight.
pub spec fn Draft.holds(self, offers: [Offer]) -> Bool {
  (every offer: Offer { @has(offer) == offers.has(offer) }) and every flight in @outbound_flights {
    any offer in offers { offer.outbound == flight }
  }
}

pub spec fn Draft.has_fare(self, outbound: Int, fare: Fare) -> Bool {
  is_listed(@leftovers, outbound, fare) or is_grouped(@groups, outbound, fare)
}

pub spec fn Draft.stored_count(self) -> Int {
  @groups.sum(pairing_count) + listed_count(@leftovers)
}

pub spec fn Draft.has_known_flights(self) -> Bool {
  are_known(@groups, @leftovers, @outbound_flights.size, @return_flights.size)
}

pub spec fn Draft.is_valid(self) -> Bool {
  is_ascending(@outbound_flights)
    and is_ascending(@return_flights)
    and @has_known_flights()
    and every group in @groups { format.is_countable(group) }
}

// What each search has to return.
pub spec fn Draft.is_for(self, offers: [Offer]) -> Bool {
  @is_valid()
    and @holds(offers)
    and @stored_count() <= offers.size
    and every group in @groups { format.is_worthwhile(group) }
}

// Takes the drafts in ascending order of name.
pub fn merge(take drafts: List<Draft>) -> Plan {
  outbound_flights = distinct(drafts.flat_map(draft => borrowed(draft.outbound_flights)))
  return_flights = distinct(drafts.flat_map(draft => borrowed(draft.return_flights)))
  var sections = List<Section>()
  for draft in take drafts {
    sections.push(Section {
      name: draft.name,
      outbound: select(draft.outbound_flights, outbound_flights),
      returns: select(draft.return_flights, return_flights),
      groups: draft.groups,
      leftovers: draft.leftovers,
    })
  }

  Plan { outbound_flights, return_flights, sections }
}

fn borrowed(descriptions: [Text]) -> List<Str> { descriptions.map(description => description[..]) }

fn distinct(take mentions: List<Str>) -> List<Text> {
  mentions.sort()
  mentions.dedup()
  mentions.map(description => copy description)
}

fn select(wanted: [Text], all: [Text]) -> Selection {
  if wanted == all { return Selection(all.size) }
  Selection.of(wanted.map(description => Size(all.partition_point(each => each < description))))
}
