// Answers questions about a payload, working out only the offers that are asked for.

must not panic

import system
import ./cheapest
import ./index { Index }
import ./naming
import ./plan { Cents, Entry, Group, Offer, Plan, is_ascending, is_wanted }
import ./reader { Damaged }

// A return flight, and the whole round trip's price and fare. It borrows from its Catalog.
pub data Return { flight: Str, cents: Cents, fare: Str = "" }

pub data TooLarge { max_bytes: Size }

TooLarge is Shown {
  fn text(self) -> Text { "the offers take more than max_bytes, which is {@max_bytes}" }
}

// What `max_bytes` counts for an offer, apart from its descriptions and its fare name.
const offer_overhead = 56

// An opened payload. Its memory is in proportion to the payload's size.
pub type Catalog { plan: Plan, index: Index }
  claim @plan.is_valid() and @index.is_for(@plan)

// Whether an offer is one of those that the payload stands for.
pub spec fn Catalog.has(self, offer: Offer) -> Bool { @plan.has(offer) }

pub spec fn Catalog.holds(self, offers: [Offer]) -> Bool { @plan.holds(offers) }

pub spec fn Catalog.is_covered_by(self, offers: [Offer]) -> Bool {
  every offer: Offer {
    if @has(offer) { offers.has(offer) }
  }
}

spec fn Catalog.has_flight_covered_by(self, outbound: Str, fare: Str?, offers: [Offer]) -> Bool {
  every offer: Offer {
    if @has(offer) and offer.outbound == outbound and is_wanted(offer.fare, fare) {
      offers.has(offer)
    }
  }
}

// Checks the whole payload, so no later call can find it damaged. The offers that are stored with
// the empty name are read as having the name `default_fare`. If a fare has that name already, they
// become part of it.
export fn Catalog.new(payload: [u8], default_fare: Str = "") -> Catalog fails Damaged {
  claim if reader.read_plan(payload) returns stored {
    succeeds
      and naming.is_renaming_of(result.plan, stored, default_fare)
      and if default_fare == "" { result.plan == stored }
  }

  claim Group.expand_row never called
  claim never panics
  claim terminates

  var plan = reader.read_plan(payload)
  naming.name_unnamed_fare(edit plan, default_fare)
  Catalog { index: Index(plan), plan }
}

// Returns the outbound flights' descriptions, in ascending order.
export fn Catalog.outbound_flights(self) -> [Text] {
  claim is_ascending(result)

  @plan.outbound_flights
}

// Returns the offers' fare names, in ascending order.
export fn Catalog.fare_names(self) -> List<Str> {
  claim every j in 0..result.size {
    every i in 0..j { result[i] < result[j] }
  }

  claim every offer: Offer {
    if @has(offer) {
      any name in result { name == offer.fare }
    }
  }

  claim every name in result { @plan.has_offer_in(name) }
  claim never panics
  claim terminates

  var names = List<Str>()
  for at, section in @plan.sections {
    invariant every name in names {
      @plan.has_offer_in(name) and any i in 0..at { @plan.sections[i].name == name }
    }

    invariant every i in 0..at {
      if @plan.sections[i].has_offers() {
        any name in names { name == @plan.sections[i].name }
      }
    }

    proof plan.has_an_offer(@plan, at)
    if section.has_offers() { names.push(section.name) }
  }

  names
}

// Returns what's offered with one outbound flight, cheapest first, then by description, and then by
// fare name. It's empty for a flight that isn't in the payload. A caller in another language gets a
// copy of a description for each of its prices, so set `max_bytes` if you don't trust the payload.
// That counts each offer as its two descriptions, its fare name and 56 bytes. If you pass `fare`,
// only that one's offers are listed and counted.
export fn Catalog.returns_for(
  self,
  outbound: Str,
  max_bytes: Size = system.default_decode_limit,
  fare: Str? = none,
) -> List<Return> fails TooLarge {
  // It lists all of that flight's offers, each at its price, and nothing else.
  claim every offer: Offer {
    if succeeds and offer.outbound == outbound {
      (@has(offer) and is_wanted(offer.fare, fare)) == any one in result {
        one.flight == offer.inbound and one.cents == offer.cents and one.fare == offer.fare
      }
    }
  }

  // No offer appears twice. The cheapest comes first, and ties go by description, and then by fare.
  claim if succeeds {
    every j in 0..result.size {
      every i in 0..j {
        result[i] != result[j]
          and (result[i].cents < result[j].cents
            or (result[i].cents == result[j].cents
              and (result[i].flight < result[j].flight
                or (result[i].flight == result[j].flight and result[i].fare < result[j].fare))))
      }
    }
  }

  claim if not @plan.outbound_flights.has(outbound) { succeeds and result.is_empty() }

  // It fits the limit even once a host has copied each description.
  claim if succeeds {
    result.sum(one => outbound.size + one.flight.size + one.fare.size + 56) <= max_bytes
  }

  // Only too low a limit for the offers that were asked for stops it.
  claim every all: List<Offer> {
    if @has_flight_covered_by(outbound, fare, all) and all.sum(size_in_memory) <= max_bytes {
      succeeds
    }
  }

  // It expands no other flight's row, and no other fare's.
  claim before Group.expand_row(group, row, _) {
    any section in @plan.sections {
      section.groups.has(group)
        and is_wanted(section.name, fare)
        and @plan.outbound_flights[section.outbound.flight(group.outbound[row].flight)] == outbound
    }
  }

  claim never panics
  claim terminates

  flights = @plan.outbound_flights
  position = flights.partition_point(flight => flight < outbound)
  if position == flights.size or flights[position] != outbound { return [] }
  listed = @index.entries_for(@plan, position, @plan.sections_for(fare)).map(entry => {
    Return {
      flight: @plan.return_flights[entry.inbound],
      cents: entry.cents,
      fare: @plan.sections[entry.section].name,
    }
  })

  spec offers =
    listed.map(one => Offer { outbound, inbound: one.flight, cents: one.cents, fare: one.fare })
  prove every all: List<Offer> {
    if @has_flight_covered_by(outbound, fare, all) {
      offers.sum(size_in_memory) <= all.sum(size_in_memory)
    }
  } by {
    subset_is_smaller(offers, all)
  }

  var room: Int = max_bytes
  for done, one in listed {
    invariant room == max_bytes - offers[..done].sum(size_in_memory) and room >= 0

    room -= outbound.size + one.flight.size + one.fare.size + offer_overhead
    if room < 0 { fail TooLarge { max_bytes } }
  }

  listed
}

// Returns one offer for each outbound flight and each fare that it's offered in: the cheapest, and
// among equals the one whose return comes first. They're listed cheapest first, then by outbound
// flight, and then by fare name. `max_bytes` and `fare` are as in `returns_for`.
export fn Catalog.first_screen(
  self,
  max_bytes: Size = system.default_decode_limit,
  fare: Str? = none,
) -> List<Offer> fails TooLarge {
  // Each entry is a real offer.
  claim if succeeds {
    every offer in result { @has(offer) and is_wanted(offer.fare, fare) }
  }

  // No flight and fare is missing, and nothing for them is cheaper.
  claim every offer: Offer {
    if succeeds and @has(offer) and is_wanted(offer.fare, fare) {
      any shown in result { is_as_good(shown, offer) }
    }
  }

  // Each flight and fare is listed once, in order.
  claim if succeeds { is_screen(result) }

  // Only too low a limit for the listed offers stops it.
  claim if succeeds { result.sum(size_in_memory) <= max_bytes }
  claim every all: List<Offer> {
    if @has_lowest_covered_by(fare, all) and all.sum(size_in_memory) <= max_bytes { succeeds }
  }

  claim Group.expand_row never called
  claim never panics
  claim terminates

  entries = cheapest.lowest_entries(@plan, @plan.sections_for(fare))
  spec offers = entries.map(entry => @plan.offer_for(entry))
  prove is_screen(offers)
  prove every offer: Offer {
    if @has(offer) and is_wanted(offer.fare, fare) {
      any shown in offers { is_as_good(shown, offer) }
    }
  }

  prove every offer in offers { @is_lowest(offer) }
  prove every all: List<Offer> {
    if @has_lowest_covered_by(fare, all) { offers.sum(size_in_memory) <= all.sum(size_in_memory) }
  } by {
    subset_is_smaller(offers, all)
  }

  if not fit_in(@plan, entries, max_bytes) { fail TooLarge { max_bytes } }
  entries.map(entry => @plan.offer_for(entry))
}

// Whether an offer is for the same outbound flight and fare as another, and wouldn't lose its place
// on the first screen to it.
pub spec fn is_as_good(a: Offer, b: Offer) -> Bool {
  are_rivals(a, b) and (a.cents < b.cents or (a.cents == b.cents and a.inbound <= b.inbound))
}

pub spec fn are_rivals(a: Offer, b: Offer) -> Bool { a.outbound == b.outbound and a.fare == b.fare }

pub spec fn is_screen(offers: [Offer]) -> Bool {
  every j in 0..offers.size {
    every i in 0..j {
      not are_rivals(offers[i], offers[j]) and is_shown_before(offers[i], offers[j])
    }
  }
}

spec fn is_shown_before(a: Offer, b: Offer) -> Bool {
  if a.cents != b.cents { return a.cents < b.cents }
  a.outbound < b.outbound or (a.outbound == b.outbound and a.fare < b.fare)
}

spec fn Catalog.is_lowest(self, offer: Offer) -> Bool {
  @has(offer) and every other: Offer {
    if @has(other) and are_rivals(offer, other) { is_as_good(offer, other) }
  }
}

spec fn Catalog.has_lowest_covered_by(self, fare: Str?, offers: [Offer]) -> Bool {
  every offer: Offer {
    if @is_lowest(offer) and is_wanted(offer.fare, fare) { offers.has(offer) }
  }
}

// This copies no text, so it can come before a call does.
fn fit_in(plan: Plan, entries: [Entry], max_bytes: Size) -> Bool {
  proved require every entry in entries { plan.knows(entry) }

  spec offers = entries.map(entry => plan.offer_for(entry))

  claim result == (offers.sum(size_in_memory) <= max_bytes)

  var room: Int = max_bytes
  for entry in entries {
    room -= plan.outbound_flights[entry.outbound].size
      + plan.return_flights[entry.inbound].size
      + plan.sections[entry.section].name.size
      + offer_overhead
    if room < 0 { return false }
  }

  true
}

// Returns every offer, by outbound flight and then in the order of `returns_for`. A small payload
// can stand for a great many, so set `max_bytes` if you don't trust it. That limits the result's
// memory, counting each offer as its two descriptions, its fare name and 56 bytes. It limits the
// work too, since it has to allow 56 bytes for each offer that the payload stores, even a repeat.
export fn Catalog.offers(self, max_bytes: Size = system.default_decode_limit) -> List<Offer>
    fails TooLarge {
  // It lists every offer once, and nothing else.
  claim if succeeds {
    every offer: Offer { result.has(offer) == @has(offer) }
  }

  claim if succeeds { are_in_order(result) }

  // The limit bounds the work too, however few of the stored offers are distinct.
  claim before Group.expand_row(_, _, _) { 56 * @plan.stored_count() <= max_bytes }

  // Only the caller's limit stops it.
  claim if succeeds { result.sum(size_in_memory) <= max_bytes }
  claim every all: List<Offer> {
    if @is_covered_by(all)
        and all.sum(size_in_memory) <= max_bytes
        and 56 * @plan.stored_count() <= max_bytes {
      succeeds
    }
  }

  claim never panics
  claim terminates

  // A repeat is only dropped after it's been expanded and sorted.
  if @plan.stores_more_than(max_bytes / offer_overhead) { fail TooLarge { max_bytes } }

  var offers = List<Offer>(), room: Int = max_bytes
  for position, outbound in @plan.outbound_flights {
    invariant are_in_order(offers)
    invariant every offer in offers { @plan.outbound_flights[..position].has(offer.outbound) }

    spec earlier = offers
    entries = @index.entries_for(@plan, position, @plan.sections_for(none))
    for at, entry in entries {
      invariant room == max_bytes - offers.sum(size_in_memory) and room >= 0
      invariant offers.size == earlier.size + at and offers[..earlier.size] == earlier
      invariant every i in 0..at {
        offers[earlier.size + i].outbound == outbound
          and offers[earlier.size + i].inbound == @plan.return_flights[entries[i].inbound]
          and offers[earlier.size + i].cents == entries[i].cents
          and offers[earlier.size + i].fare == @plan.sections[entries[i].section].name
      }

      inbound = @plan.return_flights[entry.inbound]
      room -= outbound.size
        + inbound.size
        + @plan.sections[entry.section].name.size
        + offer_overhead
      if room < 0 {
        spec next = @plan.offer_for(entry)
        spec wanted = offers + [next]
        prove @has(next)
        prove every offer in offers { @has(offer) }
        prove are_in_order(wanted)
        prove every all: List<Offer> {
          if @is_covered_by(all) { wanted.sum(size_in_memory) <= all.sum(size_in_memory) }
        } by {
          subset_is_smaller(wanted, all)
        }

        fail TooLarge { max_bytes }
      }

      offers.push(@plan.offer_for(entry))
    }
  }

  offers
}

// The 56 is written out, so that a change to the code's constant doesn't change the claims too.
pub spec fn size_in_memory(offer: Offer) -> Int {
  offer.outbound.size + offer.inbound.size + offer.fare.size + 56
}

// By outbound flight, then by price, then by return, and then by fare. That leaves no room for a
// repeat.
pub spec fn are_in_order(offers: [Offer]) -> Bool {
  every j in 0..offers.size {
    every i in 0..j { comes_before(offers[i], offers[j]) }
  }
}

spec fn comes_before(a: Offer, b: Offer) -> Bool {
  if a.outbound != b.outbound { return a.outbound < b.outbound }
  if a.cents != b.cents { return a.cents < b.cents }
  a.inbound < b.inbound or (a.inbound == b.inbound and a.fare < b.fare)
}

proof fn subset_is_smaller(part: [Offer], all: [Offer]) {
  require every j in 0..part.size {
    every i in 0..j { part[i] != part[j] }
  }

  require every offer in part { all.has(offer) }
  decreases part.size

  claim part.sum(size_in_memory) <= all.sum(size_in_memory)

  if part.last() is some(last) and all.find(last) is some(at) {
    subset_is_smaller(part[..part.size - 1], all.without(at))
  }
}
