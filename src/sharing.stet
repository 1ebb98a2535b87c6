// Splits offers by fare, and turns each fare's into a draft that has each description once, and
// each offer once.

import ./draft { Draft }
import ./plan { Fare, Offer, is_ascending, is_listed, listed_count }

// The offers that have one fare name.
pub type Batch { pub readonly name: Text, pub readonly offers: List<read Offer> }
  claim every offer in @offers { offer.fare == @name }

pub spec fn are_batches_of(batches: [Batch], offers: [Offer]) -> Bool {
  (every j in 0..batches.size {
    every i in 0..j { batches[i].name < batches[j].name }
  })
    and batches.sum(batch => batch.offers.size) == offers.size
    and every offer: Offer {
      offers.has(offer) == any batch in batches { batch.offers.has(offer) }
    }
}

// Returns the batches in ascending order of name. An empty search has one, with the empty name.
pub fn split_by_fare(offers: [Offer]) -> List<Batch> {
  claim are_batches_of(result, offers)
  claim never panics
  claim terminates

  if offers.all(offer => offer.fare.is_empty()) {
    var all = List<read Offer>()
    all.reserve_exact(offers.size)
    for offer in offers { all.push(offer) }
    return [Batch { name: "", offers: all }]
  }

  names = number_texts(offers.map(offer => offer.fare[..]))
  var lists = List.filled(names.descriptions.size, List<read Offer>())
  for at, offer in offers {
    invariant lists.size == names.descriptions.size and lists.sum(list => list.size) == at
    invariant every i in 0..at { lists[names.numbers[i]].has(offers[i]) }
    invariant every number, list in lists {
      every one in list { offers.has(one) and one.fare == names.descriptions[number] }
    }

    lists[names.numbers[at]].push(offer)
  }

  List.filled_by(lists.size, at => Batch { name: names.descriptions[at], offers: lists[at] })
}

// Returns a draft that lists every offer, with each outbound flight's in order of return and price.
pub fn share_flights(batch: Batch) -> Draft {
  claim result.name == batch.name
  claim result.holds(batch.offers) and result.is_valid() and result.groups.is_empty()
  claim every fares in result.leftovers { plan.is_by_flight(fares) }
  claim result.stored_count() <= batch.offers.size
  claim never panics
  claim terminates

  offers = batch.offers
  outbound = number_texts(offers.map(offer => offer.outbound[..]))
  inbound = number_texts(offers.map(offer => offer.inbound[..]))
  var leftovers = deal(offers, outbound, inbound)
  for edit fares in leftovers { put_in_order(edit fares) }

  Draft {
    name: batch.name,
    outbound_flights: outbound.descriptions,
    return_flights: inbound.descriptions,
    groups: [],
    leftovers,
  }
}

// Dealing the offers out by return, and then by outbound flight, leaves each list in order of
// return without comparing anything.
fn deal(offers: [read Offer], outbound: Numbering, inbound: Numbering) -> List<List<Fare>> {
  require outbound.numbers.size == offers.size, inbound.numbers.size == offers.size
  proved require outbound.is_valid() and inbound.is_valid()

  claim never panics
  claim result.size == outbound.descriptions.size and listed_count(result) == offers.size
  claim every flight: Size {
    every fare: Fare {
      is_listed(result, flight, fare) == any i in 0..offers.size {
        outbound.numbers[i] == flight
          and inbound.numbers[i] == fare.flight
          and offers[i].cents == fare.cents
      }
    }
  }

  var by_return = lists_for(inbound), leftovers = lists_for(outbound)
  for i, offer in offers {
    invariant listed_count(by_return) == i
    invariant every flight: Size {
      every fare: Fare {
        is_listed(by_return, flight, fare) == any k in 0..i {
          inbound.numbers[k] == flight
            and outbound.numbers[k] == fare.flight
            and offers[k].cents == fare.cents
        }
      }
    }

    by_return[inbound.numbers[i]].push(Fare { flight: outbound.numbers[i], cents: offer.cents })
  }

  for flight, fares in by_return {
    invariant listed_count(leftovers) == listed_count(by_return[..flight])
    invariant every there: Size {
      every fare: Fare {
        is_listed(leftovers, there, fare)
          == (fare.flight < flight
            and is_listed(by_return, fare.flight, Fare { flight: there, cents: fare.cents }))
      }
    }

    spec before = leftovers
    for at, fare in fares {
      invariant listed_count(leftovers) == listed_count(before) + at
      invariant every there: Size {
        every one: Fare {
          is_listed(leftovers, there, one)
            == (is_listed(before, there, one)
              or (one.flight == flight
                and fares[..at].has(Fare { flight: there, cents: one.cents })))
        }
      }

      leftovers[fare.flight].push(Fare { flight, cents: fare.cents })
    }
  }

  leftovers
}

fn put_in_order(edit fares: List<Fare>) {
  claim every fare: Fare { fares.has(fare) == (old fares).has(fare) }
  claim plan.is_by_flight(fares) and fares.size <= old fares.size

  if every i in 1..fares.size { is_before(fares[i - 1], fares[i]) } { return }
  fares.sort_with(is_before)
  fares.dedup()
}

fn is_before(a: Fare, b: Fare) -> Bool {
  a.flight < b.flight or (a.flight == b.flight and a.cents < b.cents)
}

// Returns an empty list for each flight, with room for its offers.
fn lists_for(numbering: Numbering) -> List<List<Fare>> {
  proved require numbering.is_valid()

  claim never panics
  claim result.size == numbering.descriptions.size and every fares in result { fares.is_empty() }

  var counts = List.filled(numbering.descriptions.size, 0)
  for number in numbering.numbers { counts[number] += 1 }
  counts.map(count => {
    var fares = List<Fare>()
    fares.reserve(count)
    fares
  })
}

// The distinct descriptions in ascending order, and the position among them of each mention.
data Numbering { descriptions: List<Text>, numbers: List<Size> }

spec fn Numbering.is_valid(self) -> Bool {
  every number in @numbers { number < @descriptions.size }
}

fn number_texts(mentions: [Str]) -> Numbering {
  claim is_ascending(result.descriptions) and result.numbers.size == mentions.size
  claim every i, number in result.numbers {
    number < result.descriptions.size and result.descriptions[number] == mentions[i]
  }

  claim every description in result.descriptions {
    any mention in mentions { mention == description }
  }

  var seen = Map<Str, Size>()
  var numbers = List<Size>()
  numbers.reserve(mentions.size)

  // Offers tend to come in nested loops, so a flight is usually followed by the same one as last
  // time. Trying that one first is cheaper than hashing.
  var followers = List<Size>(), previous: Size = 0
  for at, mention in mentions {
    invariant numbers.size == at and followers.size == seen.size
    invariant (previous == 0 or previous < seen.size)
      and every guess in followers { guess < seen.size }
    invariant every i, entry in seen.entry_list() { entry.value == i and mentions.has(entry.key) }
    invariant every i, number in numbers {
      number < seen.size and seen.entry_list()[number].key == mentions[i]
    }

    if followers.get(previous) is some(guess) and seen.key_at(guess) == mention {
      previous = guess
    } else {
      number = seen.get_or_insert(mention, seen.size)
      followers.grow_to(seen.size, number)
      followers[previous] = number
      previous = number
    }

    numbers.push(previous)
  }

  // Sorting makes the payload independent of the offers' order, and lets a reader search it.
  var entries = seen.entry_list()
  entries.sort_by(entry => entry.key)
  var positions: List<Size> = List.filled(entries.size, 0)
  prove every j in 0..entries.size {
    every i in 0..j {
      entries[i].key < entries[j].key and entries[i].value != entries[j].value
    }
  }

  for position, entry in entries {
    invariant every i in 0..position { positions[entries[i].value] == i }

    positions[entry.value] = position
  }

  for edit number in numbers { number = positions[number] }

  Numbering { descriptions: entries.map(entry => copy entry.key), numbers }
}
