// Numbers the flights of an ordinary search, with a byte for each.
//
// Every byte of every description has to be read, so this mostly waits for memory.

import ../plan { Offer }

// With no more than this many each way, a flight's number and a count of flights both fit a byte.
pub const max_flights = 255

// Prices below this can be added and subtracted in 32 bits.
pub const price_limit = 1 << 30

// How many offers ahead to ask for descriptions.
const prefetch_distance = 12

pub type Price = i32 where 0 <= it

pub data Trip { outbound: u8, inbound: u8, cents: Price }

// The trips number flights in the order that they were first seen.
pub data Numbering { outbound: Flights, returns: Flights, trips: List<Trip> }

// The descriptions in ascending order, and the position among them of each number.
pub data Flights { descriptions: List<Str>, positions: [u8; 256] }

pub spec fn Numbering.stands_for(self, offers: [Offer]) -> Bool {
  @is_valid()
    and @trips.size == offers.size
    and (every at, trip in @trips {
      @outbound.has_named(trip.outbound, offers[at].outbound)
        and @returns.has_named(trip.inbound, offers[at].inbound)
        and trip.cents == offers[at].cents
    })
    and every description in @outbound.descriptions {
      any offer in offers { offer.outbound == description }
    }
}

pub spec fn Numbering.is_valid(self) -> Bool {
  @outbound.is_valid() and @returns.is_valid() and every trip in @trips {
    @outbound.positions[trip.outbound] < @outbound.descriptions.size
      and @returns.positions[trip.inbound] < @returns.descriptions.size
      and trip.cents < price_limit
  }
}

pub spec fn Flights.is_valid(self) -> Bool {
  @descriptions.size <= max_flights and every j in 0..@descriptions.size {
    every i in 0..j { @descriptions[i] < @descriptions[j] }
  }
}

pub spec fn Flights.has_named(self, number: u8, description: Str) -> Bool {
  @positions[number] < @descriptions.size and @descriptions[@positions[number]] == description
}

// Returns none if there are too many flights, or a price is too high.
pub simd fn number_flights(offers: [read Offer]) -> Numbering? {
  claim if result is some(numbering) { numbering.stands_for(offers) }
  claim never panics
  claim terminates

  var outbound = Names {}, returns = Names {}, trips = List<Trip>()
  trips.reserve_exact(offers.size)
  for at, offer in offers {
    invariant outbound.is_valid() and returns.is_valid() and trips.size == at
    invariant every i, trip in trips {
      outbound.has_named(trip.outbound, offers[i].outbound)
        and returns.has_named(trip.inbound, offers[i].inbound)
        and trip.cents == offers[i].cents
        and trip.cents < price_limit
    }

    invariant every description in outbound.seen {
      any earlier in offers { earlier.outbound == description }
    }

    if offers.get(at + prefetch_distance) is some(later) {
      prefetch(later.outbound)
      prefetch(later.inbound)
    }

    if offer.cents >= price_limit { return none }
    trips.push(Trip {
      outbound: try outbound.next(offer.outbound),
      inbound: try returns.next(offer.inbound),
      cents: i32(offer.cents),
    })
  }

  Numbering { outbound: sort(outbound.seen.take()), returns: sort(returns.seen.take()), trips }
}

fn sort(take seen: List<Str>) -> Flights {
  proved require seen.size <= max_flights and are_distinct(seen)

  claim result.is_valid()
  claim every number, description in old seen { result.has_named(u8(number), description) }
  claim every description in result.descriptions { (old seen).has(description) }

  var positions = [u8(0); 256]
  order = seen.sorted_indexes((a, b) => a < b)
  for position, number in order {
    invariant every done in 0..position { positions[order[done]] == done }

    positions[number] = u8(position)
  }

  Flights { descriptions: order.map(number => seen[number]), positions }
}

spec fn are_distinct(descriptions: [Str]) -> Bool {
  every j in 0..descriptions.size {
    every i in 0..j { descriptions[i] != descriptions[j] }
  }
}

// The processor fetches the rest of a longer description by itself.
inline fn prefetch(bytes: [u8]) {
  for line in 0..5 { bytes.prefetch(64 * line) }
  bytes.prefetch(bytes.size - 1)
}

const slot_count = 2048

// The hash is weak, so descriptions that collide this often are left to the general search.
const max_probes = 12

type Slot = Int where 0 <= it < slot_count

// A hash table that numbers descriptions in the order they're first seen. A slot holds one more
// than a number, or 0 if it's empty.
data Names {
  seen: List<Str> = [],
  slots: [u8; slot_count] = [0; slot_count],

  // The last number that `next` gave, and whether the one before was the same.
  latest: u8 = 0,
  is_repeating: Bool = false,
}

spec fn Names.is_valid(self) -> Bool {
  @seen.size <= max_flights
    and are_distinct(@seen)
    and (not @is_repeating or @latest < @seen.size)
    and (every slot in 0..slot_count { @slots[slot] <= @seen.size })
    and every number, description in @seen {
      if hash(description) returns home { @is_found(number, home) }
    }
}

// Whether probing from `home` reaches a number before any empty slot.
spec fn Names.is_found(self, number: Int, home: Slot) -> Bool {
  any probe in 0..max_probes {
    @slots[slot_at(home, probe)] == number + 1
      and every earlier in 0..probe { @slots[slot_at(home, earlier)] != 0 }
  }
}

inline fn slot_at(home: Slot, probe: Size) -> Slot { (home + probe) % slot_count }

spec fn Names.has_named(self, number: Int, description: Str) -> Bool {
  0 <= number < @seen.size and @seen[number] == description
}

// Whether these are the names that there were before, and perhaps one more.
spec fn Names.follows(self, before: Names, description: Str) -> Bool {
  @is_valid() and (@seen == before.seen or @seen == before.seen + [description])
}

// In a run of one flight's offers, comparing is enough, and there's no need to hash.
inline fn Names.next(edit self, description: Str) -> u8? {
  from description
  proved require @is_valid()

  claim if result is some(number) {
    @follows(old self, description) and @has_named(number, description)
  }

  if @is_repeating and @seen[@latest] == description { return @latest }
  number = try @number(description, hash(description))
  (@latest, @is_repeating) = (number, number == @latest)
  number
}

inline fn Names.number(edit self, description: Str, home: Slot) -> u8? {
  from description

  claim if (old self).is_valid()
      and hash(description) returns usual
      and home == usual
      and result is some(number) {
    @follows(old self, description) and @has_named(number, description)
  }

  for probe in 0..max_probes {
    slot = slot_at(home, probe)
    stored = @slots[slot]
    if stored == 0 {
      if @seen.size == max_flights { return none }
      @seen.push(description)
      @slots[slot] = u8(@seen.size)
      return u8(@seen.size - 1)
    }

    if @seen[stored - 1] == description { return stored - 1 }
  }

  none
}

// Each lane has an odd factor of its own, so that a change in one can't cancel the same in another.
const lane_factors: [u32; 8] = [
  0x9e37_79b1, 0x85eb_ca77, 0xc2b2_ae3d, 0x27d4_eb2f, 0x1656_67b1, 0xcc9e_2d51, 0x1b87_3593,
  0x7feb_352d,
]

// Fletcher's checksum, on 32 bytes at a time. The last block may overlap the one before it. The
// lanes have 32 bits, since wider numbers are slow in JavaScript.
inline fn hash(bytes: [u8]) -> Slot {
  claim never panics
  claim terminates

  var sums = [u32(0); 8], total = u32.wrap(bytes.size)
  if bytes.size >= 32 {
    var weighted = [u32(0); 8], at: Size = 0
    while at + 32 < bytes.size {
      block = bytes[at..at + 32]
      for k in 0..8 { sums[k] +%= block.load_le32(4 * k) }
      for k in 0..8 { weighted[k] +%= sums[k] }
      at += 32
    }

    last = bytes[bytes.size - 32..]
    for k in 0..8 { sums[k] +%= last.load_le32(4 * k) +% (weighted[k] <<% 5) }
    for k in 0..8 { total +%= (sums[k] ^ (sums[k] >> 16)) *% lane_factors[k] }
  } else {
    for byte in bytes { total = (total ^ byte) *% lane_factors[0] }
  }

  Int(total >> 21)
}
