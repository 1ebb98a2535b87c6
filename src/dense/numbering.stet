// Numbers the flights of an ordinary search, with a byte for each.
//
// Every byte of every description has to be read, so this mostly waits for memory.

import ../plan { Offer }

// With no more than this many each way, a flight's number and a count of flights both fit a byte.
pub const max_flights = 255

// Prices below this can be added and subtracted in 32 bits.
pub const price_limit = 1 << 30

// How many offers ahead to ask for descriptions.
const prefetch_distance = 12

pub type Price = i32 where 0 <= it

pub data Trip { outbound: u8, inbound: u8, cents: Price }

// The trips number flights in the order that they were first seen.
pub data Numbering { outbound: Flights, returns: Flights, trips: List<Trip> }

// The descriptions in ascending order, and the position among them of each number.
pub data Flights { descriptions: List<Str>, positions: [u8; 256] }

// Returns none if there are too many flights, or a price is too high.
pub simd fn number_flights(offers: [Offer]) -> Numbering? {
  var outbound = Names {}, returns = Names {}, trips = List<Trip>()
  trips.reserve_exact(offers.size)
  for at, offer in offers {
    if offers.get(at + prefetch_distance) is some(later) {
      prefetch(later.outbound)
      prefetch(later.inbound)
    }

    if offer.cents >= price_limit { return none }
    trips.push(Trip {
      outbound: try outbound.next(offer.outbound),
      inbound: try returns.next(offer.inbound),
      cents: i32(offer.cents),
    })
  }

  Numbering { outbound: sort(outbound.seen.take()), returns: sort(returns.seen.take()), trips }
}

fn sort(take seen: List<Str>) -> Flights {
  var positions = [u8(0); 256]
  order = seen.sorted_indexes((a, b) => a < b)
  for position, number in order { positions[number] = u8(position) }
  Flights { descriptions: order.map(number => seen[number]), positions }
}

// The processor fetches the rest of a longer description by itself.
inline fn prefetch(bytes: [u8]) {
  for line in 0..5 { bytes.prefetch(64 * line) }
  bytes.prefetch(bytes.size - 1)
}

const slot_count = 2048

// The hash is weak, so descriptions that collide this often are left to the general search.
const max_probes = 12

type Slot = Int where 0 <= it < slot_count

// A hash table that numbers descriptions in the order they're first seen. A slot holds one more
// than a number, or 0 if it's empty.
data Names {
  seen: List<Str> = [],
  slots: [u8; slot_count] = [0; slot_count],

  // The last number that `next` gave, and whether the one before was the same.
  latest: u8 = 0,
  is_repeating: Bool = false,
}

// In a run of one flight's offers, comparing is enough, and there's no need to hash.
inline fn Names.next(edit self, description: Str) -> u8? {
  from description

  if @is_repeating and @seen[@latest] == description { return @latest }
  number = try @number(description, hash(description))
  (@latest, @is_repeating) = (number, number == @latest)
  number
}

inline fn Names.number(edit self, description: Str, home: Slot) -> u8? {
  from description

  for probe in 0..max_probes {
    slot = (home + probe) % slot_count
    stored = @slots[slot]
    if stored == 0 {
      if @seen.size == max_flights { return none }
      @seen.push(description)
      @slots[slot] = u8(@seen.size)
      return u8(@seen.size - 1)
    }

    if @seen[stored - 1] == description { return stored - 1 }
  }

  none
}

// Each lane has an odd factor of its own, so that a change in one can't cancel the same in another.
const lane_factors: [u32; 8] = [
  0x9e37_79b1, 0x85eb_ca77, 0xc2b2_ae3d, 0x27d4_eb2f, 0x1656_67b1, 0xcc9e_2d51, 0x1b87_3593,
  0x7feb_352d,
]

// Fletcher's checksum, on 32 bytes at a time. The last block may overlap the one before it. The
// lanes have 32 bits, since wider numbers are slow in JavaScript.
inline fn hash(bytes: [u8]) -> Slot {
  var sums = [u32(0); 8], total = u32.wrap(bytes.size)
  if bytes.size >= 32 {
    var weighted = [u32(0); 8], at: Size = 0
    while at + 32 < bytes.size {
      block = bytes[at..at + 32]
      for k in 0..8 { sums[k] +%= block.load_le32(4 * k) }
      for k in 0..8 { weighted[k] +%= sums[k] }
      at += 32
    }

    last = bytes[bytes.size - 32..]
    for k in 0..8 { sums[k] +%= last.load_le32(4 * k) +% (weighted[k] <<% 5) }
    for k in 0..8 { total +%= (sums[k] ^ (sums[k] >> 16)) *% lane_factors[k] }
  } else {
    for byte in bytes { total = (total ^ byte) *% lane_factors[0] }
  }

  Int(total >> 21)
}
