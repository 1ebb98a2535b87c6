// Numbers the flights of an ordinary search, with a byte for each.
//
// Every byte of every description has to be read, which is more than one core can fetch quickly. So
// batches of offers are numbered side by side, and their numbers are reconciled afterward.

import ../plan { Offer }

// With no more than this many each way, a flight's number and a count of flights both fit a byte.
pub const max_flights = 255

// Prices below this can be added and subtracted in 32 bits.
pub const price_limit = 1 << 30

// Fewer offers than this take less time than it takes to wake other threads.
pub const parallel_offers = 2_000

// More batches share the work out more evenly, but each has its numbers to reconcile.
const batch_count = 8

const prefetch_distance = 12

pub type Price = i32 where 0 <= it

pub data Trip { outbound: u8, inbound: u8, cents: Price }

// The descriptions are in ascending order, and a flight's number is its position among them.
pub data Numbering { outbound_flights: List<Str>, return_flights: List<Str>, batches: List<Batch> }

// A batch's trips have its own numbers for flights, which the two arrays translate.
pub data Batch { trips: List<Trip>, outbound_numbers: [u8; 256], return_numbers: [u8; 256] }

// Returns none if there are too many flights, or a price is too high.
pub fn number_flights(offers: [Offer]) -> Numbering? {
  count = if offers.size < parallel_offers { 1 } else { batch_count }

  // Another thread would keep the memory that it allocated, so the lists are made here.
  var scans = List.filled_by(count, at => {
    Scan(offers[offers.size * at / count..offers.size * (at + 1) / count])
  })

  scans.parallel_each((_, edit scan) => scan.run())

  var outbound = Names {}, returns = Names {}, batches = List<Batch>()
  for edit scan in scans {
    if scan.trips.size < scan.offers.size { return none }
    batches.push(Batch {
      trips: scan.trips.take(),
      outbound_numbers: try outbound.merge(scan.outbound.entries),
      return_numbers: try returns.merge(scan.returns.entries),
    })
  }

  (outbound_flights, outbound_positions) = sort_names(outbound.entries)
  (return_flights, return_positions) = sort_names(returns.entries)
  for edit batch in batches {
    for edit number in batch.outbound_numbers[..outbound_flights.size] {
      number = outbound_positions[number]
    }

    for edit number in batch.return_numbers[..return_flights.size] {
      number = return_positions[number]
    }
  }

  Numbering { outbound_flights, return_flights, batches }
}

// The work on one batch.
data Scan {
  offers: [Offer],
  trips: List<Trip> = [],
  outbound: Names = Names {},
  returns: Names = Names {},
}

fn Scan.new(offers: [Offer]) -> Scan {
  var scan = Scan { offers }
  scan.trips.reserve_exact(offers.size)
  scan.outbound.entries.reserve_exact(min(offers.size, max_flights))
  scan.returns.entries.reserve_exact(min(offers.size, max_flights))
  scan
}

// Makes a trip of each offer, and stops at the first that doesn't fit one.
simd fn Scan.run(edit self) {
  offers = @offers
  for at, offer in offers {
    if offers.get(at + prefetch_distance) is some(later) {
      prefetch(later.outbound)
      prefetch(later.inbound)
    }

    if offer.cents >= price_limit { return }
    outbound = @outbound.next(offer.outbound) else return
    inbound = @returns.next(offer.inbound) else return
    @trips.push(Trip { outbound, inbound, cents: i32(offer.cents) })
  }
}

// The processor fetches the rest of a longer description by itself.
inline fn prefetch(bytes: [u8]) {
  for line in 0..5 { bytes.prefetch(64 * line) }
  bytes.prefetch(bytes.size - 1)
}

const slot_count = 2048

// The hash is weak, so descriptions that collide this often are left to the general search.
const max_probes = 12

type Slot = Int where 0 <= it < slot_count

data Entry { description: Str, home: Slot }

// A hash table that numbers descriptions in the order they're first seen. A slot holds one more
// than a number, or 0 if it's empty.
data Names {
  entries: List<Entry> = [],
  slots: [u8; slot_count] = [0; slot_count],

  // The last number that `next` gave, and whether the one before was the same.
  latest: u8 = 0,
  is_repeating: Bool = false,
}

// In a run of one flight's offers, comparing is enough, and there's no need to hash.
inline fn Names.next(edit self, description: Str) -> u8? {
  from description

  if @is_repeating and @entries[@latest].description == description { return @latest }
  number = try @number(description, hash(description))
  (@latest, @is_repeating) = (number, number == @latest)
  number
}

inline fn Names.number(edit self, description: Str, home: Slot) -> u8? {
  from description

  for probe in 0..max_probes {
    slot = (home + probe) % slot_count
    stored = @slots[slot]
    if stored == 0 {
      if @entries.size == max_flights { return none }
      @entries.push(Entry { description, home })
      @slots[slot] = u8(@entries.size)
      return u8(@entries.size - 1)
    }

    if @entries[stored - 1].description == description { return stored - 1 }
  }

  none
}

// Adds another table's entries, and returns the number that each has here.
simd fn Names.merge(edit self, entries: [Entry]) -> [u8; 256]? {
  from entries

  var numbers = [u8(0); 256]
  for at, entry in entries {
    if entries.get(at + prefetch_distance) is some(later) { prefetch(later.description) }
    numbers[at] = try @number(entry.description, entry.home)
  }

  numbers
}

// Returns the descriptions in ascending order, and the position there of each entry.
fn sort_names(entries: [Entry]) -> (List<Str>, [u8; 256]) {
  var order = List.filled_by(entries.size, number => u8(number)), positions = [u8(0); 256]
  order.sort_with((a, b) => entries[a].description < entries[b].description)
  for position, number in order { positions[number] = u8(position) }
  (order.map(number => entries[number].description), positions)
}

// Each lane has an odd factor of its own, so that a change in one can't cancel the same in another.
const lane_factors: [u32; 8] = [
  0x9e37_79b1, 0x85eb_ca77, 0xc2b2_ae3d, 0x27d4_eb2f, 0x1656_67b1, 0xcc9e_2d51, 0x1b87_3593,
  0x7feb_352d,
]

// Fletcher's checksum, on 32 bytes at a time. The last block may overlap the one before it. The
// lanes have 32 bits, since wider numbers are slow in JavaScript.
inline fn hash(bytes: [u8]) -> Slot {
  var sums = [u32(0); 8], total = u32.wrap(bytes.size)
  if bytes.size >= 32 {
    var weighted = [u32(0); 8], at: Size = 0
    while at + 32 < bytes.size {
      block = bytes[at..at + 32]
      for k in 0..8 { sums[k] +%= block.load_le32(4 * k) }
      for k in 0..8 { weighted[k] +%= sums[k] }
      at += 32
    }

    last = bytes[bytes.size - 32..]
    for k in 0..8 { sums[k] +%= last.load_le32(4 * k) +% (weighted[k] <<% 5) }
    for k in 0..8 { total +%= (sums[k] ^ (sums[k] >> 16)) *% lane_factors[k] }
  } else {
    for byte in bytes { total = (total ^ byte) *% lane_factors[0] }
  }

  Int(total >> 21)
}
