// Numbers the flights of an ordinary search, with a byte for each.
//
// Every byte of every description has to be read, which is more than one core can fetch quickly. So
// batches of offers are numbered side by side, and their numbers are reconciled afterward.

import ../plan { Offer, parallel_offers }

// With no more than this many each way, a flight's number and a count of flights both fit a byte.
pub const max_flights = 255

// Prices below this can be added and subtracted in 32 bits.
pub const price_limit = 1 << 30

// More batches share the work out more evenly, but each has its numbers to reconcile.
const batch_count = 8

const prefetch_distance = 12

pub type Price = i32 where 0 <= it

pub data Trip { outbound: u8, inbound: u8, cents: Price }

// The descriptions are in ascending order, and a flight's number is its position among them.
pub data Numbering { outbound_flights: List<Str>, return_flights: List<Str>, batches: List<Batch> }

// A batch's trips have its own numbers for flights, which the two arrays translate.
pub data Batch { trips: List<Trip>, outbound_numbers: [u8; 256], return_numbers: [u8; 256] }

// Returns none if there are too many flights, or a price is too high.
pub fn number_flights(offers: [Offer]) -> Numbering? {
  count = if offers.size < parallel_offers { 1 } else { batch_count }

  // Another thread would keep the memory that it allocated, so the lists are made here.
  var scans = List.filled_by(count, at => {
    Scan(offers[offers.size * at / count..offers.size * (at + 1) / count])
  })

  scans.parallel_each((_, edit scan) => scan.run())

  var outbound = Names {}, returns = Names {}, batches = List<Batch>()
  for edit scan in scans {
    if scan.trips.size < scan.offers.size { return none }
    batches.push(Batch {
      trips: scan.trips.take(),
      outbound_numbers: try outbound.merge(scan.outbound.entries),
      return_numbers: try returns.merge(scan.returns.entries),
    })
  }

  (outbound_flights, outbound_positions) = sort_names(outbound.entries)
  (return_flights, return_positions) = sort_names(returns.entries)
  for edit batch in batches {
    for edit number in batch.outbound_numbers[..outbound_flights.size] {
      number = outbound_positions[number]
    }

    for edit number in batch.return_numbers[..return_flights.size] {
      number = return_positions[number]
    }
  }

  Numbering { outbound_flights, return_flights, batches }
}

// The work on one batch.
data Scan {
  offers: [Offer],
  trips: List<Trip> = [],
  outbound: Names = Names {},
  returns: Names = Names {},
}

fn Scan.new(offers: [Offer]) -> Scan {
  var scan = Scan { offers }
  scan.trips.reserve_exact(offers.size)
  scan.outbound.entries.reserve_exact(min(offers.size, max_flights))
  scan.returns.entries.reserve_exact(min(offers.size, max_flights))
  scan
}

// Makes a trip of each offer, and stops at the first that doesn't fit one.
simd fn Scan.run(edit self) {
  offers = @offers
  for at, offer in offers {
    if offers.get(at + prefetch_distance) is some(later) {
      prefetch(later.outbound)
      prefetch(later.inbound)
    }

    if offer.cents >= price_limit { return }
    outbound = @outbound.number(offer.outbound, hash(offer.outbound)) else return
    inbound = @returns.number(offer.inbound, hash(offer.inbound)) else return
    @trips.push(Trip { outbound, inbound, cents: i32(offer.cents) })
  }
}

// The processor fetches the rest of a longer description by itself.
inline fn prefetch(bytes: [u8]) {
  for line in 0..5 { bytes.prefetch(64 * line) }
  bytes.prefetch(bytes.size - 1)
}

const slot_count = 2048

// The hash is weak, so descriptions that collide this often are left to the general search.
const max_probes = 12

type Slot = Int where 0 <= it < slot_count

data Entry { description: Str, home: Slot }

// A hash table that numbers descriptions in the order they're first seen. A slot holds one more
// than a number, or 0 if it's empty.
data Names { entries: List<Entry> = [], slots: [u8; slot_count] = [0; slot_count] }

inline fn Names.number(edit self, description: Str, home: Slot) -> u8? {
  from description

  for probe in 0..max_probes {
    slot = (home + probe) % slot_count
    stored = @slots[slot]
    if stored == 0 {
      if @entries.size == max_flights { return none }
      @entries.push(Entry { description, home })
      @slots[slot] = u8(@entries.size)
      return u8(@entries.size - 1)
    }

    if are_equal(@entries[stored - 1].description, description) { return stored - 1 }
  }

  none
}

// Adds another table's entries, and returns the number that each has here.
simd fn Names.merge(edit self, entries: [Entry]) -> [u8; 256]? {
  from entries

  var numbers = [u8(0); 256]
  for at, entry in entries {
    if entries.get(at + prefetch_distance) is some(later) { prefetch(later.description) }
    numbers[at] = try @number(entry.description, entry.home)
  }

  numbers
}

// Returns the descriptions in ascending order, and the position there of each entry.
fn sort_names(entries: [Entry]) -> (List<Str>, [u8; 256]) {
  var order = List.filled_by(entries.size, number => u8(number)), positions = [u8(0); 256]
  order.sort_with((a, b) => entries[a].description < entries[b].description)
  for position, number in order { positions[number] = u8(position) }
  (order.map(number => entries[number].description), positions)
}

const golden_ratio: u64 = 0x9e37_79b9_7f4a_7c15

// Fletcher's checksum, on 32 bytes at a time. The last block may overlap the one before it.
inline fn hash(bytes: [u8]) -> Slot {
  var sums = [u64(0); 4]
  if bytes.size >= 32 {
    var weighted = [u64(0); 4], at: Size = 0
    while at + 32 < bytes.size {
      block = bytes[at..at + 32]
      for k in 0..4 { sums[k] +%= block.load_le64(8 * k) }
      for k in 0..4 { weighted[k] +%= sums[k] }
      at += 32
    }

    last = bytes[bytes.size - 32..]
    for k in 0..4 { sums[k] +%= last.load_le64(8 * k) +% (weighted[k] <<% 5) }
  } else {
    for k in 0..4 {
      sums[k] = bytes[min(8 * k, bytes.size)..].first_items(8).load_le64_padded()
    }
  }

  mixed = mix(mix(sums[0] +% sums[1].rotate_left(29)) +% sums[2] +% sums[3].rotate_left(29))
  Int(((mixed +% u64(bytes.size)) *% golden_ratio) >> 53)
}

inline fn mix(bits: u64) -> u64 { (bits ^ (bits >> 32)) *% golden_ratio }

// It doesn't stop at a difference, since there hardly ever is one.
inline fn are_equal(a: [u8], b: [u8]) -> Bool {
  if a.size != b.size { return false }
  if a.size < 32 { return a == b }

  var differences = [u64(0); 4], at: Size = 0
  while at + 32 < a.size {
    add_differences(edit differences, a[at..at + 32], b[at..at + 32])
    at += 32
  }

  add_differences(edit differences, a[a.size - 32..], b[a.size - 32..])
  (differences[0] | differences[1] | differences[2] | differences[3]) == 0
}

inline fn add_differences(edit differences: [u64; 4], a: [u8], b: [u8]) {
  require a.size == 32, b.size == 32

  for k in 0..4 { differences[k] |= a.load_le64(8 * k) ^ b.load_le64(8 * k) }
}
