part of core

proof fn all_ones(bits: [u64], size: Int) {
  require 0 <= size <= 64 * bits.size,
    every at in 0..64 * bits.size { has(bits, at) == (at < size) }

  claim size_of(bits) == size

  prove range_list(0, size).count(at => has(bits, at)) == size
}

proof fn full_share(a: [u64], b: [u64], end: Int) {
  require end >= 0
  decreases end

  claim shared_below(a, b, end) <= range_list(0, end).count(at => has(a, at))
  claim (shared_below(a, b, end) == range_list(0, end).count(at => has(a, at)))
    == every at in 0..end {
      if has(a, at) { has(b, at) }
    }

  if end > 0 { full_share(a, b, end - 1) }
}

proof fn no_repeats(lines: [Line]) {
  require every at: Size { times(lines, at) <= 1 }

  claim every j in 0..lines.size {
    every i in 0..j { lines[i].at != lines[j].at }
  }
}

proof fn ones_from(a: [u64], b: [u64], word: Int, bit: Int) {
  require 0 <= word < a.size, a.size == b.size, 0 <= bit < 64
  decreases 64 - bit

  spec both = a[word] & b[word]
  claim (both >> bit).count_ones()
    == range_list(64 * word + bit, 64 * word + 64).count(at => has(a, at) and has(b, at))

  prove (has(a, 64 * word + bit) and has(b, 64 * word + bit)) == has_bit(both, bit)
  if bit < 63 { ones_from(a, b, word, bit + 1) }
}
