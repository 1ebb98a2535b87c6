part of writer

proof fn listing_grows(group: Group, fewer: Int, rows: Int) {
  require 0 <= fewer <= rows

  claim listed_size(group, fewer) <= listed_size(group, rows)
}

proof fn correct_one(group: Group, row: Int, column: Int) {
  require 0 <= column < group.inbound.size

  claim partly_corrected_size(group, row, column + 1)
    == partly_corrected_size(group, row, column)
      - uncorrected_size(group, row, column)
      + listed_offer_size(group, row, column)
}

proof fn skip_uncorrected(group: Group, row: Int, start: Int, end: Int) {
  require 0 <= row < group.outbound.size, 0 <= start <= end <= group.inbound.size
  require every fix in group.corrections { fix.row != row or not start <= fix.column < end }
  decreases end - start

  claim partly_corrected_size(group, row, start) == partly_corrected_size(group, row, end)

  if start < end { skip_uncorrected(group, row, start + 1, end) }
}

proof fn short_varint(number: Int) {
  require 0 <= number < 1 << 21

  claim varint(number).size == 1 + Int(number >= 1 << 7) + Int(number >= 1 << 14)
  claim varint(number)[0] == number % 128 + 128 * Int(number >= 1 << 7)
  claim if number >= 1 << 7 {
    varint(number)[1] == number / 128 % 128 + 128 * Int(number >= 1 << 14)
  }

  claim if number >= 1 << 14 { varint(number)[2] == number / 16_384 }
}
