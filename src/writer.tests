import ./plan

fn flat_group(rows: Size, columns: Size, cents: u16) -> Group {
  require rows > 0, columns > 0

  outbound = List.filled_by(rows, flight => Fare { flight, cents })
  Group(outbound, List.filled_by(columns, flight => Fare { flight, cents: 0 }), [])
}

test "a group that only ties with listing its offers doesn't save bytes" {
  // With a price of one byte, a group takes 5 + 2 * (rows + columns), and a listed offer takes 2.
  expect not saves_bytes(flat_group(2, 4, 9))
  expect saves_bytes(flat_group(2, 5, 9))

  // That's 19 bytes against 20. A dearer return adds 2 to the listing, and a correction adds 3 to
  // the group.
  group = flat_group(2, 5, 9)
  var inbound = copy group.inbound
  inbound[4].cents = 119
  correction = plan.Correction { row: 0, column: 0, cents: 100 }
  expect not saves_bytes(Group(group.outbound, inbound, [correction]))
}

test "a number is written, and measured, as its plain varint" (random: Number) {
  var numbers: List<Number> = [random]
  for bits in 0..56 { numbers.extend([(1 << bits) - 1, 1 << bits, random >> bits]) }

  var out = Output(each(0, 7, 2_000)), plain = List<u8>()
  for number in numbers {
    before = plain.size
    leb128.put(edit plain, u64(number))
    out.put(number)
    expect size_of(number) == plain.size - before
  }

  expect out.written() == plain
}

// The plain version, which writes both forms out.
fn plain_saves_bytes(group: Group) -> Bool {
  var grouped = Output(0), listed = List<u8>(), fares = List<Fare>()
  grouped.put_group(group)
  for row in 0..group.outbound.size { group.expand_row(row, edit fares) }
  for fare in fares {
    leb128.put(edit listed, u64(fare.flight))
    leb128.put(edit listed, u64(fare.cents))
  }

  grouped.size < listed.size
}

test "measuring a group agrees with writing it" (parts: [u8; 8], corrected: [u16?; 15]) {
  for rows in 1..=3 {
    for columns in 1..=5 {
      outbound = List.filled_by(rows, flight => Fare { flight, cents: parts[flight] })
      inbound = List.filled_by(columns, at => Fare { flight: 60 * at, cents: parts[3 + at] })
      corrections = List.filled_by(rows * columns, cell => cell).filter_map(cell => {
        plan.Correction { row: cell / columns, column: cell % columns, cents: try corrected[cell] }
      })

      for count in 0..=corrections.size {
        group = Group(outbound, inbound, copy corrections[..count])
        expect saves_bytes(group) == plain_saves_bytes(group)
      }
    }
  }
}
