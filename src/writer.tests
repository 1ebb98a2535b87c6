import ./plan

fn flat_group(rows: Size, columns: Size, cents: u16) -> Group {
  outbound = List.filled_by(rows, flight => Fare { flight, cents })
  Group(outbound, List.filled_by(columns, flight => Fare { flight, cents: 0 }), [])
}

test "a group that only ties with listing its offers doesn't save bytes" {
  // With a price of one byte, a group takes 5 + 2 * (rows + columns), and a listed offer takes 2.
  expect not saves_bytes(flat_group(2, 4, 9))
  expect saves_bytes(flat_group(2, 5, 9))

  // That's 19 bytes against 20. A dearer return adds 2 to the listing, and a correction adds 3 to
  // the group.
  group = flat_group(2, 5, 9)
  var inbound = copy group.inbound
  inbound[4].cents = 119
  correction = plan.Correction { row: 0, column: 0, cents: 100 }
  expect not saves_bytes(Group(group.outbound, inbound, [correction]))
}
