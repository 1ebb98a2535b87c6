import ./writer

test "fares share their descriptions, worked by hand" {
  basic = Draft {
    name: "b",
    outbound_flights: ["A", "B"],
    return_flights: ["x"],
    groups: [],
    leftovers: [[Fare { flight: 0, cents: 5 }], [Fare { flight: 0, cents: 6 }]],
  }

  flex = Draft {
    name: "f",
    outbound_flights: ["B"],
    return_flights: ["x", "y"],
    groups: [],
    leftovers: [[Fare { flight: 0, cents: 7 }, Fare { flight: 1, cents: 8 }]],
  }

  expect writer.write(merge([basic, flex])) == concat([
    [2, 2, 1, 'A', 1, 'B', 2, 1, 'x', 1, 'y', 2],
    [1, 'b', 2, 0, 1, 0, 0, 1, 0, 5, 1, 0, 6],
    [1, 'f', 0, 1, 1, 2, 0, 0, 2, 0, 7, 1, 8],
  ])
}
