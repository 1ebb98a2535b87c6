test "only the flights after the first gap are listed" {
  expect Selection.of([0, 1, 2]) == Selection(3)
  expect Selection.of([0, 1, 3, 4]) == Selection(2, [3, 4])
  expect Selection.of([5]) == Selection(0, [5])
}

test "a selection gives back its flights" (is_picked: List<Bool>) {
  flights = List.filled_by(is_picked.size, at => Size(at)).filter(at => is_picked[at])
  picked = Selection.of(flights)
  expect List.filled_by(picked.size(), at => picked.flight(at)) == flights
}
