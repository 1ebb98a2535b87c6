// Some of a payload's flights, in ascending order. A fare knows its flights by their positions in
// one of these, so that it takes no room or work for those that it isn't offered on.

// The first `leading` flights, and then the numbers of the others. So a fare that's offered on
// every flight needs no list.
pub type Selection { pub readonly leading: Size, pub readonly others: List<Size> }
  claim @leading <= max_flight_count and ascend_from(@others, @leading)

// No list is longer than this.
pub const max_flight_count = 1 << 48

pub spec fn ascend_from(flights: [Size], lowest: Int) -> Bool {
  every j in 0..flights.size {
    flights[j] >= lowest and every i in 0..j { flights[i] < flights[j] }
  }
}

pub fn Selection.new(leading: Size, take others: List<Size> = []) -> Selection {
  proved require leading <= max_flight_count and ascend_from(others, leading)

  Selection { leading, others }
}

pub fn Selection.of(flights: [Size]) -> Selection {
  proved require ascend_from(flights, 0)

  claim result.size() == flights.size
    and every at, flight in flights { result.flight(at) == flight }

  var leading: Size = 0
  while leading < flights.size and flights[leading] == leading { leading += 1 }
  Selection(leading, copy flights[leading..])
}

pub fn Selection.size(self) -> Size { @leading + @others.size }

// Returns the payload's number for the flight at a position.
pub fn Selection.flight(self, at: Size) -> Size {
  require at < @size()

  if at < @leading { at } else { @others[at - @leading] }
}

pub spec fn Selection.is_below(self, count: Int) -> Bool {
  @leading <= count and every flight in @others { flight < count }
}

pub fn Selection.is_all_of(self, count: Size) -> Bool { @leading == count and @others.is_empty() }

pub proof fn few_flights(picked: Selection, count: Int) {
  require picked.is_below(count)

  claim picked.size() <= count

  pigeonhole_in_range(picked.others, flight => Int(flight), picked.leading, count)
}
