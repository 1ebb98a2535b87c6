// Makes up searches like those that an airline's site receives, for the load and the tests.

import factorizer { Offer }
import random

// One search's flights and prices. It's small, so a run can keep hundreds of them.
pub type Search { pub readonly outbound: List<Text>, returns: List<Text>, trips: List<Trip> }

data Trip { there: u8, back: u8, fare: u8, cents: u32 }

// `prices` has the flight's price in each booking class.
data Flight { description: Text, class: Size, prices: [Int; 4] }

const airports: List<Text> = ["AMS", "CDG", "DXB", "FRA", "JFK", "LHR", "MAD", "SFO", "SIN"]
const airlines: List<Text> = ["AF", "BA", "DL", "IB", "KL", "LH"]
const aircraft: List<Text> = ["Airbus A320neo", "Airbus A350-900", "Boeing 777-300ER", "Boeing 787"]

// What a basic, a standard and a flexible fare add to each flight, in percent.
const fare_markups = [0, 18, 55]
const fare_names: List<Text> = ["Basic", "Standard", "Flex"]

// Returns the search with the given number. It has `fewest` to `most` flights in each direction.
pub fn Search.new(number: Int, fewest: u8 = 60, most: u8 = 140) -> Search {
  var rng = random.new(number)
  size = rng.between(fewest, most)
  fare_count = rng.between(1, 3)
  class_count = if rng.chance(0.8) { rng.between(2, 4) } else { 1 }
  sold_out = 0.10 * rng.float()
  discounted = 0.02 * rng.float()

  // In ten-thousandths. A total that's converted is rounded to the cent.
  rate = if rng.chance(0.25) { rng.between(7_000, 15_000) } else { 10_000 }

  home = rng.below(airports.size)
  away = (home + rng.between(1, airports.size - 1)) % airports.size
  outbound = flights(edit rng, size, airports[home], airports[away], "2027-03-05", class_count)
  returns = flights(edit rng, size, airports[away], airports[home], "2027-03-19", class_count)

  var trips = List<Trip>()
  for there, first in outbound {
    for back, second in returns {
      class = max(first.class, second.class)
      for fare, markup in fare_markups[..fare_count] {
        if rng.chance(sold_out) { continue }
        var cents = marked_up(first.prices[class], markup) + marked_up(second.prices[class], markup)
        if rng.chance(discounted) { cents -= rng.between(100, 5_000) }
        cents = (cents * rate + 5_000) / 10_000
        trips.push(Trip { there: u8(there), back: u8(back), fare: u8(fare), cents: u32(cents) })
      }
    }
  }

  if rng.chance(0.5) { trips.sort_by_int(trip => trip.cents) }
  Search {
    outbound: outbound.map(flight => flight.description),
    returns: returns.map(flight => flight.description),
    trips,
  }
}

pub fn Search.offers(self, is_named: Bool = false) -> List<Offer> {
  @trips.map(trip => {
    fare = if is_named { fare_names[trip.fare][..] } else { "" }
    Offer { outbound: @outbound[trip.there], inbound: @returns[trip.back], cents: trip.cents, fare }
  })
}

fn marked_up(cents: Int, percent: Int) -> Int { cents + cents * percent / 100 }

fn flights(
  edit rng: random.Rng,
  count: Size,
  from: Str,
  to: Str,
  date: Str,
  class_count: Size,
) -> List<Flight> {
  List.filled_by(count, number => {
    base = rng.between(9_000, 30_000)
    Flight {
      description: describe(edit rng, number, from, to, date),
      class: rng.below(class_count),
      prices: [
        base,
        base + rng.between(2_000, 6_000),
        base + rng.between(7_000, 14_000),
        base + rng.between(15_000, 30_000),
      ],
    }
  })
}

// Returns about 280 bytes of JSON.
fn describe(edit rng: random.Rng, number: Int, from: Str, to: Str, date: Str) -> Text {
  departure = 5 * rng.below(200)
  minutes = 5 * rng.between(12, 86)
  fields: List<Text> = [
    `"type":"flight","origin":"` + from + `","destination":"` + to + `","cabin":"economy"`,
    `"departure":"` + "{date}T{clock_time(departure)}" + `"`,
    `"arrival":"` + "{date}T{clock_time(departure + minutes)}" + `"`,
    `"carrier":"` + airlines[rng.below(airlines.size)] + `"`,
    `"number":` + "{100 + 7 * number + rng.below(7)}",
    `"aircraft":"` + aircraft[rng.below(aircraft.size)] + `"`,
    `"durationMinutes":` + "{minutes}",
    `"stops":0,"baggage":{"cabin":1,"checked":`
      + "{rng.below(3)}"
      + `},"wifi":`
      + "{rng.chance(0.5)}",
  ]

  "\{" + fields.join(",") + "}"
}

fn clock_time(minutes: Int) -> Text {
  "{(minutes / 60).zero_pad(2)}:{(minutes % 60).zero_pad(2)}:00"
}
