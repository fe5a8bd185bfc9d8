import time

fn at(clock: Str) -> Moment { time.parse("2027-03-01T{clock}Z") else panic("no such time") }

const car = Tap { direction: :first, kind: :car }

test "counting starts at once in a slot's first three minutes, and otherwise with the next slot" {
  expect next_start(at("08:15:00")) == at("08:15:00")
  expect next_start(at("08:18:00")) == at("08:18:00")
  expect next_start(at("08:18:01")) == at("08:30:00")
}

test "taps count for exactly 15 minutes, even after a late start" {
  var clicker = Clicker { starts_at: at("08:17:00"), directions: [:first] }
  for clock in ["08:16:59", "08:32:00"] { clicker.add(car, at(clock)) }
  expect clicker.taps.is_empty()
  for clock in ["08:17:00", "08:31:59"] { clicker.add(car, at(clock)) }
  expect clicker.tally(:first) == Tally { cars: 2, trucks: 0, bicycles: 0 }
  expect clicker.tally(:second) is none
}

test "a key stops at 2,000, so that the count can still be saved" {
  var clicker = Clicker {
    starts_at: at("08:15:00"),
    directions: [:first],
    taps: List.filled(1_999, car),
  }

  for _ in 0..2 { clicker.add(car, at("08:20:00")) }
  expect clicker.tally(:first)?.cars == 2_000
}

test "people are kept apart from vehicles, and a crossing that wasn't watched has none" {
  child = Tap { direction: :crossing, kind: :child }
  var clicker = Clicker { starts_at: at("08:15:00"), directions: [:first] }
  expect clicker.people() is none
  clicker.directions.push(:crossing)
  expect clicker.people() == People { adults: 0, children: 0 }
  for tap in [child, car, child] { clicker.add(tap, at("08:20:00")) }
  expect clicker.people() == People { adults: 0, children: 2 }
  expect clicker.tally(:first) == Tally { cars: 1, trucks: 0, bicycles: 0 }
}

test "taps that were kept before people were counted can still be read" {
  kept = json.decode_saved<Clicker>(
    `{"starts_at":"2027-03-01T08:15:00Z","directions":["first"],"taps":[{"direction":"first","vehicle":"car"}],"note":"Rain"}`
  )
  expect kept
    == Clicker { starts_at: at("08:15:00"), directions: [:first], taps: [car], note: "Rain" }
}
