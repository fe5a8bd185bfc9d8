import ./flow { whole }
import ./traffic { Tally }

fn profile_of(cars_by_slot: [Int?]) -> Profile {
  Profile(cars_by_slot.map(slot => slot.map(cars => SlotAverage {
    flow: Flow(Tally { cars, trucks: 0, bicycles: 0 }),
    dates: 1,
  })))
}

fn busiest_of(cars_by_slot: [Int?]) -> (Int, Int)? {
  hour = try profile_of(cars_by_slot).busiest
  (hour.position, whole(hour.flow.parts()))
}

test "one hole is enough to withhold the total, but a zero isn't" {
  expect profile_of([1, 2, 3, none]).total is none
  expect profile_of([1, 2, 3, 0]).total is some(total) and whole(total.parts()) == 6
}

test "the busiest hour may start in any slot, including the last that fits" {
  expect busiest_of([1, 5, 5, 5, 5, 1, 1, 1]) == (1, 20)
  expect busiest_of([1, 1, 1, 1, 1, 1, 1, 9]) == (4, 12)
}

test "an hour with a hole isn't the busiest, however heavy the rest of it is" {
  expect busiest_of([900, 900, 900, none, 1, 2, 3, 4]) == (4, 10)
  expect busiest_of([9, 9, 9, none, 9, 9, 9, none]) is none
}

test "the earlier of two equally busy hours is shown" {
  expect busiest_of([0, 2, 2, 2, 2, 2, 2, 0]) == (1, 8)
}

test "a tie goes to the earlier hour across a hole, and on a street where nothing passed" {
  expect busiest_of([1, 2, 3, 4, none, 4, 3, 2, 1]) == (0, 10)
  expect busiest_of([none, 0, 0, 0, 0, 0]) == (1, 0)
}

fn counted(cars: Int, trucks: Int, bicycles: Int, dates: Size) -> SlotAverage {
  SlotAverage { flow: Flow(Tally { cars, trucks, bicycles }), dates }
}

test "the whole street has both directions' traffic, and a hole wherever either has one" {
  (north, south) = (counted(10, 2, 3, dates: 4), counted(50, 7, 1, dates: 2))
  expect both_ways(north, south) == counted(60, 9, 4, dates: 2)
  expect both_ways(north, none) is none and both_ways(none, south) is none
}

test "motor vehicles leave bicycles out, and an hour with a hole has no figure for them" {
  busy = some(counted(80, 20, 40, dates: 1))
  expect [0, 1, 2].map(at => motor_vehicles_in_hour([busy, busy, busy, busy, none], at))
    == [400, none, none]
}
