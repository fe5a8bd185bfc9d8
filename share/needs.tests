import time
import ./flow { Flow }

// Takes the dates that each slot has in each direction, from slot 28 on, and the slots that people
// have taken turns for. Returns the slots that are asked for, in order.
fn ranking(dates: [(Size, Size)], taken: [Slot], crossing: List<Size>? = none) -> List<Int> {
  people = crossing.map(all => all.map(counted_on))
  slots = coverage(28, dates.map(it => counted_on(it.0)), dates.map(it => counted_on(it.1)), people)
  coming = taken.map(slot => Spell { date: time.Date { year: 2027, month: 3, day: 2 }, slot })
  most_needed(slots, coming).map(need => need.slot)
}

fn counted_on(dates: Size) -> SlotAverage? {
  if dates == 0 { return none }
  SlotAverage { flow: Flow { cars: 0, trucks: 0, bicycles: 0 }, dates }
}

test "a slot is asked for until it has three dates in each direction" {
  expect ranking([(3, 3), (9, 2), (2, 9), (4, 3)], []) == [29, 30]
  expect ranking([(3, 3)], []).is_empty() and ranking([], [28]).is_empty()
}

test "the thinner direction matters most, however many people have promised to come" {
  expect ranking([(2, 2), (1, 1), (9, 0)], [30, 30, 29]) == [30, 29, 28]
}

test "a tie goes to the fewest turns, then to the fewest dates in all, and then to the earliest" {
  dates: [(Size, Size)] = [(1, 1), (1, 5), (2, 1), (1, 2), (1, 1)]
  expect ranking(dates, []) == [28, 32, 30, 31, 29]
  expect ranking(dates, [28, 32, 28, 90]) == [30, 31, 29, 32, 28]
}

test "the crossing is a third direction" {
  expect ranking([(3, 3), (3, 3), (3, 3)], [], crossing: [3, 2, 0]) == [30, 29]
  expect ranking([(1, 1), (1, 1), (2, 2)], [], crossing: [9, 4, 1]) == [30, 29, 28]
}
