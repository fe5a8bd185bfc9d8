import ../../share/averaging { SlotAverage }
import ../../share/flow { Flow }

const morning = Hours { start: 7, end: 10 }

test "any whole hours within the street's can be shown, and anything else is the whole day" {
  expect hours_to_show(morning, 7, 8) == Hours { start: 7, end: 8 }
  expect hours_to_show(morning, 9, 10) == Hours { start: 9, end: 10 }
  expect hours_to_show(Hours { start: 0, end: 24 }, 23, 24) == Hours { start: 23, end: 24 }
  (from, to): (Int?, Int?) =
    each((9, 8), (8, 8), (6, 9), (8, 11), (-1, 9), (8, 25), (8, none), (none, 9), (none, none))
  expect hours_to_show(morning, from, to) == morning
}

type Few = Int where 0 <= it <= 3

// The traffic is so light that hours often tie.
fn profile_with(cars: [Few], gap: u8?) -> Profile {
  var slots =
    cars.map(it => some(SlotAverage { flow: Flow { cars: it, trucks: 0, bicycles: 0 }, dates: 1 }))
  if gap is some(at) { slots[Int(at) % slots.size] = none }
  Profile(slots)
}

fn plain_total(whole: Profile, first_slot: Int, end_slot: Int) -> Int? {
  var total = 0
  for slot in first_slot..end_slot { total += (try whole.slots[slot - 28]).flow.cars }
  total
}

test "a zoom's totals and busiest hours match a plain version" (
  cars: [[Few; 12]; 4],
  gaps: [u8?; 4],
) {
  [first, second, both, crossing] =
    [0, 1, 2, 3].map(i => profile_with(cars[i], gaps[i])) else panic("four")
  day = TypicalDay { hours: morning, first, second, both, crossing, outcome: none }
  expect zoomed(day, morning) == day
  for (start, end) in [(7, 8), (7, 9), (8, 9), (8, 10), (9, 10)] {
    shown = zoomed(day, Hours { start, end })
    people = shown.crossing else panic("the crossing is counted")
    for (part, whole) in [
      (shown.first, first),
      (shown.second, second),
      (shown.both, both),
      (people, crossing),
    ] {
      expect part.total?.cars == plain_total(whole, start * 4, end * 4)
      var busiest: (Int, Int)? = none
      for slot in start * 4..=end * 4 - 4 {
        passed = plain_total(whole, slot, slot + 4) else continue
        if passed > (busiest?.1 else -1) { busiest = (slot, passed) }
      }

      expect part.busiest.map(hour => (start * 4 + hour.position, hour.flow.cars)) == busiest
    }
  }
}
