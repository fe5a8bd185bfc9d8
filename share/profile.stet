// A day's traffic, slot by slot, and what can be said of it in spite of its holes.
import ./averaging { SlotAverage }
import ./flow { Flow }
import ./slots { slots_per_hour }

// `position` is where its first slot is in the profile.
pub data BusiestHour { position: Size, flow: Flow }

// `slots` has an item for each slot in the chosen hours, which is none for a hole.
pub data Profile { slots: List<SlotAverage?>, total: Flow?, busiest: BusiestHour? }

pub fn Profile.new(slots: [SlotAverage?]) -> Profile {
  claim (result.total is none) == (any slot in slots { slot is none })
  claim result.slots == slots and result.busiest == busiest_hour(slots)

  Profile { slots, total: total_of(slots), busiest: busiest_hour(slots) }
}

pub fn Profile.holes(self) -> Int { @slots.count(slot => slot is none) }

fn total_of(slots: [SlotAverage?]) -> Flow? {
  claim (result is none) == (any slot in slots { slot is none })
  claim if result is some(total) {
    total.cars == slots.sum(slot => slot?.flow.cars else 0)
      and total.trucks == slots.sum(slot => slot?.flow.trucks else 0)
      and total.bicycles == slots.sum(slot => slot?.flow.bicycles else 0)
  }

  var total = Flow { cars: 0, trucks: 0, bicycles: 0 }
  for slot in slots { total = total.plus((try slot).flow) }
  total
}

// All the traffic in the hour that starts at this position, or none if it isn't fully counted.
spec fn traffic_in_hour(slots: [SlotAverage?], start: Int) -> Int? {
  if start < 0 or start + 4 > slots.size { return none }
  (some(a), some(b), some(c), some(d)) =
    (slots[start], slots[start + 1], slots[start + 2], slots[start + 3]) else return none
  a.flow.parts() + b.flow.parts() + c.flow.parts() + d.flow.parts()
}

fn hour_from(slots: [SlotAverage?], position: Size) -> Flow? {
  claim result?.parts() == traffic_in_hour(slots, position)

  if position + slots_per_hour > slots.size { return none }
  total_of(slots[position..position + slots_per_hour])
}

fn busiest_hour(slots: [SlotAverage?]) -> BusiestHour? {
  // The busiest hour has no holes, and its figure is the sum of its four slots.
  claim if result is some(hour) { traffic_in_hour(slots, hour.position) == hour.flow.parts() }

  // If any hour is fully counted then there's a busiest, and it's at least as busy as that one.
  claim every start in 0..slots.size {
    if traffic_in_hour(slots, start) is some(parts) {
      result is some(hour) and parts <= hour.flow.parts()
    }
  }

  var busiest: BusiestHour? = none
  for position in 0..slots.size {
    flow = hour_from(slots, position) else continue
    if busiest is some(best) and best.flow.parts() >= flow.parts() { continue }
    busiest = BusiestHour { position, flow }
  }

  busiest
}

// A slot is only known for the whole street once it's known in both directions.
pub fn both_ways(first: SlotAverage?, second: SlotAverage?) -> SlotAverage? {
  (one, other) = (try first, try second)
  SlotAverage { flow: one.flow.plus(other.flow), dates: min(one.dates, other.dates) }
}
