// A day's traffic, slot by slot, and what can be said of it in spite of its holes.
import ./averaging { SlotAverage }
import ./flow { Flow, parts_per_whole, whole }
import ./slots { slots_per_hour }

// `position` is where its first slot is in the profile.
pub data BusiestHour { position: Size, flow: Flow }

// `slots` has an item for each slot in the chosen hours, which is none for a hole.
pub data Profile { slots: List<SlotAverage?>, total: Flow?, busiest: BusiestHour? }

// Whether the total and the busiest hour are the right ones for the slots.
pub spec fn Profile.adds_up(self) -> Bool {
  is_total(@total, @slots) and is_busiest(@busiest, @slots)
}

pub fn Profile.new(slots: [SlotAverage?]) -> Profile {
  claim result.slots == slots and result.adds_up()

  Profile { slots, total: total_of(slots), busiest: busiest_hour(slots) }
}

pub fn Profile.holes(self) -> Int { @slots.count(slot => slot is none) }

// There's a total exactly when there are no holes, and it adds up each kind.
spec fn is_total(total: Flow?, slots: [SlotAverage?]) -> Bool {
  flow = total else return (any slot in slots { slot is none })
  (every slot in slots { slot is not none })
    and flow.cars == slots.sum(slot => slot?.flow.cars else 0)
    and flow.trucks == slots.sum(slot => slot?.flow.trucks else 0)
    and flow.bicycles == slots.sum(slot => slot?.flow.bicycles else 0)
    and flow.adults == slots.sum(slot => slot?.flow.adults else 0)
    and flow.children == slots.sum(slot => slot?.flow.children else 0)
}

fn total_of(slots: [SlotAverage?]) -> Flow? {
  claim is_total(result, slots)

  var total = Flow { cars: 0, trucks: 0, bicycles: 0 }
  for slot in slots { total = total.plus((try slot).flow) }
  total
}

// All the traffic in the hour that starts at this position, or none if it isn't fully counted.
spec fn traffic_in_hour(slots: [SlotAverage?], start: Int) -> Int? {
  if start < 0 or start + 4 > slots.size { return none }
  (some(a), some(b), some(c), some(d)) =
    (slots[start], slots[start + 1], slots[start + 2], slots[start + 3]) else return none
  a.flow.parts() + b.flow.parts() + c.flow.parts() + d.flow.parts()
}

spec fn is_hour_total(flow: Flow, slots: [SlotAverage?], start: Size) -> Bool {
  start + 4 <= slots.size and is_total(flow, slots[start..start + 4])
}

pub fn hour_from(slots: [SlotAverage?], position: Size) -> Flow? {
  claim result?.parts() == traffic_in_hour(slots, position)
  claim if result is some(flow) { is_hour_total(flow, slots, position) }

  if position + slots_per_hour > slots.size { return none }
  total_of(slots[position..position + slots_per_hour])
}

// The sum of some amount over the hour that starts at this position, as a whole number with halves
// rounded up. It's none if that hour isn't fully counted.
pub spec fn shown_for_hour(slots: [SlotAverage?], start: Int, amount: fn(Flow) -> Int) -> Int? {
  if start < 0 or start + 4 > slots.size { return none }
  (some(a), some(b), some(c), some(d)) =
    (slots[start], slots[start + 1], slots[start + 2], slots[start + 3]) else return none
  parts = amount(a.flow) + amount(b.flow) + amount(c.flow) + amount(d.flow)
  (2 * parts + parts_per_whole) / (2 * parts_per_whole)
}

// `both` has the slots of both directions together, so a hole in either gives none.
pub fn motor_vehicles_in_hour(both: [SlotAverage?], position: Size) -> Int? {
  claim result == shown_for_hour(both, position, flow => flow.cars + flow.trucks)

  flow = try hour_from(both, position)
  whole(flow.cars + flow.trucks)
}

spec fn is_busiest(busiest: BusiestHour?, slots: [SlotAverage?]) -> Bool {
  // There's a busiest hour unless none is fully counted.
  hour =
    busiest else return (every start in 0..slots.size { traffic_in_hour(slots, start) is none })

  // It has no holes, and its figure is the sum of its four slots.
  most = hour.flow.parts()
  is_right =
    is_hour_total(hour.flow, slots, hour.position) and traffic_in_hour(slots, hour.position) == most

  // No fully counted hour is busier, and none that's earlier is as busy.
  is_right and every start in 0..slots.size {
    if traffic_in_hour(slots, start) is some(parts) {
      parts < most or (parts == most and start >= hour.position)
    }
  }
}

fn busiest_hour(slots: [SlotAverage?]) -> BusiestHour? {
  claim is_busiest(result, slots)

  var busiest: BusiestHour? = none
  for position in 0..slots.size {
    flow = hour_from(slots, position) else continue
    if busiest is some(best) and best.flow.parts() >= flow.parts() { continue }
    busiest = BusiestHour { position, flow }
  }

  busiest
}

// A slot is only known for the whole street once it's known in both directions. It then has the
// traffic of both, and as many dates as the thinner one.
pub spec fn is_both_ways(both: SlotAverage?, first: SlotAverage?, second: SlotAverage?) -> Bool {
  (some(one), some(other)) = (first, second) else return both is none
  both is some(street)
    and street.flow.cars == one.flow.cars + other.flow.cars
    and street.flow.trucks == one.flow.trucks + other.flow.trucks
    and street.flow.bicycles == one.flow.bicycles + other.flow.bicycles
    and street.flow.adults == one.flow.adults + other.flow.adults
    and street.flow.children == one.flow.children + other.flow.children
    and street.dates == min(one.dates, other.dates)
}

pub fn both_ways(first: SlotAverage?, second: SlotAverage?) -> SlotAverage? {
  claim is_both_ways(result, first, second)

  (one, other) = (try first, try second)
  SlotAverage { flow: one.flow.plus(other.flow), dates: min(one.dates, other.dates) }
}
