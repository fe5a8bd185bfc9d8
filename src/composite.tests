// Compares the typical day with a slow, plain version that works in floating point.
import ../share/flow { parts_per_whole }
import ../share/slots { Spell }
import ../share/street_plan { Crossing }
import ../share/traffic { People, Tally }
import ./scenes/fixtures { february }

// The ranges are narrow, so that counts often share a slot and a date. February 6 is a Saturday.
type Day = Int where 3 <= it <= 6
type NearbySlot = Int where 31 <= it <= 36
data Drawn { day: Day, slot: NearbySlot, direction: Direction, tally: Tally, is_doubted: Bool }

// At the crossing, two of the drawn numbers stand for people.
fn saved(drawn: Drawn) -> Count {
  people = People { adults: drawn.tally.cars, children: drawn.tally.trucks }
  Count {
    street_id: "elm",
    counter_id: "someone",
    spell: Spell { date: february(drawn.day), slot: drawn.slot },
    direction: drawn.direction,
    tally: if drawn.direction is :crossing { none } else { drawn.tally },
    people: if drawn.direction is :crossing { people } else { none },
    note: "",
    set_aside_for: if drawn.is_doubted { "A typo" } else { none },
  }
}

// Cars, trucks, bicycles, adults and children.
type Mix = [F64; 5]

fn mix_of(count: Count) -> Mix {
  var mix = [0.0; 5]
  if count.tally is some(it) {
    mix = [F64(it.cars), F64(it.trucks), F64(it.bicycles), 0.0, 0.0]
  }

  if count.people is some(it) { mix = [0.0, 0.0, 0.0, F64(it.adults), F64(it.children)] }
  mix
}

data PlainSlot { mix: Mix, dates: Int }

fn added(mixes: [Mix], divided_by: Int = 1) -> Mix {
  var total = [0.0; 5]
  for mix in mixes {
    for kind in 0..5 { total[kind] += mix[kind] / F64(divided_by) }
  }

  total
}

fn plain_average(all: [Count], parade: Day, direction: Direction, slot: Int) -> PlainSlot? {
  var by_date = List<Mix>()
  for day in 3..=5 {
    spell = Spell { date: february(day), slot }
    that_day =
      all.filter(it => it.spell == spell and it.direction == direction and it.set_aside_for is none)
    if day == parade or that_day.is_empty() { continue }
    mixes = that_day.map(mix_of)
    by_date.push(added(mixes, divided_by: mixes.size))
  }

  if by_date.is_empty() { return none }
  PlainSlot { mix: added(by_date, divided_by: by_date.size), dates: by_date.size }
}

fn plain_both_ways(first: PlainSlot?, second: PlainSlot?) -> PlainSlot? {
  (some(one), some(other)) = (first, second) else return none
  PlainSlot { mix: added([one.mix, other.mix]), dates: min(one.dates, other.dates) }
}

fn plain_total(slots: [PlainSlot?]) -> Mix? {
  known = slots.filter_map(slot => slot?.mix)
  if known.size == slots.size { added(known) } else { none }
}

const tolerance = 0.00001

fn plain_busiest_start(slots: [PlainSlot?]) -> Int? {
  by_start = List.filled_by(slots.size - 3, start => plain_total(slots[start..start + 4])?.sum())
  var most = 0.0
  for vehicles in by_start { most = max(most, vehicles else 0.0) }
  by_start.find_where(hour => hour is some(vehicles) and vehicles > most - tolerance)
}

fn agrees(flow: Flow?, expected: Mix?) -> Bool {
  (some(known), some(mix)) = (flow, expected) else return flow is none and expected is none
  for kind, parts in [known.cars, known.trucks, known.bicycles, known.adults, known.children] {
    if (F64(parts) / F64(parts_per_whole) - mix[kind]).abs() >= tolerance { return false }
  }

  true
}

fn expect_profile(profile: Profile, expected: [PlainSlot?]) {
  expect profile.slots.size == expected.size
  for position, slot in profile.slots {
    expect agrees(slot?.flow, expected[position]?.mix) and slot?.dates == expected[position]?.dates
    if slot is some(average) and expected[position] is some(plain) {
      expect (F64(average.flow.parts()) / F64(parts_per_whole) - plain.mix.sum()).abs() < tolerance
    }
  }

  expect agrees(profile.total, plain_total(expected))
  expect profile.busiest?.position == plain_busiest_start(expected)
  if profile.busiest is some(hour) {
    expect agrees(hour.flow, plain_total(expected[hour.position..hour.position + 4]))
  }
}

fn expect_plain_day(all: [Count], parade: Day, hours: Hours) {
  scope = Scope { hours, dates_set_aside: [february(parade)], crossing: Crossing {} }
  day = stitch(all, scope)
  slots = List.filled_by((hours.end - hours.start) * 4, position => hours.start * 4 + position)
  first = slots.map(slot => plain_average(all, parade, :first, slot))
  second = slots.map(slot => plain_average(all, parade, :second, slot))
  expect day.hours == hours
  expect_profile(day.first, first)
  expect_profile(day.second, second)
  expect_profile(day.both, List.filled_by(slots.size, at => plain_both_ways(first[at], second[at])))
  people = day.crossing else panic("the crossing is counted")
  expect_profile(people, slots.map(slot => plain_average(all, parade, :crossing, slot)))

  without_people = stitch(all.filter(it => it.people is none), Scope { ..scope, crossing: none })
  expect without_people == TypicalDay { ..day, crossing: none }
}

test "every slot matches a plain average of averages" (all: List<Drawn>, parade: Day) {
  expect_plain_day(all.map(saved), parade, Hours { start: 8, end: 9 })
}

type Few = Int where 0 <= it <= 2
type Extras = List<Drawn> where it.size <= 8

// Scattered counts seldom fill a day, so this one starts with a Wednesday on which every slot was
// counted all three ways, apart from those in `gaps`. Its traffic is so light that hours often tie.
test "a day that's full, or nearly so, has the plain version's totals and busiest hours" (
  wednesday: [(Few, Few, Few); 24],
  gaps: (u8?, u8?),
  extras: Extras,
  parade: Day,
) {
  var all = extras.map(saved)
  for index, (cars, trucks, bicycles) in wednesday {
    if [gaps.0, gaps.1].any(gap => gap is some(at) and at % 24 == index) { continue }
    (direction, tally) = (Direction.all[index % 3], Tally { cars, trucks, bicycles })
    var count = saved(Drawn { day: 3, slot: 32, direction, tally, is_doubted: false })
    count.spell.slot += index / 3
    all.push(count)
  }

  expect_plain_day(all, parade, Hours { start: 8, end: 10 })
}
