// Compares the typical day with a slow, plain version that works in floating point.
import ../share/flow { parts_per_vehicle }
import ../share/slots { Spell }
import ../share/traffic { Tally }
import ./counts { february }

// The ranges are narrow, so that counts often share a slot and a date. February 6 is a Saturday.
type Day = Int where 3 <= it <= 6
type NearbySlot = Int where 31 <= it <= 36
data Drawn { day: Day, slot: NearbySlot, direction: Direction, tally: Tally, is_doubted: Bool }

fn saved(drawn: Drawn) -> Count {
  Count {
    street_id: "elm",
    counter_id: "someone",
    spell: Spell { date: february(drawn.day), slot: drawn.slot },
    direction: drawn.direction,
    tally: drawn.tally,
    note: "",
    set_aside_for: if drawn.is_doubted { "A typo" } else { none },
  }
}

fn plain_average(all: [Drawn], parade: Day, direction: Direction, slot: Int) -> F64? {
  var total = 0.0, dates = 0
  for day in 3..=5 {
    that_day = all.filter(
      it => (it.day, it.slot, it.direction) == (day, slot, direction) and not it.is_doubted
    )
    if day == parade or that_day.is_empty() { continue }
    vehicles = that_day.sum(it => it.tally.cars + it.tally.trucks + it.tally.bicycles)
    total += F64(vehicles) / F64(that_day.size)
    dates += 1
  }

  if dates == 0 { none } else { total / F64(dates) }
}

test "every slot matches a plain average of averages" (all: List<Drawn>, parade: Day) {
  scope = Scope { hours: Hours { start: 8, end: 9 }, dates_set_aside: [february(parade)] }
  day = stitch(all.map(saved), scope)
  for (direction, profile) in [(Direction.first, day.first), (Direction.second, day.second)] {
    expect profile.slots.size == 4
    for position, slot in profile.slots {
      expected = plain_average(all, parade, direction, 32 + position)
      expect (slot is none) == (expected is none)
      if slot is some(average) and expected is some(vehicles) {
        expect (F64(average.flow.parts()) / F64(parts_per_vehicle) - vehicles).abs() < 0.00001
      }
    }
  }
}
