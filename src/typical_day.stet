// Each street's typical weekday, worked out afresh from its counts.
import fields
import time
import ../share/averaging { Observation, SlotAverage, average_on, dates_in, is_average_of_dates }
import ../share/profile { Profile }
import ../share/slots { Slot }
import ../share/standing { Scope }
import ../share/street_plan { StreetPlan }
import ../share/traffic { Direction, People, road_directions }
import ./access
import ./account
import ./composite { TypicalDay, is_typical_day, ordinary_sightings, sightings }
import ./state { Count, State }
import ./streets { ListedStreet }

// Whether the store has a count of this slot from an ordinary weekday.
spec fn is_counted(db: State, street_id: Str, direction: Direction, slot: Int) -> Bool {
  any id: Text {
    db.counts.row(id) is some(count)
      and count.street_id == street_id
      and count.direction == direction
      and count.spell.slot == slot
      and count.spell.date.weekday() <= 5
      and count.set_aside_for is none
      and db.dates_set_aside.row(count.spell.date) is none
  }
}

spec fn is_fully_counted(db: State, street_id: Str, direction: Direction) -> Bool {
  hours = db.streets.row(street_id)?.plan.hours else return false
  every position in 0..(hours.end - hours.start) * 4 {
    is_counted(db, street_id, direction, hours.start * 4 + position)
  }
}

export query of_street(db: State, id: Text) -> TypicalDay {
  claim fails == (db.streets.row(id) is none)

  // The claims in access.stet say that these are just this street's counts, with its own hours and
  // every date that's set aside.
  claim if succeeds {
    is_typical_day(result, access.counts_on(db, id).values(), access.scope(db, id))
  }

  // No total rests on a parade day or on another street's counts, and none that's due is withheld.
  claim if succeeds {
    (result.first.total is not none) == is_fully_counted(db, id, :first)
      and (result.second.total is not none) == is_fully_counted(db, id, :second)
      and (result.both.total is none) == (result.first.total is none or result.second.total is none)
      and if result.crossing is some(people) {
        (people.total is not none) == is_fully_counted(db, id, :crossing)
      }
  }

  composite.stitch(access.counts_on(db, id).values(), access.scope(db, id))
}

// The page warns someone who is about to make a count that wouldn't be used.
export query scope(db: State, id: Text) -> Scope { access.scope(db, id) }

// `crossing` is none unless the street counts people crossing.
pub data Overview { street: ListedStreet, both_ways: Profile, crossing: Profile? }

export query overviews(db: State) -> List<Overview> {
  // Every street is there, with the figures that its own screen has.
  claim succeeds and every id: Text {
    if db.streets.row(id) is not none {
      any overview in result { overview.street.id == id }
    }
  }

  claim succeeds and every overview in result {
    db.streets.row(overview.street.id)?.plan == overview.street.plan
      and overview.both_ways == of_street(db, overview.street.id).both
      and overview.crossing == of_street(db, overview.street.id).crossing
  }

  streets.list(db).map(street => {
    day = of_street(db, street.id)
    Overview { street, both_ways: day.both, crossing: day.crossing }
  })
}

// One date's observation, in parts of a vehicle or a person. `counted` says who saw how many.
pub data DateLine { date: time.Date, counted: Text, parts: Int, children: Int }

pub DateLine is fields.Fields

// How one direction's figure, or the crossing's, for a slot was reached.
pub data Working {
  direction: Text,
  is_crossing: Bool,
  average: SlotAverage?,
  dates: List<DateLine>,
}

// Whether it has the average of what was seen, and a line for each date with that date's average.
spec fn Working.explains(self, seen: [Observation]) -> Bool {
  is_average_of_dates(@average, seen)
    and @dates.map(line => line.date) == dates_in(seen)
    and every line in @dates {
      line.parts
          == average_on(seen, line.date, :car)
            + average_on(seen, line.date, :truck)
            + average_on(seen, line.date, :bicycle)
            + average_on(seen, line.date, :adult)
            + average_on(seen, line.date, :child)
        and line.children == average_on(seen, line.date, :child)
    }
}

export query workings(db: State, id: Text, slot: Slot) -> List<Working> {
  spec counts = access.counts_on(db, id).values()
  claim fails == (db.streets.row(id) is none)
  claim if succeeds and db.streets.row(id) is some(street) {
    result.size == (if street.plan.crossing is none { 2 } else { 3 })
      and (every at, shown in result { shown.is_crossing == (at == 2) })
      and result[0].direction == street.plan.first_direction
      and result[1].direction == street.plan.second_direction
  }

  claim if succeeds and access.scope(db, id) returns chosen and chosen.hours.has(slot) {
    result[0].explains(ordinary_sightings(counts, chosen, :first, slot))
      and result[1].explains(ordinary_sightings(counts, chosen, :second, slot))
      and if result.size == 3 {
        result[2].explains(ordinary_sightings(counts, chosen, :crossing, slot))
      }
  }

  (plan, street_scope) = (access.street(db, id), access.scope(db, id))
  used = access.counts_on(db, id)
    .values()
    .filter(count => count.spell.slot == slot and composite.is_used(count, street_scope))

  // These are the counts that the slot's bars are made from.
  proof if street_scope.hours.has(slot) {
    prove every direction: Direction {
      sightings(used, direction, slot) == ordinary_sightings(counts, street_scope, direction, slot)
    } by {
      composite.used_are_ordinary(
        counts,
        street_scope,
        direction,
        slot,
        count => count.spell.slot == slot and composite.is_used(count, street_scope),
      )
    }
  }

  directions: List<Direction> = if plan.crossing is none { road_directions } else { Direction.all }
  directions.map(direction => working(db, plan, used, direction, slot))
}

fn working(
  db: State,
  plan: StreetPlan,
  used: [Count],
  direction: Direction,
  slot: Slot,
) -> Working {
  claim result.explains(sightings(used, direction, slot))
  claim result.direction == plan.direction_name(direction)
  claim result.is_crossing == (direction is :crossing)

  seen = composite.seen_in(used, direction, slot)
  dates = averaging.one_per_date(seen).map(merged => {
    behind_it =
      used.filter(count => count.direction == direction and count.spell.date == merged.date)
    DateLine {
      date: merged.date,
      counted: who_saw_what(db, behind_it),
      parts: merged.flow.parts(),
      children: merged.flow.children,
    }
  })

  Working {
    direction: plan.direction_name(direction),
    is_crossing: direction is :crossing,
    average: averaging.slot_average(seen),
    dates,
  }
}

fn who_saw_what(db: State, counts: [Count]) -> Text {
  counts.map(count => "{how_many(count)} by {account.name_of(db, count.counter_id)}").join(", ")
}

fn how_many(count: Count) -> Text {
  if count.tally is some(tally) { return "{tally.total()}" }
  People { adults, children } = count.people else panic("a count has vehicles or people")
  "{adults + children} ({children.with_noun("child", "children")})"
}

// Someone who opens a bar, or a hole, is never shown a different figure from the one that's drawn.
pub proof fn workings_match_the_bars(db: State, id: Text, position: Size, slot: Slot) {
  claim if of_street(db, id) returns day and workings(db, id, slot) returns shown {
    if position < day.first.slots.size and slot == day.hours.start * 4 + position {
      shown[0].average == day.first.slots[position]
        and shown[1].average == day.second.slots[position]
        and if day.crossing is some(people) { shown[2].average == people.slots[position] }
    }
  }
}
