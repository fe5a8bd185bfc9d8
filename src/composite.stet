// Stitches a street's counts into its typical weekday.
import ../share/averaging {
  Observation, SlotAverage, is_average_of_dates, slot_average, unseen_averages_zero,
}
import ../share/flow { Flow }
import ../share/profile { Profile, both_ways, is_both_ways }
import ../share/slots { Hours }
import ../share/standing { Scope }
import ../share/towns_test { Outcome, judge }
import ../share/traffic { Direction, Kind }
import ./state { Count }

pub data TypicalDay {
  hours: Hours,
  first: Profile,
  second: Profile,
  both: Profile,
  crossing: Profile?,  // none unless the street counts people crossing
  outcome: Outcome?,   // none unless it has a town's test
}

pub fn is_used(count: Count, scope: Scope) -> Bool {
  scope.standing(count.spell, is_set_aside: count.set_aside_for is not none) is :used
}

spec fn is_ordinary(count: Count, scope: Scope) -> Bool {
  count.spell.date.weekday() <= 5
    and count.set_aside_for is none
    and not scope.dates_set_aside.has(count.spell.date)
}

spec fn is_counted(counts: [Count], scope: Scope, direction: Direction, slot: Int) -> Bool {
  any count in counts {
    count.direction == direction and count.spell.slot == slot and is_ordinary(count, scope)
  }
}

spec fn has_no_holes(counts: [Count], scope: Scope, direction: Direction) -> Bool {
  Hours { start, end } = scope.hours
  every position in 0..(end - start) * 4 {
    is_counted(counts, scope, direction, start * 4 + position)
  }
}

// What was seen in this slot and direction on ordinary weekdays.
pub spec fn ordinary_sightings(
  counts: [Count],
  scope: Scope,
  direction: Direction,
  slot: Int,
) -> [Observation] {
  counts
    .filter(it => it.direction == direction and it.spell.slot == slot and is_ordinary(it, scope))
    .map(it => Observation { date: it.spell.date, flow: Flow(it.tally, it.people) })
}

// Whether there's a figure or a hole for each slot in the chosen hours, made from its own counts.
spec fn are_figures(
  slots: [SlotAverage?],
  counts: [Count],
  scope: Scope,
  direction: Direction,
) -> Bool {
  Hours { start, end } = scope.hours
  slots.size == (end - start) * 4 and every position, figure in slots {
    is_average_of_dates(figure, ordinary_sightings(counts, scope, direction, start * 4 + position))
  }
}

// Whether every slot, total, busiest hour and verdict in `day` is the one that these counts give.
pub spec fn is_typical_day(day: TypicalDay, counts: [Count], scope: Scope) -> Bool {
  TypicalDay { hours, first, second, both, crossing, outcome } = day
  hours == scope.hours
    and are_figures(first.slots, counts, scope, :first)
    and are_figures(second.slots, counts, scope, :second)
    and both.slots.size == first.slots.size
    and (every at, slot in both.slots { is_both_ways(slot, first.slots[at], second.slots[at]) })
    and first.adds_up()
    and second.adds_up()
    and both.adds_up()
    and outcome?.asked == scope.crossing?.towns_test
    and (if outcome is some(judged) {
      crossing is some(people) and judged.follows_from(people.slots, both.slots)
    })
    and (crossing is none) == (scope.crossing is none)
    and if crossing is some(people) {
      are_figures(people.slots, counts, scope, :crossing) and people.adds_up()
    }
}

pub fn stitch(counts: [Count], scope: Scope) -> TypicalDay {
  claim is_typical_day(result, counts, scope)

  // A daily total appears exactly when no slot in the chosen hours is empty.
  claim (result.first.total is not none) == has_no_holes(counts, scope, :first)
  claim (result.second.total is not none) == has_no_holes(counts, scope, :second)
  claim (result.both.total is none) == (result.first.total is none or result.second.total is none)
  claim if result.crossing is some(people) {
    (people.total is not none) == has_no_holes(counts, scope, :crossing)
  }

  used = counts.filter(count => is_used(count, scope))
  first = averages(used, scope.hours, :first)
  second = averages(used, scope.hours, :second)
  crossing = scope.crossing.map(_ => averages(used, scope.hours, :crossing))

  // Within the hours, the counts that are used are just the ordinary ones.
  proof {
    holes_are_uncounted(counts, scope, :first, used, first)
    holes_are_uncounted(counts, scope, :second, used, second)
    figures_are_ordinary(counts, scope, :first, used, first)
    figures_are_ordinary(counts, scope, :second, used, second)
    if crossing is some(slots) {
      holes_are_uncounted(counts, scope, :crossing, used, slots)
      figures_are_ordinary(counts, scope, :crossing, used, slots)
    }
  }

  both = List.filled_by(first.size, position => both_ways(first[position], second[position]))
  outcome: Outcome? = match (scope.crossing?.towns_test, crossing) {
    (some(asked), some(people)) => judge(asked, people, both)
    else => none
  }

  TypicalDay {
    hours: scope.hours,
    first: Profile(first),
    second: Profile(second),
    both: Profile(both),
    crossing: crossing.map(slots => Profile(slots)),
    outcome,
  }
}

fn averages(used: [Count], hours: Hours, direction: Direction) -> List<SlotAverage?> {
  claim has_holes_of(result, used, hours, direction)
  claim every position, figure in result {
    is_average_of_dates(figure, sightings(used, direction, hours.start * 4 + position))
  }

  List.filled_by(
    hours.slot_count(),
    position => slot_average(seen_in(used, direction, hours.first_slot() + position)),
  )
}

pub fn seen_in(used: [Count], direction: Direction, slot: Int) -> List<Observation> {
  claim result.is_empty() != has_count(used, direction, slot)
  claim result == sightings(used, direction, slot)

  used
    .filter(count => count.spell.slot == slot and count.direction == direction)
    .map(count => Observation { date: count.spell.date, flow: Flow(count.tally, count.people) })
}

// Whatever is counted on a parade day, or on a weekend, the typical day stays exactly as it was.
pub proof fn unusual_counts_change_nothing(
  counts: [Count],
  at: Size,
  others: [Count],
  scope: Scope,
) {
  require at < counts.size and others == counts[..at] + counts[at + 1..]
  require not is_ordinary(counts[at], scope)
  claim if stitch(counts, scope) returns with_it {
    if stitch(others, scope) returns without_it { with_it == without_it }
  }

  prove counts.filter(count => is_used(count, scope))
    == others.filter(count => is_used(count, scope))
}

// ## People and vehicles are kept apart

// Whoever is counted crossing, no figure or hole for vehicles changes, and the other way round.
pub proof fn neither_touches_the_other(counts: [Count], at: Size, others: [Count], scope: Scope) {
  require at < counts.size and others == counts[..at] + counts[at + 1..]
  claim if stitch(counts, scope) returns with_it and stitch(others, scope) returns without_it {
    if counts[at].people is not none {
      with_it.first == without_it.first
        and with_it.second == without_it.second
        and with_it.both == without_it.both
    } else {
      with_it.crossing == without_it.crossing
    }
  }

  prove every direction: Direction {
    every slot: Int {
      if direction != counts[at].direction {
        ordinary_sightings(counts, scope, direction, slot)
          == ordinary_sightings(others, scope, direction, slot)
      }
    }
  }

  if stitch(counts, scope) returns with_it and stitch(others, scope) returns without_it {
    if counts[at].people is not none {
      prove with_it.first.slots == without_it.first.slots
      prove with_it.second.slots == without_it.second.slots
      prove with_it.both.slots == without_it.both.slots
    } else if with_it.crossing is some(one) and without_it.crossing is some(other) {
      prove every position, slot in one.slots { slot == other.slots[position] }
      prove one.slots == other.slots
    }
  }
}

spec fn has_no_people(slots: [SlotAverage?]) -> Bool {
  every slot in slots {
    if slot is some(average) { average.flow.adults == 0 and average.flow.children == 0 }
  }
}

spec fn has_no_vehicles(slots: [SlotAverage?]) -> Bool {
  every slot in slots {
    if slot is some(average) {
      average.flow.cars == 0 and average.flow.trucks == 0 and average.flow.bicycles == 0
    }
  }
}

// So what's shown as vehicles is all vehicles, and what's shown as people is all people.
pub proof fn figures_are_unmixed(counts: [Count], scope: Scope) {
  claim if stitch(counts, scope) returns day {
    has_no_people(day.first.slots)
      and has_no_people(day.second.slots)
      and has_no_people(day.both.slots)
      and if day.crossing is some(people) { has_no_vehicles(people.slots) }
  }

  if stitch(counts, scope) returns day {
    keeps_to_its_kinds(day.first.slots, counts, scope, :first)
    keeps_to_its_kinds(day.second.slots, counts, scope, :second)
    if day.crossing is some(people) { keeps_to_its_kinds(people.slots, counts, scope, :crossing) }
  }
}

// ## The town isn't misled

spec fn is_counted_all_ways(counts: [Count], scope: Scope, slot: Int) -> Bool {
  is_counted(counts, scope, :first, slot)
    and is_counted(counts, scope, :second, slot)
    and is_counted(counts, scope, :crossing, slot)
}

// "Met" rests on enough hours that share no slot, each of whose slots somebody has really counted
// in both directions and at the crossing.
pub proof fn met_rests_on_counted_hours(counts: [Count], scope: Scope) {
  claim if stitch(counts, scope) returns day
      and day.outcome is some(outcome)
      and outcome.verdict is :met {
    scope.crossing?.towns_test is some(asked)
      and outcome.hours.size >= asked.hours
      and (every i, one in outcome.hours {
        every j, other in outcome.hours { i == j or (one.position - other.position).abs() >= 4 }
      })
      and every hour in outcome.hours {
        every position in hour.position..hour.position + 4 {
          is_counted_all_ways(counts, scope, scope.hours.start * 4 + position)
        }
      }
  }

  if stitch(counts, scope) returns day and day.crossing is some(people) {
    figures_are_counted(day.first.slots, counts, scope, :first)
    figures_are_counted(day.second.slots, counts, scope, :second)
    figures_are_counted(people.slots, counts, scope, :crossing)
  }
}

pub proof fn not_met_waits_for_every_count(counts: [Count], scope: Scope) {
  claim if stitch(counts, scope) returns day and day.outcome?.verdict is some(:not_met) {
    has_no_holes(counts, scope, :first)
      and has_no_holes(counts, scope, :second)
      and has_no_holes(counts, scope, :crossing)
  }
}

// ## Steps in the proofs of `stitch` and of the workings

spec fn has_count(used: [Count], direction: Direction, slot: Int) -> Bool {
  any count in used { count.direction == direction and count.spell.slot == slot }
}

pub spec fn sightings(used: [Count], direction: Direction, slot: Int) -> [Observation] {
  used
    .filter(it => it.direction == direction and it.spell.slot == slot)
    .map(it => Observation { date: it.spell.date, flow: Flow(it.tally, it.people) })
}

spec fn has_holes_of(
  slots: [SlotAverage?],
  used: [Count],
  hours: Hours,
  direction: Direction,
) -> Bool {
  slots.size == hours.slot_count() and every position in 0..slots.size {
    (slots[position] is not none) == has_count(used, direction, hours.first_slot() + position)
  }
}

proof fn holes_are_uncounted(
  counts: [Count],
  scope: Scope,
  direction: Direction,
  used: [Count],
  slots: [SlotAverage?],
) {
  require used == counts.filter(count => is_used(count, scope))
  require has_holes_of(slots, used, scope.hours, direction)
  claim (any slot in slots { slot is none }) != has_no_holes(counts, scope, direction)
}

proof fn figures_are_ordinary(
  counts: [Count],
  scope: Scope,
  direction: Direction,
  used: [Count],
  slots: [SlotAverage?],
) {
  spec first_slot = scope.hours.start * 4

  require used == counts.filter(count => is_used(count, scope))
  require slots.size == scope.hours.slot_count()
  require every position, figure in slots {
    is_average_of_dates(figure, sightings(used, direction, first_slot + position))
  }

  claim are_figures(slots, counts, scope, direction)

  prove every position in 0..slots.size {
    sightings(used, direction, first_slot + position)
      == ordinary_sightings(counts, scope, direction, first_slot + position)
  } by {
    used_are_ordinary(counts, scope, direction, first_slot + position)
  }
}

proof fn figures_are_counted(
  slots: [SlotAverage?],
  counts: [Count],
  scope: Scope,
  direction: Direction,
) {
  require are_figures(slots, counts, scope, direction)
  claim every position, slot in slots {
    if slot is not none {
      is_counted(counts, scope, direction, scope.hours.start * 4 + position)
    }
  }
}

proof fn keeps_to_its_kinds(
  slots: [SlotAverage?],
  counts: [Count],
  scope: Scope,
  direction: Direction,
) {
  require are_figures(slots, counts, scope, direction)
  claim if direction is :crossing { has_no_vehicles(slots) } else { has_no_people(slots) }

  prove every position, slot in slots {
    every kind: Kind {
      if slot is some(average) and (kind is :adult | :child) != (direction is :crossing) {
        average.flow.parts_of(kind) == 0
      }
    }
  } by {
    seen = ordinary_sightings(counts, scope, direction, scope.hours.start * 4 + position)
    if direction is :crossing {
      unseen_averages_zero(slot, seen, :car)
      unseen_averages_zero(slot, seen, :truck)
      unseen_averages_zero(slot, seen, :bicycle)
    } else {
      unseen_averages_zero(slot, seen, :adult)
      unseen_averages_zero(slot, seen, :child)
    }
  }
}

proof fn used_are_ordinary(counts: [Count], scope: Scope, direction: Direction, slot: Int) {
  require scope.hours.start * 4 <= slot < scope.hours.end * 4
  claim sightings(counts.filter(count => is_used(count, scope)), direction, slot)
    == ordinary_sightings(counts, scope, direction, slot)

  prove every count in counts {
    if count.spell.slot == slot { is_used(count, scope) == is_ordinary(count, scope) }
  }

  prove identical(
    counts
      .filter(count => is_used(count, scope))
      .filter(it => it.direction == direction and it.spell.slot == slot),
    counts.filter(
      it => it.direction == direction and it.spell.slot == slot and is_ordinary(it, scope)
    ),
  )
}

// `typical_day.workings` narrows the counts to one slot first, and ends up with those that `stitch`
// uses.
pub proof fn narrowed_are_ordinary(counts: [Count], scope: Scope, direction: Direction, slot: Int) {
  spec used = counts.filter(count => count.spell.slot == slot and is_used(count, scope))

  require scope.hours.start * 4 <= slot < scope.hours.end * 4

  claim sightings(used, direction, slot) == ordinary_sightings(counts, scope, direction, slot)

  two_filters_are_one(
    counts,
    count => count.spell.slot == slot and is_used(count, scope),
    it => it.direction == direction and it.spell.slot == slot,
    it => it.direction == direction and it.spell.slot == slot and is_ordinary(it, scope),
  )
}

proof fn two_filters_are_one(
  counts: [Count],
  first: fn(Count) -> Bool,
  second: fn(Count) -> Bool,
  both: fn(Count) -> Bool,
) {
  require every count in counts { (first(count) and second(count)) == both(count) }
  claim identical(counts.filter(first).filter(second), counts.filter(both))

  if not counts.is_empty() {
    two_filters_are_one(counts[..counts.size - 1], first, second, both)
  }
}
