// Stitches a street's counts into its typical weekday.
import ../share/averaging { Observation, SlotAverage, is_average_of_dates, slot_average }
import ../share/flow { Flow }
import ../share/profile { Profile, both_ways, is_both_ways }
import ../share/slots { Hours }
import ../share/standing { Scope }
import ../share/towns_test { Outcome, judge }
import ../share/traffic { Direction }
import ./state { Count }

pub data TypicalDay {
  hours: Hours,
  first: Profile,
  second: Profile,
  both: Profile,
  crossing: Profile?,  // none unless the street counts people crossing
  outcome: Outcome?,   // none unless it has a town's test
}

pub fn is_used(count: Count, scope: Scope) -> Bool {
  scope.standing(count.spell, is_set_aside: count.set_aside_for is not none) is :used
}

spec fn is_ordinary(count: Count, scope: Scope) -> Bool {
  count.spell.date.weekday() <= 5
    and count.set_aside_for is none
    and not scope.dates_set_aside.has(count.spell.date)
}

spec fn is_counted(counts: [Count], scope: Scope, direction: Direction, slot: Int) -> Bool {
  any count in counts {
    count.direction == direction and count.spell.slot == slot and is_ordinary(count, scope)
  }
}

spec fn has_no_holes(counts: [Count], scope: Scope, direction: Direction) -> Bool {
  Hours { start, end } = scope.hours
  every position in 0..(end - start) * 4 {
    is_counted(counts, scope, direction, start * 4 + position)
  }
}

// What was seen in this slot and direction on ordinary weekdays.
pub spec fn ordinary_sightings(
  counts: [Count],
  scope: Scope,
  direction: Direction,
  slot: Int,
) -> [Observation] {
  counts
    .filter(it => it.direction == direction and it.spell.slot == slot and is_ordinary(it, scope))
    .map(it => Observation { date: it.spell.date, flow: Flow(it.tally, it.people) })
}

// Whether there's a figure or a hole for each slot in the chosen hours, made from its own counts.
spec fn are_figures(
  slots: [SlotAverage?],
  counts: [Count],
  scope: Scope,
  direction: Direction,
) -> Bool {
  Hours { start, end } = scope.hours
  slots.size == (end - start) * 4 and every position, figure in slots {
    is_average_of_dates(figure, ordinary_sightings(counts, scope, direction, start * 4 + position))
  }
}

// Whether every slot, total, busiest hour and verdict in `day` is the one that these counts give.
pub spec fn is_typical_day(day: TypicalDay, counts: [Count], scope: Scope) -> Bool {
  TypicalDay { hours, first, second, both, crossing, outcome } = day
  hours == scope.hours
    and are_figures(first.slots, counts, scope, :first)
    and are_figures(second.slots, counts, scope, :second)
    and both.slots.size == first.slots.size
    and (every at, slot in both.slots { is_both_ways(slot, first.slots[at], second.slots[at]) })
    and first.adds_up()
    and second.adds_up()
    and both.adds_up()
    and outcome?.asked == scope.crossing?.towns_test
    and (if outcome is some(judged) {
      crossing is some(people) and judged.follows_from(people.slots, both.slots)
    })
    and (crossing is none) == (scope.crossing is none)
    and if crossing is some(people) {
      are_figures(people.slots, counts, scope, :crossing) and people.adds_up()
    }
}

pub fn stitch(counts: [Count], scope: Scope) -> TypicalDay {
  claim is_typical_day(result, counts, scope)

  // A daily total appears exactly when no slot in the chosen hours is empty.
  claim (result.first.total is not none) == has_no_holes(counts, scope, :first)
  claim (result.second.total is not none) == has_no_holes(counts, scope, :second)
  claim (result.both.total is none) == (result.first.total is none or result.second.total is none)
  claim if result.crossing is some(people) {
    (people.total is not none) == has_no_holes(counts, scope, :crossing)
  }

  used = counts.filter(count => is_used(count, scope))
  first = averages(used, scope.hours, :first)
  second = averages(used, scope.hours, :second)
  crossing = scope.crossing.map(_ => averages(used, scope.hours, :crossing))

  // Within the hours, the counts that are used are just the ordinary ones.
  proof {
    holes_are_uncounted(counts, scope, :first, used, first)
    holes_are_uncounted(counts, scope, :second, used, second)
    figures_are_ordinary(counts, scope, :first, used, first)
    figures_are_ordinary(counts, scope, :second, used, second)
    if crossing is some(slots) {
      holes_are_uncounted(counts, scope, :crossing, used, slots)
      figures_are_ordinary(counts, scope, :crossing, used, slots)
    }
  }

  both = List.filled_by(first.size, position => both_ways(first[position], second[position]))
  outcome: Outcome? = match (scope.crossing?.towns_test, crossing) {
    (some(asked), some(people)) => judge(asked, people, both)
    else => none
  }

  TypicalDay {
    hours: scope.hours,
    first: Profile(first),
    second: Profile(second),
    both: Profile(both),
    crossing: crossing.map(slots => Profile(slots)),
    outcome,
  }
}

fn averages(used: [Count], hours: Hours, direction: Direction) -> List<SlotAverage?> {
  claim has_holes_of(result, used, hours, direction)
  claim every position, figure in result {
    is_average_of_dates(figure, sightings(used, direction, hours.start * 4 + position))
  }

  List.filled_by(
    hours.slot_count(),
    position => slot_average(seen_in(used, direction, hours.first_slot() + position)),
  )
}

pub fn seen_in(used: [Count], direction: Direction, slot: Int) -> List<Observation> {
  claim result.is_empty() != has_count(used, direction, slot)
  claim result == sightings(used, direction, slot)

  used
    .filter(count => count.spell.slot == slot and count.direction == direction)
    .map(count => Observation { date: count.spell.date, flow: Flow(count.tally, count.people) })
}

// Whatever is counted on a parade day, or on a weekend, the typical day stays exactly as it was.
pub proof fn unusual_counts_change_nothing(
  counts: [Count],
  at: Size,
  others: [Count],
  scope: Scope,
) {
  require at < counts.size and others == counts[..at] + counts[at + 1..]
  require not is_ordinary(counts[at], scope)
  claim if stitch(counts, scope) returns with_it {
    if stitch(others, scope) returns without_it { with_it == without_it }
  }

  prove counts.filter(count => is_used(count, scope))
    == others.filter(count => is_used(count, scope))
}

// ## Steps in the proofs of `stitch` and of the workings

spec fn has_count(used: [Count], direction: Direction, slot: Int) -> Bool {
  any count in used { count.direction == direction and count.spell.slot == slot }
}

pub spec fn sightings(used: [Count], direction: Direction, slot: Int) -> [Observation] {
  used
    .filter(it => it.direction == direction and it.spell.slot == slot)
    .map(it => Observation { date: it.spell.date, flow: Flow(it.tally, it.people) })
}

spec fn has_holes_of(
  slots: [SlotAverage?],
  used: [Count],
  hours: Hours,
  direction: Direction,
) -> Bool {
  slots.size == hours.slot_count() and every position in 0..slots.size {
    (slots[position] is not none) == has_count(used, direction, hours.first_slot() + position)
  }
}

proof fn holes_are_uncounted(
  counts: [Count],
  scope: Scope,
  direction: Direction,
  used: [Count],
  slots: [SlotAverage?],
) {
  require used == counts.filter(count => is_used(count, scope))
  require has_holes_of(slots, used, scope.hours, direction)
  claim (any slot in slots { slot is none }) != has_no_holes(counts, scope, direction)
}

proof fn figures_are_ordinary(
  counts: [Count],
  scope: Scope,
  direction: Direction,
  used: [Count],
  slots: [SlotAverage?],
) {
  spec first_slot = scope.hours.start * 4

  require used == counts.filter(count => is_used(count, scope))
  require slots.size == scope.hours.slot_count()
  require every position, figure in slots {
    is_average_of_dates(figure, sightings(used, direction, first_slot + position))
  }

  claim are_figures(slots, counts, scope, direction)

  prove every position in 0..slots.size {
    sightings(used, direction, first_slot + position)
      == ordinary_sightings(counts, scope, direction, first_slot + position)
  } by {
    used_are_ordinary(counts, scope, direction, first_slot + position)
  }
}

proof fn used_are_ordinary(counts: [Count], scope: Scope, direction: Direction, slot: Int) {
  require scope.hours.start * 4 <= slot < scope.hours.end * 4
  claim sightings(counts.filter(count => is_used(count, scope)), direction, slot)
    == ordinary_sightings(counts, scope, direction, slot)

  prove every count in counts {
    if count.spell.slot == slot { is_used(count, scope) == is_ordinary(count, scope) }
  }

  prove identical(
    counts
      .filter(count => is_used(count, scope))
      .filter(it => it.direction == direction and it.spell.slot == slot),
    counts.filter(
      it => it.direction == direction and it.spell.slot == slot and is_ordinary(it, scope)
    ),
  )
}

// `typical_day.workings` narrows the counts to one slot first, and ends up with those that `stitch`
// uses.
pub proof fn narrowed_are_ordinary(counts: [Count], scope: Scope, direction: Direction, slot: Int) {
  spec used = counts.filter(count => count.spell.slot == slot and is_used(count, scope))

  require scope.hours.start * 4 <= slot < scope.hours.end * 4

  claim sightings(used, direction, slot) == ordinary_sightings(counts, scope, direction, slot)

  two_filters_are_one(
    counts,
    count => count.spell.slot == slot and is_used(count, scope),
    it => it.direction == direction and it.spell.slot == slot,
    it => it.direction == direction and it.spell.slot == slot and is_ordinary(it, scope),
  )
}

proof fn two_filters_are_one(
  counts: [Count],
  first: fn(Count) -> Bool,
  second: fn(Count) -> Bool,
  both: fn(Count) -> Bool,
) {
  require every count in counts { (first(count) and second(count)) == both(count) }
  claim identical(counts.filter(first).filter(second), counts.filter(both))

  if not counts.is_empty() {
    two_filters_are_one(counts[..counts.size - 1], first, second, both)
  }
}
