// What it means for a typical day to be the right one for some counts. The claims are written in
// these terms, so none of this may be merged with the code that it judges.
part of composite

spec fn is_ordinary(count: Count, scope: Scope) -> Bool {
  count.spell.date.weekday() <= 5
    and count.set_aside_for is none
    and not scope.dates_set_aside.has(count.spell.date)
}

spec fn is_counted(counts: [Count], scope: Scope, direction: Direction, slot: Int) -> Bool {
  any count in counts {
    count.direction == direction and count.spell.slot == slot and is_ordinary(count, scope)
  }
}

spec fn has_no_holes(counts: [Count], scope: Scope, direction: Direction) -> Bool {
  Hours { start, end } = scope.hours
  every position in 0..(end - start) * 4 {
    is_counted(counts, scope, direction, start * 4 + position)
  }
}

// What was seen in this slot and direction on ordinary weekdays.
pub spec fn ordinary_sightings(
  counts: [Count],
  scope: Scope,
  direction: Direction,
  slot: Int,
) -> [Observation] {
  counts
    .filter(it => it.direction == direction and it.spell.slot == slot and is_ordinary(it, scope))
    .map(it => Observation { date: it.spell.date, flow: Flow(it.tally, it.people) })
}

// Whether there's a figure or a hole for each slot in the chosen hours, made from its own counts.
spec fn are_figures(
  slots: [SlotAverage?],
  counts: [Count],
  scope: Scope,
  direction: Direction,
) -> Bool {
  Hours { start, end } = scope.hours
  slots.size == (end - start) * 4 and every position, figure in slots {
    is_average_of_dates(figure, ordinary_sightings(counts, scope, direction, start * 4 + position))
  }
}

// Whether every slot, total, busiest hour and verdict in `day` is the one that these counts give.
pub spec fn is_typical_day(day: TypicalDay, counts: [Count], scope: Scope) -> Bool {
  TypicalDay { hours, first, second, both, crossing, outcome } = day
  hours == scope.hours
    and are_figures(first.slots, counts, scope, :first)
    and are_figures(second.slots, counts, scope, :second)
    and both.slots.size == first.slots.size
    and (every at, slot in both.slots { is_both_ways(slot, first.slots[at], second.slots[at]) })
    and first.adds_up()
    and second.adds_up()
    and both.adds_up()
    and outcome?.asked == scope.crossing?.towns_test
    and (if outcome is some(judged) {
      crossing is some(people) and judged.follows_from(people.slots, both.slots)
    })
    and (crossing is none) == (scope.crossing is none)
    and if crossing is some(people) {
      are_figures(people.slots, counts, scope, :crossing) and people.adds_up()
    }
}

// ## The same, for counts that have already been picked out

spec fn has_count(used: [Count], direction: Direction, slot: Int) -> Bool {
  any count in used { count.direction == direction and count.spell.slot == slot }
}

pub spec fn sightings(used: [Count], direction: Direction, slot: Int) -> [Observation] {
  used
    .filter(it => it.direction == direction and it.spell.slot == slot)
    .map(it => Observation { date: it.spell.date, flow: Flow(it.tally, it.people) })
}

spec fn has_holes_of(
  slots: [SlotAverage?],
  used: [Count],
  hours: Hours,
  direction: Direction,
) -> Bool {
  slots.size == hours.slot_count() and every position in 0..slots.size {
    (slots[position] is not none) == has_count(used, direction, hours.first_slot() + position)
  }
}
