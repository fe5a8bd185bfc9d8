// Steps in the proofs of `stitch`, its promises and a slot's workings. They promise users nothing.
part of composite

proof fn holes_are_uncounted(
  counts: [Count],
  scope: Scope,
  direction: Direction,
  used: [Count],
  slots: [SlotAverage?],
) {
  require used == counts.filter(count => is_used(count, scope))
  require has_holes_of(slots, used, scope.hours, direction)
  claim (any slot in slots { slot is none }) != has_no_holes(counts, scope, direction)
}

proof fn figures_are_ordinary(
  counts: [Count],
  scope: Scope,
  direction: Direction,
  used: [Count],
  slots: [SlotAverage?],
) {
  spec first_slot = scope.hours.start * 4

  require used == counts.filter(count => is_used(count, scope))
  require slots.size == scope.hours.slot_count()
  require every position, figure in slots {
    is_average_of_dates(figure, sightings(used, direction, first_slot + position))
  }

  claim are_figures(slots, counts, scope, direction)

  prove every position in 0..slots.size {
    sightings(used, direction, first_slot + position)
      == ordinary_sightings(counts, scope, direction, first_slot + position)
  } by {
    used_are_ordinary(
      counts,
      scope,
      direction,
      first_slot + position,
      count => is_used(count, scope),
    )
  }
}

proof fn figures_are_counted(
  slots: [SlotAverage?],
  counts: [Count],
  scope: Scope,
  direction: Direction,
) {
  require are_figures(slots, counts, scope, direction)
  claim every position, slot in slots {
    if slot is not none {
      is_counted(counts, scope, direction, scope.hours.start * 4 + position)
    }
  }
}

proof fn keeps_to_its_kinds(
  slots: [SlotAverage?],
  counts: [Count],
  scope: Scope,
  direction: Direction,
) {
  require are_figures(slots, counts, scope, direction)
  claim if direction is :crossing { has_no_vehicles(slots) } else { has_no_people(slots) }

  prove every position, slot in slots {
    every kind: Kind {
      if slot is some(average) and (kind is :adult | :child) != (direction is :crossing) {
        average.flow.parts_of(kind) == 0
      }
    }
  } by {
    seen = ordinary_sightings(counts, scope, direction, scope.hours.start * 4 + position)
    if direction is :crossing {
      unseen_averages_zero(slot, seen, :car)
      unseen_averages_zero(slot, seen, :truck)
      unseen_averages_zero(slot, seen, :bicycle)
    } else {
      unseen_averages_zero(slot, seen, :adult)
      unseen_averages_zero(slot, seen, :child)
    }
  }
}

// `stitch` picks out the counts that are used in any slot, and `typical_day.workings` those of just
// one. Either way, what they have for that slot is what was seen on ordinary weekdays.
pub proof fn used_are_ordinary(
  counts: [Count],
  scope: Scope,
  direction: Direction,
  slot: Int,
  is_picked: fn(Count) -> Bool,
) {
  require scope.hours.start * 4 <= slot < scope.hours.end * 4
  require every count in counts {
    if count.spell.slot == slot { is_picked(count) == is_used(count, scope) }
  }

  claim sightings(counts.filter(is_picked), direction, slot)
    == ordinary_sightings(counts, scope, direction, slot)

  two_filters_are_one(
    counts,
    is_picked,
    it => it.direction == direction and it.spell.slot == slot,
    it => it.direction == direction and it.spell.slot == slot and is_ordinary(it, scope),
  )
}

proof fn two_filters_are_one(
  counts: [Count],
  first: fn(Count) -> Bool,
  second: fn(Count) -> Bool,
  both: fn(Count) -> Bool,
) {
  require every count in counts { (first(count) and second(count)) == both(count) }
  claim identical(counts.filter(first).filter(second), counts.filter(both))

  if not counts.is_empty() {
    two_filters_are_one(counts[..counts.size - 1], first, second, both)
  }
}
