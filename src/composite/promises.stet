// What users can rely on in a typical day, beyond what `stitch` itself claims.
part of composite

// ## Unusual counts are left out

// Whatever is counted on a parade day, or on a weekend, the typical day stays exactly as it was.
pub proof fn unusual_counts_change_nothing(
  counts: [Count],
  at: Size,
  others: [Count],
  scope: Scope,
) {
  require at < counts.size and others == counts[..at] + counts[at + 1..]
  require not is_ordinary(counts[at], scope)
  claim if stitch(counts, scope) returns with_it {
    if stitch(others, scope) returns without_it { with_it == without_it }
  }

  prove counts.filter(count => is_used(count, scope))
    == others.filter(count => is_used(count, scope))
}

// ## People and vehicles are kept apart

// Whoever is counted crossing, no figure or hole for vehicles changes, and the other way round.
pub proof fn neither_touches_the_other(counts: [Count], at: Size, others: [Count], scope: Scope) {
  require at < counts.size and others == counts[..at] + counts[at + 1..]
  claim if stitch(counts, scope) returns with_it and stitch(others, scope) returns without_it {
    if counts[at].people is not none {
      with_it.first == without_it.first
        and with_it.second == without_it.second
        and with_it.both == without_it.both
    } else {
      with_it.crossing == without_it.crossing
    }
  }

  prove every direction: Direction {
    every slot: Int {
      if direction != counts[at].direction {
        ordinary_sightings(counts, scope, direction, slot)
          == ordinary_sightings(others, scope, direction, slot)
      }
    }
  }

  if stitch(counts, scope) returns with_it and stitch(others, scope) returns without_it {
    if counts[at].people is not none {
      prove with_it.first.slots == without_it.first.slots
      prove with_it.second.slots == without_it.second.slots
      prove with_it.both.slots == without_it.both.slots
    } else if with_it.crossing is some(one) and without_it.crossing is some(other) {
      prove every position, slot in one.slots { slot == other.slots[position] }
      prove one.slots == other.slots
    }
  }
}

spec fn has_no_people(slots: [SlotAverage?]) -> Bool {
  every slot in slots {
    if slot is some(average) { average.flow.adults == 0 and average.flow.children == 0 }
  }
}

spec fn has_no_vehicles(slots: [SlotAverage?]) -> Bool {
  every slot in slots {
    if slot is some(average) {
      average.flow.cars == 0 and average.flow.trucks == 0 and average.flow.bicycles == 0
    }
  }
}

// So what's shown as vehicles is all vehicles, and what's shown as people is all people.
pub proof fn figures_are_unmixed(counts: [Count], scope: Scope) {
  claim if stitch(counts, scope) returns day {
    has_no_people(day.first.slots)
      and has_no_people(day.second.slots)
      and has_no_people(day.both.slots)
      and if day.crossing is some(people) { has_no_vehicles(people.slots) }
  }

  if stitch(counts, scope) returns day {
    keeps_to_its_kinds(day.first.slots, counts, scope, :first)
    keeps_to_its_kinds(day.second.slots, counts, scope, :second)
    if day.crossing is some(people) { keeps_to_its_kinds(people.slots, counts, scope, :crossing) }
  }
}

// ## The town isn't misled

spec fn is_counted_all_ways(counts: [Count], scope: Scope, slot: Int) -> Bool {
  is_counted(counts, scope, :first, slot)
    and is_counted(counts, scope, :second, slot)
    and is_counted(counts, scope, :crossing, slot)
}

// "Met" rests on enough hours that share no slot, each of whose slots somebody has really counted
// in both directions and at the crossing.
pub proof fn met_rests_on_counted_hours(counts: [Count], scope: Scope) {
  claim if stitch(counts, scope) returns day
      and day.outcome is some(outcome)
      and outcome.verdict is :met {
    scope.crossing?.towns_test is some(asked)
      and outcome.hours.size >= asked.hours
      and (every i, one in outcome.hours {
        every j, other in outcome.hours { i == j or (one.position - other.position).abs() >= 4 }
      })
      and every hour in outcome.hours {
        every position in hour.position..hour.position + 4 {
          is_counted_all_ways(counts, scope, scope.hours.start * 4 + position)
        }
      }
  }

  if stitch(counts, scope) returns day and day.crossing is some(people) {
    figures_are_counted(day.first.slots, counts, scope, :first)
    figures_are_counted(day.second.slots, counts, scope, :second)
    figures_are_counted(people.slots, counts, scope, :crossing)
  }
}

pub proof fn not_met_waits_for_every_count(counts: [Count], scope: Scope) {
  claim if stitch(counts, scope) returns day and day.outcome?.verdict is some(:not_met) {
    has_no_holes(counts, scope, :first)
      and has_no_holes(counts, scope, :second)
      and has_no_holes(counts, scope, :crossing)
  }
}
