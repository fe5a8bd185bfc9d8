// Stitches a street's counts into its typical weekday.
part composite/meaning, composite/promises, composite/steps

import ../share/averaging {
  Observation, SlotAverage, is_average_of_dates, slot_average, unseen_averages_zero,
}
import ../share/flow { Flow }
import ../share/profile { Profile, both_ways, is_both_ways }
import ../share/slots { Hours }
import ../share/standing { Scope }
import ../share/towns_test { Outcome, judge }
import ../share/traffic { Direction, Kind }
import ./state { Count }

pub data TypicalDay {
  hours: Hours,
  first: Profile,
  second: Profile,
  both: Profile,
  crossing: Profile?,  // none unless the street counts people crossing
  outcome: Outcome?,   // none unless it has a town's test
}

pub fn is_used(count: Count, scope: Scope) -> Bool {
  scope.standing(count.spell, is_set_aside: count.set_aside_for is not none) is :used
}

pub fn stitch(counts: [Count], scope: Scope) -> TypicalDay {
  claim is_typical_day(result, counts, scope)

  // A daily total appears exactly when no slot in the chosen hours is empty.
  claim (result.first.total is not none) == has_no_holes(counts, scope, :first)
  claim (result.second.total is not none) == has_no_holes(counts, scope, :second)
  claim (result.both.total is none) == (result.first.total is none or result.second.total is none)
  claim if result.crossing is some(people) {
    (people.total is not none) == has_no_holes(counts, scope, :crossing)
  }

  used = counts.filter(count => is_used(count, scope))
  first = averages(used, scope.hours, :first)
  second = averages(used, scope.hours, :second)
  crossing = scope.crossing.map(_ => averages(used, scope.hours, :crossing))

  // Within the hours, the counts that are used are just the ordinary ones.
  proof {
    holes_are_uncounted(counts, scope, :first, used, first)
    holes_are_uncounted(counts, scope, :second, used, second)
    figures_are_ordinary(counts, scope, :first, used, first)
    figures_are_ordinary(counts, scope, :second, used, second)
    if crossing is some(slots) {
      holes_are_uncounted(counts, scope, :crossing, used, slots)
      figures_are_ordinary(counts, scope, :crossing, used, slots)
    }
  }

  both = List.filled_by(first.size, position => both_ways(first[position], second[position]))
  outcome: Outcome? = match (scope.crossing?.towns_test, crossing) {
    (some(asked), some(people)) => judge(asked, people, both)
    else => none
  }

  TypicalDay {
    hours: scope.hours,
    first: Profile(first),
    second: Profile(second),
    both: Profile(both),
    crossing: crossing.map(slots => Profile(slots)),
    outcome,
  }
}

fn averages(used: [Count], hours: Hours, direction: Direction) -> List<SlotAverage?> {
  claim has_holes_of(result, used, hours, direction)
  claim every position, figure in result {
    is_average_of_dates(figure, sightings(used, direction, hours.start * 4 + position))
  }

  List.filled_by(
    hours.slot_count(),
    position => slot_average(seen_in(used, direction, hours.first_slot() + position)),
  )
}

pub fn seen_in(used: [Count], direction: Direction, slot: Int) -> List<Observation> {
  claim result.is_empty() != has_count(used, direction, slot)
  claim result == sightings(used, direction, slot)

  used
    .filter(count => count.spell.slot == slot and count.direction == direction)
    .map(count => Observation { date: count.spell.date, flow: Flow(count.tally, count.people) })
}
