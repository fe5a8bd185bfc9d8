// Part of a typical day. The page cuts it from the whole day, so the server never hears of a zoom.
import ../../share/profile { Profile }
import ../../share/slots { Hours }
import ../../src/composite { TypicalDay }

// `from` and `to` come from the page's address, so they may be anything.
pub fn hours_to_show(whole: Hours, from: Int?, to: Int?) -> Hours {
  claim if from is some(start) and to is some(end) and whole.start <= start < end <= whole.end {
    result.start == start and result.end == end
  } else {
    result == whole
  }

  (some(start), some(end)) = (from, to) else return whole
  if whole.start <= start < end <= whole.end { Hours { start, end } } else { whole }
}

// Whether `part` has just the slots of its hours, each with the figure or the hole that the same
// time has in the whole day, and the total and the busiest hour of those.
spec fn is_cut_from(part: Profile, hours: Hours, whole: Profile, whole_hours: Hours) -> Bool {
  skipped = (hours.start - whole_hours.start) * 4
  part.slots.size == (hours.end - hours.start) * 4
    and 0 <= skipped
    and skipped + part.slots.size <= whole.slots.size
    and (every position, slot in part.slots { slot == whole.slots[skipped + position] })
    and part.adds_up()
}

// The result has no outcome, since the town's test is only ever judged on the whole day.
pub fn zoomed(day: TypicalDay, hours: Hours) -> TypicalDay {
  require day.hours.start <= hours.start and hours.end <= day.hours.end
  claim result.hours == hours and result.outcome is none
  claim is_cut_from(result.first, hours, day.first, day.hours)
    and is_cut_from(result.second, hours, day.second, day.hours)
    and is_cut_from(result.both, hours, day.both, day.hours)
  claim if day.crossing is some(whole) {
    result.crossing is some(part) and is_cut_from(part, hours, whole, day.hours)
  } else {
    result.crossing is none
  }

  start = hours.first_slot() - day.hours.first_slot()
  end = start + hours.slot_count()
  TypicalDay {
    hours,
    first: Profile(day.first.slots[start..end]),
    second: Profile(day.second.slots[start..end]),
    both: Profile(day.both.slots[start..end]),
    crossing: day.crossing.map(people => Profile(people.slots[start..end])),
    outcome: none,
  }
}

// A meeting is never given a total for hours that have a hole in them, and never refused one for
// hours that have none. So it takes a day with no holes to get a total out of all its hours.
pub proof fn no_total_hides_a_hole(day: TypicalDay, hours: Hours) {
  require day.hours.start <= hours.start and hours.end <= day.hours.end
  claim if zoomed(day, hours) returns shown {
    (shown.first.total is none) == has_hole_in(hours, day.first, day.hours)
      and (shown.second.total is none) == has_hole_in(hours, day.second, day.hours)
      and (shown.both.total is none) == has_hole_in(hours, day.both, day.hours)
      and if shown.crossing is some(part) and day.crossing is some(whole) {
        (part.total is none) == has_hole_in(hours, whole, day.hours)
      }
  }
}

spec fn has_hole_in(hours: Hours, whole: Profile, whole_hours: Hours) -> Bool {
  any position, slot in whole.slots {
    slot is none and hours.start * 4 <= whole_hours.start * 4 + position < hours.end * 4
  }
}
