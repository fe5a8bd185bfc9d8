// Whether a count goes into the typical day, and if not, why not.
import time
import ./slots { Hours, Spell }
import ./street_plan { Crossing }

pub table Standing | label: Str {
  used             | "In the typical day"
  date_set_aside   | "Date set aside"
  count_set_aside  | "Count set aside"
  weekend          | "Weekend"
  outside_hours    | "Outside the hours"
}

const friday = 5

pub fn is_weekday(date: time.Date) -> Bool { date.weekday() <= friday }

// The hours and the dates that a street's typical day is made from, and what's asked of its
// crossing.
pub data Scope { hours: Hours, dates_set_aside: List<time.Date>, crossing: Crossing? = none }

pub fn Scope.standing(self, spell: Spell, is_set_aside: Bool) -> Standing {
  // A count is used if it's from Monday to Friday and within the hours, unless it or its date has
  // been set aside.
  claim (result is :used)
    == (spell.date.weekday() is 1..=5
      and @hours.start <= spell.slot / 4 < @hours.end
      and not @dates_set_aside.has(spell.date)
      and not is_set_aside)

  if is_set_aside { return :count_set_aside }
  if @dates_set_aside.has(spell.date) { return :date_set_aside }
  if not is_weekday(spell.date) { return :weekend }
  if @hours.has(spell.slot) { :used } else { :outside_hours }
}
