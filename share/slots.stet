// The quarters of an hour that a day is divided into.
import time

pub const slots_per_hour = 4
pub const minutes_per_slot = 15

// Slots are numbered from midnight, so slot 33 runs from 8:15 to 8:30.
pub type Slot = Int where 0 <= it < 96, "Choose a quarter of an hour."

// One slot on one date, which is as long as anyone counts for.
pub data Spell { date: time.Date, slot: Slot }

pub Spell is Ordered

pub fn Spell.containing(date: time.Date, clock: time.TimeOfDay) -> Spell {
  Spell { date, slot: clock.hour * slots_per_hour + clock.minute / minutes_per_slot }
}

// A whole hour on the clock. Midnight is 0 at the start of the day, and 24 at its end.
pub type Hour = Int where 0 <= it <= 24

// The part of the day that's being studied on a street.
pub data Hours { start: Hour, end: Hour }
  where start < end, "The hours have to end after they start."

pub fn Hours.label(self) -> Text { "{hour_label(@start)} to {hour_label(@end)}" }

pub fn hour_label(hour: Int) -> Text { "{on_clock_face(hour)} {half_of_day(hour)}" }

fn on_clock_face(hour: Int) -> Int { (hour + 11) % 12 + 1 }

fn half_of_day(hour: Int) -> Text {
  if hour % 24 < 12 { "AM" } else { "PM" }
}

expect Hours { start: 7, end: 19 }.label() == "7 AM to 7 PM"
expect [0, 11, 12, 13, 24].map(hour_label) == ["12 AM", "11 AM", "12 PM", "1 PM", "12 AM"]
