// The quarters of an hour that a day is divided into.
import time

pub const slots_per_hour = 4
pub const slots_per_day = 96
pub const minutes_per_slot = 15

// Slots are numbered from midnight, so slot 33 runs from 8:15 to 8:30.
pub type Slot = Int where 0 <= it < slots_per_day, "Choose a quarter of an hour."

// One slot on one date, which is as long as anyone counts for.
pub data Spell { date: time.Date, slot: Slot }

pub Spell is Ordered

pub fn Spell.containing(date: time.Date, clock: time.TimeOfDay) -> Spell {
  Spell { date, slot: clock.hour * slots_per_hour + clock.minute / minutes_per_slot }
}

// A whole hour on the clock. Midnight is 0 at the start of the day, and 24 at its end.
pub type Hour = Int where 0 <= it <= 24

// The part of the day that's being studied on a street.
pub data Hours { start: Hour, end: Hour }
  where start < end, "The hours have to end after they start."

pub fn Hours.first_slot(self) -> Int { @start * slots_per_hour }

pub fn Hours.slot_count(self) -> Int { (@end - @start) * slots_per_hour }

pub fn Hours.has(self, slot: Slot) -> Bool { 0 <= slot - @first_slot() < @slot_count() }

pub fn Hours.label(self) -> Text {
  if @slot_count() == slots_per_day { return "all 24 hours" }
  "{hour_label(@start)} to {hour_label(@end)}"
}

pub fn hour_label(hour: Int) -> Text { "{on_clock_face(hour)} {half_of_day(hour)}" }

pub fn slot_label(slot: Int) -> Text { span_label(slot, slot + 1) }

// Names the time from the start of one slot to the start of another.
pub fn span_label(start: Int, end: Int) -> Text {
  (start_half, end_half) = (half_of_day(start / slots_per_hour), half_of_day(end / slots_per_hour))
  if start_half == end_half { return "{start_time(start)}–{start_time(end)} {end_half}" }
  "{start_time(start)} {start_half}–{start_time(end)} {end_half}"
}

fn start_time(slot: Int) -> Text {
  minute = slot % slots_per_hour * minutes_per_slot
  "{on_clock_face(slot / slots_per_hour)}:{minute.zero_pad(2)}"
}

fn on_clock_face(hour: Int) -> Int { (hour + 11) % 12 + 1 }

fn half_of_day(hour: Int) -> Text {
  if hour % 24 < 12 { "AM" } else { "PM" }
}

expect Hours { start: 7, end: 19 }.label() == "7 AM to 7 PM"
expect Hours { start: 0, end: 24 }.label() == "all 24 hours"
expect [0, 11, 12, 13, 24].map(hour_label) == ["12 AM", "11 AM", "12 PM", "1 PM", "12 AM"]
expect slot_label(0) == "12:00–12:15 AM"
expect slot_label(33) == "8:15–8:30 AM"
expect slot_label(47) == "11:45 AM–12:00 PM"
expect slot_label(95) == "11:45 PM–12:00 AM"
