// A count that's being made at the curb, one tap at a time.
import json { Json }
import ../../share/traffic { Direction, Kind, Passed, People, Tally }

const spell_length = 15m

// Someone who arrives this late can still take the slot. They count for the full length anyway.
const allowed_lateness = 3m

pub data Tap { direction: Direction, kind: Kind }

// Taps from before people were counted may still be on a device.
pub Tap is Json { kind as "vehicle" }

pub data Clicker {
  starts_at: Moment,
  directions: List<Direction>,
  taps: List<Tap> = [],
  note: Text = "",
}

pub Clicker is Json

pub type Stage = waiting | counting | finished

// Returns when someone who is ready now can start: at once, or at the next quarter of an hour.
// Every time zone's quarters line up with UTC's.
pub fn next_start(now: Moment) -> Moment {
  slot_start = Moment.from_ms(now.ms() - now.ms().floor_mod(spell_length.ms()))
  if now - slot_start <= allowed_lateness { now } else { slot_start + spell_length }
}

pub fn Clicker.ends_at(self) -> Moment { @starts_at + spell_length }

pub fn Clicker.stage(self, now: Moment) -> Stage {
  if now < @starts_at { :waiting } else if now < @ends_at() { :counting } else { :finished }
}

pub fn Clicker.passed(self, tap: Tap) -> Int { @taps.count(it => it == tap) }

// A tap is dropped if it comes outside the quarter of an hour, or its count is at the limit.
pub fn Clicker.add(edit self, tap: Tap, now: Moment) {
  if @stage(now) is :counting and Passed.of(@passed(tap) + 1) is not none { @taps.push(tap) }
}

pub fn Clicker.undo(edit self) { _ = @taps.pop() }

// Returns none for a direction that wasn't watched, which isn't the same as seeing nothing.
pub fn Clicker.tally(self, direction: Direction) -> Tally? {
  if not @directions.has(direction) { return none }
  Tally {
    cars: @passed(Tap { direction, kind: :car }),
    trucks: @passed(Tap { direction, kind: :truck }),
    bicycles: @passed(Tap { direction, kind: :bicycle }),
  }
}

// Returns none if the crossing wasn't watched.
pub fn Clicker.people(self) -> People? {
  if not @directions.has(:crossing) { return none }
  People {
    adults: @passed(Tap { direction: :crossing, kind: :adult }),
    children: @passed(Tap { direction: :crossing, kind: :child }),
  }
}
