// Which slots most need another volunteer.
import ./averaging { SlotAverage }
import ./slots { Slot, Spell }

// One date could be a fluke, so a slot is asked for until it has this many in each direction.
// Where people are counted, the crossing is a third direction.
pub const enough_dates = 3

// How many dates a slot has been counted on, in each direction.
pub data Coverage { slot: Int, first_dates: Size, second_dates: Size, crossing_dates: Size? }

pub fn Coverage.fewest_dates(self) -> Size {
  on_the_road = min(@first_dates, @second_dates)
  if @crossing_dates is some(dates) { min(on_the_road, dates) } else { on_the_road }
}

spec fn dates_behind(slot: SlotAverage?) -> Int {
  if slot is some(average) { average.dates } else { 0 }
}

spec fn is_in_clock_order(slots: [Coverage]) -> Bool {
  every later in 0..slots.size {
    every earlier in 0..later { slots[earlier].slot < slots[later].slot }
  }
}

pub fn coverage(
  first_slot: Int,
  first: [SlotAverage?],
  second: [SlotAverage?],
  crossing: List<SlotAverage?>?,
) -> List<Coverage> {
  // Each slot is there once, under its own number, with each direction's own dates.
  claim result.size == first.size and is_in_clock_order(result)
  claim every position, covered in result {
    covered.slot == first_slot + position
      and covered.first_dates == dates_behind(first[position])
      and position < second.size
      and covered.second_dates == dates_behind(second[position])
      and if crossing is some(people) {
        position < people.size and covered.crossing_dates == dates_behind(people[position])
      } else {
        covered.crossing_dates is none
      }
  }

  List.filled_by(first.size, position => Coverage {
    slot: first_slot + position,
    first_dates: first[position]?.dates else 0,
    second_dates: second[position]?.dates else 0,
    crossing_dates: crossing.map(people => people[position]?.dates else 0),
  })
}

spec fn has_hole(slot: Coverage) -> Bool {
  slot.first_dates == 0 or slot.second_dates == 0 or slot.crossing_dates == 0
}

spec fn is_short(slot: Coverage) -> Bool {
  slot.first_dates < 3
    or slot.second_dates < 3
    or (slot.crossing_dates is some(dates) and dates < 3)
}

spec fn thinnest(slot: Coverage) -> Int {
  min(min(slot.first_dates, slot.second_dates), slot.crossing_dates else slot.first_dates)
}

spec fn in_all(slot: Coverage) -> Int {
  slot.first_dates + slot.second_dates + (slot.crossing_dates else 0)
}

// The fewest dates in its thinnest direction come first, then the fewest turns taken, then the
// fewest dates in all, and then the earliest.
spec fn is_needier(one: Coverage, other: Coverage, coming: [Spell]) -> Bool {
  thinner = thinnest(one) - thinnest(other)
  if thinner != 0 { return thinner < 0 }
  turns = coming.count(it => it.slot == one.slot) - coming.count(it => it.slot == other.slot)
  if turns != 0 { return turns < 0 }
  if in_all(one) != in_all(other) { return in_all(one) < in_all(other) }
  one.slot < other.slot
}

// `coming` has the turns that people have taken. A promise isn't a count, so it only settles a tie.
pub fn most_needed(slots: [Coverage], coming: [Spell]) -> List<Coverage> {
  // Every hole is listed, ahead of every slot that has been counted in every direction.
  claim every slot in slots {
    if has_hole(slot) { result.has(slot) }
  }

  claim every i in 1..result.size {
    if has_hole(result[i]) { has_hole(result[i - 1]) }
  }

  // Nobody is sent out for a slot that has three dates in every direction.
  claim every slot in result { is_short(slot) }

  // Every other slot is listed, just once.
  claim is_permutation(result, slots.filter(slot => is_short(slot)))

  // Each is needier than all that come after it.
  claim if is_in_clock_order(slots) {
    every later in 0..result.size {
      every earlier in 0..later { is_needier(result[earlier], result[later], coming) }
    }
  }

  // Sorts are stable, so the last one matters most, and the clock settles any tie that's left.
  var needed = slots.filter(slot => slot.fewest_dates() < enough_dates)
  needed.sort_by(slot => slot.first_dates + slot.second_dates + (slot.crossing_dates else 0))
  needed.sort_by(slot => coming.count(spell => spell.slot == slot.slot))
  needed.sort_by(slot => slot.fewest_dates())
  needed
}

// No hole in the day goes unasked for, however many people have promised to come.
pub proof fn every_hole_is_asked_for(
  first_slot: Slot,
  first: [SlotAverage?],
  second: [SlotAverage?],
  crossing: List<SlotAverage?>?,
  coming: [Spell],
  position: Size,
) {
  require position < first.size and first.size == second.size
  require if crossing is some(people) { people.size == first.size }
  require first[position] is none
    or second[position] is none
    or (crossing is some(people) and people[position] is none)
  claim if coverage(first_slot, first, second, crossing) returns slots {
    if most_needed(slots, coming) returns needed {
      any need in needed { need.slot == first_slot + position and has_hole(need) }
    }
  }
}
