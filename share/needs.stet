// Which slots most need another volunteer.
import ./averaging { SlotAverage }
import ./slots { Slot, Spell }

// One date could be a fluke, so a slot is asked for until it has this many in each direction.
pub const enough_dates = 3

// How many dates a slot has been counted on, in each direction.
pub data Coverage { slot: Int, first_dates: Size, second_dates: Size }

pub fn Coverage.fewest_dates(self) -> Size { min(@first_dates, @second_dates) }

spec fn dates_behind(slot: SlotAverage?) -> Int {
  if slot is some(average) { average.dates } else { 0 }
}

spec fn is_in_clock_order(slots: [Coverage]) -> Bool {
  every later in 0..slots.size {
    every earlier in 0..later { slots[earlier].slot < slots[later].slot }
  }
}

pub fn coverage(first_slot: Int, first: [SlotAverage?], second: [SlotAverage?]) -> List<Coverage> {
  // Each slot is there once, under its own number, with each direction's own dates.
  claim result.size == first.size and is_in_clock_order(result)
  claim every position, covered in result {
    covered.slot == first_slot + position
      and covered.first_dates == dates_behind(first[position])
      and position < second.size
      and covered.second_dates == dates_behind(second[position])
  }

  List.filled_by(first.size, position => Coverage {
    slot: first_slot + position,
    first_dates: first[position]?.dates else 0,
    second_dates: second[position]?.dates else 0,
  })
}

spec fn has_hole(slot: Coverage) -> Bool { slot.first_dates == 0 or slot.second_dates == 0 }

// The fewest dates in its thinner direction come first, then the fewest turns taken, then the
// fewest dates in all, and then the earliest.
spec fn is_needier(one: Coverage, other: Coverage, coming: [Spell]) -> Bool {
  thinner = min(one.first_dates, one.second_dates) - min(other.first_dates, other.second_dates)
  if thinner != 0 { return thinner < 0 }
  turns = coming.count(it => it.slot == one.slot) - coming.count(it => it.slot == other.slot)
  if turns != 0 { return turns < 0 }
  in_all = (one.first_dates + one.second_dates) - (other.first_dates + other.second_dates)
  if in_all != 0 { return in_all < 0 }
  one.slot < other.slot
}

// `coming` has the turns that people have taken. A promise isn't a count, so it only settles a tie.
pub fn most_needed(slots: [Coverage], coming: [Spell]) -> List<Coverage> {
  // Every hole is listed, ahead of every slot that has been counted both ways.
  claim every slot in slots {
    if has_hole(slot) { result.has(slot) }
  }

  claim every i in 1..result.size {
    if has_hole(result[i]) { has_hole(result[i - 1]) }
  }

  // Nobody is sent out for a slot that has three dates in both directions.
  claim every slot in result { slot.first_dates < 3 or slot.second_dates < 3 }

  // Every other slot is listed, just once.
  claim is_permutation(result, slots.filter(slot => slot.first_dates < 3 or slot.second_dates < 3))

  // Each is needier than all that come after it.
  claim if is_in_clock_order(slots) {
    every later in 0..result.size {
      every earlier in 0..later { is_needier(result[earlier], result[later], coming) }
    }
  }

  // Sorts are stable, so the last one matters most, and the clock settles any tie that's left.
  var needed = slots.filter(slot => slot.fewest_dates() < enough_dates)
  needed.sort_by(slot => slot.first_dates + slot.second_dates)
  needed.sort_by(slot => coming.count(spell => spell.slot == slot.slot))
  needed.sort_by(slot => slot.fewest_dates())
  needed
}

// No hole in the day goes unasked for, however many people have promised to come.
pub proof fn every_hole_is_asked_for(
  first_slot: Slot,
  first: [SlotAverage?],
  second: [SlotAverage?],
  coming: [Spell],
  position: Size,
) {
  require position < first.size and first.size == second.size
  require first[position] is none or second[position] is none
  claim if coverage(first_slot, first, second) returns slots {
    if most_needed(slots, coming) returns needed {
      any need in needed { need.slot == first_slot + position and has_hole(need) }
    }
  }
}
