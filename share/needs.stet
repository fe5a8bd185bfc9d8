// Which slots most need another volunteer.
import ./averaging { SlotAverage }
import ./slots { Spell }

// One date could be a fluke, so a slot is asked for until it has this many in each direction.
pub const enough_dates = 3

// How many dates a slot has been counted on, in each direction.
pub data Coverage { slot: Int, first_dates: Size, second_dates: Size }

pub fn Coverage.fewest_dates(self) -> Size { min(@first_dates, @second_dates) }

pub fn coverage(first_slot: Int, first: [SlotAverage?], second: [SlotAverage?]) -> List<Coverage> {
  List.filled_by(first.size, position => Coverage {
    slot: first_slot + position,
    first_dates: first[position]?.dates else 0,
    second_dates: second[position]?.dates else 0,
  })
}

spec fn has_hole(slot: Coverage) -> Bool { slot.first_dates == 0 or slot.second_dates == 0 }

// `coming` has the turns that people have taken. A promise isn't a count, so it only settles a tie.
pub fn most_needed(slots: [Coverage], coming: [Spell]) -> List<Coverage> {
  // Every hole is listed, ahead of every slot that has been counted both ways.
  claim every slot in slots {
    if has_hole(slot) { result.has(slot) }
  }

  claim every i in 1..result.size {
    if has_hole(result[i]) { has_hole(result[i - 1]) }
  }

  // Nobody is sent out for a slot that has three dates in both directions.
  claim every slot in result { slot.first_dates < 3 or slot.second_dates < 3 }

  // Sorts are stable, so the last one matters most, and the clock settles any tie that's left.
  var needed = slots.filter(slot => slot.fewest_dates() < enough_dates)
  needed.sort_by(slot => slot.first_dates + slot.second_dates)
  needed.sort_by(slot => coming.count(spell => spell.slot == slot.slot))
  needed.sort_by(slot => slot.fewest_dates())
  needed
}
