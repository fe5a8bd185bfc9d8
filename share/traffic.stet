// What a volunteer counts.

// A street's organizer gives its two directions their names.
pub type Direction = first | second

pub table Vehicle | label: Str {
  car             | "Cars"
  truck           | "Trucks"
  bicycle         | "Bicycles"
}

// The limit is more than two a second, which nobody can count by eye.
pub type Passed = Int where 0 <= it <= 2_000, "Enter a whole number from 0 to 2,000."

// What passed one person, in one direction, in a quarter of an hour.
pub data Tally { cars: Passed, trucks: Passed, bicycles: Passed }

pub fn Tally.total(self) -> Int { @cars + @trucks + @bicycles }

pub type Note = Text where it.char_count() <= 200, "Keep the note to 200 characters."

// The part of a count that its counter can correct.
pub data Reading { tally: Tally, note: Note }

pub fn Reading.label(self) -> Text {
  Tally { cars, trucks, bicycles } = @tally
  var parts: List<Text> = [
    cars.with_noun("car", "cars"),
    trucks.with_noun("truck", "trucks"),
    bicycles.with_noun("bicycle", "bicycles"),
  ]
  if not @note.is_blank() { parts.push("“{@note}”") }
  parts.join(", ")
}

// Why an organizer has set something aside.
pub type Reason = Text
  where not it.is_blank() and it.char_count() <= 100, "Give a reason of up to 100 characters."
