// What a volunteer counts.

// A street's organizer gives its two directions their names. People who cross have no direction,
// but the crossing is counted, averaged and asked for as if it were a third.
pub type Direction = first | second | crossing

pub const road_directions: List<Direction> = [:first, :second]

pub table Kind | label: Str {
  car          | "Cars"
  truck        | "Trucks"
  bicycle      | "Bicycles"
  adult        | "Adults"
  child        | "Children"
}

pub fn Direction.kinds(self) -> List<Kind> {
  if self is :crossing { [:adult, :child] } else { [:car, :truck, :bicycle] }
}

// The limit is more than two a second, which nobody can count by eye.
pub type Passed = Int where 0 <= it <= 2_000, "Enter a whole number from 0 to 2,000."

// What passed one person, in one direction, in a quarter of an hour.
pub data Tally { cars: Passed, trucks: Passed, bicycles: Passed }

pub fn Tally.total(self) -> Int { @cars + @trucks + @bicycles }

// Who one person saw cross, either way, in a quarter of an hour.
pub data People { adults: Passed, children: Passed }

pub const who_to_count = "Include everyone who walks or wheels across, either way."

pub type Note = Text where it.char_count() <= 200, "Keep the note to 200 characters."

// The part of a count that its counter can correct.
pub data Reading { tally: Tally?, people: People? = none, note: Note }
  where (tally is none) != (people is none), "A count is of either vehicles or people."

pub fn Reading.label(self) -> Text {
  var parts = List<Text>()
  if @tally is some(Tally { cars, trucks, bicycles }) {
    parts.push(cars.with_noun("car", "cars"))
    parts.push(trucks.with_noun("truck", "trucks"))
    parts.push(bicycles.with_noun("bicycle", "bicycles"))
  }

  if @people is some(People { adults, children }) {
    parts.push(adults.with_noun("adult", "adults"))
    parts.push(children.with_noun("child", "children"))
  }

  if not @note.is_blank() { parts.push("“{@note}”") }
  parts.join(", ")
}

// Why an organizer has set something aside.
pub type Reason = Text
  where not it.is_blank() and it.char_count() <= 100, "Give a reason of up to 100 characters."
