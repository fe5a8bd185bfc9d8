// What an organizer decides about a street.
import ./slots { Hours }
import ./traffic { Direction }

// A form shows the message that follows each `where`.
pub type StreetName = Text
  where not it.is_blank() and it.char_count() <= 80, "Enter a name of up to 80 characters."

pub type DirectionName = Text
  where not it.is_blank() and it.char_count() <= 30, "Name the direction in up to 30 characters."

pub type Spot = Text where it.char_count() <= 300, "Keep this to 300 characters."

pub data StreetPlan {
  name: StreetName,
  spot: Spot,  // where to stand
  first_direction: DirectionName,
  second_direction: DirectionName,
  hours: Hours,
  zone: Text,  // a time zone, such as America/Chicago
}

pub fn StreetPlan.direction_name(self, direction: Direction) -> Text {
  if direction is :first { @first_direction } else { @second_direction }
}
