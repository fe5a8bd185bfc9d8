// What an organizer decides about a street.
import ./slots { Hours }
import ./towns_test { TownsTest }
import ./traffic { Direction }

// A form shows the message that follows each `where`.
pub type StreetName = Text
  where not it.is_blank() and it.char_count() <= 80, "Enter a name of up to 80 characters."

pub type DirectionName = Text
  where not it.is_blank() and it.char_count() <= 30, "Name the direction in up to 30 characters."

pub type Spot = Text where it.char_count() <= 300, "Keep this to 300 characters."

// What's decided about a street's crossing, once people are counted there.
pub data Crossing { towns_test: TownsTest? = none }

pub data StreetPlan {
  name: StreetName,
  spot: Spot,  // where to stand
  first_direction: DirectionName,
  second_direction: DirectionName,
  hours: Hours,
  zone: Text,                  // a time zone, such as America/Chicago
  crossing: Crossing? = none,  // none while "Count people crossing" is off
}

pub const crossing_name = "People crossing"

pub fn StreetPlan.direction_name(self, direction: Direction) -> Text {
  match direction {
    :first => @first_direction
    :second => @second_direction
    :crossing => crossing_name
  }
}
