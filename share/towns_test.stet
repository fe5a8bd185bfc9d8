// The test by which a town decides on a crossing.

// A form shows the message that follows each `where`.
pub type PeopleAsked = Int where 1 <= it <= 10_000, "Enter a whole number from 1 to 10,000."
pub type VehiclesAsked = Int where 0 <= it <= 10_000, "Enter a whole number from 0 to 10,000."
pub type HoursAsked = Int where 1 <= it, "Enter a whole number, 1 or more."

// At least so many people and so many motor vehicles in the same hour, in so many separate hours.
pub data TownsTest { people: PeopleAsked, motor_vehicles: VehiclesAsked, hours: HoursAsked }
