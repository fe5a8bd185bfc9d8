// The test by which a town decides on a crossing, and what a typical day makes of it.
import fields
import ./averaging { SlotAverage }
import ./flow { whole }
import ./profile { hour_from, motor_vehicles_in_hour, shown_for_hour }
import ./slots { slots_per_hour }

// A form shows the message that follows each `where`.
pub type PeopleAsked = Int where 1 <= it <= 10_000, "Enter a whole number from 1 to 10,000."
pub type VehiclesAsked = Int where 0 <= it <= 10_000, "Enter a whole number from 0 to 10,000."
pub type HoursAsked = Int where 1 <= it, "Enter a whole number, 1 or more."

// At least so many people and so many motor vehicles in the same hour, in so many separate hours.
pub data TownsTest { people: PeopleAsked, motor_vehicles: VehiclesAsked, hours: HoursAsked }

// Its figures are the whole numbers that are shown. `position` is where its first slot is in the
// day.
pub data CountedHour { position: Size, people: Int, children: Int, motor_vehicles: Int }

pub CountedHour is fields.Fields

pub type Verdict = met | too_early(slots_with_holes: Int) | not_met

pub data Outcome { asked: TownsTest, hours: List<CountedHour>, verdict: Verdict }

// In all of these, `crossing` has the people's slots, and `both` those of both directions together.

pub spec fn passes(
  asked: TownsTest,
  crossing: [SlotAverage?],
  both: [SlotAverage?],
  start: Int,
) -> Bool {
  shown_for_hour(crossing, start, flow => flow.adults + flow.children) is some(people)
    and shown_for_hour(both, start, flow => flow.cars + flow.trucks) is some(motor_vehicles)
    and people >= asked.people
    and motor_vehicles >= asked.motor_vehicles
}

spec fn CountedHour.is_true_to(self, crossing: [SlotAverage?], both: [SlotAverage?]) -> Bool {
  shown_for_hour(crossing, @position, flow => flow.adults + flow.children) == @people
    and shown_for_hour(crossing, @position, flow => flow.children) == @children
    and shown_for_hour(both, @position, flow => flow.cars + flow.trucks) == @motor_vehicles
}

// Each listed hour passes, and ends before the next begins. Any other hour that passes begins
// during a listed one, so each is the earliest that could have been listed.
spec fn are_earliest_hours(
  hours: [CountedHour],
  asked: TownsTest,
  crossing: [SlotAverage?],
  both: [SlotAverage?],
) -> Bool {
  (every hour in hours {
    hour.is_true_to(crossing, both) and passes(asked, crossing, both, hour.position)
  })
    and (every later in 0..hours.size {
      every earlier in 0..later { hours[earlier].position + 4 <= hours[later].position }
    })
    and every start in 0..crossing.size {
      if passes(asked, crossing, both, start) {
        any hour in hours { hour.position <= start < hour.position + 4 }
      }
    }
}

pub spec fn Outcome.follows_from(self, crossing: [SlotAverage?], both: [SlotAverage?]) -> Bool {
  if crossing.size != both.size { return false }
  holes = range_list(0, crossing.size).count(at => crossing[at] is none or both[at] is none)
  is_right_verdict = match @verdict {
    :met => @hours.size >= @asked.hours
    :too_early(slots) => @hours.size < @asked.hours and slots == holes and holes > 0
    :not_met => @hours.size < @asked.hours and holes == 0
  }

  is_right_verdict and are_earliest_hours(@hours, @asked, crossing, both)
}

pub fn judge(asked: TownsTest, crossing: [SlotAverage?], both: [SlotAverage?]) -> Outcome {
  require crossing.size == both.size
  claim result.asked == asked and result.follows_from(crossing, both)

  hours = earliest_hours(asked, crossing, both)
  var holes = 0
  for position in 0..crossing.size {
    if crossing[position] is none or both[position] is none { holes += 1 }
  }

  verdict: Verdict = if hours.size >= asked.hours {
    :met
  } else if holes > 0 {
    :too_early(holes)
  } else {
    :not_met
  }

  Outcome { asked, hours, verdict }
}

fn earliest_hours(
  asked: TownsTest,
  crossing: [SlotAverage?],
  both: [SlotAverage?],
) -> List<CountedHour> {
  claim are_earliest_hours(result, asked, crossing, both)

  var hours = List<CountedHour>()
  for position in 0..crossing.size {
    if hours.last() is some(last) and position < last.position + slots_per_hour { continue }
    if passing_hour(asked, crossing, both, position) is some(hour) { hours.push(hour) }
  }

  hours
}

fn passing_hour(
  asked: TownsTest,
  crossing: [SlotAverage?],
  both: [SlotAverage?],
  position: Size,
) -> CountedHour? {
  claim (result is not none) == passes(asked, crossing, both, position)
  claim if result is some(hour) {
    hour.position == position and hour.is_true_to(crossing, both)
  }

  crossed = try hour_from(crossing, position)
  motor_vehicles = try motor_vehicles_in_hour(both, position)
  people = whole(crossed.adults + crossed.children)
  if people < asked.people or motor_vehicles < asked.motor_vehicles { return none }
  CountedHour { position, people, children: whole(crossed.children), motor_vehicles }
}

// Taking the earliest hours costs a street nothing: however someone else picks separate hours that
// pass, they can't find more than are listed.
pub proof fn no_choice_finds_more(
  outcome: Outcome,
  crossing: [SlotAverage?],
  both: [SlotAverage?],
  starts: [Int],
) {
  require outcome.follows_from(crossing, both)
  require every start in starts { passes(outcome.asked, crossing, both, start) }
  require every i in 1..starts.size { starts[i - 1] + 4 <= starts[i] }
  claim starts.size <= outcome.hours.size

  // The listed hours keep ahead of theirs.
  claim if starts.last() is some(last) { outcome.hours[starts.size - 1].position <= last }

  if not starts.is_empty() {
    no_choice_finds_more(outcome, crossing, both, starts[..starts.size - 1])
  }
}
