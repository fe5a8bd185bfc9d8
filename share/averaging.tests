import ./flow { in_tenths }
import ./traffic { Tally }

fn seen_on(day: time.Day, cars: Int, trucks: Int = 0, bicycles: Int = 0) -> Observation {
  Observation {
    date: time.Date { year: 2027, month: 3, day },
    flow: Flow(Tally { cars, trucks, bicycles }),
  }
}

fn describe(seen: [Observation]) -> Text {
  SlotAverage { flow, dates } = slot_average(seen) else return "a hole"
  "{in_tenths(flow.cars)}, {in_tenths(flow.trucks)} and {in_tenths(flow.bicycles)} from {dates}"
}

test "nothing counted is a hole, but nothing seen is a zero" {
  expect describe([]) == "a hole"
  expect describe([seen_on(1, 0)]) == "0, 0 and 0 from 1"
}

test "two people on one date are one observation" {
  expect describe([seen_on(1, 10, 1, 4), seen_on(1, 13, 2, 8)]) == "11.5, 1.5 and 6 from 1"
}

test "each date weighs the same, however many people counted on it" {
  // The average of all four counts would be 40.
  seen = [seen_on(2, 10), seen_on(1, 100), seen_on(2, 20), seen_on(2, 30)]
  expect describe(seen) == "60, 0 and 0 from 2"
}
