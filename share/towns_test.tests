import ./flow { Flow, parts_per_whole }

// The days here have halves of people and of cars, so that hours often have to be rounded.
fn slot_with(half_adults: Int = 0, half_children: Int = 0, half_cars: Int = 0) -> SlotAverage {
  half = parts_per_whole / 2
  flow = Flow {
    cars: half_cars * half,
    trucks: 0,
    bicycles: 0,
    adults: half_adults * half,
    children: half_children * half,
  }

  SlotAverage { flow, dates: 2 }
}

test "halves are rounded up before they're compared, for people and for motor vehicles" {
  (some_halves, asked) = (each(39, 38), TownsTest { people: 20, motor_vehicles: 20, hours: 1 })
  rest = List.filled(3, some(slot_with()))
  for (half_adults, half_cars) in [(some_halves, 40), (40, some_halves)] {
    outcome = judge(
      asked,
      rest + [some(slot_with(half_adults))],
      rest + [some(slot_with(half_cars: half_cars))],
    )
    expect outcome.verdict == if some_halves == 39 { :met } else { :not_met }
  }
}

test "a test that asks for no motor vehicles still needs them counted" {
  asked = TownsTest { people: 1, motor_vehicles: 0, hours: 1 }
  crossing = List.filled(4, some(slot_with(10)))
  expect judge(asked, crossing, List.filled(4, none))
    == Outcome { asked, hours: [], verdict: :too_early(4) }
}

type Few = Int where 0 <= it <= 3

// Two of the slots may be holes at the crossing, and two on the road.
test "the listed hours and the verdict match a plain version" (
  day: [(Few, Few, Few); 16],
  gaps: [u8?; 4],
  wanted: (Few, Few, Few),
) {
  asked = TownsTest { people: 4 + wanted.0, motor_vehicles: wanted.1, hours: 1 + wanted.2 }
  holes = gaps.map(gap => gap.map(at => Int(at) % 16))
  var crossing = day.map(it => some(slot_with(it.0, it.1)))
  var both = day.map(it => some(slot_with(half_cars: it.2)))
  for i, hole in holes {
    at = hole else continue
    if i < 2 { crossing[at] = none } else { both[at] = none }
  }

  var expected = List<CountedHour>(), start = 0
  while start <= 12 {
    slots = day[start..start + 4]
    hour = CountedHour {
      position: start,
      people: slots.sum(it => Int(it.0) + it.1).ceil_div(2),
      children: slots.sum(it => Int(it.1)).ceil_div(2),
      motor_vehicles: slots.sum(it => Int(it.2)).ceil_div(2),
    }

    is_whole = not holes.any(hole => hole is some(at) and start <= at < start + 4)
    does_pass =
      is_whole and hour.people >= asked.people and hour.motor_vehicles >= asked.motor_vehicles
    if does_pass { expected.push(hour) }
    start += if does_pass { 4 } else { 1 }
  }

  with_holes = Set.of(holes.filter_map(it => it)).size
  verdict: Verdict = if expected.size >= asked.hours {
    :met
  } else if with_holes == 0 {
    :not_met
  } else {
    :too_early(with_holes)
  }

  expect judge(asked, crossing, both) == Outcome { asked, hours: expected, verdict }
}
