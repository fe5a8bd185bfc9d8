// Averages of traffic, which needn't be whole vehicles or people.
import ./traffic { Kind, People, Tally }

// Averages are kept in parts of a vehicle or a person, and are only rounded to be shown. Every
// number up to 16 divides this one, so one date's average is usually exact. An average of those may
// be rounded down.
pub const parts_per_whole = 720_720

// A direction's flow has no people and the crossing's has no vehicles, as `figures_are_unmixed` in
// src/composite/promises.stet proves.
pub data Flow { cars: Size, trucks: Size, bicycles: Size, adults: Size = 0, children: Size = 0 }

pub fn Flow.new(tally: Tally?, people: People? = none) -> Flow {
  claim result.cars == (tally?.cars else 0) * parts_per_whole
    and result.trucks == (tally?.trucks else 0) * parts_per_whole
    and result.bicycles == (tally?.bicycles else 0) * parts_per_whole
    and result.adults == (people?.adults else 0) * parts_per_whole
    and result.children == (people?.children else 0) * parts_per_whole

  Flow {
    cars: (tally?.cars else 0) * parts_per_whole,
    trucks: (tally?.trucks else 0) * parts_per_whole,
    bicycles: (tally?.bicycles else 0) * parts_per_whole,
    adults: (people?.adults else 0) * parts_per_whole,
    children: (people?.children else 0) * parts_per_whole,
  }
}

pub fn Flow.parts_of(self, kind: Kind) -> Size {
  match kind {
    :car => @cars
    :truck => @trucks
    :bicycle => @bicycles
    :adult => @adults
    :child => @children
  }
}

pub fn Flow.parts(self) -> Int {
  // The busiest hour's claims rely on this, so only this one would notice a kind being left out.
  claim result
    == @parts_of(:car)
      + @parts_of(:truck)
      + @parts_of(:bicycle)
      + @parts_of(:adult)
      + @parts_of(:child)

  @cars + @trucks + @bicycles + @adults + @children
}

pub fn Flow.plus(self, other: Flow) -> Flow {
  Flow {
    cars: @cars + other.cars,
    trucks: @trucks + other.trucks,
    bicycles: @bicycles + other.bicycles,
    adults: @adults + other.adults,
    children: @children + other.children,
  }
}

// Whether `average` is the total divided by `count`, to within one part.
pub spec fn is_share(average: Int, total: Int, count: Int) -> Bool {
  average * count <= total < (average + 1) * count
}

pub spec fn is_mean(average: Flow, flows: [Flow]) -> Bool {
  is_share(average.cars, flows.sum(flow => flow.cars), flows.size)
    and is_share(average.trucks, flows.sum(flow => flow.trucks), flows.size)
    and is_share(average.bicycles, flows.sum(flow => flow.bicycles), flows.size)
    and is_share(average.adults, flows.sum(flow => flow.adults), flows.size)
    and is_share(average.children, flows.sum(flow => flow.children), flows.size)
}

pub fn mean(flows: [Flow]) -> Flow {
  require not flows.is_empty()
  claim is_mean(result, flows)

  Flow {
    cars: flows.sum(flow => flow.cars) / flows.size,
    trucks: flows.sum(flow => flow.trucks) / flows.size,
    bicycles: flows.sum(flow => flow.bicycles) / flows.size,
    adults: flows.sum(flow => flow.adults) / flows.size,
    children: flows.sum(flow => flow.children) / flows.size,
  }
}

pub spec fn is_at_most(flow: Flow, most: Flow) -> Bool {
  flow.cars <= most.cars
    and flow.trucks <= most.trucks
    and flow.bicycles <= most.bicycles
    and flow.adults <= most.adults
    and flow.children <= most.children
}

proof fn sum_is_bounded(flows: [Flow], most: Flow) {
  require every flow in flows { is_at_most(flow, most) }
  claim flows.sum(flow => flow.cars) <= most.cars * flows.size
  claim flows.sum(flow => flow.trucks) <= most.trucks * flows.size
  claim flows.sum(flow => flow.bicycles) <= most.bicycles * flows.size
  claim flows.sum(flow => flow.adults) <= most.adults * flows.size
  claim flows.sum(flow => flow.children) <= most.children * flows.size

  if not flows.is_empty() { sum_is_bounded(flows[1..], most) }
}

pub proof fn mean_is_bounded(average: Flow, flows: [Flow], most: Flow) {
  require is_mean(average, flows)
  require every flow in flows { is_at_most(flow, most) }
  claim is_at_most(average, most)

  sum_is_bounded(flows, most)
}

// Rounds to the nearest vehicle or person, with halves going up.
pub fn whole(parts: Int) -> Int { (parts + parts_per_whole / 2) / parts_per_whole }

// Writes a number to the nearest tenth, as in 12.5 or 12.
pub fn in_tenths(parts: Int) -> Text {
  tenths = whole(parts * 10)
  ones = (tenths / 10).with_commas()
  if tenths % 10 == 0 { ones } else { "{ones}.{tenths % 10}" }
}

expect whole(parts_per_whole * 5 / 2) == 3 and whole(parts_per_whole * 7 / 3) == 2
expect in_tenths(parts_per_whole * 38 / 3) == "12.7"
expect in_tenths(parts_per_whole * 1_200 - 1) == "1,200"
