// How the counts of one slot, in one direction, become one figure.
import time
import ./flow { Flow, is_at_most, is_mean, mean, mean_is_bounded }
import ./traffic { Kind }

// The traffic on one date. It's what one person saw, or the average of what several did.
pub data Observation { date: time.Date, flow: Flow }

pub data SlotAverage { flow: Flow, dates: Size }

// Each date that was counted, once.
pub spec fn dates_in(seen: [Observation]) -> [time.Date] {
  last = seen.last() else return []
  earlier = dates_in(seen[..seen.size - 1])
  if earlier.has(last.date) { earlier } else { earlier + [last.date] }
}

pub spec fn average_on(seen: [Observation], date: time.Date, kind: Kind) -> Int {
  that_day = seen.filter(it => it.date == date)
  that_day.sum(it => it.flow.parts_of(kind)) / max(that_day.size, 1)
}

// A slot that nobody has counted is a hole. Otherwise its figure, for each kind, is the
// average over its dates of each date's average. Both averages are rounded down to a whole part.
pub spec fn is_average_of_dates(figure: SlotAverage?, seen: [Observation]) -> Bool {
  average = figure else return seen.is_empty()
  dates = dates_in(seen)
  dates.size > 0
    and average.dates == dates.size
    and average.flow.cars == dates.sum(date => average_on(seen, date, :car)) / dates.size
    and average.flow.trucks == dates.sum(date => average_on(seen, date, :truck)) / dates.size
    and average.flow.bicycles == dates.sum(date => average_on(seen, date, :bicycle)) / dates.size
    and average.flow.adults == dates.sum(date => average_on(seen, date, :adult)) / dates.size
    and average.flow.children == dates.sum(date => average_on(seen, date, :child)) / dates.size
}

spec fn is_average_on(flow: Flow, seen: [Observation], date: time.Date) -> Bool {
  flow.cars == average_on(seen, date, :car)
    and flow.trucks == average_on(seen, date, :truck)
    and flow.bicycles == average_on(seen, date, :bicycle)
    and flow.adults == average_on(seen, date, :adult)
    and flow.children == average_on(seen, date, :child)
}

fn mean_on(seen: [Observation], date: time.Date) -> Flow {
  claim is_average_on(result, seen, date)

  mean(seen.filter(it => it.date == date).map(it => it.flow))
}

fn dates_of(seen: [Observation]) -> List<time.Date> {
  claim result == dates_in(seen)
  claim every one in seen { result.has(one.date) }
  claim every date in result { seen.any(it => it.date == date) }
  claim every later in 0..result.size {
    every earlier in 0..later { result[earlier] != result[later] }
  }

  var dates = List<time.Date>()
  for one in seen {
    if not dates.has(one.date) { dates.push(one.date) }
  }

  dates
}

// People who counted on the same date were watching the same vehicles, so they get one say between
// them.
pub fn one_per_date(seen: [Observation]) -> List<Observation> {
  // Each date that was counted gives exactly one observation, which is the average of its counts.
  claim result.map(it => it.date) == dates_in(seen)
  claim every merged in result { is_average_on(merged.flow, seen, merged.date) }

  dates_of(seen).map(date => Observation { date, flow: mean_on(seen, date) })
}

// Returns none for a hole.
pub fn slot_average(seen: [Observation]) -> SlotAverage? {
  claim is_average_of_dates(result, seen)
  claim if result is some(average) {
    is_mean(average.flow, one_per_date(seen).map(it => it.flow))
      and average.dates == one_per_date(seen).size
  }

  if seen.is_empty() { return none }
  observations = one_per_date(seen)

  // Adding up the observations is the same as adding up each date's average.
  prove observations.sum(it => it.flow.cars)
    == dates_in(seen).sum(date => average_on(seen, date, :car))
  prove observations.sum(it => it.flow.trucks)
    == dates_in(seen).sum(date => average_on(seen, date, :truck))
  prove observations.sum(it => it.flow.bicycles)
    == dates_in(seen).sum(date => average_on(seen, date, :bicycle))
  prove observations.sum(it => it.flow.adults)
    == dates_in(seen).sum(date => average_on(seen, date, :adult))
  prove observations.sum(it => it.flow.children)
    == dates_in(seen).sum(date => average_on(seen, date, :child))
  SlotAverage { flow: mean(observations.map(it => it.flow)), dates: observations.size }
}

// A kind that nobody saw has no part in the figure.
pub proof fn unseen_averages_zero(figure: SlotAverage?, seen: [Observation], kind: Kind) {
  require is_average_of_dates(figure, seen)
  require every one in seen { one.flow.parts_of(kind) == 0 }
  claim if figure is some(average) { average.flow.parts_of(kind) == 0 }

  prove every date: time.Date { average_on(seen, date, kind) == 0 }
  prove dates_in(seen).sum(date => average_on(seen, date, kind)) == 0
}

// Bringing friends along can't make a street look busier. However many people count, on whichever
// dates, the figure is never more than the most that one of them saw.
pub proof fn never_inflated(seen: [Observation], most: Flow) {
  require every one in seen { is_at_most(one.flow, most) }
  claim if slot_average(seen) is some(average) { is_at_most(average.flow, most) }

  prove every merged in one_per_date(seen) { is_at_most(merged.flow, most) } by {
    mean_is_bounded(merged.flow, seen.filter(it => it.date == merged.date).map(it => it.flow), most)
  }

  // No date's average is over the limit, so nor is the average of those.
  if slot_average(seen) is some(average) {
    mean_is_bounded(average.flow, one_per_date(seen).map(it => it.flow), most)
  }
}
