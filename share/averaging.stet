// How the counts of one slot, in one direction, become one figure.
import time
import ./flow { Flow, is_at_most, is_mean, mean, mean_is_bounded }

// The traffic on one date. It's what one person saw, or the average of what several did.
pub data Observation { date: time.Date, flow: Flow }

pub data SlotAverage { flow: Flow, dates: Size }

fn flows_on(seen: [Observation], date: time.Date) -> List<Flow> {
  seen.filter(it => it.date == date).map(it => it.flow)
}

fn dates_of(seen: [Observation]) -> List<time.Date> {
  claim every one in seen { result.has(one.date) }
  claim every date in result { seen.any(it => it.date == date) }
  claim every later in 0..result.size {
    every earlier in 0..later { result[earlier] != result[later] }
  }

  var dates = List<time.Date>()
  for one in seen {
    if not dates.has(one.date) { dates.push(one.date) }
  }

  dates
}

// People who counted on the same date were watching the same vehicles, so they get one say between
// them.
pub fn one_per_date(seen: [Observation]) -> List<Observation> {
  // Each date that was counted gives exactly one observation, which is the average of its counts.
  claim every one in seen { result.any(it => it.date == one.date) }
  claim every later in 0..result.size {
    every earlier in 0..later { result[earlier].date != result[later].date }
  }

  claim every merged in result {
    is_mean(merged.flow, seen.filter(it => it.date == merged.date).map(it => it.flow))
  }

  dates_of(seen).map(date => Observation { date, flow: mean(flows_on(seen, date)) })
}

// Returns none for a hole.
pub fn slot_average(seen: [Observation]) -> SlotAverage? {
  claim (result is none) == seen.is_empty()
  claim if result is some(average) {
    is_mean(average.flow, one_per_date(seen).map(it => it.flow))
      and average.dates == one_per_date(seen).size
  }

  if seen.is_empty() { return none }
  observations = one_per_date(seen)
  SlotAverage { flow: mean(observations.map(it => it.flow)), dates: observations.size }
}

// Bringing friends along can't make a street look busier. However many people count, on whichever
// dates, the figure is never more than the most that one of them saw.
pub proof fn never_inflated(seen: [Observation], most: Flow) {
  require every one in seen { is_at_most(one.flow, most) }
  claim if slot_average(seen) is some(average) { is_at_most(average.flow, most) }

  prove every merged in one_per_date(seen) { is_at_most(merged.flow, most) } by {
    mean_is_bounded(merged.flow, seen.filter(it => it.date == merged.date).map(it => it.flow), most)
  }

  if slot_average(seen) is some(average) {
    mean_is_bounded(average.flow, one_per_date(seen).map(it => it.flow), most)
  }
}
