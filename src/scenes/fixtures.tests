// The dates, streets and counts that tests start from. A scene starts on Monday, March 1, 2027,
// just after 9:00 UTC.
import calls { Edit, Seen }
import time
import server/scenarios { TestClient }
import ../../share/slots { Hours, Spell }
import ../../share/street_plan { Crossing, StreetPlan }
import ../../share/towns_test { TownsTest }
import ../../share/traffic { People, Reading, Tally }
import ../account { joined, signed_in }
import ../counts { ListedCount, Sheet }
import ../set_aside { DoubtfulCount }
import ../streets

// ## Dates

pub fn in_2027(month: Int, day: Int) -> time.Date {
  time.Date.of(2027, month, day) else panic("no such date")
}

// February 1 and March 1 are both Mondays.
pub fn february(day: Int) -> time.Date { in_2027(2, day) }

pub fn march(day: Int) -> time.Date { in_2027(3, day) }

// `start` is written like "08:15".
pub fn spell_at(date: time.Date, start: Str) -> Spell {
  Spell.containing(date, time.TimeOfDay.parse(start) else panic("no such time"))
}

// ## Streets

// Its hours are from 7 AM until this one.
pub fn elm_plan(until: Int = 9) -> StreetPlan {
  StreetPlan {
    name: "Elm Street",
    spot: "By the school gate",
    first_direction: "Northbound",
    second_direction: "Southbound",
    hours: Hours { start: 7, end: until },
    zone: "UTC",
  }
}

pub fn all_day_plan() -> StreetPlan {
  StreetPlan { ..elm_plan(), hours: Hours { start: 0, end: 24 } }
}

pub fn oak_plan(until: Int = 9) -> StreetPlan {
  StreetPlan { ..elm_plan(until: until), name: "Oak Avenue" }
}

// A scene starts just after 3:00 AM here.
pub fn lake_plan() -> StreetPlan {
  StreetPlan { ..elm_plan(), name: "Lake Street", zone: "America/Chicago" }
}

pub fn add_street(organizer: TestClient, plan: StreetPlan) -> Text {
  organizer.send(Server.streets.add(plan))
}

// Returns the organizer, and the id of a street that they've added.
pub fn with_street(plan: StreetPlan) -> (TestClient, Text) {
  organizer = signed_in("olga")
  id = add_street(organizer, plan)
  (organizer, id)
}

pub fn with_elm(until: Int = 9) -> (TestClient, Text) { with_street(elm_plan(until: until)) }

pub fn with_crossing(until: Int = 9) -> (TestClient, Text) {
  with_street(StreetPlan { ..elm_plan(until: until), crossing: Crossing {} })
}

pub fn set_crossing(client: TestClient, id: Str, crossing: Crossing?) {
  plan = client.send(Server.streets.one(id)).plan
  _ = client.send(Server.streets.change(id, Edit.of(plan, StreetPlan { ..plan, crossing })))
}

pub fn set_test(client: TestClient, id: Str, people: Int, motor_vehicles: Int, hours: Int) {
  set_crossing(client, id, Crossing { towns_test: TownsTest { people, motor_vehicles, hours } })
}

// ## Counts

pub fn cars(passed: Int) -> Tally { Tally { cars: passed, trucks: 0, bicycles: 0 } }

pub fn sheet_at(date: time.Date, start: Str, first: Tally?, second: Tally? = none) -> Sheet {
  Sheet { spell: spell_at(date, start), first, second }
}

pub fn people_at(date: time.Date, start: Str, adults: Int, children: Int = 0) -> Sheet {
  Sheet { ..sheet_at(date, start, none), crossing: People { adults, children } }
}

pub fn latest_count(reader: TestClient, street_id: Str) -> ListedCount {
  copy reader.send(Server.counts.on_street(street_id))[0]
}

pub fn saved_counts(reader: TestClient, street_id: Str) -> List<Text> {
  reader.send(Server.counts.on_street(street_id)).map(it => it.reading.label())
}

pub fn correct_latest(counter: TestClient, street_id: Str, passed: Int) {
  ListedCount { id, reading, .. } = latest_count(counter, street_id)
  edited = Edit.of(reading, Reading { tally: cars(passed), note: "" })
  _ = counter.send(Server.counts.correct(id, edited))
}

// `two_worlds` can't make up a reading, which has to have vehicles or people but not both.
pub fn send_made_up_reading(outsider: TestClient) {
  reading = Reading { tally: cars(5), note: "" }
  _ = outsider.post_call(Server.counts.correct("any", Edit.of(reading, reading)))
  _ = outsider.post_call(Server.counts.delete("any", Seen.of(reading)))
  _ = outsider.post_call(Server.set_aside.add_count("any", Seen.of(reading), "A typo"))
  doubtful = DoubtfulCount { reading, reason: "A typo" }
  _ = outsider.post_call(Server.set_aside.restore_count("any", Seen.of(doubtful)))
}

// Saves this many counts, two to a sheet, from the start of February 8 onward.
pub fn flood(counter: TestClient, street_id: Str, how_many: Int) {
  for saved in 0..how_many by 2 {
    spell = Spell { date: february(8 + saved / 2 / 96), slot: saved / 2 % 96 }
    second: Tally? = if saved + 1 < how_many { cars(1) } else { none }
    counter.send(Server.counts.add(street_id, Sheet { spell, first: cars(1), second }))
  }
}

pub const over_limit = "more than 500 counts in 24 hours"

// Returns someone who has just saved 500 counts, and a street that has none of them.
pub fn at_the_limit() -> (TestClient, Text) {
  (olga, elm) = with_elm()
  flood(olga, add_street(olga, oak_plan()), 500)
  (olga, elm)
}

// ## Streets that have been counted

// Returns the organizer, Ann and Elm Street, whose typical day is this:
//
//   slot         7:00  7:15  7:30  7:45  8:00  8:15  8:30  8:45
//   northbound     10    20    30    40    50    45    25     5
//   southbound      4     0     8    12     6  hole    70    80
//
// Northbound at 8:00, Ann and Bo saw 30 and 50 on Monday, and Ann saw 60 on Tuesday. The hole has
// only been counted on a Saturday and during a parade.
pub fn counted_elm() -> (TestClient, TestClient, Text) {
  ((olga, elm), ann, bo) = (with_elm(), joined("ann"), joined("bo"))
  for sheet in [
    sheet_at(february(1), "07:00", cars(10), cars(4)),
    sheet_at(february(1), "07:15", cars(20), cars(0)),
    sheet_at(february(1), "07:30", cars(30), cars(8)),
    sheet_at(february(1), "07:45", Tally { cars: 28, trucks: 4, bicycles: 8 }, cars(12)),
    sheet_at(february(1), "08:00", cars(30), cars(5)),
    sheet_at(february(2), "08:00", cars(60), cars(7)),
    sheet_at(february(2), "08:15", cars(45)),
    sheet_at(february(2), "08:30", cars(25), cars(70)),
    sheet_at(february(2), "08:45", cars(5), cars(80)),
    sheet_at(february(3), "08:15", cars(900), cars(900)),
    sheet_at(february(6), "08:15", cars(1), cars(1)),
  ] {
    ann.send(Server.counts.add(elm, sheet))
  }

  bo.send(Server.counts.add(elm, sheet_at(february(1), "08:00", cars(50))))
  olga.send(Server.set_aside.add_date(february(3), "Parade"))
  (olga, ann, elm)
}

// Who crosses in a slot of the morning, counting from 7:00. One of them is always a child.
fn people_crossing(position: Int) -> People {
  People { adults: [2, 2, 6, 6, 6, 6, 6, 2, 2, 8, 8, 2][position] - 1, children: 1 }
}

pub fn count_people(counter: TestClient, street_id: Str, position: Int) {
  counter.send(Server.counts.add(street_id, Sheet {
    spell: Spell { date: february(1), slot: 28 + position },
    first: none,
    second: none,
    crossing: people_crossing(position),
  }))
}

// Returns the organizer, Ann and a street with the hours 7 to 10. Every slot has 40 cars, 10 trucks
// and 20 bicycles in each direction, and its `people_crossing`.
pub fn crossed_elm() -> (TestClient, TestClient, Text) {
  ((olga, elm), ann) = (with_crossing(until: 10), joined("ann"))
  passed = Tally { cars: 40, trucks: 10, bicycles: 20 }
  for position in 0..12 {
    ann.send(Server.counts.add(elm, Sheet {
      spell: Spell { date: february(1), slot: 28 + position },
      first: passed,
      second: passed,
      crossing: people_crossing(position),
    }))
  }

  (olga, ann, elm)
}

pub const northbound_cars: [Int] = [10, 10, 20, 20, 30, 30, 10, 10, 5, 5, 5, 5]

// Returns the organizer, Ann and a street with the hours 7 to 10, which was counted on one Monday.
// Southbound, 5 cars passed in each slot until 9:00, and then 25.
pub fn school_run() -> (TestClient, TestClient, Text) {
  ((olga, elm), ann) = (with_elm(until: 10), joined("ann"))
  for position, north in northbound_cars {
    ann.send(Server.counts.add(elm, Sheet {
      spell: Spell { date: february(1), slot: 28 + position },
      first: cars(north),
      second: cars(if position < 8 { 5 } else { 25 }),
    }))
  }

  (olga, ann, elm)
}

// Sets a slot's southbound count aside, or brings it back.
pub fn toggle_southbound(organizer: TestClient, street_id: Str, slot: Int) {
  listed = organizer.send(Server.counts.on_street(street_id))
  ListedCount { id, reading, set_aside_for, .. } = listed.first_where(
    it => it.slot == slot and it.direction == "Southbound"
  ) else panic("uncounted")
  if set_aside_for is some(reason) {
    organizer.send(Server.set_aside.restore_count(id, Seen.of(DoubtfulCount { reading, reason })))
  } else {
    organizer.send(Server.set_aside.add_count(id, Seen.of(reading), "A typo"))
  }
}
