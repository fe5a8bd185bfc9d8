// These tests break each rule in `State.rules` on purpose. The mutations never do, so nothing else
// would notice if a rule were weakened or removed.
import bytes
import codec
import ../share/street_plan { Crossing }
import ../share/towns_test { TownsTest }
import ./scenes/fixtures { cars, elm_plan, february, march, spell_at }

const five_cars = Reading { tally: cars(5), note: "" }

fn count_by(counter_id: Str) -> Count {
  spell = spell_at(february(1), "08:00")
  Count {
    street_id: "elm",
    counter_id,
    spell,
    direction: :first,
    tally: cars(5),
    note: "",
    saved_at: march(1).start_of_day(),
  }
}

fn sample_state() -> State {
  var sample = State {}
  sample.streets.insert("elm", Street { plan: elm_plan() })
  sample.streets.insert("oak", Street { plan: elm_plan() })
  sample.counts.insert("ann's", count_by("ann"))
  sample.counts.insert("parade", Count { ..count_by("ann"), spell: spell_at(february(2), "08:00") })
  sample.counts.insert("doubted", Count { ..count_by("cy"), set_aside_for: "A typo" })
  sample.counts.insert("mended", Count { ..count_by("di"), tally: cars(6), earlier: [five_cars] })
  sample.turns.insert(("ann", march(2), 32), "elm")
  sample.dates_set_aside.insert(february(2), "Parade")
  sample
}

// Returns whether the rules let `user_id` make this edit to the sample. Olga is the organizer.
fn is_allowed(user_id: Str, make_edit: fn(edit State)) -> Bool {
  may_change(sample_state(), user_id, make_edit)
}

fn may_change(before: State, user_id: Str, make_edit: fn(edit State)) -> Bool {
  role = if user_id == "olga" { Role.organizer } else { Role.neighbor }
  var after = copy before, tx = saved_state.fake_tx(user_id, march(1).start_of_day(), role.rank())
  make_edit(edit after)
  saved_state.run_rules(before, after, edit tx)
  tx.broken_rule is none
}

test "a count that was saved before people were counted reads as it did" {
  saved_then = codec.from_base64(
    "iTEUBxhQSKZvmX2nneqgu7uPzh4AQNeymWgGwMCQQ2VsbYIrCOQ3GXJRGCCDZAxxfvH4AQIYWkRSYWluoQKZfaedg2QMcX7x+AQDGYQDQENhbm5EVHlwbw=="
  ) else panic("not base64")
  expect bytes.read_row<Count>(saved_then) == Count {
    ..count_by("ann"),
    tally: Tally { cars: 90, trucks: 2, bicycles: 1 },
    note: "Rain",
    set_aside_for: "Typo",
    earlier: [Reading { tally: Tally { cars: 900, trucks: 3, bicycles: 4 }, note: "" }],
  }
}

test "only an organizer can set someone else's name" {
  expect is_allowed(each("ann", "olga"), db => db.names.put("ann", "Ann"))
  expect not is_allowed("bo", db => db.names.put("ann", "Ann"))
}

test "only an organizer can add, change or remove a street" {
  user_id = each("olga", "ann")
  renamed = Street { plan: StreetPlan { ..elm_plan(), name: "Ash Lane" } }
  street_id = each("elm", "ash")
  expect is_allowed(user_id, db => db.streets.put(street_id, renamed)) == (user_id == "olga")
  expect is_allowed(user_id, db => db.streets.remove("oak")) == (user_id == "olga")
}

test "only its counter can save, correct or delete a count" {
  user_id = each("ann", "bo", "olga")
  corrected = Count { ..count_by("ann"), tally: cars(6) }
  expect is_allowed(user_id, db => db.counts.put("new", count_by("bo"))) == (user_id == "bo")
  expect is_allowed(user_id, db => db.counts.put("ann's", corrected)) == (user_id == "ann")
  expect is_allowed(user_id, db => db.counts.remove("ann's")) == (user_id == "ann")
  expect not is_allowed(user_id, db => db.counts.put("ann's", count_by("bo")))
}

test "a saved count never moves to another street, date, slot or direction" {
  on_parade_day = Count { ..count_by("ann"), spell: spell_at(february(2), "08:00") }
  for moved in [
    Count { ..on_parade_day, street_id: "oak" },
    Count { ..on_parade_day, spell: spell_at(february(3), "08:00") },
    Count { ..on_parade_day, spell: spell_at(february(2), "08:15") },
    Count { ..on_parade_day, direction: :second },
  ] {
    expect not is_allowed("ann", db => db.counts.put("parade", moved))
  }

  corrected = Count { ..on_parade_day, tally: cars(6), note: "Miscounted", earlier: [five_cars] }
  expect is_allowed("ann", db => db.counts.put("parade", corrected))
}

test "once a street has counts, neither direction takes the other's name" {
  for (first_direction, second_direction, is_turned) in [
    ("Southbound", "Northbound", true),
    (" southBOUND", "Uphill", true),
    ("Downhill", "Northbound", true),
    ("Uphill", "Downhill", false),
  ] {
    renamed = Street { plan: StreetPlan { ..elm_plan(), first_direction, second_direction } }
    expect is_allowed("olga", db => db.streets.put("elm", renamed)) != is_turned
    expect is_allowed("olga", db => db.streets.put("oak", renamed))
  }
}

test "nobody saves a count of a slot that hasn't ended" {
  early = Count { ..count_by("ann"), spell: spell_at(march(1), "00:00") }
  expect not is_allowed("ann", db => db.counts.put(each("new", "ann's"), early))
}

test "a count keeps the time that it was first saved" {
  saved_at = each(none, some(february(1).start_of_day()))
  expect not is_allowed("bo", db => db.counts.put("new", Count { ..count_by("bo"), saved_at }))
  expect not is_allowed("ann", db => db.counts.put("ann's", Count { ..count_by("ann"), saved_at }))
}

fn add_counts(edit db: State, counter_id: Str, how_many: Int, saved_at: Moment?) {
  for i in 0..how_many {
    spell = Spell { date: february(1 + i / 96), slot: i % 96 }
    db.counts.insert("{counter_id} {i}", Count { ..count_by(counter_id), spell, saved_at })
  }
}

test "no account has more than 500 counts from the last 24 hours" {
  (user_id, how_many) = (each("bo", "olga"), each(500, 501))
  expect is_allowed(user_id, db => add_counts(edit db, user_id, how_many, march(1).start_of_day()))
    == (how_many == 500)
}

test "a count uses up none of the 500 once it's a day old, or if it has no time" {
  var db = State {}
  now = march(1).start_of_day()
  add_counts(edit db, "ann", 1, now - 24h)
  add_counts(edit db, "anna", 2, now - 24h + 1ms)
  add_counts(edit db, "bo", 3, none)
  add_counts(edit db, "cy", 4, now + 1h)  // The server's clock has been set back since.
  expect ["ann", "anna", "bo", "cy"].map(id => saved_lately(db.counts, id, now).size)
    == [0, 2, 0, 4]
}

test "every count's street exists" {
  expect not is_allowed("olga", db => db.streets.remove("elm"))
  expect not is_allowed("bo", db => db.counts.put("new", Count {
    ..count_by("bo"),
    street_id: "ash",
  }))
}

test "a street only has crossing counts while they're turned on" {
  people = People { adults: 2, children: 1 }
  crossed = Count { ..count_by("olga"), direction: :crossing, tally: none, people }
  turned_on = Street { plan: StreetPlan { ..elm_plan(), crossing: Crossing {} } }
  expect not is_allowed("olga", db => db.counts.put("new", crossed))

  var before = sample_state()
  before.streets.put("elm", turned_on)
  expect may_change(before, "olga", db => db.counts.put("new", crossed))
  expect may_change(before, "olga", db => db.streets.put("elm", Street { plan: elm_plan() }))
  before.counts.put("new", Count { ..crossed, set_aside_for: each(none, some("A typo")) })
  expect not may_change(before, "olga", db => db.streets.put("elm", Street { plan: elm_plan() }))
}

test "a town's test never asks for more hours than its street has" {
  hours = each(2, 3)
  crossing = Crossing { towns_test: TownsTest { people: 20, motor_vehicles: 400, hours } }
  tested = Street { plan: StreetPlan { ..elm_plan(), crossing } }
  expect is_allowed("olga", db => db.streets.put("elm", tested)) == (hours == 2)
}

test "only an organizer can set a date aside or bring it back" {
  user_id = each("olga", "ann")
  expect is_allowed(user_id, db => db.dates_set_aside.put(february(1), "Snow"))
    == (user_id == "olga")
  expect is_allowed(user_id, db => db.dates_set_aside.remove(february(2))) == (user_id == "olga")
}

test "counts that are set aside are never deleted" {
  expect not is_allowed("ann", db => db.counts.remove("parade"))
}

test "a count keeps whatever is replaced while it's set aside" {
  id = each("parade", "doubted")
  saved = sample_state().counts.get(id) else panic("not in the sample")
  for wiped in [Count { ..saved, tally: cars(0) }, Count { ..saved, note: "Never mind" }] {
    expect not is_allowed(saved.counter_id, db => db.counts.put(id, wiped))
    kept = Count { ..wiped, earlier: [five_cars] }
    expect is_allowed(saved.counter_id, db => db.counts.put(id, kept))
  }
}

test "a count that has been brought back still keeps what it said earlier" {
  forgetful = Count { ..count_by("di"), tally: cars(6) }
  expect not is_allowed(each("di", "olga"), db => db.counts.put("mended", forgetful))
}

test "only an organizer can set a count aside or bring it back" {
  user_id = each("olga", "bo")
  doubted = Count { ..count_by("ann"), set_aside_for: "A typo" }
  expect is_allowed(user_id, db => db.counts.put("ann's", doubted)) == (user_id == "olga")
  expect not is_allowed("ann", db => db.counts.put("ann's", doubted))
  expect is_allowed("olga", db => db.counts.put("doubted", count_by("cy")))
  expect not is_allowed("cy", db => db.counts.put("doubted", count_by("cy")))
  expect not is_allowed("cy", db => db.counts.remove("doubted"))
}

test "a date or a count keeps its reason until it's brought back" {
  expect not is_allowed("olga", db => db.dates_set_aside.put(february(2), "Snow"))
  reworded = Count { ..count_by("cy"), set_aside_for: "Too high" }
  expect not is_allowed("olga", db => db.counts.put("doubted", reworded))
  corrected = Count {
    ..count_by("cy"),
    tally: cars(6),
    set_aside_for: "A typo",
    earlier: [five_cars],
  }

  expect is_allowed("cy", db => db.counts.put("doubted", corrected))
}

test "only you can take or drop your turn, unless its street is removed" {
  user_id = each("ann", "bo", "olga")
  expect is_allowed(user_id, db => db.turns.put(("ann", march(3), 32), "elm")) == (user_id == "ann")
  expect is_allowed(user_id, db => db.turns.remove(("ann", march(2), 32))) == (user_id == "ann")
}
