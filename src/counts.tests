// A scene starts on Monday, March 1, 2027, just after 9:00 UTC.
import tasks
import server/scenarios { anonymous, kill, start, wait }
import ./account { joined }
import ./main { play }
import ./streets { elm_plan, with_elm }

// February 1, 2027 is a Monday.
pub fn february(day: Int) -> time.Date { time.Date.of(2027, 2, day) else panic("no such date") }

pub fn march(day: Int) -> time.Date { time.Date.of(2027, 3, day) else panic("no such date") }

// `start` is written like "08:15".
pub fn spell_at(date: time.Date, start: Str) -> Spell {
  Spell.containing(date, time.TimeOfDay.parse(start) else panic("no such time"))
}

pub fn cars(passed: Int) -> Tally { Tally { cars: passed, trucks: 0, bicycles: 0 } }

pub fn sheet_at(date: time.Date, start: Str, first: Tally?, second: Tally? = none) -> Sheet {
  Sheet { spell: spell_at(date, start), first, second }
}

test "a slot can't be counted until it has ended" with scenarios {
  play(() => {
    ((_, elm), ann) = (with_elm(), joined("ann"))
    ann.send(Server.counts.add(elm, sheet_at(march(1), "08:45", cars(5))))
    under_way = Server.counts.add(elm, sheet_at(march(1), "09:00", cars(5)))
    tomorrow = Server.counts.add(elm, sheet_at(march(2), "07:00", cars(5)))
    wait(13m)
    expect ann.send(under_way) fails e and e.message.contains("hasn't ended yet")
    expect ann.send(tomorrow) fails e and e.message.contains("hasn't ended yet")
    wait(1m)
    ann.send(under_way)
  })
}

test "the street's own clocks say whether a slot has ended" with scenarios {
  play(() => {
    (olga, _) = with_elm()
    plan = StreetPlan { ..elm_plan(), name: "Lake Street", zone: "America/Chicago" }
    lake = olga.send(Server.streets.add(plan))
    olga.send(Server.counts.add(lake, sheet_at(march(1), "02:45", cars(5))))
    expect olga.send(Server.counts.add(lake, sheet_at(march(1), "03:00", cars(5)))) fails e
      and e.message.contains("hasn't ended yet")
  })
}

test "a count needs an account, a street, a direction and a recent date" with scenarios {
  play(() => {
    ((_, elm), ann) = (with_elm(), joined("ann"))
    good = sheet_at(february(1), "08:00", cars(5))
    expect anonymous().send(Server.counts.add(elm, good)) fails e and e.kind is :signed_out
    expect ann.send(Server.counts.add("nowhere", good)) fails e and e.kind is :not_found
    expect ann.send(Server.counts.add(elm, Sheet { ..good, first: none })) fails e
      and e.message == "Choose at least one direction."
    long_ago = sheet_at(time.Date { year: 2026, month: 2, day: 27 }, "08:00", cars(5))
    expect ann.send(Server.counts.add(elm, long_ago)) fails e and e.message.contains("a year ago")
  })
}

test "a sheet that repeats one direction saves neither" with scenarios {
  play(() => {
    ((_, elm), ann) = (with_elm(), joined("ann"))
    ann.send(Server.counts.add(elm, sheet_at(february(1), "08:00", none, cars(5))))
    kill()
    start([])
    expect ann.send(
      Server.counts.add(elm, sheet_at(february(1), "08:00", cars(7), cars(6)))
    ) fails e and e.message.contains("already saved a count of “Southbound”")
    ann.send(Server.counts.add(elm, sheet_at(february(1), "08:00", cars(7))))
  })
}

test "when two people each send the same slot twice at once, each gets one count" with scenarios {
  play(() => {
    simulate(only: [], () => {
      ((_, elm), counters) = (with_elm(), [joined("ann"), joined("bo")])
      saving = Server.counts.add(elm, sheet_at(february(1), "08:00", cars(5)))
      is_saved = tasks.map_index(4, i => counters[i % 2].post_call(saving).status() == 200)
      expect is_saved[0] != is_saved[2] and is_saved[1] != is_saved[3]
    })
  })
}
