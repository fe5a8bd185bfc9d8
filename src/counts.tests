// The server's rules for saving, correcting and deleting counts. The screens are tested in scenes/.
import tasks
import server/scenarios { anonymous, kill, start, wait }
import ./account { joined }
import ./main { play }
import ./scenes/fixtures {
  add_street, cars, correct_latest, february, flood, lake_plan, latest_count, march, oak_plan,
  over_limit, people_at, sheet_at, with_crossing, with_elm,
}

test "a slot can't be counted until it has ended" with scenarios {
  play(() => {
    ((_, elm), ann) = (with_elm(), joined("ann"))
    ann.send(Server.counts.add(elm, sheet_at(march(1), "08:45", cars(5))))
    under_way = Server.counts.add(elm, sheet_at(march(1), "09:00", cars(5)))
    tomorrow = Server.counts.add(elm, sheet_at(march(2), "07:00", cars(5)))
    wait(13m)
    expect ann.send(under_way) fails e and e.message.contains("hasn't ended yet")
    expect ann.send(tomorrow) fails e and e.message.contains("hasn't ended yet")
    wait(1m)
    ann.send(under_way)
  })
}

test "the street's own clocks say whether a slot has ended" with scenarios {
  play(() => {
    (olga, _) = with_elm()
    lake = add_street(olga, lake_plan())
    olga.send(Server.counts.add(lake, sheet_at(march(1), "02:45", cars(5))))
    expect olga.send(Server.counts.add(lake, sheet_at(march(1), "03:00", cars(5)))) fails e
      and e.message.contains("hasn't ended yet")
  })
}

test "a count needs an account, a street, a direction and a recent date" with scenarios {
  play(() => {
    ((_, elm), ann) = (with_elm(), joined("ann"))
    good = sheet_at(february(1), "08:00", cars(5))
    expect anonymous().send(Server.counts.add(elm, good)) fails e and e.kind is :signed_out
    expect ann.send(Server.counts.add("nowhere", good)) fails e and e.kind is :not_found
    expect ann.send(Server.counts.add(elm, Sheet { ..good, first: none })) fails e
      and e.message == "Choose at least one direction."
    long_ago = sheet_at(time.Date { year: 2026, month: 2, day: 27 }, "08:00", cars(5))
    expect ann.send(Server.counts.add(elm, long_ago)) fails e and e.message.contains("a year ago")
    oldest = sheet_at(time.Date { year: 2026, month: 2, day: 28 }, "08:00", cars(5))
    ann.send(Server.counts.add(elm, oldest))
  })
}

test "a sheet that repeats one direction saves neither" with scenarios {
  play(() => {
    ((_, elm), ann) = (with_elm(), joined("ann"))
    ann.send(Server.counts.add(elm, sheet_at(february(1), "08:00", none, cars(5))))
    kill()
    start([])
    expect ann.send(
      Server.counts.add(elm, sheet_at(february(1), "08:00", cars(7), cars(6)))
    ) fails e and e.message.contains("already saved a count of “Southbound”")
    ann.send(Server.counts.add(elm, sheet_at(february(1), "08:00", cars(7))))
  })
}

test "when two people each send the same slot twice at once, each gets one count" with scenarios {
  play(() => {
    simulate(only: [], () => {
      ((_, elm), counters) = (with_elm(), [joined("ann"), joined("bo")])
      saving = Server.counts.add(elm, sheet_at(february(1), "08:00", cars(5)))
      is_saved = tasks.map_index(4, i => counters[i % 2].post_call(saving).status() == 200)
      expect is_saved[0] != is_saved[2] and is_saved[1] != is_saved[3]
    })
  })
}

test "nobody else can correct or delete a count, not even an organizer" with scenarios {
  play(() => {
    ((olga, elm), ann) = (with_elm(), joined("ann"))
    ann.send(Server.counts.add(elm, sheet_at(february(1), "08:00", cars(5))))
    for other in [olga, joined("bo")] {
      count = latest_count(other, elm)
      inflating = Edit.of(count.reading, Reading { tally: cars(500), note: "" })
      expect not count.is_mine
      expect other.send(Server.counts.correct(count.id, inflating)) fails e and e.kind is :forbidden
      expect other.send(Server.counts.delete(count.id, Seen.of(count.reading))) fails e
        and e.kind is :forbidden
    }
  })
}

test "a screen that's behind can't undo or delete a correction" with scenarios {
  play(() => {
    ((_, elm), ann) = (with_elm(), joined("ann"))
    ann.send(Server.counts.add(elm, sheet_at(february(1), "08:00", cars(5))))
    ListedCount { id, reading, .. } = latest_count(ann, elm)
    _ = ann.send(Server.counts.correct(id, Edit.of(reading, Reading {
      ..reading,
      tally: cars(50),
    })))

    noting = Edit.of(reading, Reading { ..reading, note: "Rain" })
    expect ann.send(Server.counts.correct(id, noting)) fails e and e.code == "changed_elsewhere"
    expect ann.send(Server.counts.delete(id, Seen.of(reading))) fails e
      and e.code == "changed_elsewhere"
  })
}

test "a correction can't turn vehicles into people, or people into vehicles" with scenarios {
  play(() => {
    (olga, elm) = with_crossing()
    olga.send(Server.counts.add(elm, Sheet {
      ..people_at(february(1), "08:00", 2),
      first: cars(5),
    }))

    listed = olga.send(Server.counts.on_street(elm))
    for at, count in listed {
      swapping = Edit.of(count.reading, listed[1 - at].reading)
      expect olga.send(Server.counts.correct(count.id, swapping)) fails e
        and e.message.contains("can't turn vehicles into people")
    }

    expect listed.size == 2 and olga.send(Server.counts.on_street(elm)) == listed
  })
}

// ## The limit of 500

test "an account saves at most 500 counts in 24 hours, over all streets" with scenarios {
  set_time_limit(120s)
  play(() => {
    ((olga, elm), mal, bo) = (with_elm(), joined("mal"), joined("bo"))
    oak = add_street(olga, oak_plan())
    wait(3h)
    flood(mal, elm, 250)
    flood(mal, oak, 249)
    both = Server.counts.add(elm, sheet_at(february(1), "07:00", cars(5), cars(6)))
    expect mal.send(both) fails e and e.message.contains(over_limit)
    expect bo.send(Server.counts.on_street(elm)).size == 250

    singles = ["07:00", "07:15", "07:30"].map(
      at => Server.counts.add(elm, sheet_at(february(1), at, cars(5)))
    )
    mal.send(singles[0])
    expect mal.send(singles[1]) fails e and e.message.contains(over_limit)
    correct_latest(mal, oak, 9)
    bo.send(singles[1])

    unwanted = latest_count(mal, oak)
    mal.send(Server.counts.delete(unwanted.id, Seen.of(unwanted.reading)))
    mal.send(singles[1])
    expect mal.send(singles[2]) fails e and e.message.contains(over_limit)

    kill()
    start([])
    wait(24h - 1m)
    expect mal.send(singles[2]) fails e and e.message.contains(over_limit)
    wait(2m)
    mal.send(singles[2])
  })
}

test "not even an organizer gets past 500 by sending several sheets at once" with scenarios {
  set_time_limit(120s)
  play(() => {
    (olga, elm) = with_elm()
    flood(olga, elm, 497)
    statuses = tasks.map_index(4, i => {
      sheet = sheet_at(february(1 + i), "08:00", cars(5), cars(6))
      olga.post_call(Server.counts.add(elm, sheet)).status()
    })

    expect statuses.sorted() == [200, 400, 400, 400]
    expect olga.send(Server.counts.on_street(elm)).size == 499
  })
}
