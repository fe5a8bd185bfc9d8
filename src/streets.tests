import tasks
import test_tabs { css }
import server/scenarios { TestClient, anonymous, wait }
import ../share/slots { Hours }
import ../share/street_plan { Crossing }
import ../share/towns_test { TownsTest }
import ./account { joined, signed_in }
import ./counts { ListedCount, Sheet }
import ./main { play }
import ./scenes/fixtures {
  cars, elm_plan, february, latest_count, oak_plan, people_at, set_crossing, set_test, sheet_at,
  with_crossing, with_elm,
}

test "a neighbor sees the streets that the organizer has added" with scenarios, test_tabs {
  play(() => {
    _ = with_elm()
    expect joined("ann").open_tab("/").texts(css("main h2")) == ["Elm Street"]
  })
}

test "the organizer adds a street, changes its hours and removes it" with scenarios, test_tabs {
  play(() => {
    organizer = signed_in("olga")
    tab = organizer.open_tab("/")
    tab.click("Add a street")
    tab.type("Street", "Elm Street")
    tab.type("Time zone", "new york")
    tab.click("America/New_York")
    tab.click("Add street")
    [street] = organizer.send(Server.streets.list()) else panic("one street was added")
    expect street.plan == StreetPlan {
      ..elm_plan(),
      spot: "",
      hours: Hours { start: 7, end: 19 },
      zone: "America/New_York",
    }

    tab.visit("/streets/{street.id}/edit")
    tab.type("Count until", "6 AM")
    tab.click("Save")
    expect tab.has_text(css("form"), "The hours have to end after they start.")
    tab.type("Count until", "10 AM")
    tab.click("Save")
    expect organizer.send(Server.streets.one(street.id)).plan.hours.end == 10

    tab.visit("/streets/{street.id}/edit")
    tab.click("Remove street")
    tab.click("Remove")
    expect tab.address() == "/" and organizer.send(Server.streets.list()).is_empty()
  })
}

test "a removed street's old addresses say so, and lead back to the streets"
    with scenarios, test_tabs {
  play(() => {
    ((olga, elm), ann) = (with_elm(until: 8), joined("ann"))
    olga.send(Server.streets.remove(Seen.of(olga.send(Server.streets.one(elm)))))
    for screen in ["", "/counts", "/count", "/enter"] {
      tab = ann.open_tab("/streets/{elm}{screen}")
      expect tab.is_visible("There's no such street. It may have been removed.")
      tab.click("Go to the streets")
      expect tab.address() == "/" and tab.is_visible("Our streets")
    }
  })
}

test "only an organizer can add, change or remove a street" with scenarios, test_tabs {
  play(() => {
    ((_, id), ann) = (with_elm(), joined("ann"))
    oak = oak_plan()
    seen = Seen.of(ann.send(Server.streets.one(id)))
    expect ann.send(Server.streets.add(oak)) fails e and e.kind is :forbidden
    expect ann.send(Server.streets.change(id, Edit.of(elm_plan(), oak))) fails e
      and e.kind is :forbidden
    expect ann.send(Server.streets.remove(seen)) fails e and e.kind is :forbidden
    expect anonymous().send(Server.streets.add(oak)) fails e and e.kind is :signed_out
    expect not ann.open_tab("/").is_visible("Add a street")
  })
}

test "an organizer whose screen is behind doesn't undo another's change" with scenarios {
  play(() => {
    (organizer, id) = with_elm()
    renaming = Edit.of(elm_plan(), StreetPlan { ..elm_plan(), name: "Elm at Fifth" })
    moving = Edit.of(elm_plan(), StreetPlan { ..elm_plan(), spot: "By the mailbox" })
    _ = organizer.send(Server.streets.change(id, renaming))
    expect organizer.send(Server.streets.change(id, moving)) fails e
      and e.code == "changed_elsewhere"
  })
}

test "a street needs a name of its own, two directions and a real time zone" with scenarios {
  play(() => {
    (organizer, _) = with_elm()
    oak = oak_plan()
    mistakes = [
      (StreetPlan { ..oak, name: " elm STREET" }, "name"),
      (StreetPlan { ..oak, second_direction: "northbound" }, "second_direction"),
      (StreetPlan { ..oak, zone: "Mars/Olympus" }, "zone"),
    ]

    for (plan, field) in mistakes {
      expect organizer.send(Server.streets.add(plan)) fails e and e.field == field
    }
  })
}

test "a street isn't removed if someone has counted on it since it was shown" with scenarios {
  play(() => {
    (organizer, elm) = with_elm()
    seen = Seen.of(organizer.send(Server.streets.one(elm)))
    joined("ann").send(Server.counts.add(elm, sheet_at(february(1), "08:00", cars(5))))
    expect organizer.send(Server.streets.remove(seen)) fails e
      and e.message.contains("Neighbors have counted")
  })
}

test "swapping the directions' names doesn't turn saved counts around" with scenarios {
  play(() => {
    (organizer, elm) = with_elm()
    organizer.send(Server.counts.add(elm, sheet_at(february(1), "08:00", cars(400))))
    swapped = StreetPlan {
      ..elm_plan(),
      first_direction: "Southbound",
      second_direction: "Northbound",
    }

    reply = organizer.post_call(Server.streets.change(elm, Edit.of(elm_plan(), swapped)))
    expect latest_count(organizer, elm).direction == "Northbound"
    expect reply.status() == 400 and reply.contains("the wrong way")
  })
}

test "directions can be swapped before the first count, and renamed after it" with scenarios {
  play(() => {
    (organizer, elm) = with_elm()
    swapped = StreetPlan {
      ..elm_plan(),
      first_direction: "Southbound",
      second_direction: "Northbound",
    }

    _ = organizer.send(Server.streets.change(elm, Edit.of(elm_plan(), swapped)))
    organizer.send(Server.counts.add(elm, sheet_at(february(1), "08:00", cars(400))))
    renamed = StreetPlan { ..swapped, first_direction: "Downhill" }
    _ = organizer.send(Server.streets.change(elm, Edit.of(swapped, renamed)))
    expect latest_count(organizer, elm).direction == "Downhill"
  })
}

// ## Counting people crossing

test "crossing counts wait for an organizer to turn them on, and then keep them on"
    with scenarios, test_tabs {
  set_time_limit(120s)
  play(() => {
    ((olga, elm), ann) = (with_elm(), joined("ann"))
    sheet = Sheet { ..people_at(february(1), "07:00", 0), first: cars(10) }
    expect ann.send(Server.counts.add(elm, sheet)) fails e
      and e.message.contains("aren't being counted")
    expect ann.send(Server.counts.on_street(elm)).is_empty()
    expect set_crossing(ann, elm, Crossing {}) fails e and e.kind is :forbidden

    tab = olga.open_tab("/streets/{elm}/edit")
    for button in ["Count people crossing", "Save"] { tab.click(button) }
    ann.send(Server.counts.add(elm, sheet))
    for button in ["Edit street", "Count people crossing", "Save"] { tab.click(button) }
    expect tab.has_text(css("form"), "can't be turned off")

    ListedCount { id, reading, .. } = ann.send(Server.counts.on_street(elm))[1]
    ann.send(Server.counts.delete(id, Seen.of(reading)))
    wait(3s)
    tab.click("Save")
    expect ann.send(Server.streets.one(elm)).plan == elm_plan()
  })
}

test "when the crossing is counted just as it's turned off, only one of those happens"
    with scenarios {
  play(() => {
    ((olga, elm), ann) = (with_crossing(), joined("ann"))
    turning_off = Edit.of(olga.send(Server.streets.one(elm)).plan, elm_plan())
    simulate(only: [], () => {
      statuses = tasks.map_index(2, i => if i == 0 {
        olga.post_call(Server.streets.change(elm, turning_off)).status()
      } else {
        ann.post_call(Server.counts.add(elm, people_at(february(1), "07:00", 3))).status()
      })

      expect statuses.sorted() == [200, 400]
    })
  })
}

// ## The town's test

fn saved_test(reader: TestClient, id: Str) -> TownsTest? {
  reader.send(Server.streets.one(id)).plan.crossing?.towns_test
}

test "only an organizer sets the test, and no edit leaves it asking for too many hours"
    with scenarios {
  play(() => {
    (olga, elm) = with_crossing(until: 10)
    expect set_test(joined("bo"), elm, 20, 400, 1) fails e and e.kind is :forbidden
    expect set_test(olga, elm, 20, 400, 4) fails e and e.message.contains("street's 3 hours")
    for hours in [3, 2] { set_test(olga, elm, 20, 400, hours) }

    plan = olga.send(Server.streets.one(elm)).plan
    narrower = StreetPlan { ..plan, name: "Oak Avenue", hours: Hours { start: 7, end: 8 } }
    expect olga.send(Server.streets.change(elm, Edit.of(plan, narrower))) fails e
      and e.message.contains("street's 1 hour")
    expect olga.send(Server.streets.add(narrower)) fails e and e.message.contains("street's 1 hour")
  })
}

test "the organizer enters, changes and clears the test, which goes with crossing counts"
    with scenarios, test_tabs {
  set_time_limit(120s)
  play(() => {
    (olga, elm) = with_crossing()
    tab = olga.open_tab("/streets/{elm}/edit")
    tab.click("Apply the town's test")
    for (people, motor_vehicles, hours, problem) in [
      ("0", "0", "1", "Enter a whole number from 1 to 10,000."),
      ("10000", "10001", "1", "Enter a whole number from 0 to 10,000."),
      ("10000", "0", "0", "Enter a whole number, 1 or more."),
      ("10000", "0", "3", "The town's test can't ask for more than the street's 2 hours."),
    ] {
      tab.type("People crossing", people)
      tab.type("Motor vehicles", motor_vehicles)
      tab.type("Separate hours", hours)
      tab.click("Save")
      expect tab.is_visible(problem)
    }

    tab.type("Separate hours", "2")
    for button in ["Save", "Edit street"] { tab.click(button) }
    tab.type("People crossing", "20")
    for button in ["Save", "Edit street"] { tab.click(button) }
    expect saved_test(olga, elm) == TownsTest { people: 20, motor_vehicles: 0, hours: 2 }

    if each(false, true) {
      for button in ["Count people crossing", "Save", "Edit street", "Count people crossing"] {
        tab.click(button)
      }
    } else {
      tab.click("Apply the town's test")
    }

    tab.click("Save")
    expect olga.send(Server.streets.one(elm)).plan.crossing == Crossing { towns_test: none }
  })
}
