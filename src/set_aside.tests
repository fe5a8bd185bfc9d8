import calls { Edit }
import tasks
import test_tabs { BrowserTab, css }
import server/scenarios { TestClient, becomes_true, wait }
import ../share/flow { in_tenths }
import ../share/traffic { People, Tally }
import ./account { joined }
import ./counts { ListedCount, Sheet }
import ./main { play }
import ./people { invited }
import ./scenes/fixtures {
  add_street, cars, correct_latest, february, flood, latest_count, oak_plan, over_limit, people_at,
  sheet_at, with_crossing, with_elm,
}
import ./scenes/tabs { table_rows }
import ./typical_day

test "a date's counts stay visible while it's set aside, and it can be brought back"
    with scenarios, test_tabs {
  play(() => {
    ((olga, elm), ann) = (with_elm(), joined("ann"))
    ann.send(Server.counts.add(elm, sheet_at(february(1), "08:00", cars(40))))
    ann.send(Server.counts.add(elm, sheet_at(february(2), "08:00", cars(3), cars(4))))
    (office, tab) = (olga.open_tab("/dates"), ann.open_tab("/streets/{elm}/counts"))
    office.type("Date", "2027-02-02")
    office.type("What's unusual about it?", "Parade")
    office.click("Set date aside")
    expect office.texts(css("li small")) == ["Tue, Feb 2, 2027 · 2 counts left out"]
    expect becomes_true(5s, () => tab.count(css(".badge.warning")) == 2)
    expect table_rows(tab) == [
      "Tue, Feb 2, 2027 | 8:00–8:15 AM | Northbound | 3 | 0 | 0 | ann | Date set aside Parade",
      "Tue, Feb 2, 2027 | 8:00–8:15 AM | Southbound | 4 | 0 | 0 | ann | Date set aside Parade",
      "Mon, Feb 1, 2027 | 8:00–8:15 AM | Northbound | 40 | 0 | 0 | ann | In the typical day",
    ]

    office.click("Bring back Tue, Feb 2, 2027")
    expect office.is_visible("No dates have been set aside.")
    expect latest_count(ann, elm).standing is :used
  })
}

test "a neighbor sees the dates, but can't set one aside or bring one back"
    with scenarios, test_tabs {
  play(() => {
    ((olga, _), ann) = (with_elm(), joined("ann"))
    olga.send(Server.set_aside.add_date(february(2), "Parade"))
    seen = Seen.of(UnusualDate { date: february(2), reason: "Parade" })
    expect ann.send(Server.set_aside.add_date(february(3), "Too quiet")) fails e
      and e.kind is :forbidden
    expect ann.send(Server.set_aside.restore_date(seen)) fails e and e.kind is :forbidden
    tab = ann.open_tab("/dates")
    expect tab.is_visible("Parade") and tab.count(css("main button")) == 0
  })
}

test "setting a date aside again doesn't replace its reason" with scenarios {
  play(() => {
    (olga, _) = with_elm()
    olga.send(Server.set_aside.add_date(february(2), "Parade"))
    expect olga.send(Server.set_aside.add_date(february(2), "Snow")) fails e and e.field == "date"
  })
}

test "a count can't be deleted while its date is set aside" with scenarios {
  play(() => {
    ((olga, elm), ann) = (with_elm(), joined("ann"))
    ann.send(Server.counts.add(elm, sheet_at(february(2), "08:00", cars(3))))
    count = latest_count(ann, elm)
    olga.send(Server.set_aside.add_date(february(2), "Parade"))
    expect ann.send(Server.counts.delete(count.id, Seen.of(count.reading))) fails e
      and e.message.contains("has to stay visible")
  })
}

test "counts from a weekend or from outside the hours are kept, and marked" with scenarios {
  play(() => {
    (olga, elm) = with_elm()
    for (day, start) in [
      (7, "08:00"), (6, "08:00"), (5, "09:00"), (5, "08:45"), (5, "07:00"), (5, "06:45"),
    ] {
      olga.send(Server.counts.add(elm, sheet_at(february(day), start, cars(3))))
    }

    expect olga.send(Server.counts.on_street(elm)).map(count => count.standing)
      == [:weekend, :weekend, :outside_hours, :used, :used, :outside_hours]
  })
}

test "the organizer sets one doubtful count aside, and brings it back" with scenarios, test_tabs {
  play(() => {
    ((olga, elm), ann) = (with_elm(), joined("ann"))
    ann.send(Server.counts.add(elm, sheet_at(february(1), "08:00", cars(400))))
    tab = olga.open_tab("/streets/{elm}/counts")
    tab.click("Set aside Northbound, Mon, Feb 1, 8:00–8:15 AM")
    tab.type("Reason", "A typo?")
    tab.click("Set count aside")
    expect table_rows(tab) == [
      "Mon, Feb 1, 2027 | 8:00–8:15 AM | Northbound | 400 | 0 | 0 | ann ann@example.com | Count set aside A typo?",
    ]

    count = latest_count(ann, elm)
    (id, seen) = (count.id, Seen.of(count.reading))
    doubtful = Seen.of(DoubtfulCount { reading: count.reading, reason: "A typo?" })
    expect ann.send(Server.set_aside.restore_count(id, doubtful)) fails e and e.kind is :forbidden
    expect ann.send(Server.set_aside.add_count(id, seen, "No")) fails e and e.kind is :forbidden
    expect ann.send(Server.counts.delete(id, seen)) fails e and e.message.contains("stay visible")

    tab.click("Bring back Northbound, Mon, Feb 1, 8:00–8:15 AM")
    expect latest_count(ann, elm).standing is :used
  })
}

test "a count isn't set aside if it was corrected after the organizer saw it" with scenarios {
  play(() => {
    ((olga, elm), ann) = (with_elm(), joined("ann"))
    ann.send(Server.counts.add(elm, sheet_at(february(1), "08:00", cars(400))))
    count = latest_count(olga, elm)
    _ = ann.send(Server.counts.correct(count.id, Edit.of(count.reading, Reading {
      tally: cars(40),
      note: "",
    })))

    expect olga.send(
      Server.set_aside.add_count(count.id, Seen.of(count.reading), "A typo?")
    ) fails e and e.code == "changed_elsewhere"
  })
}

const one_count = "Northbound, Mon, Feb 1, 8:00–8:15 AM"

fn give_reason(tab: BrowserTab, reason: Str) {
  tab.type("Reason", reason)
  tab.click("Set count aside")
}

// Returns two organizers' tabs, on a street that has one count.
fn two_offices() -> (BrowserTab, BrowserTab) {
  ((olga, elm), (pat, _)) = (with_elm(), invited("pat", :organizer))
  olga.send(Server.counts.add(elm, sheet_at(february(1), "08:00", cars(400))))
  (olga.open_tab("/streets/{elm}/counts"), pat.open_tab("/streets/{elm}/counts"))
}

test "setting a count aside again doesn't replace its reason" with scenarios, test_tabs {
  set_time_limit(120s)
  play(() => {
    (olga, pat) = two_offices()
    for tab in [olga, pat] { tab.click("Set aside {one_count}") }
    give_reason(olga, "Counted the wrong street")
    give_reason(pat, "A typo?")
    wait(3s)
    expect olga.texts(css(".badge + .aside")) == ["Counted the wrong street"]
    expect pat.is_visible("That count has already been set aside.")
  })
}

test "a late Bring back doesn't undo a newer reason to set a count aside"
    with scenarios, test_tabs {
  set_time_limit(120s)
  play(() => {
    (olga, pat) = two_offices()
    olga.click("Set aside {one_count}")
    give_reason(olga, "A typo?")
    wait(3s)
    pat.set_network(:late_request(8s))
    for tab in [pat, olga] { tab.click("Bring back {one_count}") }
    olga.click("Set aside {one_count}")
    give_reason(olga, "Counted the wrong street")
    wait(15s)
    expect olga.texts(css(".badge + .aside")) == ["Counted the wrong street"]
  })
}

test "a street lists all of its own counts as they were saved, whatever is set aside"
    with scenarios {
  play(() => {
    ((olga, elm), ann) = (with_elm(), joined("ann"))
    oak = add_street(olga, oak_plan())
    mixed = Tally { cars: 9, trucks: 2, bicycles: 1 }
    ann.send(Server.counts.add(elm, sheet_at(february(2), "08:00", mixed, cars(4))))
    ann.send(Server.counts.add(oak, sheet_at(february(2), "08:00", cars(70))))
    doubted = latest_count(olga, elm)
    olga.send(Server.set_aside.add_count(doubted.id, Seen.of(doubted.reading), "A typo?"))
    olga.send(Server.set_aside.add_date(february(2), "Parade"))

    listed = joined("bo").send(Server.counts.on_street(elm))
    expect listed.map(count => count.reading.tally) == [mixed, cars(4)]
    expect listed.map(count => count.set_aside_for else "") == ["A typo?", "Parade"]
    expect latest_count(ann, oak).standing is :date_set_aside
  })
}

test "when a count is deleted just as it's set aside, only one of those happens" with scenarios {
  play(() => {
    ((olga, elm), ann) = (with_elm(), joined("ann"))
    ann.send(Server.counts.add(elm, sheet_at(february(1), "08:00", cars(5))))
    count = latest_count(ann, elm)
    seen = Seen.of(count.reading)
    simulate(only: [], () => {
      statuses = tasks.map_index(2, i => if i == 0 {
        olga.post_call(Server.set_aside.add_count(count.id, seen, "A typo")).status()
      } else {
        ann.post_call(Server.counts.delete(count.id, seen)).status()
      })

      standings = ann.send(Server.counts.on_street(elm)).map(it => it.standing)
      expect (statuses == [200, 400] and standings == [:count_set_aside])
        or (statuses == [404, 200] and standings.is_empty())
    })
  })
}

// ## Correcting a count that's set aside

test "correcting a count to zeros doesn't hide what was set aside" with scenarios {
  play(() => {
    ((olga, elm), ann) = (with_elm(), joined("ann"))
    ann.send(Server.counts.add(elm, sheet_at(february(1), "08:00", cars(40))))
    olga.send(Server.set_aside.add_date(february(1), "Parade"))
    correct_latest(ann, elm, 0)
    expect joined("bo").post_call(Server.counts.on_street(elm)).contains(`"cars":40`)
  })
}

// The typical day's figure for northbound at 8:00, or none for a hole.
fn figure(reader: TestClient, street_id: Str) -> Text? {
  day = reader.send(Server.typical_day.of_street(street_id))
  day.first.slots[4].map(average => in_tenths(average.flow.parts()))
}

test "a mended typo stays on show once its count is brought back, but enters no figure"
    with scenarios, test_tabs {
  set_time_limit(120s)
  play(() => {
    ((olga, elm), ann, bo) = (with_elm(), joined("ann"), joined("bo"))
    ann.send(Server.counts.add(elm, sheet_at(february(1), "08:00", cars(900))))
    ListedCount { id, reading, .. } = latest_count(olga, elm)
    olga.send(Server.set_aside.add_count(id, Seen.of(reading), "Typo"))
    correct_latest(ann, elm, 90)
    tab = bo.open_tab("/streets/{elm}/counts")
    expect table_rows(tab) == [
      "Mon, Feb 1, 2027 | 8:00–8:15 AM | Northbound | 90 | 0 | 0 | ann | Count set aside Typo Earlier: 900 cars, 0 trucks, 0 bicycles",
    ]
    expect figure(bo, elm) is none

    mended = DoubtfulCount { reading: latest_count(olga, elm).reading, reason: "Typo" }
    olga.send(Server.set_aside.restore_count(id, Seen.of(mended)))
    expect figure(bo, elm) == "90" and latest_count(bo, elm).earlier == [reading]

    correct_latest(ann, elm, 91)
    wait(3s)
    expect table_rows(tab) == [
      "Mon, Feb 1, 2027 | 8:00–8:15 AM | Northbound | 91 | 0 | 0 | ann | In the typical day Earlier: 900 cars, 0 trucks, 0 bicycles",
    ]
  })
}

test "a count keeps three earlier readings, and then waits to be brought back"
    with scenarios, test_tabs {
  set_time_limit(120s)
  play(() => {
    ((olga, elm), ann) = (with_elm(), joined("ann"))
    sheet = Sheet { ..sheet_at(february(1), "08:00", cars(40)), note: "Floats" }
    ann.send(Server.counts.add(elm, sheet))
    olga.send(Server.set_aside.add_date(february(1), "Parade"))
    for passed in [0, 0, 1, 2, 2] { correct_latest(ann, elm, passed) }

    own_tab = ann.open_tab("/streets/{elm}/counts")
    own_tab.click("Correct {one_count}")
    own_tab.type("Cars", "3")
    own_tab.click("Save")
    expect own_tab.has_text(css("dialog"), "already keeps 3 earlier versions")
    ListedCount { id, reading, earlier, .. } = latest_count(ann, elm)
    expect reading.tally == cars(2)
    expect ann.send(Server.counts.delete(id, Seen.of(reading))) fails e
      and e.message.contains("has to stay visible")

    tab = joined("bo").open_tab("/streets/{elm}/counts")
    expect tab.texts(css(".earlier")) == [
      "Earlier: 40 cars, 0 trucks, 0 bicycles, “Floats”",
      "Earlier: 0 cars, 0 trucks, 0 bicycles",
      "Earlier: 1 car, 0 trucks, 0 bicycles",
    ]
    tab.click("Download all")
    expect tab.downloads()[0]
      .text()
      .lines()[1]
      .ends_with(
        `"Parade","40 cars, 0 trucks, 0 bicycles, “Floats”; 0 cars, 0 trucks, 0 bicycles; 1 car, 0 trucks, 0 bicycles"`
      )

    parade = UnusualDate { date: february(1), reason: "Parade" }
    olga.send(Server.set_aside.restore_date(Seen.of(parade)))
    correct_latest(ann, elm, 3)
    corrected = latest_count(ann, elm)
    expect corrected.reading.tally == cars(3) and corrected.earlier == earlier
  })
}

// ## All of an account's counts

data Study { olga: TestClient, ann: TestClient, mal_id: Text, elm: Text, oak: Text }

// Mal has four counts. On Elm Street, February 3 is set aside alone, February 2 by its date, and
// February 1 halves what Ann saw. The fourth is on Oak Avenue.
fn spoiled_study() -> Study {
  ((olga, elm), ann, (mal, mal_id)) = (with_elm(), joined("ann"), invited("mal"))
  oak = add_street(olga, oak_plan())
  for (street_id, day, start) in [
    (elm, 1, "08:00"),
    (elm, 2, "07:00"),
    (elm, 3, "08:00"),
    (oak, 1, "08:00"),
  ] {
    mal.send(Server.counts.add(street_id, sheet_at(february(day), start, cars(0))))
  }

  ann.send(Server.counts.add(elm, sheet_at(february(1), "08:00", cars(40))))
  set_latest_aside(olga, elm, "Typo")
  olga.send(Server.set_aside.add_date(february(2), "Parade"))
  Study { olga, ann, mal_id, elm, oak }
}

fn set_latest_aside(organizer: TestClient, street_id: Str, reason: Reason) {
  count = latest_count(organizer, street_id)
  organizer.send(Server.set_aside.add_count(count.id, Seen.of(count.reading), reason))
}

// What's beside each of this person's counts, on Elm Street from the latest, and then on Oak.
fn Study.reasons(self, counter: Str) -> List<Text> {
  listed = [@elm, @oak].flat_map(street_id => @ann.send(Server.counts.on_street(street_id)))
  listed.filter(count => count.counter == counter).map(count => count.set_aside_for else "")
}

test "a disabled account's counts are set aside in one step, and brought back in another"
    with scenarios {
  play(() => {
    study = spoiled_study()
    (Study { olga, ann, mal_id, elm, oak }, bo) = (copy study, joined("bo"))
    clearing = Server.set_aside.add_account(mal_id, Seen.of(3), "Made up")
    expect olga.send(clearing) fails e and e.message.contains("Disable this account")
    expect bo.send(clearing) fails e and e.kind is :forbidden
    olga.send(Server.people.set_disabled(mal_id, true))
    expect bo.send(clearing) fails e and e.kind is :forbidden
    expect figure(bo, elm) == "20"

    expect olga.send(Server.set_aside.of_account(mal_id)).remaining == 3
    olga.send(clearing)
    expect study.reasons("mal") == ["Typo", "Made up", "Made up", "Made up"]
    parade = UnusualDate { date: february(2), reason: "Parade" }
    olga.send(Server.set_aside.restore_date(Seen.of(parade)))
    expect study.reasons("mal") == ["Typo", "Made up", "Made up", "Made up"]
    expect figure(bo, elm) == "40"

    ann.send(Server.counts.add(oak, sheet_at(february(4), "08:00", cars(7))))
    set_latest_aside(olga, oak, "Made up")
    olga.send(Server.people.set_disabled(mal_id, each(true, false)))
    undoing =
      Server.set_aside.restore_account(mal_id, Seen.of(Batch { reason: "Made up", counts: 3 }))
    expect bo.send(undoing) fails e and e.kind is :forbidden
    olga.send(undoing)
    expect study.reasons("mal") == ["Typo", "", "", ""] and study.reasons("ann") == ["", "Made up"]
    expect figure(bo, elm) == "20"
  })
}

test "one of an account's counts can come back singly, and a step that's behind is refused"
    with scenarios {
  play(() => {
    study = spoiled_study()
    Study { olga, mal_id, oak, .. } = study
    olga.send(Server.people.set_disabled(mal_id, true))
    clearing = Server.set_aside.add_account(mal_id, Seen.of(3), "Made up")
    olga.send(clearing)
    ListedCount { id, reading, .. } = latest_count(olga, oak)
    olga.send(Server.set_aside.restore_count(id, Seen.of(DoubtfulCount {
      reading,
      reason: "Made up",
    })))

    undoing =
      Server.set_aside.restore_account(mal_id, Seen.of(Batch { reason: "Made up", counts: 3 }))
    expect olga.send(clearing) fails e and e.code == "changed_elsewhere"
    expect olga.send(undoing) fails e and e.code == "changed_elsewhere"
    expect study.reasons("mal") == ["Typo", "Made up", "Made up", ""]
  })
}

test "the organizer is told how many counts an account has, sets them aside and undoes that"
    with scenarios, test_tabs {
  set_time_limit(120s)
  play(() => {
    study = spoiled_study()
    tab = study.olga.open_tab("/people")
    for button in ["Change mal@example.com", "Set aside or bring back counts"] { tab.click(button) }
    expect tab.has_text(css("dialog"), "disable their account first")
      and not tab.is_visible("Reason")
    for button in ["Close", "Change mal@example.com", "Disable"] { tab.click(button) }

    for button in ["Change mal@example.com", "Set aside or bring back counts"] { tab.click(button) }
    tab.type("Reason", "Made up")
    tab.click("Set 3 counts aside")
    expect tab.texts(css("dialog li strong")) == ["Made up", "Typo"]
    expect tab.texts(css("dialog li small")) == ["3 counts set aside", "1 count set aside"]
    expect study.reasons("mal") == ["Typo", "Made up", "Made up", "Made up"]

    tab.click("Bring back those set aside for Made up")
    expect tab.texts(css("dialog li strong")) == ["Typo"]
    expect study.reasons("mal") == ["Typo", "Parade", "", ""]
  })
}

// ## People crossing

// The typical day's people and children at 7:00, and how many dates they're from.
fn crossing_figure(reader: TestClient, street_id: Str) -> (Text, Text, Int)? {
  people = reader.send(Server.typical_day.of_street(street_id)).crossing else panic("it's off")
  average = try people.slots[0]
  (in_tenths(average.flow.parts()), in_tenths(average.flow.children), average.dates)
}

test "people are averaged, set aside, corrected and brought back just as vehicles are"
    with scenarios, test_tabs {
  set_time_limit(120s)
  play(() => {
    ((olga, elm), ann, bo) = (with_crossing(), joined("ann"), joined("bo"))
    bo.send(Server.counts.add(elm, people_at(february(1), "07:00", 8, 0)))
    for (day, adults, children) in [(1, 4, 2), (2, 10, 5), (6, 50, 50)] {
      ann.send(Server.counts.add(elm, people_at(february(day), "07:00", adults, children)))
    }

    expect crossing_figure(bo, elm) == ("11", "3", 2)
    day = bo.send(Server.typical_day.of_street(elm))
    expect day.first.slots[0] is none and day.second.slots[0] is none

    olga.send(Server.set_aside.add_date(february(2), "Parade"))
    expect crossing_figure(bo, elm) == ("7", "1", 1)
    ListedCount { id, reading, .. } = ann.send(Server.counts.on_street(elm))[1]
    expect ann.send(Server.counts.delete(id, Seen.of(reading))) fails e
      and e.message.contains("has to stay visible")
    mended = Reading { ..reading, people: People { adults: 1, children: 5 } }
    _ = ann.send(Server.counts.correct(id, Edit.of(reading, mended)))
    expect bo.open_tab("/streets/{elm}/counts").texts(css(".earlier"))
      == ["Earlier: 10 adults, 5 children"]

    parade = UnusualDate { date: february(2), reason: "Parade" }
    olga.send(Server.set_aside.restore_date(Seen.of(parade)))
    expect crossing_figure(bo, elm) == ("6.5", "3", 2)
  })
}

test "a crossing count is one of the 500, and is set aside with the rest of its account's"
    with scenarios {
  set_time_limit(120s)
  play(() => {
    ((olga, elm), (mal, mal_id)) = (with_crossing(), invited("mal"))
    flood(mal, elm, 498)
    sheet = Sheet { ..people_at(february(1), "07:00", 3), first: cars(5) }
    expect mal.send(Server.counts.add(elm, Sheet { ..sheet, second: cars(6) })) fails e
      and e.message.contains(over_limit)
    expect olga.send(Server.counts.on_street(elm)).size == 498
    mal.send(Server.counts.add(elm, sheet))
    expect crossing_figure(olga, elm) == ("3", "0", 1)

    olga.send(Server.people.set_disabled(mal_id, true))
    expect olga.send(Server.set_aside.of_account(mal_id)).remaining == 500
    olga.send(Server.set_aside.add_account(mal_id, Seen.of(500), "Made up"))
    expect crossing_figure(olga, elm) is none
  })
}
