import tasks
import test_tabs { css }
import server/scenarios { TestClient, anonymous, kill, start, wait }
import ./account { joined }
import ./main { play }
import ./scenes/fixtures {
  add_street, at_the_limit, cars, correct_latest, february, flood, lake_plan, latest_count, march,
  oak_plan, over_limit, people_at, saved_counts, set_crossing, sheet_at, with_crossing, with_elm,
}
import ./scenes/tabs { resumed_entry, table_rows, type_tally }

test "a slot can't be counted until it has ended" with scenarios {
  play(() => {
    ((_, elm), ann) = (with_elm(), joined("ann"))
    ann.send(Server.counts.add(elm, sheet_at(march(1), "08:45", cars(5))))
    under_way = Server.counts.add(elm, sheet_at(march(1), "09:00", cars(5)))
    tomorrow = Server.counts.add(elm, sheet_at(march(2), "07:00", cars(5)))
    wait(13m)
    expect ann.send(under_way) fails e and e.message.contains("hasn't ended yet")
    expect ann.send(tomorrow) fails e and e.message.contains("hasn't ended yet")
    wait(1m)
    ann.send(under_way)
  })
}

test "the street's own clocks say whether a slot has ended" with scenarios {
  play(() => {
    (olga, _) = with_elm()
    lake = add_street(olga, lake_plan())
    olga.send(Server.counts.add(lake, sheet_at(march(1), "02:45", cars(5))))
    expect olga.send(Server.counts.add(lake, sheet_at(march(1), "03:00", cars(5)))) fails e
      and e.message.contains("hasn't ended yet")
  })
}

test "a count needs an account, a street, a direction and a recent date" with scenarios {
  play(() => {
    ((_, elm), ann) = (with_elm(), joined("ann"))
    good = sheet_at(february(1), "08:00", cars(5))
    expect anonymous().send(Server.counts.add(elm, good)) fails e and e.kind is :signed_out
    expect ann.send(Server.counts.add("nowhere", good)) fails e and e.kind is :not_found
    expect ann.send(Server.counts.add(elm, Sheet { ..good, first: none })) fails e
      and e.message == "Choose at least one direction."
    long_ago = sheet_at(time.Date { year: 2026, month: 2, day: 27 }, "08:00", cars(5))
    expect ann.send(Server.counts.add(elm, long_ago)) fails e and e.message.contains("a year ago")
    oldest = sheet_at(time.Date { year: 2026, month: 2, day: 28 }, "08:00", cars(5))
    ann.send(Server.counts.add(elm, oldest))
  })
}

test "a sheet that repeats one direction saves neither" with scenarios {
  play(() => {
    ((_, elm), ann) = (with_elm(), joined("ann"))
    ann.send(Server.counts.add(elm, sheet_at(february(1), "08:00", none, cars(5))))
    kill()
    start([])
    expect ann.send(
      Server.counts.add(elm, sheet_at(february(1), "08:00", cars(7), cars(6)))
    ) fails e and e.message.contains("already saved a count of “Southbound”")
    ann.send(Server.counts.add(elm, sheet_at(february(1), "08:00", cars(7))))
  })
}

test "when two people each send the same slot twice at once, each gets one count" with scenarios {
  play(() => {
    simulate(only: [], () => {
      ((_, elm), counters) = (with_elm(), [joined("ann"), joined("bo")])
      saving = Server.counts.add(elm, sheet_at(february(1), "08:00", cars(5)))
      is_saved = tasks.map_index(4, i => counters[i % 2].post_call(saving).status() == 200)
      expect is_saved[0] != is_saved[2] and is_saved[1] != is_saved[3]
    })
  })
}

test "nobody else can correct or delete a count, not even an organizer" with scenarios {
  play(() => {
    ((olga, elm), ann) = (with_elm(), joined("ann"))
    ann.send(Server.counts.add(elm, sheet_at(february(1), "08:00", cars(5))))
    for other in [olga, joined("bo")] {
      count = latest_count(other, elm)
      inflating = Edit.of(count.reading, Reading { tally: cars(500), note: "" })
      expect not count.is_mine
      expect other.send(Server.counts.correct(count.id, inflating)) fails e and e.kind is :forbidden
      expect other.send(Server.counts.delete(count.id, Seen.of(count.reading))) fails e
        and e.kind is :forbidden
    }
  })
}

test "a screen that's behind can't undo or delete a correction" with scenarios {
  play(() => {
    ((_, elm), ann) = (with_elm(), joined("ann"))
    ann.send(Server.counts.add(elm, sheet_at(february(1), "08:00", cars(5))))
    ListedCount { id, reading, .. } = latest_count(ann, elm)
    _ = ann.send(Server.counts.correct(id, Edit.of(reading, Reading {
      ..reading,
      tally: cars(50),
    })))

    noting = Edit.of(reading, Reading { ..reading, note: "Rain" })
    expect ann.send(Server.counts.correct(id, noting)) fails e and e.code == "changed_elsewhere"
    expect ann.send(Server.counts.delete(id, Seen.of(reading))) fails e
      and e.code == "changed_elsewhere"
  })
}

test "a correction can't turn vehicles into people, or people into vehicles" with scenarios {
  play(() => {
    (olga, elm) = with_crossing()
    olga.send(Server.counts.add(elm, Sheet {
      ..people_at(february(1), "08:00", 2),
      first: cars(5),
    }))

    listed = olga.send(Server.counts.on_street(elm))
    for at, count in listed {
      swapping = Edit.of(count.reading, listed[1 - at].reading)
      expect olga.send(Server.counts.correct(count.id, swapping)) fails e
        and e.message.contains("can't turn vehicles into people")
    }

    expect listed.size == 2 and olga.send(Server.counts.on_street(elm)) == listed
  })
}

// ## The limit of 500

test "an account saves at most 500 counts in 24 hours, over all streets" with scenarios {
  set_time_limit(120s)
  play(() => {
    ((olga, elm), mal, bo) = (with_elm(), joined("mal"), joined("bo"))
    oak = add_street(olga, oak_plan())
    wait(3h)
    flood(mal, elm, 250)
    flood(mal, oak, 249)
    both = Server.counts.add(elm, sheet_at(february(1), "07:00", cars(5), cars(6)))
    expect mal.send(both) fails e and e.message.contains(over_limit)
    expect bo.send(Server.counts.on_street(elm)).size == 250

    singles = ["07:00", "07:15", "07:30"].map(
      at => Server.counts.add(elm, sheet_at(february(1), at, cars(5)))
    )
    mal.send(singles[0])
    expect mal.send(singles[1]) fails e and e.message.contains(over_limit)
    correct_latest(mal, oak, 9)
    bo.send(singles[1])

    unwanted = latest_count(mal, oak)
    mal.send(Server.counts.delete(unwanted.id, Seen.of(unwanted.reading)))
    mal.send(singles[1])
    expect mal.send(singles[2]) fails e and e.message.contains(over_limit)

    kill()
    start([])
    wait(24h - 1m)
    expect mal.send(singles[2]) fails e and e.message.contains(over_limit)
    wait(2m)
    mal.send(singles[2])
  })
}

test "not even an organizer gets past 500 by sending several sheets at once" with scenarios {
  set_time_limit(120s)
  play(() => {
    (olga, elm) = with_elm()
    flood(olga, elm, 497)
    statuses = tasks.map_index(4, i => {
      sheet = sheet_at(february(1 + i), "08:00", cars(5), cars(6))
      olga.post_call(Server.counts.add(elm, sheet)).status()
    })

    expect statuses.sorted() == [200, 400, 400, 400]
    expect olga.send(Server.counts.on_street(elm)).size == 499
  })
}

// ## Through the page

test "a neighbor enters a count from paper, and it's saved once whatever the network does"
    with scenarios, test_tabs {
  play(() => {
    (_, elm) = with_elm()
    tab = joined("ann").open_tab("/streets/{elm}/counts")
    expect tab.is_visible("Nobody has counted here yet.")
    tab.click("Enter a count")
    tab.type("Date", "2027-02-02")
    tab.type("Time", "8:15–8:30 AM")
    type_tally(tab, "Northbound", ["41", "3", "7"])
    type_tally(tab, "Southbound", ["22", "0", "1"])
    tab.set_network(each(:ok, :lost_request(1), :lost_reply(1), :repeat(5s)))
    tab.click("Save count")
    wait(45s)
    expect table_rows(tab) == [
      "Tue, Feb 2, 2027 | 8:15–8:30 AM | Northbound | 41 | 3 | 7 | ann | In the typical day",
      "Tue, Feb 2, 2027 | 8:15–8:30 AM | Southbound | 22 | 0 | 1 | ann | In the typical day",
    ]
  })
}

test "a mistake is explained, and a blank is never saved as a zero" with scenarios, test_tabs {
  play(() => {
    ((_, elm), ann) = (with_elm(), joined("ann"))
    tab = ann.open_tab("/streets/{elm}/enter")
    type_tally(tab, "Northbound", ["-4", "0", "0"])
    tab.click("Save count")
    expect tab.is_visible("Enter a whole number from 0 to 2,000.")
    tab.type("Cars, Northbound", "4")
    tab.click("Save count")
    expect ann.send(Server.counts.on_street(elm)).is_empty()

    tab.click("I counted Southbound")
    tab.click("Save count")
    expect table_rows(tab)
      == ["Mon, Mar 1, 2027 | 8:45–9:00 AM | Northbound | 4 | 0 | 0 | ann | In the typical day"]
  })
}

test "a reload doesn't move half-entered numbers to a later slot" with scenarios, test_tabs {
  play(() => {
    (olga, elm) = with_elm()
    tab = olga.open_tab("/streets/{elm}/enter")
    tab.type("Cars, Northbound", "42")
    wait(20m)
    tab.reload()
    expect resumed_entry(tab) == ["2027-03-01", "35", "42"]
  })
}

type Comeback = reload | back | link | new_tab

test "an interrupted entry is saved for the slot that it was typed under, and then forgotten"
    with scenarios, test_tabs {
  set_time_limit(120s)
  play(() => {
    ((olga, elm), comeback) = (with_elm(), each(Comeback.reload, :back, :link, :new_tab))
    var tab = olga.open_tab("/streets/{elm}/enter")
    type_tally(tab, "Northbound", ["42", "3", "7"])
    tab.click("I counted Southbound")
    if comeback is :back | :link { tab.click("Streets") }
    if comeback is :new_tab { tab.close() }
    wait(if comeback is :new_tab { 20h } else { 20m })
    match comeback {
      :reload => tab.reload()
      :back => tab.back()
      :link => for link in [css(".street"), "Enter a count"] { tab.click(link) }
      :new_tab => tab = olga.open_tab("/streets/{elm}/enter")
    }

    expect resumed_entry(tab) == ["2027-03-01", "35", "42"]
    tab.click("Save count")
    expect table_rows(tab) == [
      "Mon, Mar 1, 2027 | 8:45–9:00 AM | Northbound | 42 | 3 | 7 | Organizer olga@example.com | In the typical day",
    ]

    tab.click("Enter a count")
    expect resumed_entry(tab).last() == ""
  })
}

test "an entry that's over the limit stays on the device until it can be saved"
    with scenarios, test_tabs {
  set_time_limit(120s)
  play(() => {
    (olga, elm) = at_the_limit()
    refused = olga.open_tab("/streets/{elm}/enter")
    type_tally(refused, "Northbound", ["42", "3", "7"])
    refused.type("Note", "Rain")
    for button in ["I counted Southbound", "Save count"] { refused.click(button) }
    expect refused.screen().contains(over_limit)
    refused.close()

    wait(25h)
    tab = olga.open_tab("/streets/{elm}/enter")
    expect resumed_entry(tab) == ["2027-03-01", "35", "42"]
    tab.click("Save count")
    expect latest_count(olga, elm).reading.label() == "42 cars, 3 trucks, 7 bicycles, “Rain”"
  })
}

test "an entry that's canceled doesn't come back" with scenarios, test_tabs {
  play(() => {
    (olga, elm) = with_elm()
    tab = olga.open_tab("/streets/{elm}/enter")
    tab.type("Cars, Northbound", "42")
    for button in ["Cancel", "Enter a count"] { tab.click(button) }
    expect resumed_entry(tab) == ["2027-03-01", "35", ""]
  })
}

test "a neighbor corrects their count, and then deletes it" with scenarios, test_tabs {
  play(() => {
    ((_, elm), ann) = (with_elm(), joined("ann"))
    ann.send(Server.counts.add(elm, sheet_at(february(1), "08:00", cars(500))))
    tab = ann.open_tab("/streets/{elm}/counts")
    tab.click("Correct Northbound, Mon, Feb 1, 8:00–8:15 AM")
    tab.type("Cars", "50")
    tab.click("Save")
    expect table_rows(tab)
      == ["Mon, Feb 1, 2027 | 8:00–8:15 AM | Northbound | 50 | 0 | 0 | ann | In the typical day"]

    tab.click("Correct Northbound, Mon, Feb 1, 8:00–8:15 AM")
    tab.click("Delete")
    tab.click("Delete it")
    expect tab.is_visible("Nobody has counted here yet.")
  })
}

test "the spreadsheet has every count, and a note can't run as a formula"
    with scenarios, test_tabs {
  play(() => {
    ((_, elm), ann) = (with_elm(), joined("ann"))
    sheet = sheet_at(february(6), "08:00", Tally { cars: 9, trucks: 2, bicycles: 1 })
    ann.send(Server.counts.add(elm, Sheet { ..sheet, note: "=1+1" }))
    tab = ann.open_tab("/streets/{elm}/counts")
    tab.click("Download all")
    expect tab.downloads()[0].text().lines()[1]
      == `"2027-02-06","8:00–8:15 AM","Northbound","9","2","1","ann","'=1+1","Weekend","",""`
  })
}

// Returns the organizer, and a street on which two people called ann have counted.
fn with_namesakes() -> (TestClient, Text) {
  ((olga, elm), ann, mal) = (with_elm(), joined("ann"), joined("mal"))
  _ = mal.send(Server.account.rename(Edit.of("mal", "ann")))
  ann.send(Server.counts.add(elm, sheet_at(february(2), "08:00", cars(40))))
  mal.send(Server.counts.add(elm, sheet_at(february(1), "08:00", cars(0))))
  (olga, elm)
}

test "an organizer sees each counter's address, but not on paper or in the spreadsheet"
    with scenarios, test_tabs {
  set_time_limit(120s)
  play(() => {
    (olga, elm) = with_namesakes()
    tab = olga.open_tab("/streets/{elm}/counts")
    expect table_rows(tab) == [
      "Tue, Feb 2, 2027 | 8:00–8:15 AM | Northbound | 40 | 0 | 0 | ann ann@example.com | In the typical day",
      "Mon, Feb 1, 2027 | 8:00–8:15 AM | Northbound | 0 | 0 | 0 | ann mal@example.com | In the typical day",
    ]
    tab.click("Download all")
    expect not tab.downloads()[0].text().contains("@")

    for address in ["/streets/{elm}/counts", "/people"] {
      tab.visit(address)
      for is_printing in [false, true] {
        tab.set_printing(is_printing)
        expect tab.has_text(css(".shell"), "ann")
          and tab.has_text(css(".shell"), "@") != is_printing
      }
    }
  })
}

test "a neighbor who reads the counts is sent no address" with scenarios, test_tabs {
  set_time_limit(120s)
  play(() => {
    (_, elm) = with_namesakes()
    tab = joined("bo").open_tab("/streets/{elm}/counts")
    expect table_rows(tab).size == 2
    for address in ["/streets/{elm}", "/streets/{elm}/slots/32", "/people"] { tab.visit(address) }
    expect not tab.received_text().contains("@example.com")
  })
}

// ## People crossing

test "a crossing count is typed in, listed and corrected, with no cells for vehicles"
    with scenarios, test_tabs {
  set_time_limit(120s)
  play(() => {
    (_, elm) = with_crossing()
    tab = joined("ann").open_tab("/streets/{elm}/enter")
    type_tally(tab, "Northbound", ["41", "0", "7"])
    for box in ["I counted Southbound", "I counted people crossing"] { tab.click(box) }
    expect tab.is_visible("Include everyone who walks or wheels across, either way.")
    tab.type("Adults", "2001")
    tab.click("Save count")
    expect tab.is_visible("Enter a whole number from 0 to 2,000.")
    tab.type("Adults", "12")
    tab.click("Save count")
    expect tab.address() == "/streets/{elm}/enter"  // A blank isn't zero children.
    tab.type("Children", "0")
    tab.click("Save count")

    tab.click("Correct People crossing, Mon, Mar 1, 8:45–9:00 AM")
    tab.type("Children", "5")
    tab.click("Save")
    expect tab.texts(css("thead th"))[2..8]
      == ["Direction", "Cars", "Trucks", "Bicycles", "Adults", "Children"]
    expect tab.texts(css("tbody tr:nth-child(1) > *"))[2..8]
      == ["Northbound", "41", "0", "7", "", ""]
    expect tab.texts(css("tbody tr:nth-child(2) > *"))[2..8] == ["", "", "", "", "12", "5"]
    tab.resize(1_100, 600)
    expect tab.bounding_boxes(css("tbody button")).all(it => it.x + it.width <= 1_100.0)

    tab.click("Download all")
    lines = tab.downloads()[0].text().lines()
    expect lines[0].contains("Direction,Cars,Trucks,Bicycles,Adults,Children,Counted by")
    expect lines[1..] == [
      "2027-03-01,8:45–9:00 AM,Northbound,41,0,7,,,ann,,In the typical day,,",
      "2027-03-01,8:45–9:00 AM,,,,,12,5,ann,,In the typical day,,",
    ]
  })
}

test "a crossing that wasn't watched isn't saved" with scenarios, test_tabs {
  play(() => {
    (olga, elm) = with_crossing()
    tab = olga.open_tab("/streets/{elm}/enter")
    for direction in ["Northbound", "Southbound"] { type_tally(tab, direction, ["1", "0", "0"]) }
    if each(false, true) {
      tab.click("I counted people crossing")
      tab.type("Adults", "3")
      tab.click("I counted people crossing")
    }

    tab.click("Save count")
    expect olga.send(Server.counts.on_street(elm)).map(it => it.reading.people) == [none, none]
  })
}

test "an entry's vehicles can still be saved if crossing counts are turned off meanwhile"
    with scenarios, test_tabs {
  set_time_limit(120s)
  play(() => {
    (olga, elm) = with_crossing()
    tab = olga.open_tab("/streets/{elm}/enter")
    type_tally(tab, "Northbound", ["41", "0", "7"])
    for box in ["I counted Southbound", "I counted people crossing"] { tab.click(box) }
    for field in ["Adults", "Children"] { tab.type(field, "3") }
    set_crossing(olga, elm, none)
    tab.reload()
    expect resumed_entry(tab).last() == "41" and tab.value("Adults") == "3"
    tab.click("Save count")
    expect tab.has_text(css("form"), "aren't being counted")

    for button in ["I counted people crossing", "Save count"] { tab.click(button) }
    expect saved_counts(olga, elm) == ["41 cars, 0 trucks, 7 bicycles"]
  })
}
