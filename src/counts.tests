import tasks
import test_tabs { BoundingBox, BrowserTab, css, open_blank_tab }
import server/scenarios { TestClient, anonymous, checkpoint, kill, move_clock, start, wait }
import ../share/slots { Hours }
import ../share/street_plan { Crossing }
import ./account { joined }
import ./main { play }
import ./scenes/fixtures {
  add_street, at_the_limit, cars, correct_latest, elm_plan, february, flood, in_2027, lake_plan,
  latest_count, march, oak_plan, over_limit, people_at, saved_counts, set_crossing, sheet_at,
  spell_at, with_crossing, with_elm, with_street,
}
import ./typical_day

test "a slot can't be counted until it has ended" with scenarios {
  play(() => {
    ((_, elm), ann) = (with_elm(), joined("ann"))
    ann.send(Server.counts.add(elm, sheet_at(march(1), "08:45", cars(5))))
    under_way = Server.counts.add(elm, sheet_at(march(1), "09:00", cars(5)))
    tomorrow = Server.counts.add(elm, sheet_at(march(2), "07:00", cars(5)))
    wait(13m)
    expect ann.send(under_way) fails e and e.message.contains("hasn't ended yet")
    expect ann.send(tomorrow) fails e and e.message.contains("hasn't ended yet")
    wait(1m)
    ann.send(under_way)
  })
}

test "the street's own clocks say whether a slot has ended" with scenarios {
  play(() => {
    (olga, _) = with_elm()
    lake = add_street(olga, lake_plan())
    olga.send(Server.counts.add(lake, sheet_at(march(1), "02:45", cars(5))))
    expect olga.send(Server.counts.add(lake, sheet_at(march(1), "03:00", cars(5)))) fails e
      and e.message.contains("hasn't ended yet")
  })
}

test "a count needs an account, a street, a direction and a recent date" with scenarios {
  play(() => {
    ((_, elm), ann) = (with_elm(), joined("ann"))
    good = sheet_at(february(1), "08:00", cars(5))
    expect anonymous().send(Server.counts.add(elm, good)) fails e and e.kind is :signed_out
    expect ann.send(Server.counts.add("nowhere", good)) fails e and e.kind is :not_found
    expect ann.send(Server.counts.add(elm, Sheet { ..good, first: none })) fails e
      and e.message == "Choose at least one direction."
    long_ago = sheet_at(time.Date { year: 2026, month: 2, day: 27 }, "08:00", cars(5))
    expect ann.send(Server.counts.add(elm, long_ago)) fails e and e.message.contains("a year ago")
    oldest = sheet_at(time.Date { year: 2026, month: 2, day: 28 }, "08:00", cars(5))
    ann.send(Server.counts.add(elm, oldest))
  })
}

test "a sheet that repeats one direction saves neither" with scenarios {
  play(() => {
    ((_, elm), ann) = (with_elm(), joined("ann"))
    ann.send(Server.counts.add(elm, sheet_at(february(1), "08:00", none, cars(5))))
    kill()
    start([])
    expect ann.send(
      Server.counts.add(elm, sheet_at(february(1), "08:00", cars(7), cars(6)))
    ) fails e and e.message.contains("already saved a count of “Southbound”")
    ann.send(Server.counts.add(elm, sheet_at(february(1), "08:00", cars(7))))
  })
}

test "when two people each send the same slot twice at once, each gets one count" with scenarios {
  play(() => {
    simulate(only: [], () => {
      ((_, elm), counters) = (with_elm(), [joined("ann"), joined("bo")])
      saving = Server.counts.add(elm, sheet_at(february(1), "08:00", cars(5)))
      is_saved = tasks.map_index(4, i => counters[i % 2].post_call(saving).status() == 200)
      expect is_saved[0] != is_saved[2] and is_saved[1] != is_saved[3]
    })
  })
}

test "nobody else can correct or delete a count, not even an organizer" with scenarios {
  play(() => {
    ((olga, elm), ann) = (with_elm(), joined("ann"))
    ann.send(Server.counts.add(elm, sheet_at(february(1), "08:00", cars(5))))
    for other in [olga, joined("bo")] {
      count = latest_count(other, elm)
      inflating = Edit.of(count.reading, Reading { tally: cars(500), note: "" })
      expect not count.is_mine
      expect other.send(Server.counts.correct(count.id, inflating)) fails e and e.kind is :forbidden
      expect other.send(Server.counts.delete(count.id, Seen.of(count.reading))) fails e
        and e.kind is :forbidden
    }
  })
}

test "a screen that's behind can't undo or delete a correction" with scenarios {
  play(() => {
    ((_, elm), ann) = (with_elm(), joined("ann"))
    ann.send(Server.counts.add(elm, sheet_at(february(1), "08:00", cars(5))))
    ListedCount { id, reading, .. } = latest_count(ann, elm)
    _ = ann.send(Server.counts.correct(id, Edit.of(reading, Reading {
      ..reading,
      tally: cars(50),
    })))

    noting = Edit.of(reading, Reading { ..reading, note: "Rain" })
    expect ann.send(Server.counts.correct(id, noting)) fails e and e.code == "changed_elsewhere"
    expect ann.send(Server.counts.delete(id, Seen.of(reading))) fails e
      and e.code == "changed_elsewhere"
  })
}

test "a correction can't turn vehicles into people, or people into vehicles" with scenarios {
  play(() => {
    (olga, elm) = with_crossing()
    olga.send(Server.counts.add(elm, Sheet {
      ..people_at(february(1), "08:00", 2),
      first: cars(5),
    }))

    listed = olga.send(Server.counts.on_street(elm))
    for at, count in listed {
      swapping = Edit.of(count.reading, listed[1 - at].reading)
      expect olga.send(Server.counts.correct(count.id, swapping)) fails e
        and e.message.contains("can't turn vehicles into people")
    }

    expect listed.size == 2 and olga.send(Server.counts.on_street(elm)) == listed
  })
}

// ## The limit of 500

test "an account saves at most 500 counts in 24 hours, over all streets" with scenarios {
  set_time_limit(120s)
  play(() => {
    ((olga, elm), mal, bo) = (with_elm(), joined("mal"), joined("bo"))
    oak = add_street(olga, oak_plan())
    wait(3h)
    flood(mal, elm, 250)
    flood(mal, oak, 249)
    both = Server.counts.add(elm, sheet_at(february(1), "07:00", cars(5), cars(6)))
    expect mal.send(both) fails e and e.message.contains(over_limit)
    expect bo.send(Server.counts.on_street(elm)).size == 250

    singles = ["07:00", "07:15", "07:30"].map(
      at => Server.counts.add(elm, sheet_at(february(1), at, cars(5)))
    )
    mal.send(singles[0])
    expect mal.send(singles[1]) fails e and e.message.contains(over_limit)
    correct_latest(mal, oak, 9)
    bo.send(singles[1])

    unwanted = latest_count(mal, oak)
    mal.send(Server.counts.delete(unwanted.id, Seen.of(unwanted.reading)))
    mal.send(singles[1])
    expect mal.send(singles[2]) fails e and e.message.contains(over_limit)

    kill()
    start([])
    wait(24h - 1m)
    expect mal.send(singles[2]) fails e and e.message.contains(over_limit)
    wait(2m)
    mal.send(singles[2])
  })
}

test "not even an organizer gets past 500 by sending several sheets at once" with scenarios {
  set_time_limit(120s)
  play(() => {
    (olga, elm) = with_elm()
    flood(olga, elm, 497)
    statuses = tasks.map_index(4, i => {
      sheet = sheet_at(february(1 + i), "08:00", cars(5), cars(6))
      olga.post_call(Server.counts.add(elm, sheet)).status()
    })

    expect statuses.sorted() == [200, 400, 400, 400]
    expect olga.send(Server.counts.on_street(elm)).size == 499
  })
}

// ## Through the page

// Returns each of the table's rows, with a bar between the cells that aren't blank.
pub fn table_rows(tab: BrowserTab) -> List<Text> {
  List.filled_by(tab.count(css("tbody tr")), i => {
    cells = tab.texts(css("tbody tr:nth-child({i + 1}) > *"))
    cells.filter(cell => not cell.is_blank()).join(" | ")
  })
}

fn type_tally(tab: BrowserTab, direction: Str, passed: [Str]) {
  for i, kind in ["Cars", "Trucks", "Bicycles"] { tab.type("{kind}, {direction}", passed[i]) }
}

test "a neighbor enters a count from paper, and it's saved once whatever the network does"
    with scenarios, test_tabs {
  play(() => {
    (_, elm) = with_elm()
    tab = joined("ann").open_tab("/streets/{elm}/counts")
    expect tab.is_visible("Nobody has counted here yet.")
    tab.click("Enter a count")
    tab.type("Date", "2027-02-02")
    tab.type("Time", "8:15–8:30 AM")
    type_tally(tab, "Northbound", ["41", "3", "7"])
    type_tally(tab, "Southbound", ["22", "0", "1"])
    tab.set_network(each(:ok, :lost_request(1), :lost_reply(1), :repeat(5s)))
    tab.click("Save count")
    wait(45s)
    expect table_rows(tab) == [
      "Tue, Feb 2, 2027 | 8:15–8:30 AM | Northbound | 41 | 3 | 7 | ann | In the typical day",
      "Tue, Feb 2, 2027 | 8:15–8:30 AM | Southbound | 22 | 0 | 1 | ann | In the typical day",
    ]
  })
}

test "a mistake is explained, and a blank is never saved as a zero" with scenarios, test_tabs {
  play(() => {
    ((_, elm), ann) = (with_elm(), joined("ann"))
    tab = ann.open_tab("/streets/{elm}/enter")
    type_tally(tab, "Northbound", ["-4", "0", "0"])
    tab.click("Save count")
    expect tab.is_visible("Enter a whole number from 0 to 2,000.")
    tab.type("Cars, Northbound", "4")
    tab.click("Save count")
    expect ann.send(Server.counts.on_street(elm)).is_empty()

    tab.click("I counted Southbound")
    tab.click("Save count")
    expect table_rows(tab)
      == ["Mon, Mar 1, 2027 | 8:45–9:00 AM | Northbound | 4 | 0 | 0 | ann | In the typical day"]
  })
}

// Takes up the form's draft, if that's offered, and returns its date, slot and northbound cars.
fn resumed_entry(tab: BrowserTab) -> List<Text> {
  if tab.is_visible("Continue here") { tab.click("Continue here") }
  ["Date", "Time", "Cars, Northbound"].map(label => tab.value(label))
}

test "a reload doesn't move half-entered numbers to a later slot" with scenarios, test_tabs {
  play(() => {
    (olga, elm) = with_elm()
    tab = olga.open_tab("/streets/{elm}/enter")
    tab.type("Cars, Northbound", "42")
    wait(20m)
    tab.reload()
    expect resumed_entry(tab) == ["2027-03-01", "35", "42"]
  })
}

type Comeback = reload | back | link | new_tab

test "an interrupted entry is saved for the slot that it was typed under, and then forgotten"
    with scenarios, test_tabs {
  set_time_limit(120s)
  play(() => {
    ((olga, elm), comeback) = (with_elm(), each(Comeback.reload, :back, :link, :new_tab))
    var tab = olga.open_tab("/streets/{elm}/enter")
    type_tally(tab, "Northbound", ["42", "3", "7"])
    tab.click("I counted Southbound")
    if comeback is :back | :link { tab.click("Streets") }
    if comeback is :new_tab { tab.close() }
    wait(if comeback is :new_tab { 20h } else { 20m })
    match comeback {
      :reload => tab.reload()
      :back => tab.back()
      :link => for link in [css(".street"), "Enter a count"] { tab.click(link) }
      :new_tab => tab = olga.open_tab("/streets/{elm}/enter")
    }

    expect resumed_entry(tab) == ["2027-03-01", "35", "42"]
    tab.click("Save count")
    expect table_rows(tab) == [
      "Mon, Mar 1, 2027 | 8:45–9:00 AM | Northbound | 42 | 3 | 7 | Organizer olga@example.com | In the typical day",
    ]

    tab.click("Enter a count")
    expect resumed_entry(tab).last() == ""
  })
}

test "an entry that's over the limit stays on the device until it can be saved"
    with scenarios, test_tabs {
  set_time_limit(120s)
  play(() => {
    (olga, elm) = at_the_limit()
    refused = olga.open_tab("/streets/{elm}/enter")
    type_tally(refused, "Northbound", ["42", "3", "7"])
    refused.type("Note", "Rain")
    for button in ["I counted Southbound", "Save count"] { refused.click(button) }
    expect refused.screen().contains(over_limit)
    refused.close()

    wait(25h)
    tab = olga.open_tab("/streets/{elm}/enter")
    expect resumed_entry(tab) == ["2027-03-01", "35", "42"]
    tab.click("Save count")
    expect latest_count(olga, elm).reading.label() == "42 cars, 3 trucks, 7 bicycles, “Rain”"
  })
}

test "an entry that's canceled doesn't come back" with scenarios, test_tabs {
  play(() => {
    (olga, elm) = with_elm()
    tab = olga.open_tab("/streets/{elm}/enter")
    tab.type("Cars, Northbound", "42")
    for button in ["Cancel", "Enter a count"] { tab.click(button) }
    expect resumed_entry(tab) == ["2027-03-01", "35", ""]
  })
}

test "a neighbor corrects their count, and then deletes it" with scenarios, test_tabs {
  play(() => {
    ((_, elm), ann) = (with_elm(), joined("ann"))
    ann.send(Server.counts.add(elm, sheet_at(february(1), "08:00", cars(500))))
    tab = ann.open_tab("/streets/{elm}/counts")
    tab.click("Correct Northbound, Mon, Feb 1, 8:00–8:15 AM")
    tab.type("Cars", "50")
    tab.click("Save")
    expect table_rows(tab)
      == ["Mon, Feb 1, 2027 | 8:00–8:15 AM | Northbound | 50 | 0 | 0 | ann | In the typical day"]

    tab.click("Correct Northbound, Mon, Feb 1, 8:00–8:15 AM")
    tab.click("Delete")
    tab.click("Delete it")
    expect tab.is_visible("Nobody has counted here yet.")
  })
}

test "the spreadsheet has every count, and a note can't run as a formula"
    with scenarios, test_tabs {
  play(() => {
    ((_, elm), ann) = (with_elm(), joined("ann"))
    sheet = sheet_at(february(6), "08:00", Tally { cars: 9, trucks: 2, bicycles: 1 })
    ann.send(Server.counts.add(elm, Sheet { ..sheet, note: "=1+1" }))
    tab = ann.open_tab("/streets/{elm}/counts")
    tab.click("Download all")
    expect tab.downloads()[0].text().lines()[1]
      == `"2027-02-06","8:00–8:15 AM","Northbound","9","2","1","ann","'=1+1","Weekend","",""`
  })
}

// Returns the organizer, and a street on which two people called ann have counted.
fn with_namesakes() -> (TestClient, Text) {
  ((olga, elm), ann, mal) = (with_elm(), joined("ann"), joined("mal"))
  _ = mal.send(Server.account.rename(Edit.of("mal", "ann")))
  ann.send(Server.counts.add(elm, sheet_at(february(2), "08:00", cars(40))))
  mal.send(Server.counts.add(elm, sheet_at(february(1), "08:00", cars(0))))
  (olga, elm)
}

test "an organizer sees each counter's address, but not on paper or in the spreadsheet"
    with scenarios, test_tabs {
  set_time_limit(120s)
  play(() => {
    (olga, elm) = with_namesakes()
    tab = olga.open_tab("/streets/{elm}/counts")
    expect table_rows(tab) == [
      "Tue, Feb 2, 2027 | 8:00–8:15 AM | Northbound | 40 | 0 | 0 | ann ann@example.com | In the typical day",
      "Mon, Feb 1, 2027 | 8:00–8:15 AM | Northbound | 0 | 0 | 0 | ann mal@example.com | In the typical day",
    ]
    tab.click("Download all")
    expect not tab.downloads()[0].text().contains("@")

    for address in ["/streets/{elm}/counts", "/people"] {
      tab.visit(address)
      for is_printing in [false, true] {
        tab.set_printing(is_printing)
        expect tab.has_text(css(".shell"), "ann")
          and tab.has_text(css(".shell"), "@") != is_printing
      }
    }
  })
}

test "a neighbor who reads the counts is sent no address" with scenarios, test_tabs {
  set_time_limit(120s)
  play(() => {
    (_, elm) = with_namesakes()
    tab = joined("bo").open_tab("/streets/{elm}/counts")
    expect table_rows(tab).size == 2
    for address in ["/streets/{elm}", "/streets/{elm}/slots/32", "/people"] { tab.visit(address) }
    expect not tab.received_text().contains("@example.com")
  })
}

// ## People crossing

test "a crossing count is typed in, listed and corrected, with no cells for vehicles"
    with scenarios, test_tabs {
  set_time_limit(120s)
  play(() => {
    (_, elm) = with_crossing()
    tab = joined("ann").open_tab("/streets/{elm}/enter")
    type_tally(tab, "Northbound", ["41", "0", "7"])
    for box in ["I counted Southbound", "I counted people crossing"] { tab.click(box) }
    expect tab.is_visible("Include everyone who walks or wheels across, either way.")
    tab.type("Adults", "2001")
    tab.click("Save count")
    expect tab.is_visible("Enter a whole number from 0 to 2,000.")
    tab.type("Adults", "12")
    tab.click("Save count")
    expect tab.address() == "/streets/{elm}/enter"  // A blank isn't zero children.
    tab.type("Children", "0")
    tab.click("Save count")

    tab.click("Correct People crossing, Mon, Mar 1, 8:45–9:00 AM")
    tab.type("Children", "5")
    tab.click("Save")
    expect tab.texts(css("thead th"))[2..8]
      == ["Direction", "Cars", "Trucks", "Bicycles", "Adults", "Children"]
    expect tab.texts(css("tbody tr:nth-child(1) > *"))[2..8]
      == ["Northbound", "41", "0", "7", "", ""]
    expect tab.texts(css("tbody tr:nth-child(2) > *"))[2..8] == ["", "", "", "", "12", "5"]
    tab.resize(1_100, 600)
    expect tab.bounding_boxes(css("tbody button")).all(it => it.x + it.width <= 1_100.0)

    tab.click("Download all")
    lines = tab.downloads()[0].text().lines()
    expect lines[0].contains("Direction,Cars,Trucks,Bicycles,Adults,Children,Counted by")
    expect lines[1..] == [
      "2027-03-01,8:45–9:00 AM,Northbound,41,0,7,,,ann,,In the typical day,,",
      "2027-03-01,8:45–9:00 AM,,,,,12,5,ann,,In the typical day,,",
    ]
  })
}

test "a crossing that wasn't watched isn't saved" with scenarios, test_tabs {
  play(() => {
    (olga, elm) = with_crossing()
    tab = olga.open_tab("/streets/{elm}/enter")
    for direction in ["Northbound", "Southbound"] { type_tally(tab, direction, ["1", "0", "0"]) }
    if each(false, true) {
      tab.click("I counted people crossing")
      tab.type("Adults", "3")
      tab.click("I counted people crossing")
    }

    tab.click("Save count")
    expect olga.send(Server.counts.on_street(elm)).map(it => it.reading.people) == [none, none]
  })
}

test "an entry's vehicles can still be saved if crossing counts are turned off meanwhile"
    with scenarios, test_tabs {
  set_time_limit(120s)
  play(() => {
    (olga, elm) = with_crossing()
    tab = olga.open_tab("/streets/{elm}/enter")
    type_tally(tab, "Northbound", ["41", "0", "7"])
    for box in ["I counted Southbound", "I counted people crossing"] { tab.click(box) }
    for field in ["Adults", "Children"] { tab.type(field, "3") }
    set_crossing(olga, elm, none)
    tab.reload()
    expect resumed_entry(tab).last() == "41" and tab.value("Adults") == "3"
    tab.click("Save count")
    expect tab.has_text(css("form"), "aren't being counted")

    for button in ["I counted people crossing", "Save count"] { tab.click(button) }
    expect saved_counts(olga, elm) == ["41 cars, 0 trucks, 7 bicycles"]
  })
}

// ## At the curb

test "taps last through a reload and a lost signal, and are saved for the slot they began in"
    with scenarios, test_tabs {
  set_time_limit(120s)
  play(() => {
    (_, elm) = with_elm()
    tab = joined("ann").open_tab("/streets/{elm}")
    tab.click("Count now")
    expect tab.is_visible("Count 9:00–9:15 AM") and tab.has_text(css(".alert"), "Outside the hours")
    tab.click("Count both directions")
    for key in ["f", "f"] { tab.press(key) }
    for label in ["Cars, Northbound", "Trucks, Northbound", "Trucks, Southbound"] {
      tab.click(label)
    }

    tab.click("Undo last tap")
    tab.press("l")
    tab.reload()
    tab.set_network(:offline)
    tab.double_click("Cars, Southbound")
    expect tab.texts(css(".key strong")) == ["3", "1", "0", "2", "0", "1"]
    expect not tab.is_visible("Save count")

    wait(16m)
    tab.set_network(:ok)
    tab.press("f")
    tab.click("Save count")
    tab.click("Counts")
    expect table_rows(tab) == [
      "Mon, Mar 1, 2027 | 9:00–9:15 AM | Northbound | 3 | 1 | 0 | ann | Outside the hours",
      "Mon, Mar 1, 2027 | 9:00–9:15 AM | Southbound | 2 | 0 | 1 | ann | Outside the hours",
    ]
    tab.click("Count now")
    expect tab.is_visible("Count both directions")
  })
}

test "a latecomer waits for the street's next slot, and saves only the direction they watched"
    with scenarios, test_tabs {
  set_time_limit(120s)
  play(() => {
    (olga, _) = with_elm()
    lake = add_street(olga, lake_plan())
    wait(14m)
    tab = olga.open_tab("/streets/{lake}/count")
    tab.click("Count only Southbound")
    expect tab.is_disabled("Cars, Southbound") and tab.has_text(css("h1"), "Starts in")
    wait(61s)
    tab.click("Cars, Southbound")
    wait(15m)
    tab.click("Save count")
    tab.click("Counts")
    expect table_rows(tab) == [
      "Mon, Mar 1, 2027 | 3:15–3:30 AM | Southbound | 1 | 0 | 0 | Organizer olga@example.com | Outside the hours",
    ]
  })
}

// Leaves the counter's screen while its time runs out, since that's drawn every second.
fn wait_out_the_count(tab: BrowserTab) {
  tab.click("Your turns")
  wait(15m)
  tab.back()
}

test "the crossing is tapped beside the vehicles or alone, and only what was watched is saved"
    with scenarios, test_tabs {
  set_time_limit(120s)
  play(() => {
    ((_, elm), ann) = (with_crossing(until: 10), joined("ann"))
    tab = ann.open_tab("/streets/{elm}/count")
    expect tab.is_visible("Include everyone who walks or wheels across, either way.")
    for button in ["Watch the crossing too", "Count both directions and the crossing"] {
      tab.click(button)
    }

    for key in ["f", "f", "f", "g", "h"] { tab.press(key) }
    for button in ["Adults, People crossing", "Children, People crossing", "Undo last tap"] {
      tab.click(button)
    }

    tab.reload()
    expect tab.texts(css(".key strong")) == ["3", "0", "0", "0", "0", "0", "2", "1"]
    wait_out_the_count(tab)
    for button in ["Save count", "Count now", "Count only the crossing"] { tab.click(button) }
    expect tab.texts(css(".key strong")) == ["0", "0"]
    wait_out_the_count(tab)
    for button in ["Save count", "Enter a count"] { tab.click(button) }

    type_tally(tab, "Northbound", ["9", "0", "0"])
    for box in ["I counted Southbound", "I counted people crossing"] { tab.click(box) }
    for field in ["Adults", "Children"] { tab.type(field, "4") }
    tab.click("Save count")
    expect tab.has_text(css("form"), "already saved a count of “People crossing”")
    expect table_rows(ann.open_tab("/streets/{elm}/counts")) == [
      "Mon, Mar 1, 2027 | 9:15–9:30 AM | 0 | 0 | ann | In the typical day",
      "Mon, Mar 1, 2027 | 9:00–9:15 AM | Northbound | 3 | 0 | 0 | ann | In the typical day",
      "Mon, Mar 1, 2027 | 9:00–9:15 AM | Southbound | 0 | 0 | 0 | ann | In the typical day",
      "Mon, Mar 1, 2027 | 9:00–9:15 AM | 2 | 1 | ann | In the typical day",
    ]
    day = ann.send(Server.typical_day.of_street(elm))
    expect day.first.slots[9] is none and day.second.slots[9] is none
  })
}

test "tapped vehicles can still be saved if crossing counts are turned off meanwhile"
    with scenarios, test_tabs {
  set_time_limit(120s)
  play(() => {
    (olga, elm) = with_crossing()
    tab = olga.open_tab("/streets/{elm}/count")
    for button in ["Watch the crossing too", "Count Southbound and the crossing"] {
      tab.click(button)
    }

    for key in ["j", "g"] { tab.press(key) }
    set_crossing(olga, elm, none)
    wait_out_the_count(tab)
    tab.click("Save just the vehicles")
    expect saved_counts(olga, elm) == ["1 car, 0 trucks, 0 bicycles"]
  })
}

// What a browser leaves of small and large phones, upright and on their sides.
const phones: [(Int, Int)] = [
  (320, 480), (360, 640), (375, 553), (390, 844), (480, 320), (568, 320), (667, 320), (740, 320),
  (844, 340), (932, 430),
]

// Every set of keys that a street can have, by the button that starts it.
const crossing_pads: [(Str, Int)] = [
  ("Count both directions and the crossing", 8),
  ("Count South South South South South and the crossing", 5),
  ("Count only the crossing", 2),
]

const road_pads: [(Str, Int)] = [
  ("Count both directions", 6),
  ("Count only South South South South South", 3),
]

// Returns the organizer, and a street whose names are about as long as they can be.
fn with_long_names(crossing: Crossing?) -> (TestClient, Text) {
  (olga, street) = with_street(StreetPlan {
    ..elm_plan(),
    name: "Long Street ".repeat(6),
    first_direction: "North ".repeat(5).trim(),
    second_direction: "South ".repeat(5).trim(),
    crossing,
  })

  _ = olga.send(Server.account.rename(Edit.of("Organizer", "Olga the Organizer of Long Street")))
  (olga, street)
}

fn start_pad(tab: BrowserTab, button: Str) {
  if button.ends_with("and the crossing") { tab.click("Watch the crossing too") }
  tab.click(button)
}

// Opens a street's counter on a touch screen.
fn on_phone(counter: TestClient, street_id: Str, width: Int, height: Int) -> BrowserTab {
  open_blank_tab(browser: "phone").add_touch_screen()
  tab = counter.open_tab("/streets/{street_id}/count", browser: "phone")
  tab.resize(width, height)
  tab
}

// Taps a point of the window, whatever is there by now.
fn tap_at(tab: BrowserTab, x: F64, y: F64) {
  page = tab.bounding_box(css("html"))
  tab.finger_down(css("html"), x - page.x, y - page.y)
  tab.finger_up()
}

fn tap_top_to_bottom(tab: BrowserTab, key: BoundingBox) {
  for y in [key.y + 2.0, key.y + key.height / 2.0, key.y + key.height - 2.0] {
    tap_at(tab, key.x + key.width / 2.0, y)
  }
}

// Every key, and then Undo.
fn pad_buttons(tab: BrowserTab) -> List<BoundingBox> {
  tab.bounding_boxes(css(".key")) + [tab.bounding_box("Undo last tap")]
}

fn expect_full_view(tab: BrowserTab, boxes: [BoundingBox], width: Int, height: Int) {
  bars = tab.bounding_boxes(css(".shell > header, .shell nav"))
  for box in boxes {
    expect 0.0 <= box.x <= F64(width) - box.width and 0.0 <= box.y <= F64(height) - box.height
    expect not bars.any(bar => bar.overlaps(box))
  }
}

fn expect_pad_to_fit(tab: BrowserTab, keys: Int, under: [Str] = []) {
  for (width, height) in phones {
    tab.resize(width, height)
    boxes = pad_buttons(tab)
    messages = under.flat_map(message => tab.bounding_boxes(message))
    expect boxes.size == keys + 1
    expect_full_view(tab, boxes, width, height)
    for box in boxes {
      expect (boxes + messages).count(other => other.overlaps(box)) == 1
    }

    expect boxes[..keys].all(key => key.width >= 40.0 and key.height >= 40.0)

    // If the page could scroll, a tap that slides would move the keys.
    expect tab.bounding_box(css("html")).height <= F64(height)
  }
}

test "every key fits a phone's screen, on any street and however long the names are"
    with scenarios, test_tabs {
  set_time_limit(120s)
  play(() => {
    (has_crossing, has_touch) = (each(false, true), each(true, false))
    (olga, street) = with_long_names(if has_crossing { Crossing {} } else { none })
    tab = if has_touch {
      on_phone(olga, street, 320, 480)
    } else {
      olga.open_tab("/streets/{street}/count")
    }

    for (button, keys) in if has_crossing { crossing_pads + road_pads } else { road_pads.list() } {
      tab.resize(320, 480)
      start_pad(tab, button)
      expect_pad_to_fit(tab, keys)
      for step in ["Discard", "Discard it"] { tab.click(step) }
    }
  })
}

test "no message covers a key, after a save or without a signal" with scenarios, test_tabs {
  set_time_limit(120s)
  play(() => {
    (olga, elm) = with_crossing()
    tab = on_phone(olga, elm, 320, 480)
    tab.click("Count both directions")
    wait_out_the_count(tab)
    for button in ["Save count", "Count now"] { tab.click(button) }
    start_pad(tab, "Count both directions and the crossing")
    expect_pad_to_fit(tab, 8, under: [css("[aria-label=Notifications] > *")])
    tab.set_network(:offline)
    wait(40s)
    expect tab.has_text(css("#notices"), "couldn't be brought up to date")
    expect_pad_to_fit(tab, 8, under: [css("#notices")])
  })
}

test "on a street with no crossing, all of each key can be tapped on a small phone"
    with scenarios, test_tabs {
  set_time_limit(120s)
  play(() => {
    ((_, elm), (width, height)) = (with_elm(), each((320, 480), (375, 553), (480, 320), (667, 320)))
    tab = on_phone(joined("ann"), elm, width, height)
    for (button, keys) in [("Count both directions", 6), ("Count only Southbound", 3)] {
      tab.click(button)
      boxes = pad_buttons(tab)
      expect_full_view(tab, boxes, width, height)
      for key in boxes[..keys] { tap_top_to_bottom(tab, key) }
      expect tab.address() == "/streets/{elm}/count"
      expect tab.texts(css(".key strong")) == List.filled(keys, Text("3"))
      expect pad_buttons(tab) == boxes
      for step in ["Discard", "Discard it"] { tab.click(step) }
    }
  })
}

// Brings a count that has just begun to its last 20 seconds.
fn skip_to_the_end(tab: BrowserTab) {
  tab.click("Your turns")
  wait(15m - 20s)
  tab.back()
}

fn watch_the_time_run_out(tab: BrowserTab) {
  wait(21s)
  expect tab.is_visible("Time's up")
}

test "taps that go on after the time has run out remove no cars" with scenarios, test_tabs {
  set_time_limit(120s)
  play(() => {
    ((_, elm), ann) = (with_crossing(), joined("ann"))
    tab = on_phone(ann, elm, 390, 750)
    tab.click("Count both directions")
    skip_to_the_end(tab)
    for _ in 0..5 { tap_at(tab, 90.0, 335.0) }
    watch_the_time_run_out(tab)
    for _ in 0..3 { tap_at(tab, 90.0, 335.0) }
    wait(1m)
    tap_at(tab, 90.0, 335.0)
    expect tab.texts(css(".key strong")) == ["5", "0", "0", "0", "0", "0"]
    expect saved_counts(ann, elm).is_empty()
    tab.tap("Save count")
    expect saved_counts(ann, elm)
      == ["5 cars, 0 trucks, 0 bicycles", "0 cars, 0 trucks, 0 bicycles"]
  })
}

test "a late tap on any of eight keys does nothing, and the count can still be undone and saved"
    with scenarios, test_tabs {
  set_time_limit(120s)
  play(() => {
    ((_, elm), ann) = (with_crossing(), joined("ann"))
    (width, height) = each((320, 480), (375, 553), (412, 780))
    tab = on_phone(ann, elm, width, height)
    start_pad(tab, "Count both directions and the crossing")
    skip_to_the_end(tab)
    keys = tab.bounding_boxes(css(".key"))
    for key in keys {
      for _ in 0..2 {
        tap_at(tab, key.x + key.width / 2.0, key.y + key.height / 2.0)
      }
    }

    watch_the_time_run_out(tab)
    for key in keys { tap_top_to_bottom(tab, key) }
    expect tab.texts(css(".key strong")) == List.filled(8, Text("2"))
    expect not tab.is_visible(css("dialog")) and saved_counts(ann, elm).is_empty()

    tab.tap("Undo last tap")
    tab.type("Note", "Rain")
    tab.tap("Save count")
    expect saved_counts(ann, elm) == [
      "2 cars, 2 trucks, 2 bicycles, “Rain”",
      "2 cars, 2 trucks, 2 bicycles, “Rain”",
      "2 adults, 1 child, “Rain”",
    ]
  })
}

// `keys` has where the keys were on each of the phones, while the timer ran.
fn expect_no_control_on(tab: BrowserTab, keys: [List<BoundingBox>]) {
  for phone, (width, height) in phones {
    tab.resize(width, height)
    for control in tab.bounding_boxes(css("a, input, button:not(.key)")) {
      expect not keys[phone].any(key => key.overlaps(control))
    }

    expect tab.bounding_box(css("html")).height <= F64(height)
    wanted = tab.bounding_boxes(css("main input, main button:not(.key)"))
    expect wanted.size == 4  // Note, Save, Undo and Discard
    expect_full_view(tab, wanted, width, height)
  }
}

fn keys_on_each_phone(tab: BrowserTab) -> List<List<BoundingBox>> {
  var keys = List<List<BoundingBox>>()
  for (width, height) in phones {
    tab.resize(width, height)
    keys.push(tab.bounding_boxes(css(".key")))
  }

  keys
}

test "once the time has run out, no other control is where a key was" with scenarios, test_tabs {
  set_time_limit(120s)
  play(() => {
    (button, _) = (crossing_pads + road_pads)[each(0..5)]
    (olga, street) = with_long_names(if button.contains("crossing") { Crossing {} } else { none })
    tab = on_phone(olga, street, 320, 480)
    start_pad(tab, button)
    skip_to_the_end(tab)
    keys = keys_on_each_phone(tab)
    watch_the_time_run_out(tab)
    expect_no_control_on(tab, keys)
  })
}

test "no warning or refusal pushes a control to where a key was" with scenarios, test_tabs {
  set_time_limit(120s)
  play(() => {
    (olga, elm) = with_crossing(until: 10)
    tab = on_phone(olga, elm, 320, 480)
    start_pad(tab, "Count both directions and the crossing")
    keys = keys_on_each_phone(tab)
    wait_out_the_count(tab)
    set_crossing(olga, elm, none)
    olga.send(Server.counts.add(elm, sheet_at(march(1), "09:00", cars(5))))
    wait(3s)
    for (note, refusal) in [("Rain ".repeat(50), "Keep the note to"), ("Rain", "already saved")] {
      tab.type("Note", note)
      tab.click("Save just the vehicles")
      expect tab.has_text(css("form"), refusal)
      expect_no_control_on(tab, keys)
    }
  })
}

test "two thumbs that are down at once count a vehicle each" with scenarios, test_tabs {
  set_time_limit(120s)
  play(() => {
    (olga, elm) = with_elm()
    tab = olga.open_tab("/streets/{elm}/count")
    tab.click("Count both directions")
    tab.finger_down("Cars, Northbound", 20.0, 20.0, finger: 1)
    tab.finger_down("Cars, Southbound", 20.0, 20.0, finger: 2)
    for finger in [1, 2] { tab.finger_up(finger: finger) }
    expect tab.texts(css(".key strong")) == ["1", "0", "0", "1", "0", "0"]
  })
}

const pad_keys: [(Str, Str)] = [
  ("Cars, Northbound", "f"), ("Trucks, Northbound", "d"), ("Bicycles, Northbound", "s"),
  ("Cars, Southbound", "j"), ("Trucks, Southbound", "k"), ("Bicycles, Southbound", "l"),
]

type Press = finger | mouse | enter | shortcut

test "each press counts one vehicle, however it's made" with scenarios, test_tabs {
  set_time_limit(120s)
  play(() => {
    (olga, elm) = with_elm()
    tab = olga.open_tab("/streets/{elm}/count")
    tab.click("Count both directions")
    var expected = List.filled(pad_keys.size, 0)
    for position, (label, shortcut) in pad_keys {
      for press in Press.all {
        match press {
          :finger => tab.tap(label)
          :mouse => tab.click(label)
          :enter => tab.press_in(label, "enter")
          :shortcut => tab.press(shortcut)
        }

        expected[position] += 1
        expect tab.texts(css(".key strong")) == expected.map(passed => "{passed}")
      }

      // One thumb rests on this key while the other taps each of them.
      tab.finger_down(label, 20.0, 20.0, finger: 1)
      for other, (other_label, _) in pad_keys {
        tab.finger_down(other_label, 80.0, 20.0, finger: 2)
        tab.finger_up(finger: 2)
        expected[other] += 1
      }

      tab.finger_up(finger: 1)
      expected[position] += 1
      expect tab.texts(css(".key strong")) == expected.map(passed => "{passed}")
    }
  })
}

// Returns a tab whose count of 9:00 has just ended, with one car northbound.
fn finished_counting(counter: TestClient, street_id: Str) -> BrowserTab {
  tab = counter.open_tab("/streets/{street_id}/count")
  tab.click("Count only Northbound")
  tab.press("f")
  wait_out_the_count(tab)
  tab
}

test "taps that are over the limit stay on the device until they can be saved"
    with scenarios, test_tabs {
  set_time_limit(120s)
  play(() => {
    (olga, elm) = at_the_limit()
    refused = finished_counting(olga, elm)
    refused.type("Note", "Rain")
    refused.click("Save count")
    expect refused.screen().contains(over_limit)
    refused.close()

    wait(24h)
    tab = olga.open_tab("/streets/{elm}/count")
    tab.click("Save count")
    saved = latest_count(olga, elm)
    expect Spell { date: saved.date, slot: saved.slot } == spell_at(march(1), "09:00")
    expect saved.reading == Reading { tally: cars(1), note: "Rain" }
  })
}

test "a slow save doesn't wipe the count that was begun meanwhile" with scenarios, test_tabs {
  play(() => {
    (olga, elm) = with_elm()
    tab = finished_counting(olga, elm)
    tab.set_network(:late_reply(20s))
    for button in ["Save count", "Discard", "Discard it", "Count only Southbound"] {
      tab.click(button)
    }

    tab.press("j")
    wait(30s)
    expect tab.texts(css(".key strong")) == ["1", "0", "0"]
  })
}

type Ending = slow_request | slow_reply | open_dialog
type Place = same_screen | screen_reopened | other_tab

const overlaps: [(Ending, Place)] = [
  (:slow_request, :same_screen), (:slow_request, :screen_reopened), (:slow_request, :other_tab),
  (:slow_reply, :same_screen), (:slow_reply, :screen_reopened), (:slow_reply, :other_tab),
  (:open_dialog, :other_tab),  // The dialog blocks its own tab.
]

test "saving or discarding one count leaves the next, however late that happens"
    with scenarios, test_tabs {
  set_time_limit(120s)
  play(() => {
    ((olga, elm), (ending, place)) = (with_elm(), overlaps[each(0..overlaps.size)])
    first_tab = finished_counting(olga, elm)
    if ending is :slow_request { first_tab.set_network(:late_request(8s)) }
    if ending is :slow_reply { first_tab.set_network(:late_reply(8s)) }
    first_tab.click(if ending is :open_dialog { "Discard" } else { "Save count" })

    tab = if place is :other_tab { olga.open_tab("/streets/{elm}/count") } else { first_tab }
    if place is :screen_reopened {
      tab.click("Your turns")
      tab.back()
    }

    for button in ["Discard", "Discard it", "Count only Southbound"] { tab.click(button) }
    tab.press("j")
    if ending is :open_dialog { first_tab.click("Discard it") }
    wait(30s)
    tab.press("k")
    tab.reload()
    expect tab.texts(css(".key strong")) == ["1", "1", "0"]

    saved = olga.send(Server.counts.on_street(elm)).map(count => count.reading.tally)
    expect saved == List.filled(if ending is :open_dialog { 0 } else { 1 }, some(cars(1)))
  })
}

test "someone who leaves during a save isn't moved, or asked to save it again"
    with scenarios, test_tabs {
  play(() => {
    (olga, elm) = with_elm()
    tab = finished_counting(olga, elm)
    tab.set_network(:late_reply(8s))
    for button in ["Save count", "Your turns"] { tab.click(button) }
    wait(30s)
    expect tab.address() == "/turns"
    tab.back()
    expect tab.is_visible("Count both directions")
  })
}

// ## The street's own time

// Sets every clock to this moment, and returns Ann and a street in this zone that counts all day.
fn street_in(zone: Str, now: Str) -> (TestClient, Text) {
  move_clock((time.parse(now) else panic("no such time")) - Moment.from_ms(checkpoint().at))
  (_, street) = with_street(StreetPlan { ..elm_plan(), hours: Hours { start: 0, end: 24 }, zone })
  (joined("ann"), street)
}

// The server has Havana four hours behind UTC in January 2027, and Chromium 156 has it five.
test "taps are shown and saved at the server's time for the street, even without a signal"
    with scenarios, test_tabs {
  set_time_limit(120s)
  play(() => {
    (ann, street) = street_in("America/Havana", "2027-01-08T13:00:00Z")
    tab = on_phone(ann, street, 390, 750)
    expect tab.is_visible("Count 9:00–9:15 AM")
    tab.click("Count both directions")
    skip_to_the_end(tab)
    tab.set_network(:offline)
    tab.click("Cars, Northbound")
    watch_the_time_run_out(tab)
    expect tab.has_text(css(".countdown"), "Fri, Jan 8, 9:00–9:15 AM")
    tab.set_network(:ok)
    tab.click("Save count")
    saved = latest_count(ann, street)
    expect Spell { date: saved.date, slot: saved.slot } == spell_at(in_2027(1, 8), "09:00")
    day = ann.send(Server.typical_day.of_street(street))
    expect day.first.slots[8 * 4] is none and day.first.slots[9 * 4] is not none

    wait(5m)
    tab.click("Enter a count")
    expect resumed_entry(tab) == ["2027-01-08", "{9 * 4}", ""]
  })
}

test "taps from the street's first slot on Monday aren't saved for Sunday"
    with scenarios, test_tabs {
  set_time_limit(120s)
  play(() => {
    (ann, street) = street_in("America/Havana", "2027-01-11T04:00:00Z")
    tab = on_phone(ann, street, 390, 750)
    for button in ["Count only Northbound", "Cars, Northbound"] { tab.click(button) }
    wait_out_the_count(tab)
    for button in ["Save count", "Counts"] { tab.click(button) }
    expect table_rows(tab)
      == ["Mon, Jan 11, 2027 | 12:00–12:15 AM | Northbound | 1 | 0 | 0 | ann | In the typical day"]
  })
}

// ## The keyboard

fn press_each(tab: BrowserTab, keys: Str) {
  for key in keys.chars { tab.press("{key}") }
}

test "the keys go on counting after the account menu is closed, but not in the note"
    with scenarios, test_tabs {
  set_time_limit(120s)
  play(() => {
    (_, elm) = with_elm()
    tab = joined("ann").open_tab("/streets/{elm}/count")
    tab.click("Count both directions")
    skip_to_the_end(tab)
    press_each(tab, "fff")
    tab.click("Account")
    tab.press("escape")
    press_each(tab, "fffff")
    expect tab.texts(css(".key strong")) == ["8", "0", "0", "0", "0", "0"]

    for target in ["Account", css(".floating-backdrop")] { tab.click(target) }
    press_each(tab, "jj")
    watch_the_time_run_out(tab)
    tab.click("Note")
    press_each(tab, "fog")
    expect tab.value("Note") == "fog"
    expect tab.texts(css(".key strong")) == ["8", "0", "0", "2", "0", "0"]
  })
}

test "a key counts once wherever the focus is, unless a menu or a dialog is open"
    with scenarios, test_tabs {
  set_time_limit(120s)
  play(() => {
    (olga, elm) = with_elm()
    tab = olga.open_tab("/streets/{elm}/count")
    tab.click("Count only Northbound")

    // Undo is disabled while it has the focus, and then Tab goes all the way round the page.
    tab.press("f")
    tab.click("Undo last tap")
    var counted = 0
    for _ in 0..tab.count(css("a, button")) + 2 {
      press_each(tab, "fj")
      for other in ["ctrl+f", "alt+f", "meta+f"] { tab.press(other) }
      counted += 1
      expect tab.texts(css(".key strong")) == ["{counted}", "0", "0"]
      tab.press("tab")
    }

    for (opener, closer) in [("Account", "escape"), ("Account", "tab"), ("Discard", "escape")] {
      tab.click(opener)
      press_each(tab, "fds")
      tab.press(closer)
      tab.key_down("f")
      tab.key_repeat("f")
      tab.key_up("f")
      counted += 1
      expect tab.texts(css(".key strong")) == ["{counted}", "0", "0"]
    }

    tab.click("Your turns")
    tab.press("f")
    tab.back()
    tab.press("f")
    expect tab.texts(css(".key strong")) == ["{counted + 1}", "0", "0"]
  })
}
