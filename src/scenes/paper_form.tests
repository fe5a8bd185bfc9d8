// Typing in a count that was made on paper, under "Enter a count".
import test_tabs { css }
import server/scenarios { wait }
import ../account { joined }
import ../counts
import ../main { play }
import ./fixtures {
  at_the_limit, latest_count, over_limit, saved_counts, set_crossing, with_crossing, with_elm,
}
import ./tabs { resumed_entry, table_rows, type_tally }

test "a neighbor enters a count from paper, and it's saved once whatever the network does"
    with scenarios, test_tabs {
  play(() => {
    (_, elm) = with_elm()
    tab = joined("ann").open_tab("/streets/{elm}/counts")
    expect tab.is_visible("Nobody has counted here yet.")
    tab.click("Enter a count")
    tab.type("Date", "2027-02-02")
    tab.type("Time", "8:15–8:30 AM")
    type_tally(tab, "Northbound", ["41", "3", "7"])
    type_tally(tab, "Southbound", ["22", "0", "1"])
    tab.set_network(each(:ok, :lost_request(1), :lost_reply(1), :repeat(5s)))
    tab.click("Save count")
    wait(45s)
    expect table_rows(tab) == [
      "Tue, Feb 2, 2027 | 8:15–8:30 AM | Northbound | 41 | 3 | 7 | ann | In the typical day",
      "Tue, Feb 2, 2027 | 8:15–8:30 AM | Southbound | 22 | 0 | 1 | ann | In the typical day",
    ]
  })
}

test "a mistake is explained, and a blank is never saved as a zero" with scenarios, test_tabs {
  play(() => {
    ((_, elm), ann) = (with_elm(), joined("ann"))
    tab = ann.open_tab("/streets/{elm}/enter")
    type_tally(tab, "Northbound", ["-4", "0", "0"])
    tab.click("Save count")
    expect tab.is_visible("Enter a whole number from 0 to 2,000.")
    tab.type("Cars, Northbound", "4")
    tab.click("Save count")
    expect ann.send(Server.counts.on_street(elm)).is_empty()

    tab.click("I counted Southbound")
    tab.click("Save count")
    expect table_rows(tab)
      == ["Mon, Mar 1, 2027 | 8:45–9:00 AM | Northbound | 4 | 0 | 0 | ann | In the typical day"]
  })
}

test "a reload doesn't move half-entered numbers to a later slot" with scenarios, test_tabs {
  play(() => {
    (olga, elm) = with_elm()
    tab = olga.open_tab("/streets/{elm}/enter")
    tab.type("Cars, Northbound", "42")
    wait(20m)
    tab.reload()
    expect resumed_entry(tab) == ["2027-03-01", "35", "42"]
  })
}

type Comeback = reload | back | link | new_tab

test "an interrupted entry is saved for the slot that it was typed under, and then forgotten"
    with scenarios, test_tabs {
  set_time_limit(120s)
  play(() => {
    ((olga, elm), comeback) = (with_elm(), each(Comeback.reload, :back, :link, :new_tab))
    var tab = olga.open_tab("/streets/{elm}/enter")
    type_tally(tab, "Northbound", ["42", "3", "7"])
    tab.click("I counted Southbound")
    if comeback is :back | :link { tab.click("Streets") }
    if comeback is :new_tab { tab.close() }
    wait(if comeback is :new_tab { 20h } else { 20m })
    match comeback {
      :reload => tab.reload()
      :back => tab.back()
      :link => for link in [css(".street"), "Enter a count"] { tab.click(link) }
      :new_tab => tab = olga.open_tab("/streets/{elm}/enter")
    }

    expect resumed_entry(tab) == ["2027-03-01", "35", "42"]
    tab.click("Save count")
    expect table_rows(tab) == [
      "Mon, Mar 1, 2027 | 8:45–9:00 AM | Northbound | 42 | 3 | 7 | Organizer olga@example.com | In the typical day",
    ]

    tab.click("Enter a count")
    expect resumed_entry(tab).last() == ""
  })
}

test "an entry that's over the limit stays on the device until it can be saved"
    with scenarios, test_tabs {
  set_time_limit(120s)
  play(() => {
    (olga, elm) = at_the_limit()
    refused = olga.open_tab("/streets/{elm}/enter")
    type_tally(refused, "Northbound", ["42", "3", "7"])
    refused.type("Note", "Rain")
    for button in ["I counted Southbound", "Save count"] { refused.click(button) }
    expect refused.screen().contains(over_limit)
    refused.close()

    wait(25h)
    tab = olga.open_tab("/streets/{elm}/enter")
    expect resumed_entry(tab) == ["2027-03-01", "35", "42"]
    tab.click("Save count")
    expect latest_count(olga, elm).reading.label() == "42 cars, 3 trucks, 7 bicycles, “Rain”"
  })
}

test "an entry that's canceled doesn't come back" with scenarios, test_tabs {
  play(() => {
    (olga, elm) = with_elm()
    tab = olga.open_tab("/streets/{elm}/enter")
    tab.type("Cars, Northbound", "42")
    for button in ["Cancel", "Enter a count"] { tab.click(button) }
    expect resumed_entry(tab) == ["2027-03-01", "35", ""]
  })
}

// ## People crossing

test "a crossing count is typed in, listed and corrected, with no cells for vehicles"
    with scenarios, test_tabs {
  set_time_limit(120s)
  play(() => {
    (_, elm) = with_crossing()
    tab = joined("ann").open_tab("/streets/{elm}/enter")
    type_tally(tab, "Northbound", ["41", "0", "7"])
    for box in ["I counted Southbound", "I counted people crossing"] { tab.click(box) }
    expect tab.is_visible("Include everyone who walks or wheels across, either way.")
    tab.type("Adults", "2001")
    tab.click("Save count")
    expect tab.is_visible("Enter a whole number from 0 to 2,000.")
    tab.type("Adults", "12")
    tab.click("Save count")
    expect tab.address() == "/streets/{elm}/enter"  // A blank isn't zero children.
    tab.type("Children", "0")
    tab.click("Save count")

    tab.click("Correct People crossing, Mon, Mar 1, 8:45–9:00 AM")
    tab.type("Children", "5")
    tab.click("Save")
    expect tab.texts(css("thead th"))[2..8]
      == ["Direction", "Cars", "Trucks", "Bicycles", "Adults", "Children"]
    expect tab.texts(css("tbody tr:nth-child(1) > *"))[2..8]
      == ["Northbound", "41", "0", "7", "", ""]
    expect tab.texts(css("tbody tr:nth-child(2) > *"))[2..8] == ["", "", "", "", "12", "5"]
    tab.resize(1_100, 600)
    expect tab.bounding_boxes(css("tbody button")).all(it => it.x + it.width <= 1_100.0)

    tab.click("Download all")
    lines = tab.downloads()[0].text().lines()
    expect lines[0].contains("Direction,Cars,Trucks,Bicycles,Adults,Children,Counted by")
    expect lines[1..] == [
      "2027-03-01,8:45–9:00 AM,Northbound,41,0,7,,,ann,,In the typical day,,",
      "2027-03-01,8:45–9:00 AM,,,,,12,5,ann,,In the typical day,,",
    ]
  })
}

test "a crossing that wasn't watched isn't saved" with scenarios, test_tabs {
  play(() => {
    (olga, elm) = with_crossing()
    tab = olga.open_tab("/streets/{elm}/enter")
    for direction in ["Northbound", "Southbound"] { type_tally(tab, direction, ["1", "0", "0"]) }
    if each(false, true) {
      tab.click("I counted people crossing")
      tab.type("Adults", "3")
      tab.click("I counted people crossing")
    }

    tab.click("Save count")
    expect olga.send(Server.counts.on_street(elm)).map(it => it.reading.people) == [none, none]
  })
}

test "an entry's vehicles can still be saved if crossing counts are turned off meanwhile"
    with scenarios, test_tabs {
  set_time_limit(120s)
  play(() => {
    (olga, elm) = with_crossing()
    tab = olga.open_tab("/streets/{elm}/enter")
    type_tally(tab, "Northbound", ["41", "0", "7"])
    for box in ["I counted Southbound", "I counted people crossing"] { tab.click(box) }
    for field in ["Adults", "Children"] { tab.type(field, "3") }
    set_crossing(olga, elm, none)
    tab.reload()
    expect resumed_entry(tab).last() == "41" and tab.value("Adults") == "3"
    tab.click("Save count")
    expect tab.has_text(css("form"), "aren't being counted")

    for button in ["I counted people crossing", "Save count"] { tab.click(button) }
    expect saved_counts(olga, elm) == ["41 cars, 0 trucks, 7 bicycles"]
  })
}
