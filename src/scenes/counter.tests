// Counting at the curb with the tap counter, from getting ready to saving.
import test_tabs { BrowserTab, css }
import server/scenarios { TestClient, becomes_true, wait }
import ../../share/slots { Spell }
import ../../share/traffic { Reading }
import ../account { joined, sign_in_by_form }
import ../counts
import ../main { play }
import ../people { id_of }
import ../typical_day
import ./fixtures {
  add_street, at_the_limit, cars, lake_plan, latest_count, march, over_limit, saved_counts,
  set_crossing, spell_at, with_crossing, with_elm,
}
import ./tabs { table_rows, type_tally, wait_out_the_count }

test "taps last through a reload and a lost signal, and are saved for the slot they began in"
    with scenarios, test_tabs {
  set_time_limit(120s)
  play(() => {
    (_, elm) = with_elm()
    tab = joined("ann").open_tab("/streets/{elm}")
    tab.click("Count now")
    expect tab.is_visible("Count 9:00–9:15 AM") and tab.has_text(css(".alert"), "Outside the hours")
    tab.click("Count both directions")
    for key in ["f", "f"] { tab.press(key) }
    for label in ["Cars, Northbound", "Trucks, Northbound", "Trucks, Southbound"] {
      tab.click(label)
    }

    tab.click("Undo last tap")
    tab.press("l")
    tab.reload()
    tab.set_network(:offline)
    tab.double_click("Cars, Southbound")
    expect tab.texts(css(".key strong")) == ["3", "1", "0", "2", "0", "1"]
    expect not tab.is_visible("Save count")

    wait(16m)
    tab.set_network(:ok)
    tab.press("f")
    tab.click("Save count")
    tab.click("Counts")
    expect table_rows(tab) == [
      "Mon, Mar 1, 2027 | 9:00–9:15 AM | Northbound | 3 | 1 | 0 | ann | Outside the hours",
      "Mon, Mar 1, 2027 | 9:00–9:15 AM | Southbound | 2 | 0 | 1 | ann | Outside the hours",
    ]
    tab.click("Count now")
    expect tab.is_visible("Count both directions")
  })
}

test "the taps and the timer last through a session that ends, and a sign-in"
    with scenarios, test_tabs {
  set_time_limit(120s)
  play(() => {
    ((olga, elm), ann) = (with_elm(until: 8), joined("ann"))
    tab = ann.open_tab("/streets/{elm}/count")
    tab.click("Count both directions")
    for _ in 0..3 { tab.click("Cars, Northbound") }
    for is_disabled in [true, false] {
      olga.send(Server.people.set_disabled(id_of(olga, "ann"), is_disabled))
    }

    expect becomes_true(30s, () => tab.is_visible("Your session has ended."))
    sign_in_by_form(tab, "ann", "a-password")
    expect tab.has_text(css("h1"), "left") and tab.is_enabled("Cars, Northbound")
    expect tab.texts(css(".key strong")) == ["3", "0", "0", "0", "0", "0"]

    wait_out_the_count(tab)
    tab.click("Save count")
    expect olga.send(Server.counts.on_street(elm)).map(it => (it.direction, it.reading.tally))
      == [("Northbound", cars(3)), ("Southbound", cars(0))]
  })
}

test "a latecomer waits for the street's next slot, and saves only the direction they watched"
    with scenarios, test_tabs {
  set_time_limit(120s)
  play(() => {
    (olga, _) = with_elm()
    lake = add_street(olga, lake_plan())
    wait(14m)
    tab = olga.open_tab("/streets/{lake}/count")
    tab.click("Count only Southbound")
    expect tab.is_disabled("Cars, Southbound") and tab.has_text(css("h1"), "Starts in")
    wait(61s)
    tab.click("Cars, Southbound")
    wait(15m)
    tab.click("Save count")
    tab.click("Counts")
    expect table_rows(tab) == [
      "Mon, Mar 1, 2027 | 3:15–3:30 AM | Southbound | 1 | 0 | 0 | Organizer olga@example.com | Outside the hours",
    ]
  })
}

test "the crossing is tapped beside the vehicles or alone, and only what was watched is saved"
    with scenarios, test_tabs {
  set_time_limit(120s)
  play(() => {
    ((_, elm), ann) = (with_crossing(until: 10), joined("ann"))
    tab = ann.open_tab("/streets/{elm}/count")
    expect tab.is_visible("Include everyone who walks or wheels across, either way.")
    for button in ["Watch the crossing too", "Count both directions and the crossing"] {
      tab.click(button)
    }

    for key in ["f", "f", "f", "g", "h"] { tab.press(key) }
    for button in ["Adults, People crossing", "Children, People crossing", "Undo last tap"] {
      tab.click(button)
    }

    tab.reload()
    expect tab.texts(css(".key strong")) == ["3", "0", "0", "0", "0", "0", "2", "1"]
    wait_out_the_count(tab)
    for button in ["Save count", "Count now", "Count only the crossing"] { tab.click(button) }
    expect tab.texts(css(".key strong")) == ["0", "0"]
    wait_out_the_count(tab)
    for button in ["Save count", "Enter a count"] { tab.click(button) }

    type_tally(tab, "Northbound", ["9", "0", "0"])
    for box in ["I counted Southbound", "I counted people crossing"] { tab.click(box) }
    for field in ["Adults", "Children"] { tab.type(field, "4") }
    tab.click("Save count")
    expect tab.has_text(css("form"), "already saved a count of “People crossing”")
    expect table_rows(ann.open_tab("/streets/{elm}/counts")) == [
      "Mon, Mar 1, 2027 | 9:15–9:30 AM | 0 | 0 | ann | In the typical day",
      "Mon, Mar 1, 2027 | 9:00–9:15 AM | Northbound | 3 | 0 | 0 | ann | In the typical day",
      "Mon, Mar 1, 2027 | 9:00–9:15 AM | Southbound | 0 | 0 | 0 | ann | In the typical day",
      "Mon, Mar 1, 2027 | 9:00–9:15 AM | 2 | 1 | ann | In the typical day",
    ]
    day = ann.send(Server.typical_day.of_street(elm))
    expect day.first.slots[9] is none and day.second.slots[9] is none
  })
}

test "tapped vehicles can still be saved if crossing counts are turned off meanwhile"
    with scenarios, test_tabs {
  set_time_limit(120s)
  play(() => {
    (olga, elm) = with_crossing()
    tab = olga.open_tab("/streets/{elm}/count")
    for button in ["Watch the crossing too", "Count Southbound and the crossing"] {
      tab.click(button)
    }

    for key in ["j", "g"] { tab.press(key) }
    set_crossing(olga, elm, none)
    wait_out_the_count(tab)
    tab.click("Save just the vehicles")
    expect saved_counts(olga, elm) == ["1 car, 0 trucks, 0 bicycles"]
  })
}

// ## Saves that are refused or slow

// Returns a tab whose count of 9:00 has just ended, with one car northbound.
fn finished_counting(counter: TestClient, street_id: Str) -> BrowserTab {
  tab = counter.open_tab("/streets/{street_id}/count")
  tab.click("Count only Northbound")
  tab.press("f")
  wait_out_the_count(tab)
  tab
}

test "taps that are over the limit stay on the device until they can be saved"
    with scenarios, test_tabs {
  set_time_limit(120s)
  play(() => {
    (olga, elm) = at_the_limit()
    refused = finished_counting(olga, elm)
    refused.type("Note", "Rain")
    refused.click("Save count")
    expect refused.screen().contains(over_limit)
    refused.close()

    wait(24h)
    tab = olga.open_tab("/streets/{elm}/count")
    tab.click("Save count")
    saved = latest_count(olga, elm)
    expect Spell { date: saved.date, slot: saved.slot } == spell_at(march(1), "09:00")
    expect saved.reading == Reading { tally: cars(1), note: "Rain" }
  })
}

test "a slow save doesn't wipe the count that was begun meanwhile" with scenarios, test_tabs {
  play(() => {
    (olga, elm) = with_elm()
    tab = finished_counting(olga, elm)
    tab.set_network(:late_reply(20s))
    for button in ["Save count", "Discard", "Discard it", "Count only Southbound"] {
      tab.click(button)
    }

    tab.press("j")
    wait(30s)
    expect tab.texts(css(".key strong")) == ["1", "0", "0"]
  })
}

type Ending = slow_request | slow_reply | open_dialog
type Place = same_screen | screen_reopened | other_tab

const overlaps: [(Ending, Place)] = [
  (:slow_request, :same_screen), (:slow_request, :screen_reopened), (:slow_request, :other_tab),
  (:slow_reply, :same_screen), (:slow_reply, :screen_reopened), (:slow_reply, :other_tab),
  (:open_dialog, :other_tab),  // The dialog blocks its own tab.
]

test "saving or discarding one count leaves the next, however late that happens"
    with scenarios, test_tabs {
  set_time_limit(120s)
  play(() => {
    ((olga, elm), (ending, place)) = (with_elm(), overlaps[each(0..overlaps.size)])
    first_tab = finished_counting(olga, elm)
    if ending is :slow_request { first_tab.set_network(:late_request(8s)) }
    if ending is :slow_reply { first_tab.set_network(:late_reply(8s)) }
    first_tab.click(if ending is :open_dialog { "Discard" } else { "Save count" })

    tab = if place is :other_tab { olga.open_tab("/streets/{elm}/count") } else { first_tab }
    if place is :screen_reopened {
      tab.click("Your turns")
      tab.back()
    }

    for button in ["Discard", "Discard it", "Count only Southbound"] { tab.click(button) }
    tab.press("j")
    if ending is :open_dialog { first_tab.click("Discard it") }
    wait(30s)
    tab.press("k")
    tab.reload()
    expect tab.texts(css(".key strong")) == ["1", "1", "0"]

    saved = olga.send(Server.counts.on_street(elm)).map(count => count.reading.tally)
    expect saved == List.filled(if ending is :open_dialog { 0 } else { 1 }, some(cars(1)))
  })
}

test "someone who leaves during a save isn't moved, or asked to save it again"
    with scenarios, test_tabs {
  play(() => {
    (olga, elm) = with_elm()
    tab = finished_counting(olga, elm)
    tab.set_network(:late_reply(8s))
    for button in ["Save count", "Your turns"] { tab.click(button) }
    wait(30s)
    expect tab.address() == "/turns"
    tab.back()
    expect tab.is_visible("Count both directions")
  })
}
