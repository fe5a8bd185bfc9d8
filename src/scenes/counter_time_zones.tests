// The tap counter tells a street's time as the server does, whatever the device thinks of its zone.
import test_tabs { css }
import time
import server/scenarios { TestClient, checkpoint, move_clock, wait }
import ../../share/slots { Spell }
import ../../share/street_plan { StreetPlan }
import ../account { joined }
import ../main { play }
import ../typical_day
import ./fixtures { all_day_plan, in_2027, latest_count, spell_at, with_street }
import ./tabs {
  last_seconds, on_phone, resumed_entry, table_rows, wait_out_the_count, watch_the_time_run_out,
}

// Sets every clock to this moment, and returns Ann and a street in Havana that counts all day.
fn havana_at(now: Str) -> (TestClient, Text) {
  move_clock((time.parse(now) else panic("no such time")) - Moment.from_ms(checkpoint().at))
  (_, street) = with_street(StreetPlan { ..all_day_plan(), zone: "America/Havana" })
  (joined("ann"), street)
}

// The server has Havana four hours behind UTC in January 2027, and Chromium 156 has it five.
test "taps are shown and saved at the server's time for the street, even without a signal"
    with scenarios, test_tabs {
  set_time_limit(120s)
  play(() => {
    (ann, street) = havana_at("2027-01-08T13:00:00Z")
    tab = on_phone(ann, street, 390, 750)
    expect tab.is_visible("Count 9:00–9:15 AM")
    tab.click("Count both directions")
    wait_out_the_count(tab, leaving: last_seconds)
    tab.set_network(:offline)
    tab.click("Cars, Northbound")
    watch_the_time_run_out(tab)
    expect tab.has_text(css(".countdown"), "Fri, Jan 8, 9:00–9:15 AM")
    tab.set_network(:ok)
    tab.click("Save count")
    saved = latest_count(ann, street)
    expect Spell { date: saved.date, slot: saved.slot } == spell_at(in_2027(1, 8), "09:00")
    day = ann.send(Server.typical_day.of_street(street))
    expect day.first.slots[8 * 4] is none and day.first.slots[9 * 4] is not none

    wait(5m)
    tab.click("Enter a count")
    expect resumed_entry(tab) == ["2027-01-08", "{9 * 4}", ""]
  })
}

test "taps from the street's first slot on Monday aren't saved for Sunday"
    with scenarios, test_tabs {
  set_time_limit(120s)
  play(() => {
    (ann, street) = havana_at("2027-01-11T04:00:00Z")
    tab = on_phone(ann, street, 390, 750)
    for button in ["Count only Northbound", "Cars, Northbound"] { tab.click(button) }
    wait_out_the_count(tab)
    for button in ["Save count", "Counts"] { tab.click(button) }
    expect table_rows(tab)
      == ["Mon, Jan 11, 2027 | 12:00–12:15 AM | Northbound | 1 | 0 | 0 | ann | In the typical day"]
  })
}
