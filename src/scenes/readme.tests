// Takes the steps under "Try it" in README.md, so change the two together.
import test_tabs { open_tab }
import server/scenarios
import ../account { sign_in_by_form }
import ../main { play }
import ./tabs { finding, type_tally }

test "the README's example leads to the busiest hour that it gives" with scenarios, test_tabs {
  set_time_limit(120s)
  play(() => {
    tab = open_tab("/")
    sign_in_by_form(tab, "olga", "a-password")
    tab.click("Add a street")
    tab.type("Street", "Elm Street")
    tab.click("Add street")
    for (slot, passed) in [
      ("8:00–8:15 AM", ["30", "2", "3"]),
      ("8:15–8:30 AM", ["45", "3", "4"]),
      ("8:30–8:45 AM", ["50", "1", "2"]),
      ("8:45–9:00 AM", ["35", "2", "3"]),
    ] {
      tab.click("Enter a count")
      tab.type("Date", "2027-02-23")
      tab.click("I counted Southbound")
      tab.type("Time", slot)
      type_tally(tab, "Northbound", passed)
      tab.click("Save count")
    }

    tab.click("Typical weekday")
    expect finding(tab, "Northbound", "peak")
      == "8:00–9:00 AM | 180 vehicles, about one every 20 seconds"
    expect finding(tab, "Northbound", "total") == "No total yet | 44 of 48 slots still empty"
  })
}
