// The cards under the charts, with each busiest hour and total.
import test_tabs { css }
import server/scenarios { wait }
import ../../share/street_plan { Crossing }
import ../account { joined }
import ../counts
import ../main { play }
import ../set_aside
import ./fixtures {
  cars, counted_elm, crossed_elm, february, people_at, set_crossing, sheet_at, toggle_southbound,
  with_elm,
}
import ./tabs { finding }

test "each direction has its own busiest hour, which never spans a hole" with scenarios, test_tabs {
  play(() => {
    (_, ann, elm) = counted_elm()
    tab = ann.open_tab("/streets/{elm}")
    expect finding(tab, "Northbound", "peak")
      == "7:30–8:30 AM | 165 vehicles, about one every 22 seconds"
    expect finding(tab, "Southbound", "peak") == "7:15–8:15 AM | 26 vehicles"
    expect finding(tab, "Both directions", "peak")
      == "7:15–8:15 AM | 166 vehicles, about one every 22 seconds"
  })
}

test "a busiest hour says how often a vehicle comes, if it has from 30 to 1,800"
    with scenarios, test_tabs {
  set_time_limit(120s)
  play(() => {
    (passed, words) = each(
      (29, "29 vehicles"),
      (30, "30 vehicles, about one every 120 seconds"),
      (1_800, "1,800 vehicles, about one every 2 seconds"),
      (1_801, "1,801 vehicles"),
    )
    ((_, elm), ann) = (with_elm(until: 8), joined("ann"))
    ann.send(Server.counts.add(elm, sheet_at(february(1), "07:00", cars(passed))))
    for start in ["07:15", "07:30", "07:45"] {
      ann.send(Server.counts.add(elm, sheet_at(february(1), start, cars(0))))
    }

    expect finding(ann.open_tab("/streets/{elm}"), "Northbound", "peak") == "7:00–8:00 AM | {words}"
  })
}

test "a total appears when the last hole is filled, and goes when that date is set aside"
    with scenarios, test_tabs {
  play(() => {
    (olga, ann, elm) = counted_elm()
    tab = ann.open_tab("/streets/{elm}")
    no_total = "No total yet | 1 of 8 slots still empty"
    expect finding(tab, "Northbound", "total") == "225 vehicles | Including 4 trucks and 8 bicycles"
    expect finding(tab, "Southbound", "total") == no_total
    expect finding(tab, "Both directions", "total") == no_total

    olga.send(Server.counts.add(elm, sheet_at(february(4), "08:15", none, cars(1_000))))
    wait(3s)
    expect finding(tab, "Southbound", "total")
      == "1,180 vehicles | Including 0 trucks and 0 bicycles"
    expect finding(tab, "Both directions", "total")
      == "1,405 vehicles | Including 4 trucks and 8 bicycles"

    olga.send(Server.set_aside.add_date(february(4), "Detour"))
    wait(3s)
    expect finding(tab, "Both directions", "total") == no_total
    expect tab.is_visible("Dates left out: Thu, Feb 4, 2027 (Detour); Wed, Feb 3, 2027 (Parade).")
  })
}

test "turning crossing counts on adds holes of their own, and changes no figure for vehicles"
    with scenarios, test_tabs {
  set_time_limit(120s)
  play(() => {
    ((olga, elm), ann) = (with_elm(until: 8), joined("ann"))
    for start in ["07:00", "07:15", "07:30", "07:45"] {
      ann.send(Server.counts.add(elm, sheet_at(february(1), start, cars(10), cars(10))))
    }

    tab = ann.open_tab("/streets/{elm}")
    for screen in ["/count", "/enter", "/counts", "/slots/28", ""] {
      tab.visit("/streets/{elm}{screen}")
      expect not ["rossing", "hildren", "otor vehicle"].any(word => tab.screen().contains(word))
    }

    total = "80 vehicles | Including 0 trucks and 0 bicycles"
    expect finding(tab, "Both directions", "total") == total
    set_crossing(olga, elm, Crossing {})
    wait(3s)
    expect tab.count(css(".hole")) == 4 and tab.count(css(".crossing .hole")) == 4

    ann.send(Server.counts.add(elm, people_at(february(1), "07:00", 0)))
    wait(3s)
    expect tab.count(css(".hole")) == 3 and finding(tab, "Both directions", "total") == total
    expect finding(tab, "People crossing", "peak")
      == "None yet | It takes four counted slots in a row"
    expect finding(tab, "People crossing", "total") == "No total yet | 3 of 4 slots still empty"
  })
}

test "people have their own total and busiest hour, with its motor vehicles unless those have a hole"
    with scenarios, test_tabs {
  set_time_limit(120s)
  play(() => {
    (olga, ann, elm) = crossed_elm()
    tab = ann.open_tab("/streets/{elm}")
    expect finding(tab, "Both directions", "total")
      == "1,680 vehicles | Including 240 trucks and 480 bicycles"
    for (slot, beside) in [
      (36, "400 motor vehicles in that hour"),
      (33, "No figure for motor vehicles, since a direction has a hole in that hour"),
    ] {
      toggle_southbound(olga, elm, slot)
      wait(3s)
      expect finding(tab, "People crossing", "total") == "56 people | Including 12 children"
      expect finding(tab, "People crossing", "peak")
        == "7:30–8:30 AM | 24 people, including 4 children | {beside}"
    }
  })
}
