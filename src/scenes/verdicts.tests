// The town's test, the hours that pass it, and its verdict.
import test_tabs { css }
import server/scenarios
import ../account { joined }
import ../counts { Sheet }
import ../main { play }
import ./fixtures {
  cars, crossed_elm, february, people_at, set_test, toggle_southbound, with_crossing,
}
import ./tabs { finding, outcome_on }

const first_hour: Text = "7:15–8:15 AM | 20 | 4 | 400"
const second_hour: Text = "8:45–9:45 AM | 20 | 4 | 400"

test "a neighbor sees the earliest separate hours that pass, and whether they're enough"
    with scenarios, test_tabs {
  set_time_limit(120s)
  play(() => {
    (olga, ann, elm) = crossed_elm()
    tab = ann.open_tab("/streets/{elm}")
    expect not tab.screen().contains("town's test")
    set_test(olga, elm, 20, 400, 2)
    expect outcome_on(tab) == ["Met. 2 separate hours pass.", first_hour, second_hour]
    expect tab.is_visible(
      "At least 20 people crossing and 400 motor vehicles in the same hour, in 2 separate hours."
    )
    set_test(olga, elm, 20, 400, 1)
    expect outcome_on(tab) == ["Met. 2 separate hours pass.", first_hour, second_hour]
    set_test(olga, elm, 20, 400, 3)
    expect outcome_on(tab) == [
      "Not met. 2 separate hours pass, and every slot has been counted.",
      first_hour,
      second_hour,
    ]
    set_test(olga, elm, 20, 401, 1)
    expect outcome_on(tab) == ["Not met. No hour passes, and every slot has been counted."]
  })
}

test "the hours that pass line up on the left of their column, under its heading"
    with scenarios, test_tabs {
  set_time_limit(120s)
  play(() => {
    (olga, ann, elm) = crossed_elm()
    set_test(olga, elm, 20, 400, 2)
    tab = ann.open_tab("/streets/{elm}")
    heading = tab.bounding_box(css(".outcome th:first-child button"))
    expect (heading.x - tab.bounding_box(css(".outcome table")).x).abs() < 12.0
    for is_printing in [false, true] {
      tab.set_printing(is_printing)
      edge = tab.bounding_box(css(".outcome table")).x
      [one, other] = tab.bounding_boxes(css(".outcome .hour")) else panic("two hours pass")
      expect one.x == other.x and (one.x - edge).abs() < 12.0
    }
  })
}

test "a hole makes it too early to say, unless enough hours pass without it"
    with scenarios, test_tabs {
  set_time_limit(120s)
  play(() => {
    (olga, ann, elm) = crossed_elm()
    set_test(olga, elm, 20, 400, 2)
    tab = ann.open_tab("/streets/{elm}")
    toggle_southbound(olga, elm, 36)
    expect outcome_on(tab)
      == ["Too early to say. 1 hour passes so far, and 1 slot still has a hole.", first_hour]
    for slot in [36, 33] { toggle_southbound(olga, elm, slot) }
    expect outcome_on(tab) == ["Met. 2 separate hours pass.", first_hour, second_hour]
  })
}

test "an hour of 19.5 people is shown and judged as 20" with scenarios, test_tabs {
  set_time_limit(120s)
  play(() => {
    ((olga, elm), ann) = (with_crossing(until: 8), joined("ann"))
    set_test(olga, elm, 20, 0, 1)
    for (start, adults) in [("07:00", 5), ("07:15", 5), ("07:30", 5), ("07:45", 4)] {
      ann.send(Server.counts.add(elm, Sheet {
        ..people_at(february(1), start, adults),
        first: cars(0),
        second: cars(0),
      }))
    }

    ann.send(Server.counts.add(elm, people_at(february(2), "07:45", 5)))
    tab = ann.open_tab("/streets/{elm}")
    expect outcome_on(tab) == ["Met. 1 hour passes.", "7:00–8:00 AM | 20 | 0 | 0"]
    expect finding(tab, "People crossing", "peak").contains("20 people")
    ann.send(Server.counts.add(elm, people_at(february(3), "07:45", 4)))
    expect outcome_on(tab) == ["Not met. No hour passes, and every slot has been counted."]
    expect finding(tab, "People crossing", "peak").contains("19 people")
  })
}

test "the printout has the test and the people's figures, and explains them"
    with scenarios, test_tabs {
  set_time_limit(120s)
  play(() => {
    (olga, ann, elm) = crossed_elm()
    set_test(olga, elm, 20, 400, 2)
    tab = ann.open_tab("/streets/{elm}")
    tab.set_printing(true)
    expect outcome_on(tab) == ["Met. 2 separate hours pass.", first_hour, second_hour]
    for words in [
      "At least 20 people crossing",
      "People per quarter hour",
      "56 people",
      "400 motor vehicles in that hour",
      "everyone who walks or wheels",
      "without bicycles",
      "An hour is any four quarter-hour slots",
    ] {
      expect tab.has_text(css("main"), words)
    }
  })
}
