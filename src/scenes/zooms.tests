// Zooming in on some of the hours of a typical day.
import calls { Edit }
import test_tabs { BrowserTab, css }
import server/scenarios { wait }
import ../../share/slots { Hours, Spell }
import ../../share/street_plan { StreetPlan }
import ../account { joined }
import ../counts { Sheet }
import ../main { play }
import ../streets
import ../typical_day
import ./fixtures {
  cars, count_people, counted_elm, february, northbound_cars, school_run, set_test, with_crossing,
}
import ./tabs { finding, outcome_on, style_of, zoom }

// A card's busiest hour, that hour's vehicles and its total.
fn card_on(tab: BrowserTab, name: Str = "Both directions") -> Text {
  lines = tab.texts(css("[aria-label='Findings: {name}'] dd"))
  (in_that_hour, _pace) = lines[1].cut_text(", ")
  "{lines[0]} | {in_that_hour} | {lines[2]}"
}

fn bars_on(tab: BrowserTab, side: Str) -> List<Text> {
  List.filled_by(
    tab.count(css(".{side} .slot")),
    i => tab.name_of(css(".{side} .slot:nth-of-type({i + 1})")),
  )
}

const all_morning: Text = "7:30–8:30 AM | 120 vehicles | 300 vehicles"
const eight_to_ten: Text = "9:00–10:00 AM | 120 vehicles | 220 vehicles"
const seven_to_eight: Text = "7:00–8:00 AM | 80 vehicles | 80 vehicles"

test "a zoom shows just its hours' bars and findings, until Whole day undoes it"
    with scenarios, test_tabs {
  set_time_limit(120s)
  play(() => {
    (_, ann, elm) = school_run()
    tab = ann.open_tab("/streets/{elm}")
    (north, south) = (bars_on(tab, "first"), bars_on(tab, "second"))
    expect card_on(tab) == all_morning and north.size == 12 and south.size == 12
    expect tab.texts(css(".zoom option")) == ["7 AM", "8 AM", "9 AM", "8 AM", "9 AM", "10 AM"]

    zoom(tab, "8 AM", "10 AM")
    expect bars_on(tab, "first") == north[4..] and bars_on(tab, "second") == south[4..]
    expect tab.texts(css(".road span")) == ["8 AM", "9 AM"]
    expect style_of(tab, ".second .busiest") == "left: 50%; width: 50%;"
    expect card_on(tab) == eight_to_ten
    expect card_on(tab, "Northbound") == "8:00–9:00 AM | 80 vehicles | 100 vehicles"
    expect card_on(tab, "Southbound") == "9:00–10:00 AM | 100 vehicles | 120 vehicles"

    tab.click(css(".first .slot:first-of-type"))
    expect tab.is_visible("Weekdays, 8:00–8:15 AM")
    expect tab.texts(css(".working strong")) == ["Average 30", "Average 5"]
    tab.back()
    expect card_on(tab) == eight_to_ten

    tab.click("Whole day")
    expect card_on(tab) == all_morning and bars_on(tab, "first") == north
    expect tab.address() == "/streets/{elm}"
      and tab.value("From") == "7"
      and tab.value("To") == "10"
  })
}

test "choosing one end of a zoom at or past the other moves that an hour away"
    with scenarios, test_tabs {
  play(() => {
    (_, elm) = with_crossing(until: 10)
    tab = joined("ann").open_tab("/streets/{elm}?from=7&to=8")
    for (field, hour, from, to) in [
      ("From", "9 AM", "9", "10"), ("To", "9 AM", "8", "9"), ("To", "8 AM", "7", "8"),
      ("From", "8 AM", "8", "9"),
    ] {
      tab.type(field, hour)
      expect tab.address() == "/streets/{elm}?from={from}&to={to}"
      expect tab.value("From") == from and tab.value("To") == to
    }
  })
}

test "people follow a zoom, but the town's test and the list of needs don't"
    with scenarios, test_tabs {
  set_time_limit(120s)
  play(() => {
    (olga, ann, elm) = school_run()
    set_test(olga, elm, 20, 100, 2)
    for position in 0..12 { count_people(ann, elm, position) }
    tab = ann.open_tab("/streets/{elm}")
    tab.click("Show all 12")
    met: List<Text> = [
      "Met. 2 separate hours pass.",
      "7:15–8:15 AM | 20 | 4 | 100",
      "8:45–9:45 AM | 20 | 4 | 105",
    ]
    (people, needed) = (bars_on(tab, "crossing"), tab.texts(css(".need")))
    expect outcome_on(tab) == met and needed.size == 12

    zoom(tab, "8 AM", "10 AM")
    expect bars_on(tab, "crossing") == people[4..]
    expect finding(tab, "People crossing", "peak")
      == "8:00–9:00 AM | 20 people, including 4 children | 100 motor vehicles in that hour"
    expect finding(tab, "People crossing", "total") == "40 people | Including 8 children"
    expect outcome_on(tab) == met and tab.texts(css(".need")) == needed
  })
}

test "a zoom survives a reload and can be sent, but changes nothing for anyone else"
    with scenarios, test_tabs {
  set_time_limit(120s)
  play(() => {
    ((_, ann, elm), bo) = (school_run(), joined("bo"))
    (anns, bos) = (ann.open_tab("/streets/{elm}"), bo.open_tab("/streets/{elm}"))
    (day, street) = (bo.send(Server.typical_day.of_street(elm)), bo.send(Server.streets.one(elm)))
    seen_by_bo = bos.screen()
    zoom(anns, "7 AM", "8 AM")
    anns.reload()
    expect card_on(anns) == seven_to_eight and anns.value("To") == "8"

    wait(3s)
    expect bos.screen() == seen_by_bo
    expect bo.send(Server.typical_day.of_street(elm)) == day
      and bo.send(Server.streets.one(elm)) == street
    address = anns.address()
    for tab in [anns, bos] {
      tab.click("Streets")
      tab.click(css("a.street"))
      expect card_on(tab) == all_morning and tab.value("To") == "10"
      tab.visit(address)
      expect card_on(tab) == seven_to_eight
    }

    // It needs no server at all.
    anns.set_network(:offline)
    zoom(anns, "8 AM", "10 AM")
    expect card_on(anns) == eight_to_ten and card_on(bos) == seven_to_eight
  })
}

test "a zoom that makes no sense, or no longer fits, shows the whole day"
    with scenarios, test_tabs {
  set_time_limit(120s)
  play(() => {
    (olga, ann, elm) = school_run()
    tab = ann.open_tab("/")
    for query in [
      "from=9&to=8", "from=8&to=8", "from=6&to=9", "from=a&to=b", "from=8&to=ten", "from=8",
      "from=&to=", "from=8.5&to=10", "from=8&to=99999999999999999999",
    ] {
      tab.visit("/streets/{elm}?{query}")
      expect card_on(tab) == all_morning and tab.value("From") == "7" and tab.value("To") == "10"
    }

    zoom(tab, "8 AM", "10 AM")
    expect card_on(tab) == eight_to_ten
    plan = olga.send(Server.streets.one(elm)).plan
    narrower = StreetPlan { ..plan, hours: Hours { start: 7, end: 9 } }
    _ = olga.send(Server.streets.change(elm, Edit.of(plan, narrower)))
    wait(3s)
    expect card_on(tab) == "7:30–8:30 AM | 120 vehicles | 180 vehicles"
    expect tab.is_visible("Daily total, 7 AM to 9 AM")
    expect tab.value("From") == "7" and tab.value("To") == "9"
  })
}

test "a zoom's total is rounded last" with scenarios, test_tabs {
  play(() => {
    (_, ann, elm) = school_run()
    for position, north in northbound_cars[..4] {
      ann.send(Server.counts.add(elm, Sheet {
        spell: Spell { date: february(2), slot: 28 + position },
        first: cars(north + 1),
        second: none,
      }))
    }

    tab = ann.open_tab("/streets/{elm}?from=7&to=8")
    expect card_on(tab, "Northbound") == "7:00–8:00 AM | 62 vehicles | 62 vehicles"
  })
}

test "no zoom gets a daily total out of a day with a hole" with scenarios, test_tabs {
  play(() => {
    (_, ann, elm) = counted_elm()
    tab = ann.open_tab("/streets/{elm}?from=7&to=8")
    expect tab.texts(css(".total dt")) == List<Text>.filled(3, "Total, 7 AM to 8 AM only")
    expect finding(tab, "Northbound", "total") == "100 vehicles | Including 4 trucks and 8 bicycles"
    expect finding(tab, "Both directions", "total")
      == "124 vehicles | Including 4 trucks and 8 bicycles | No daily total yet, with 1 of the day's 8 slots still empty"

    zoom(tab, "8 AM", "9 AM")
    expect finding(tab, "Both directions", "total") == "No total yet | 1 of 4 slots still empty"
    expect finding(tab, "Both directions", "peak")
      == "None yet | It takes four counted slots in a row"

    tab.visit("/streets/{elm}?from=7&to=9")
    expect tab.texts(css(".total dt")) == List<Text>.filled(3, "Daily total, 7 AM to 9 AM")
    expect finding(tab, "Both directions", "total") == "No total yet | 1 of 8 slots still empty"
  })
}

test "a printout is zoomed as the screen is, and says which hours it shows"
    with scenarios, test_tabs {
  set_time_limit(120s)
  play(() => {
    (olga, ann, elm) = school_run()
    tab = ann.open_tab("/streets/{elm}")
    tab.set_printing(true)
    expect tab.is_visible("Showing the whole day, 7 AM to 10 AM.")
    tab.set_printing(false)
    zoom(tab, "7 AM", "8 AM")
    tab.reload()
    tab.set_printing(true)
    hours_shown = "Showing only 7 AM to 8 AM. The whole day is 7 AM to 10 AM."
    expect tab.is_visible(hours_shown) and not tab.is_visible("Whole day")
    expect card_on(tab) == seven_to_eight
    expect ["first", "second"].all(side => tab.bounding_boxes(css(".{side} .bar")).size == 4)

    set_test(olga, elm, 20, 100, 2)
    wait(3s)
    expect tab.is_visible("{hours_shown} The town's test is judged on all of it.")
  })
}

test "on a phone, a zoom's bars fill the width, line up and are wide enough to tap"
    with scenarios, test_tabs {
  set_time_limit(120s)
  play(() => {
    (_, elm) = with_crossing(until: 19)
    tab = joined("ann").open_tab("/streets/{elm}")
    tab.resize(320, 480)
    road = tab.bounding_boxes(css(".road"))[0]
    zoom(tab, "8 AM", "10 AM")
    expect not tab.overflows_horizontally(css("html"))
    for side in ["first", "second", "crossing"] {
      bars = tab.bounding_boxes(css(".{side} .slot"))
      expect bars.size == 8
      for position, bar in bars {
        expect (bar.x - road.x - F64(position) * road.width / 8.0).abs() < 0.5
        expect (bar.width - road.width / 8.0).abs() < 0.5 and bar.width >= 24.0
      }
    }
  })
}
