import calls { Edit }
import test_tabs { BoundingBox, BrowserTab, css }
import server/scenarios { TestClient, wait }
import ../share/slots { Hours, Spell, hour_label }
import ../share/street_plan { Crossing }
import ./account { joined }
import ./counts { Sheet }
import ./main { play }
import ./scenes/fixtures {
  add_street, cars, count_people, counted_elm, crossed_elm, elm_plan, february, march,
  northbound_cars, oak_plan, people_at, school_run, set_crossing, set_test, sheet_at, spell_at,
  toggle_southbound, with_crossing, with_elm, with_street,
}
import ./scenes/tabs { table_rows }
import ./set_aside
import ./turns

fn finding(tab: BrowserTab, name: Str, kind: Str) -> Text {
  tab.texts(css("[aria-label='Findings: {name}'] .{kind} dd")).join(" | ")
}

test "each direction has its own busiest hour, which never spans a hole" with scenarios, test_tabs {
  play(() => {
    (_, ann, elm) = counted_elm()
    tab = ann.open_tab("/streets/{elm}")
    expect finding(tab, "Northbound", "peak")
      == "7:30–8:30 AM | 165 vehicles, about one every 22 seconds"
    expect finding(tab, "Southbound", "peak") == "7:15–8:15 AM | 26 vehicles"
    expect finding(tab, "Both directions", "peak")
      == "7:15–8:15 AM | 166 vehicles, about one every 22 seconds"
  })
}

test "a total appears when the last hole is filled, and goes when that date is set aside"
    with scenarios, test_tabs {
  play(() => {
    (olga, ann, elm) = counted_elm()
    tab = ann.open_tab("/streets/{elm}")
    no_total = "No total yet | 1 of 8 slots still empty"
    expect finding(tab, "Northbound", "total") == "225 vehicles | Including 4 trucks and 8 bicycles"
    expect finding(tab, "Southbound", "total") == no_total
    expect finding(tab, "Both directions", "total") == no_total

    olga.send(Server.counts.add(elm, sheet_at(february(4), "08:15", none, cars(1_000))))
    wait(3s)
    expect finding(tab, "Southbound", "total")
      == "1,180 vehicles | Including 0 trucks and 0 bicycles"
    expect finding(tab, "Both directions", "total")
      == "1,405 vehicles | Including 4 trucks and 8 bicycles"

    olga.send(Server.set_aside.add_date(february(4), "Detour"))
    wait(3s)
    expect finding(tab, "Both directions", "total") == no_total
    expect tab.is_visible("Dates left out: Thu, Feb 4, 2027 (Detour); Wed, Feb 3, 2027 (Parade).")
  })
}

test "widening the hours takes the total away" with scenarios {
  play(() => {
    (olga, ann, elm) = counted_elm()
    wider = StreetPlan { ..elm_plan(), hours: Hours { start: 6, end: 9 } }
    _ = olga.send(Server.streets.change(elm, Edit.of(elm_plan(), wider)))
    northbound = ann.send(Server.typical_day.of_street(elm)).first
    expect northbound.total is none and northbound.holes() == 4
  })
}

fn style_of(tab: BrowserTab, selector: Str) -> Text {
  tab.attribute(css(selector), "style") else ""
}

test "the chart draws each bar to scale, and a hole where there's no count"
    with scenarios, test_tabs {
  play(() => {
    (_, ann, elm) = counted_elm()
    tab = ann.open_tab("/streets/{elm}")
    expect tab.texts(css(".gridline")) == ["40", "80", "40", "80"]
    expect tab.texts(css(".road span")) == ["7 AM", "8 AM"]

    mixed = ".first [aria-label='Northbound, 7:45–8:00 AM: 40 on average, from 1 date'] .thin"
    expect ["car", "truck", "bicycle"].map(kind => style_of(tab, "{mixed} .{kind}"))
      == ["height: 35%;", "height: 5%;", "height: 10%;"]
    averaged = "[aria-label='Northbound, 8:00–8:15 AM: 50 on average, from 2 dates']"
    expect style_of(tab, "{averaged} .bar:not(.thin) .car") == "height: 62.5%;"
    expect style_of(tab, ".first .busiest") == "left: 25%; width: 50%;"

    expect tab.count(css(".hole")) == 1
    expect tab.count(css(".second [aria-label='Southbound, 8:15–8:30 AM: not counted'] .hole")) == 1
  })
}

test "a new street is all holes, whatever has been counted on another" with scenarios, test_tabs {
  play(() => {
    (olga, ann, _) = counted_elm()
    oak = add_street(olga, oak_plan())
    tab = ann.open_tab("/streets/{oak}")
    expect tab.count(css(".hole")) == 16
    expect finding(tab, "Northbound", "peak") == "None yet | It takes four counted slots in a row"
  })
}

test "holes are asked for first, and then the slots with the fewest dates"
    with scenarios, test_tabs {
  play(() => {
    (_, ann, elm) = counted_elm()
    for day in [8, 9] {
      ann.send(Server.counts.add(elm, sheet_at(february(day), "07:00", cars(1), cars(1))))
    }

    ann.send(Server.counts.add(elm, sheet_at(february(8), "07:15", none, cars(1))))
    tab = ann.open_tab("/streets/{elm}")
    (slots, reasons) = (tab.texts(css(".need strong")), tab.texts(css(".need small")))
    expect List.filled_by(slots.size, i => "{slots[i]} {reasons[i]}") == [
      "8:15–8:30 AM Not counted: Southbound",
      "7:30–7:45 AM Only 1 date: both directions",
      "7:45–8:00 AM Only 1 date: both directions",
      "8:30–8:45 AM Only 1 date: both directions",
      "8:45–9:00 AM Only 1 date: both directions",
      "7:15–7:30 AM Only 1 date: Northbound",
      "8:00–8:15 AM Only 2 dates: both directions",
    ]
  })
}

test "the first screen gives a street's total only once both directions are full"
    with scenarios, test_tabs {
  play(() => {
    (_, ann, elm) = counted_elm()
    tab = ann.open_tab("/")
    expect tab.texts(css(".progress")) == ["1 of 8 slots still empty"]
    expect tab.texts(css(".peak")) == ["Busiest counted hour: 7:15–8:15 AM, 166 vehicles"]
    expect tab.count(css(".skyline .hatched")) == 1

    ann.send(Server.counts.add(elm, sheet_at(february(4), "08:15", none, cars(10))))
    wait(3s)
    expect tab.texts(css(".progress")) == ["415 vehicles a weekday, 7 AM to 9 AM"]
    expect tab.texts(css(".peak")) == ["Busiest counted hour: 8:00–9:00 AM, 291 vehicles"]
  })
}

test "a bar leads to the counts that its average comes from" with scenarios, test_tabs {
  play(() => {
    (_, ann, elm) = counted_elm()
    tab = ann.open_tab("/streets/{elm}")
    tab.click("Northbound, 8:00–8:15 AM: 50 on average, from 2 dates")
    expect tab.texts(css(".working strong")) == ["Average 50", "Average 6"]
    expect tab.texts(css(".working:first-child td")).filter(cell => not cell.is_blank())
      == ["Mon, Feb 1, 2027", "30 by ann, 50 by bo", "40", "Tue, Feb 2, 2027", "60 by ann", "60"]

    tab.click("Earlier slot")
    expect tab.is_visible("Average 40 · cars 28, trucks 4, bicycles 8")
    tab.visit("/streets/{elm}/slots/33")
    expect tab.texts(css(".working strong")) == ["Average 45"]
      and tab.count(css(".working .alert")) == 1
  })
}

test "every slot's workings have its bar's figure, and none outside the hours has one"
    with scenarios {
  play(() => {
    (olga, ann, elm) = counted_elm()
    oak = add_street(olga, oak_plan())
    ann.send(Server.counts.add(oak, sheet_at(february(4), "08:15", cars(7), cars(7))))
    ann.send(Server.counts.add(elm, sheet_at(february(4), "09:00", cars(7), cars(7))))
    day = ann.send(Server.typical_day.of_street(elm))
    for position in 0..8 {
      expect ann.send(Server.typical_day.workings(elm, 28 + position)).map(it => it.average)
        == [day.first.slots[position], day.second.slots[position]]
    }

    expect day.second.slots[5] is none
    expect ann.send(Server.typical_day.workings(elm, 36)).all(it => it.average is none)
  })
}

test "a counted slot isn't called uncounted when the hours are narrowed" with scenarios, test_tabs {
  play(() => {
    (olga, ann, elm) = counted_elm()
    tab = ann.open_tab("/streets/{elm}/slots/32")
    narrower = elm_plan(until: 8)
    _ = olga.send(Server.streets.change(elm, Edit.of(elm_plan(), narrower)))
    wait(3s)
    expect tab.texts(css(".alert")) == [
      "Outside the hours: the typical day only uses 7 AM to 8 AM. Any counts of this slot are listed under Counts.",
    ]
  })
}

test "a slot's screen says that it's uncounted just where the chart has a hole"
    with scenarios, test_tabs {
  set_time_limit(120s)
  play(() => {
    (_, ann, elm) = counted_elm()
    (chart, tab) = (ann.open_tab("/streets/{elm}"), ann.open_tab("/"))
    for slot in 27..=36 {
      tab.visit("/streets/{elm}/slots/{slot}")
      expect tab.count(css(".alert", text: "Not yet counted on an ordinary weekday."))
        == chart.count(css("[href='/streets/{elm}/slots/{slot}'] .hole"))
    }
  })
}

// ## People crossing

test "turning crossing counts on adds holes of their own, and changes no figure for vehicles"
    with scenarios, test_tabs {
  set_time_limit(120s)
  play(() => {
    ((olga, elm), ann) = (with_elm(until: 8), joined("ann"))
    for start in ["07:00", "07:15", "07:30", "07:45"] {
      ann.send(Server.counts.add(elm, sheet_at(february(1), start, cars(10), cars(10))))
    }

    tab = ann.open_tab("/streets/{elm}")
    for screen in ["/count", "/enter", "/counts", "/slots/28", ""] {
      tab.visit("/streets/{elm}{screen}")
      expect not ["rossing", "hildren", "otor vehicle"].any(word => tab.screen().contains(word))
    }

    total = "80 vehicles | Including 0 trucks and 0 bicycles"
    expect finding(tab, "Both directions", "total") == total
    set_crossing(olga, elm, Crossing {})
    wait(3s)
    expect tab.count(css(".hole")) == 4 and tab.count(css(".crossing .hole")) == 4

    ann.send(Server.counts.add(elm, people_at(february(1), "07:00", 0)))
    wait(3s)
    expect tab.count(css(".hole")) == 3 and finding(tab, "Both directions", "total") == total
    expect finding(tab, "People crossing", "peak")
      == "None yet | It takes four counted slots in a row"
    expect finding(tab, "People crossing", "total") == "No total yet | 3 of 4 slots still empty"
  })
}

test "people have their own total and busiest hour, with its motor vehicles unless those have a hole"
    with scenarios, test_tabs {
  set_time_limit(120s)
  play(() => {
    (olga, ann, elm) = crossed_elm()
    tab = ann.open_tab("/streets/{elm}")
    expect finding(tab, "Both directions", "total")
      == "1,680 vehicles | Including 240 trucks and 480 bicycles"
    for (slot, beside) in [
      (36, "400 motor vehicles in that hour"),
      (33, "No figure for motor vehicles, since a direction has a hole in that hour"),
    ] {
      toggle_southbound(olga, elm, slot)
      wait(3s)
      expect finding(tab, "People crossing", "total") == "56 people | Including 12 children"
      expect finding(tab, "People crossing", "peak")
        == "7:30–8:30 AM | 24 people, including 4 children | {beside}"
    }
  })
}

test "people's bars tell children apart, line up under the vehicles', and lead to their workings"
    with scenarios, test_tabs {
  set_time_limit(120s)
  play(() => {
    ((_, elm), ann, bo) = (with_crossing(), joined("ann"), joined("bo"))
    ann.send(Server.counts.add(elm, Sheet {
      ..people_at(february(1), "07:00", 4, 2),
      first: cars(300),
    }))

    bo.send(Server.counts.add(elm, people_at(february(1), "07:00", 8)))
    ann.send(Server.counts.add(elm, people_at(february(2), "07:00", 10, 5)))
    tab = ann.open_tab("/streets/{elm}")
    bar = "People crossing, 7:00–7:15 AM: 11 on average, 3 of them children, from 2 dates"
    expect tab.texts(css(".crossing .gridline")) == ["10", "20"]
    expect ["adult", "child"].map(kind => style_of(tab, "[aria-label='{bar}'] .{kind}"))
      == ["height: 40%;", "height: 15%;"]

    (above, below) =
      (tab.bounding_boxes(css(".second .slot")), tab.bounding_boxes(css(".crossing .slot")))
    expect below.map(it => (it.x, it.width)) == above.map(it => (it.x, it.width))
      and below[0].y > above[0].y

    tab.click(bar)
    expect tab.is_visible("Average 11 · adults 8, children 3")
    expect tab.texts(css(".working:last-child td")).filter(cell => not cell.is_blank()) == [
      "Mon, Feb 1, 2027",
      "6 (2 children) by ann, 8 (0 children) by bo",
      "7",
      "1",
      "Tue, Feb 2, 2027",
      "15 (5 children) by ann",
      "15",
      "5",
    ]
  })
}

test "the crossing needs volunteers as a third direction, and each entry says what's lacking"
    with scenarios, test_tabs {
  set_time_limit(120s)
  play(() => {
    ((_, elm), ann, bo) = (with_crossing(until: 8), joined("ann"), joined("bo"))
    tab = ann.open_tab("/streets/{elm}")
    expect tab.texts(css(".need small"))[0] == "Not counted: both directions and the crossing"
    for position, (north, south, crossing) in [(3, 3, 3), (3, 3, 1), (3, 3, 0), (1, 0, 2)] {
      for day in 1..=max(north, crossing) {
        ann.send(Server.counts.add(elm, Sheet {
          spell: Spell { date: february(day), slot: 28 + position },
          first: if day <= north { cars(1) } else { none },
          second: if day <= south { cars(1) } else { none },
          crossing: if day <= crossing { People { adults: 1, children: 0 } } else { none },
        }))
      }
    }

    wait(3s)
    expect tab.texts(css(".need :is(strong, small)")) == [
      "7:45–8:00 AM", "Not counted: Southbound", "Only 1 date: Northbound",
      "Only 2 dates: the crossing",
      "7:30–7:45 AM", "Not counted: the crossing",
      "7:15–7:30 AM", "Only 1 date: the crossing",
    ]

    bo.send(Server.turns.sign_up(elm, spell_at(march(2), "07:45")))
    wait(3s)
    expect tab.texts(css(".need strong")) == ["7:30–7:45 AM", "7:45–8:00 AM", "7:15–7:30 AM"]
  })
}

// ## The town's test

// Returns the verdict and then the listed hours, once the page has caught up.
fn outcome_on(tab: BrowserTab) -> List<Text> {
  wait(3s)
  tab.texts(css(".outcome .alert")) + table_rows(tab)
}

const first_hour: Text = "7:15–8:15 AM | 20 | 4 | 400"
const second_hour: Text = "8:45–9:45 AM | 20 | 4 | 400"

test "a neighbor sees the earliest separate hours that pass, and whether they're enough"
    with scenarios, test_tabs {
  set_time_limit(120s)
  play(() => {
    (olga, ann, elm) = crossed_elm()
    tab = ann.open_tab("/streets/{elm}")
    expect not tab.screen().contains("town's test")
    set_test(olga, elm, 20, 400, 2)
    expect outcome_on(tab) == ["Met. 2 separate hours pass.", first_hour, second_hour]
    expect tab.is_visible(
      "At least 20 people crossing and 400 motor vehicles in the same hour, in 2 separate hours."
    )
    set_test(olga, elm, 20, 400, 1)
    expect outcome_on(tab) == ["Met. 2 separate hours pass.", first_hour, second_hour]
    set_test(olga, elm, 20, 400, 3)
    expect outcome_on(tab) == [
      "Not met. 2 separate hours pass, and every slot has been counted.",
      first_hour,
      second_hour,
    ]
    set_test(olga, elm, 20, 401, 1)
    expect outcome_on(tab) == ["Not met. No hour passes, and every slot has been counted."]
  })
}

test "the hours that pass line up on the left of their column, under its heading"
    with scenarios, test_tabs {
  set_time_limit(120s)
  play(() => {
    (olga, ann, elm) = crossed_elm()
    set_test(olga, elm, 20, 400, 2)
    tab = ann.open_tab("/streets/{elm}")
    heading = tab.bounding_box(css(".outcome th:first-child button"))
    expect (heading.x - tab.bounding_box(css(".outcome table")).x).abs() < 12.0
    for is_printing in [false, true] {
      tab.set_printing(is_printing)
      edge = tab.bounding_box(css(".outcome table")).x
      [one, other] = tab.bounding_boxes(css(".outcome .hour")) else panic("two hours pass")
      expect one.x == other.x and (one.x - edge).abs() < 12.0
    }
  })
}

test "a hole makes it too early to say, unless enough hours pass without it"
    with scenarios, test_tabs {
  set_time_limit(120s)
  play(() => {
    (olga, ann, elm) = crossed_elm()
    set_test(olga, elm, 20, 400, 2)
    tab = ann.open_tab("/streets/{elm}")
    toggle_southbound(olga, elm, 36)
    expect outcome_on(tab)
      == ["Too early to say. 1 hour passes so far, and 1 slot still has a hole.", first_hour]
    for slot in [36, 33] { toggle_southbound(olga, elm, slot) }
    expect outcome_on(tab) == ["Met. 2 separate hours pass.", first_hour, second_hour]
  })
}

test "an hour of 19.5 people is shown and judged as 20" with scenarios, test_tabs {
  set_time_limit(120s)
  play(() => {
    ((olga, elm), ann) = (with_crossing(until: 8), joined("ann"))
    set_test(olga, elm, 20, 0, 1)
    for (start, adults) in [("07:00", 5), ("07:15", 5), ("07:30", 5), ("07:45", 4)] {
      ann.send(Server.counts.add(elm, Sheet {
        ..people_at(february(1), start, adults),
        first: cars(0),
        second: cars(0),
      }))
    }

    ann.send(Server.counts.add(elm, people_at(february(2), "07:45", 5)))
    tab = ann.open_tab("/streets/{elm}")
    expect outcome_on(tab) == ["Met. 1 hour passes.", "7:00–8:00 AM | 20 | 0 | 0"]
    expect finding(tab, "People crossing", "peak").contains("20 people")
    ann.send(Server.counts.add(elm, people_at(february(3), "07:45", 4)))
    expect outcome_on(tab) == ["Not met. No hour passes, and every slot has been counted."]
    expect finding(tab, "People crossing", "peak").contains("19 people")
  })
}

test "the printout has the test and the people's figures, and explains them"
    with scenarios, test_tabs {
  set_time_limit(120s)
  play(() => {
    (olga, ann, elm) = crossed_elm()
    set_test(olga, elm, 20, 400, 2)
    tab = ann.open_tab("/streets/{elm}")
    tab.set_printing(true)
    expect outcome_on(tab) == ["Met. 2 separate hours pass.", first_hour, second_hour]
    for words in [
      "At least 20 people crossing",
      "People per quarter hour",
      "56 people",
      "400 motor vehicles in that hour",
      "everyone who walks or wheels",
      "without bicycles",
      "An hour is any four quarter-hour slots",
    ] {
      expect tab.has_text(css("main"), words)
    }
  })
}

// ## Zooming

fn zoom(tab: BrowserTab, from: Str, to: Str) {
  tab.type("From", from)
  tab.type("To", to)
}

// A card's busiest hour, that hour's vehicles and its total.
fn card_on(tab: BrowserTab, name: Str = "Both directions") -> Text {
  lines = tab.texts(css("[aria-label='Findings: {name}'] dd"))
  (in_that_hour, _pace) = lines[1].cut_text(", ")
  "{lines[0]} | {in_that_hour} | {lines[2]}"
}

fn bars_on(tab: BrowserTab, side: Str) -> List<Text> {
  List.filled_by(
    tab.count(css(".{side} .slot")),
    i => tab.name_of(css(".{side} .slot:nth-of-type({i + 1})")),
  )
}

const all_morning: Text = "7:30–8:30 AM | 120 vehicles | 300 vehicles"
const eight_to_ten: Text = "9:00–10:00 AM | 120 vehicles | 220 vehicles"
const seven_to_eight: Text = "7:00–8:00 AM | 80 vehicles | 80 vehicles"

test "a zoom shows just its hours' bars and findings, until Whole day undoes it"
    with scenarios, test_tabs {
  set_time_limit(120s)
  play(() => {
    (_, ann, elm) = school_run()
    tab = ann.open_tab("/streets/{elm}")
    (north, south) = (bars_on(tab, "first"), bars_on(tab, "second"))
    expect card_on(tab) == all_morning and north.size == 12 and south.size == 12
    expect tab.texts(css(".zoom option")) == ["7 AM", "8 AM", "9 AM", "8 AM", "9 AM", "10 AM"]

    zoom(tab, "8 AM", "10 AM")
    expect bars_on(tab, "first") == north[4..] and bars_on(tab, "second") == south[4..]
    expect tab.texts(css(".road span")) == ["8 AM", "9 AM"]
    expect style_of(tab, ".second .busiest") == "left: 50%; width: 50%;"
    expect card_on(tab) == eight_to_ten
    expect card_on(tab, "Northbound") == "8:00–9:00 AM | 80 vehicles | 100 vehicles"
    expect card_on(tab, "Southbound") == "9:00–10:00 AM | 100 vehicles | 120 vehicles"

    tab.click(css(".first .slot:first-of-type"))
    expect tab.is_visible("Weekdays, 8:00–8:15 AM")
    expect tab.texts(css(".working strong")) == ["Average 30", "Average 5"]
    tab.back()
    expect card_on(tab) == eight_to_ten

    tab.click("Whole day")
    expect card_on(tab) == all_morning and bars_on(tab, "first") == north
    expect tab.address() == "/streets/{elm}"
      and tab.value("From") == "7"
      and tab.value("To") == "10"
  })
}

test "choosing one end of a zoom at or past the other moves that an hour away"
    with scenarios, test_tabs {
  play(() => {
    (_, elm) = with_crossing(until: 10)
    tab = joined("ann").open_tab("/streets/{elm}?from=7&to=8")
    for (field, hour, from, to) in [
      ("From", "9 AM", "9", "10"), ("To", "9 AM", "8", "9"), ("To", "8 AM", "7", "8"),
      ("From", "8 AM", "8", "9"),
    ] {
      tab.type(field, hour)
      expect tab.address() == "/streets/{elm}?from={from}&to={to}"
      expect tab.value("From") == from and tab.value("To") == to
    }
  })
}

test "people follow a zoom, but the town's test and the list of needs don't"
    with scenarios, test_tabs {
  set_time_limit(120s)
  play(() => {
    (olga, ann, elm) = school_run()
    set_test(olga, elm, 20, 100, 2)
    for position in 0..12 { count_people(ann, elm, position) }
    tab = ann.open_tab("/streets/{elm}")
    tab.click("Show all 12")
    met: List<Text> = [
      "Met. 2 separate hours pass.",
      "7:15–8:15 AM | 20 | 4 | 100",
      "8:45–9:45 AM | 20 | 4 | 105",
    ]
    (people, needed) = (bars_on(tab, "crossing"), tab.texts(css(".need")))
    expect outcome_on(tab) == met and needed.size == 12

    zoom(tab, "8 AM", "10 AM")
    expect bars_on(tab, "crossing") == people[4..]
    expect finding(tab, "People crossing", "peak")
      == "8:00–9:00 AM | 20 people, including 4 children | 100 motor vehicles in that hour"
    expect finding(tab, "People crossing", "total") == "40 people | Including 8 children"
    expect outcome_on(tab) == met and tab.texts(css(".need")) == needed
  })
}

test "a zoom survives a reload and can be sent, but changes nothing for anyone else"
    with scenarios, test_tabs {
  set_time_limit(120s)
  play(() => {
    ((_, ann, elm), bo) = (school_run(), joined("bo"))
    (anns, bos) = (ann.open_tab("/streets/{elm}"), bo.open_tab("/streets/{elm}"))
    (day, street) = (bo.send(Server.typical_day.of_street(elm)), bo.send(Server.streets.one(elm)))
    seen_by_bo = bos.screen()
    zoom(anns, "7 AM", "8 AM")
    anns.reload()
    expect card_on(anns) == seven_to_eight and anns.value("To") == "8"

    wait(3s)
    expect bos.screen() == seen_by_bo
    expect bo.send(Server.typical_day.of_street(elm)) == day
      and bo.send(Server.streets.one(elm)) == street
    address = anns.address()
    for tab in [anns, bos] {
      tab.click("Streets")
      tab.click(css("a.street"))
      expect card_on(tab) == all_morning and tab.value("To") == "10"
      tab.visit(address)
      expect card_on(tab) == seven_to_eight
    }

    // It needs no server at all.
    anns.set_network(:offline)
    zoom(anns, "8 AM", "10 AM")
    expect card_on(anns) == eight_to_ten and card_on(bos) == seven_to_eight
  })
}

test "a zoom that makes no sense, or no longer fits, shows the whole day"
    with scenarios, test_tabs {
  set_time_limit(120s)
  play(() => {
    (olga, ann, elm) = school_run()
    tab = ann.open_tab("/")
    for query in [
      "from=9&to=8", "from=8&to=8", "from=6&to=9", "from=a&to=b", "from=8&to=ten", "from=8",
      "from=&to=", "from=8.5&to=10", "from=8&to=99999999999999999999",
    ] {
      tab.visit("/streets/{elm}?{query}")
      expect card_on(tab) == all_morning and tab.value("From") == "7" and tab.value("To") == "10"
    }

    zoom(tab, "8 AM", "10 AM")
    expect card_on(tab) == eight_to_ten
    plan = olga.send(Server.streets.one(elm)).plan
    narrower = StreetPlan { ..plan, hours: Hours { start: 7, end: 9 } }
    _ = olga.send(Server.streets.change(elm, Edit.of(plan, narrower)))
    wait(3s)
    expect card_on(tab) == "7:30–8:30 AM | 120 vehicles | 180 vehicles"
    expect tab.is_visible("Daily total, 7 AM to 9 AM")
    expect tab.value("From") == "7" and tab.value("To") == "9"
  })
}

test "a zoom's total is rounded last" with scenarios, test_tabs {
  play(() => {
    (_, ann, elm) = school_run()
    for position, north in northbound_cars[..4] {
      ann.send(Server.counts.add(elm, Sheet {
        spell: Spell { date: february(2), slot: 28 + position },
        first: cars(north + 1),
        second: none,
      }))
    }

    tab = ann.open_tab("/streets/{elm}?from=7&to=8")
    expect card_on(tab, "Northbound") == "7:00–8:00 AM | 62 vehicles | 62 vehicles"
  })
}

test "no zoom gets a daily total out of a day with a hole" with scenarios, test_tabs {
  play(() => {
    (_, ann, elm) = counted_elm()
    tab = ann.open_tab("/streets/{elm}?from=7&to=8")
    expect tab.texts(css(".total dt")) == List<Text>.filled(3, "Total, 7 AM to 8 AM only")
    expect finding(tab, "Northbound", "total") == "100 vehicles | Including 4 trucks and 8 bicycles"
    expect finding(tab, "Both directions", "total")
      == "124 vehicles | Including 4 trucks and 8 bicycles | No daily total yet, with 1 of the day's 8 slots still empty"

    zoom(tab, "8 AM", "9 AM")
    expect finding(tab, "Both directions", "total") == "No total yet | 1 of 4 slots still empty"
    expect finding(tab, "Both directions", "peak")
      == "None yet | It takes four counted slots in a row"

    tab.visit("/streets/{elm}?from=7&to=9")
    expect tab.texts(css(".total dt")) == List<Text>.filled(3, "Daily total, 7 AM to 9 AM")
    expect finding(tab, "Both directions", "total") == "No total yet | 1 of 8 slots still empty"
  })
}

test "a printout is zoomed as the screen is, and says which hours it shows"
    with scenarios, test_tabs {
  set_time_limit(120s)
  play(() => {
    (olga, ann, elm) = school_run()
    tab = ann.open_tab("/streets/{elm}")
    tab.set_printing(true)
    expect tab.is_visible("Showing the whole day, 7 AM to 10 AM.")
    tab.set_printing(false)
    zoom(tab, "7 AM", "8 AM")
    tab.reload()
    tab.set_printing(true)
    hours_shown = "Showing only 7 AM to 8 AM. The whole day is 7 AM to 10 AM."
    expect tab.is_visible(hours_shown) and not tab.is_visible("Whole day")
    expect card_on(tab) == seven_to_eight
    expect ["first", "second"].all(side => tab.bounding_boxes(css(".{side} .bar")).size == 4)

    set_test(olga, elm, 20, 100, 2)
    wait(3s)
    expect tab.is_visible("{hours_shown} The town's test is judged on all of it.")
  })
}

test "on a phone, a zoom's bars fill the width, line up and are wide enough to tap"
    with scenarios, test_tabs {
  set_time_limit(120s)
  play(() => {
    (_, elm) = with_crossing(until: 19)
    tab = joined("ann").open_tab("/streets/{elm}")
    tab.resize(320, 480)
    road = tab.bounding_boxes(css(".road"))[0]
    zoom(tab, "8 AM", "10 AM")
    expect not tab.overflows_horizontally(css("html"))
    for side in ["first", "second", "crossing"] {
      bars = tab.bounding_boxes(css(".{side} .slot"))
      expect bars.size == 8
      for position, bar in bars {
        expect (bar.x - road.x - F64(position) * road.width / 8.0).abs() < 0.5
        expect (bar.width - road.width / 8.0).abs() < 0.5 and bar.width >= 24.0
      }
    }
  })
}

// ## The hours' names

// Returns Ann, and a street with a crossing, on which only 5 to 6 PM has been counted.
fn evening_rush(hours: Hours) -> (TestClient, Text) {
  (_, elm) = with_street(StreetPlan { ..elm_plan(), hours, crossing: Crossing {} })
  ann = joined("ann")
  for start in ["17:00", "17:15", "17:30", "17:45"] {
    ann.send(Server.counts.add(elm, Sheet {
      ..people_at(february(1), start, 3),
      first: cars(50),
      second: cars(40),
    }))
  }

  (ann, elm)
}

// Returns each hour that a chart names, and where its name is.
fn named_hours(tab: BrowserTab, side: Str) -> List<(Int, BoundingBox)> {
  names = css(".chart:has(.{side}) .road span")
  (texts, boxes) = (tab.texts(names), tab.bounding_boxes(names))
  expect texts.size == boxes.size
  hours = List.filled_by(24, hour => hour_label(hour))
  List.filled_by(texts.size, i => (hours.find(texts[i]) else panic("no such hour"), boxes[i]))
}

test "on a phone, a long day's evening rush stands between the right hours"
    with scenarios, test_tabs {
  set_time_limit(120s)
  play(() => {
    (start, end, zoomed_to) = each((0, 24, ""), (5, 23, ""), (6, 22, ""), (0, 24, "?from=3&to=21"))
    (ann, elm) = evening_rush(Hours { start, end })
    tab = ann.open_tab("/streets/{elm}{zoomed_to}")
    for width in [320, 360, 390, 430] {
      tab.resize(width, 700)
      for side in ["first", "second", "crossing"] {
        bars = tab.bounding_boxes(css(".{side} .bar"))
        expect bars.size == 4
        for (hour, name) in named_hours(tab, side) {
          if hour <= 16 { expect name.x < bars[0].x }
          if hour >= 18 { expect name.x > bars[3].x }
        }
      }
    }
  })
}

fn expect_names_at_their_slots(tab: BrowserTab, shown: Hours) {
  for side in ["first", "crossing"] {
    (slots, names) = (tab.bounding_boxes(css(".{side} .slot")), named_hours(tab, side))
    expect slots.size == shown.slot_count()
    expect names[0].0 == shown.start and names.size >= min(shown.end - shown.start, 2)
    last = slots[slots.size - 1]
    for (hour, name) in names {
      expect (name.x - slots[(hour - shown.start) * 4].x).abs() <= 2.0
      expect name.width >= 24.0 and name.x + name.width <= last.x + last.width
      expect names.count(other => other.1.overlaps(name)) == 1
    }
  }
}

test "each hour's name begins at its first slot and is whole, for any length of day and any width"
    with scenarios, test_tabs {
  set_time_limit(120s)
  play(() => {
    (ann, elm) = evening_rush(Hours { start: 0, end: 24 })
    tab = ann.open_tab("/streets/{elm}")
    width = each(320, 360, 390, 430, 700, 900, 1_280)
    tab.resize(width, 700)
    tab.set_printing(true)
    expect_names_at_their_slots(tab, Hours { start: 0, end: 24 })
    tab.set_printing(false)
    for length in 1..=24 {
      shown = Hours { start: 12 - length / 2 - length % 2, end: 12 + length / 2 }
      zoom(tab, hour_label(shown.start), hour_label(shown.end))
      expect_names_at_their_slots(tab, shown)
    }
  })
}

// ## The crossing on the list of streets

test "a street's card says how many of its crossing's slots are empty, until none is"
    with scenarios, test_tabs {
  set_time_limit(120s)
  play(() => {
    (olga, ann, elm) = school_run()
    tab = ann.open_tab("/")
    (vehicles, plain_card) = ("300 vehicles a weekday, 7 AM to 10 AM", tab.texts(css(".street")))
    expect tab.texts(css(".progress")) == [vehicles]

    set_crossing(olga, elm, Crossing {})
    wait(3s)
    expect tab.texts(css(".progress")) == [vehicles, "12 of the crossing's 12 slots are empty"]

    // A Saturday's count fills no hole.
    count_people(ann, elm, 0)
    ann.send(Server.counts.add(elm, people_at(february(6), "07:15", 5)))
    wait(3s)
    expect tab.texts(css(".progress")) == [vehicles, "11 of the crossing's 12 slots are empty"]

    for position in 1..11 { count_people(ann, elm, position) }
    wait(3s)
    expect tab.texts(css(".progress")) == [vehicles, "1 of the crossing's 12 slots is empty"]

    count_people(ann, elm, 11)
    wait(3s)
    expect tab.texts(css(".street")) == plain_card
  })
}
