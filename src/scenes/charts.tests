// The typical day's bars, holes, scales and hours.
import test_tabs { BoundingBox, BrowserTab, css }
import server/scenarios { TestClient }
import ../../share/slots { Hours, hour_label }
import ../../share/street_plan { Crossing, StreetPlan }
import ../account { joined }
import ../counts { Sheet }
import ../main { play }
import ./fixtures {
  add_street, cars, counted_elm, elm_plan, february, oak_plan, people_at, sheet_at, with_crossing,
  with_elm, with_street,
}
import ./tabs { finding, style_of, zoom }

test "the chart draws each bar to scale, and a hole where there's no count"
    with scenarios, test_tabs {
  play(() => {
    (_, ann, elm) = counted_elm()
    tab = ann.open_tab("/streets/{elm}")
    expect tab.texts(css(".gridline")) == ["40", "80", "40", "80"]
    expect tab.texts(css(".road span")) == ["7 AM", "8 AM"]

    mixed = ".first [aria-label='Northbound, 7:45–8:00 AM: 40 on average, from 1 date'] .thin"
    expect ["car", "truck", "bicycle"].map(kind => style_of(tab, "{mixed} .{kind}"))
      == ["height: 35%;", "height: 5%;", "height: 10%;"]
    averaged = "[aria-label='Northbound, 8:00–8:15 AM: 50 on average, from 2 dates']"
    expect style_of(tab, "{averaged} .bar:not(.thin) .car") == "height: 62.5%;"
    expect style_of(tab, ".first .busiest") == "left: 25%; width: 50%;"

    expect tab.count(css(".hole")) == 1
    expect tab.count(css(".second [aria-label='Southbound, 8:15–8:30 AM: not counted'] .hole")) == 1
  })
}

test "both sides' gridlines are at round numbers that the tallest bar fits under"
    with scenarios, test_tabs {
  set_time_limit(120s)
  play(() => {
    (passed, half, full) =
      each((0, 5, 10), (100, 50, 100), (101, 60, 120), (400, 200, 400), (401, 250, 500))
    ((_, elm), ann) = (with_elm(until: 8), joined("ann"))
    ann.send(Server.counts.add(elm, sheet_at(february(1), "07:00", cars(passed))))
    tab = ann.open_tab("/streets/{elm}")
    for side in ["first", "second"] {
      expect tab.texts(css(".{side} .gridline")) == ["{half}", "{full}"]
    }
  })
}

test "a new street is all holes, whatever has been counted on another" with scenarios, test_tabs {
  play(() => {
    (olga, ann, _) = counted_elm()
    oak = add_street(olga, oak_plan())
    tab = ann.open_tab("/streets/{oak}")
    expect tab.count(css(".hole")) == 16
    expect finding(tab, "Northbound", "peak") == "None yet | It takes four counted slots in a row"
  })
}

test "people's bars tell children apart, line up under the vehicles', and lead to their workings"
    with scenarios, test_tabs {
  set_time_limit(120s)
  play(() => {
    ((_, elm), ann, bo) = (with_crossing(), joined("ann"), joined("bo"))
    ann.send(Server.counts.add(elm, Sheet {
      ..people_at(february(1), "07:00", 4, 2),
      first: cars(300),
    }))

    bo.send(Server.counts.add(elm, people_at(february(1), "07:00", 8)))
    ann.send(Server.counts.add(elm, people_at(february(2), "07:00", 10, 5)))
    tab = ann.open_tab("/streets/{elm}")
    bar = "People crossing, 7:00–7:15 AM: 11 on average, 3 of them children, from 2 dates"
    expect tab.texts(css(".crossing .gridline")) == ["10", "20"]
    expect ["adult", "child"].map(kind => style_of(tab, "[aria-label='{bar}'] .{kind}"))
      == ["height: 40%;", "height: 15%;"]

    (above, below) =
      (tab.bounding_boxes(css(".second .slot")), tab.bounding_boxes(css(".crossing .slot")))
    expect below.map(it => (it.x, it.width)) == above.map(it => (it.x, it.width))
      and below[0].y > above[0].y

    tab.click(bar)
    expect tab.is_visible("Average 11 · adults 8, children 3")
    expect tab.texts(css(".working:last-child td")).filter(cell => not cell.is_blank()) == [
      "Mon, Feb 1, 2027",
      "6 (2 children) by ann, 8 (0 children) by bo",
      "7",
      "1",
      "Tue, Feb 2, 2027",
      "15 (5 children) by ann",
      "15",
      "5",
    ]
  })
}

// ## The hours' names

// Returns Ann, and a street with a crossing, on which only 5 to 6 PM has been counted.
fn evening_rush(hours: Hours) -> (TestClient, Text) {
  (_, elm) = with_street(StreetPlan { ..elm_plan(), hours, crossing: Crossing {} })
  ann = joined("ann")
  for start in ["17:00", "17:15", "17:30", "17:45"] {
    ann.send(Server.counts.add(elm, Sheet {
      ..people_at(february(1), start, 3),
      first: cars(50),
      second: cars(40),
    }))
  }

  (ann, elm)
}

// Returns each hour that a chart names, and where its name is.
fn named_hours(tab: BrowserTab, side: Str) -> List<(Int, BoundingBox)> {
  names = css(".chart:has(.{side}) .road span")
  (texts, boxes) = (tab.texts(names), tab.bounding_boxes(names))
  expect texts.size == boxes.size
  hours = List.filled_by(24, hour => hour_label(hour))
  List.filled_by(texts.size, i => (hours.find(texts[i]) else panic("no such hour"), boxes[i]))
}

test "on a phone, a long day's evening rush stands between the right hours"
    with scenarios, test_tabs {
  set_time_limit(120s)
  play(() => {
    (start, end, zoomed_to) = each((0, 24, ""), (5, 23, ""), (6, 22, ""), (0, 24, "?from=3&to=21"))
    (ann, elm) = evening_rush(Hours { start, end })
    tab = ann.open_tab("/streets/{elm}{zoomed_to}")
    for width in [320, 360, 390, 430] {
      tab.resize(width, 700)
      for side in ["first", "second", "crossing"] {
        bars = tab.bounding_boxes(css(".{side} .bar"))
        expect bars.size == 4
        for (hour, name) in named_hours(tab, side) {
          if hour <= 16 { expect name.x < bars[0].x }
          if hour >= 18 { expect name.x > bars[3].x }
        }
      }
    }
  })
}

fn expect_names_at_their_slots(tab: BrowserTab, shown: Hours) {
  for side in ["first", "crossing"] {
    (slots, names) = (tab.bounding_boxes(css(".{side} .slot")), named_hours(tab, side))
    expect slots.size == shown.slot_count()
    expect names[0].0 == shown.start and names.size >= min(shown.end - shown.start, 2)
    last = slots[slots.size - 1]
    for (hour, name) in names {
      expect (name.x - slots[(hour - shown.start) * 4].x).abs() <= 2.0
      expect name.width >= 24.0 and name.x + name.width <= last.x + last.width
      expect names.count(other => other.1.overlaps(name)) == 1
    }
  }
}

test "each hour's name begins at its first slot and is whole, for any length of day and any width"
    with scenarios, test_tabs {
  set_time_limit(120s)
  play(() => {
    (ann, elm) = evening_rush(Hours { start: 0, end: 24 })
    tab = ann.open_tab("/streets/{elm}")
    width = each(320, 360, 390, 430, 700, 900, 1_280)
    tab.resize(width, 700)
    tab.set_printing(true)
    expect_names_at_their_slots(tab, Hours { start: 0, end: 24 })
    tab.set_printing(false)
    for length in 1..=24 {
      shown = Hours { start: 12 - length / 2 - length % 2, end: 12 + length / 2 }
      zoom(tab, hour_label(shown.start), hour_label(shown.end))
      expect_names_at_their_slots(tab, shown)
    }
  })
}
