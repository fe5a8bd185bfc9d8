// Where the tap counter's keys, controls and messages are on a phone. These need Chromium.
import calls { Edit }
import test_tabs { BoundingBox, BrowserTab, css }
import server/scenarios { TestClient, wait }
import ../../share/street_plan { Crossing, StreetPlan }
import ../account { joined }
import ../counts
import ../main { play }
import ./fixtures {
  cars, elm_plan, march, saved_counts, set_crossing, sheet_at, with_crossing, with_elm, with_street,
}
import ./tabs { last_seconds, on_phone, wait_out_the_count, watch_the_time_run_out }

// What a browser leaves of small and large phones, upright and on their sides.
const phones: [(Int, Int)] = [
  (320, 480), (360, 640), (375, 553), (390, 844), (480, 320), (568, 320), (667, 320), (740, 320),
  (844, 340), (932, 430),
]

// Every set of keys that a street can have, by the button that starts it.
const crossing_pads: [(Str, Int)] = [
  ("Count both directions and the crossing", 8),
  ("Count South South South South South and the crossing", 5),
  ("Count only the crossing", 2),
]

const road_pads: [(Str, Int)] = [
  ("Count both directions", 6),
  ("Count only South South South South South", 3),
]

// Returns the organizer, and a street whose names are about as long as they can be.
fn with_long_names(crossing: Crossing?) -> (TestClient, Text) {
  (olga, street) = with_street(StreetPlan {
    ..elm_plan(),
    name: "Long Street ".repeat(6),
    first_direction: "North ".repeat(5).trim(),
    second_direction: "South ".repeat(5).trim(),
    crossing,
  })

  _ = olga.send(Server.account.rename(Edit.of("Organizer", "Olga the Organizer of Long Street")))
  (olga, street)
}

fn start_pad(tab: BrowserTab, button: Str) {
  if button.ends_with("and the crossing") { tab.click("Watch the crossing too") }
  tab.click(button)
}

// Taps a point of the window, whatever is there by now.
fn tap_at(tab: BrowserTab, x: F64, y: F64) {
  page = tab.bounding_box(css("html"))
  tab.finger_down(css("html"), x - page.x, y - page.y)
  tab.finger_up()
}

fn tap_top_to_bottom(tab: BrowserTab, key: BoundingBox) {
  for y in [key.y + 2.0, key.y + key.height / 2.0, key.y + key.height - 2.0] {
    tap_at(tab, key.x + key.width / 2.0, y)
  }
}

// Every key, and then Undo.
fn pad_buttons(tab: BrowserTab) -> List<BoundingBox> {
  tab.bounding_boxes(css(".key")) + [tab.bounding_box("Undo last tap")]
}

fn expect_full_view(tab: BrowserTab, boxes: [BoundingBox], width: Int, height: Int) {
  bars = tab.bounding_boxes(css(".shell > header, .shell nav"))
  for box in boxes {
    expect 0.0 <= box.x <= F64(width) - box.width and 0.0 <= box.y <= F64(height) - box.height
    expect not bars.any(bar => bar.overlaps(box))
  }
}

fn expect_pad_to_fit(tab: BrowserTab, keys: Int, under: [Str] = []) {
  for (width, height) in phones {
    tab.resize(width, height)
    boxes = pad_buttons(tab)
    messages = under.flat_map(message => tab.bounding_boxes(message))
    expect boxes.size == keys + 1
    expect_full_view(tab, boxes, width, height)
    for box in boxes {
      expect (boxes + messages).count(other => other.overlaps(box)) == 1
    }

    expect boxes[..keys].all(key => key.width >= 40.0 and key.height >= 40.0)

    // If the page could scroll, a tap that slides would move the keys.
    expect tab.bounding_box(css("html")).height <= F64(height)
  }
}

test "every key fits a phone's screen, on any street and however long the names are"
    with scenarios, test_tabs {
  set_time_limit(120s)
  play(() => {
    (has_crossing, has_touch) = (each(false, true), each(true, false))
    (olga, street) = with_long_names(if has_crossing { Crossing {} } else { none })
    tab = if has_touch {
      on_phone(olga, street, 320, 480)
    } else {
      olga.open_tab("/streets/{street}/count")
    }

    for (button, keys) in if has_crossing { crossing_pads + road_pads } else { road_pads.list() } {
      tab.resize(320, 480)
      start_pad(tab, button)
      expect_pad_to_fit(tab, keys)
      for step in ["Discard", "Discard it"] { tab.click(step) }
    }
  })
}

test "no message covers a key, after a save or without a signal" with scenarios, test_tabs {
  set_time_limit(120s)
  play(() => {
    (olga, elm) = with_crossing()
    tab = on_phone(olga, elm, 320, 480)
    tab.click("Count both directions")
    wait_out_the_count(tab)
    for button in ["Save count", "Count now"] { tab.click(button) }
    start_pad(tab, "Count both directions and the crossing")
    expect_pad_to_fit(tab, 8, under: [css("[aria-label=Notifications] > *")])
    tab.set_network(:offline)
    wait(40s)
    expect tab.has_text(css("#notices"), "couldn't be brought up to date")
    expect_pad_to_fit(tab, 8, under: [css("#notices")])
  })
}

test "the thanks for a count are low in the window, and move over the top bar for the next"
    with scenarios, test_tabs {
  set_time_limit(120s)
  play(() => {
    (_, elm) = with_elm(until: 8)
    tab = on_phone(joined("ann"), elm, 375, 553)
    tab.click("Count both directions")
    wait_out_the_count(tab)
    tab.click("Save count")
    thanks = css(".toast", showing: "Your count is saved. Thank you!")
    expect tab.address() == "/streets/{elm}" and tab.bounding_box(thanks).y > 553.0 / 2.0

    tab.click("Count now")
    expect tab.is_visible("Count both directions")
    expect tab.bounding_box(thanks).overlaps(tab.bounding_box(css(".shell > header")))
    tab.back()
    expect tab.bounding_box(thanks).y > 553.0 / 2.0
  })
}

test "on a street with no crossing, all of each key can be tapped on a small phone"
    with scenarios, test_tabs {
  set_time_limit(120s)
  play(() => {
    ((_, elm), (width, height)) = (with_elm(), each((320, 480), (375, 553), (480, 320), (667, 320)))
    tab = on_phone(joined("ann"), elm, width, height)
    for (button, keys) in [("Count both directions", 6), ("Count only Southbound", 3)] {
      tab.click(button)
      boxes = pad_buttons(tab)
      expect_full_view(tab, boxes, width, height)
      for key in boxes[..keys] { tap_top_to_bottom(tab, key) }
      expect tab.address() == "/streets/{elm}/count"
      expect tab.texts(css(".key strong")) == List.filled(keys, Text("3"))
      expect pad_buttons(tab) == boxes
      for step in ["Discard", "Discard it"] { tab.click(step) }
    }
  })
}

test "taps that go on after the time has run out remove no cars" with scenarios, test_tabs {
  set_time_limit(120s)
  play(() => {
    ((_, elm), ann) = (with_crossing(), joined("ann"))
    tab = on_phone(ann, elm, 390, 750)
    tab.click("Count both directions")
    wait_out_the_count(tab, leaving: last_seconds)
    for _ in 0..5 { tap_at(tab, 90.0, 335.0) }
    watch_the_time_run_out(tab)
    for _ in 0..3 { tap_at(tab, 90.0, 335.0) }
    wait(1m)
    tap_at(tab, 90.0, 335.0)
    expect tab.texts(css(".key strong")) == ["5", "0", "0", "0", "0", "0"]
    expect saved_counts(ann, elm).is_empty()
    tab.tap("Save count")
    expect saved_counts(ann, elm)
      == ["5 cars, 0 trucks, 0 bicycles", "0 cars, 0 trucks, 0 bicycles"]
  })
}

test "a late tap on any of eight keys does nothing, and the count can still be undone and saved"
    with scenarios, test_tabs {
  set_time_limit(120s)
  play(() => {
    ((_, elm), ann) = (with_crossing(), joined("ann"))
    (width, height) = each((320, 480), (375, 553), (412, 780))
    tab = on_phone(ann, elm, width, height)
    start_pad(tab, "Count both directions and the crossing")
    wait_out_the_count(tab, leaving: last_seconds)
    keys = tab.bounding_boxes(css(".key"))
    for key in keys {
      for _ in 0..2 {
        tap_at(tab, key.x + key.width / 2.0, key.y + key.height / 2.0)
      }
    }

    watch_the_time_run_out(tab)
    for key in keys { tap_top_to_bottom(tab, key) }
    expect tab.texts(css(".key strong")) == List.filled(8, Text("2"))
    expect not tab.is_visible(css("dialog")) and saved_counts(ann, elm).is_empty()

    tab.tap("Undo last tap")
    tab.type("Note", "Rain")
    tab.tap("Save count")
    expect saved_counts(ann, elm) == [
      "2 cars, 2 trucks, 2 bicycles, “Rain”",
      "2 cars, 2 trucks, 2 bicycles, “Rain”",
      "2 adults, 1 child, “Rain”",
    ]
  })
}

// `keys` has where the keys were on each of the phones, while the timer ran.
fn expect_no_control_on(tab: BrowserTab, keys: [List<BoundingBox>]) {
  for phone, (width, height) in phones {
    tab.resize(width, height)
    for control in tab.bounding_boxes(css("a, input, button:not(.key)")) {
      expect not keys[phone].any(key => key.overlaps(control))
    }

    expect tab.bounding_box(css("html")).height <= F64(height)
    wanted = tab.bounding_boxes(css("main input, main button:not(.key)"))
    expect wanted.size == 4  // Note, Save, Undo and Discard
    expect_full_view(tab, wanted, width, height)
  }
}

fn keys_on_each_phone(tab: BrowserTab) -> List<List<BoundingBox>> {
  var keys = List<List<BoundingBox>>()
  for (width, height) in phones {
    tab.resize(width, height)
    keys.push(tab.bounding_boxes(css(".key")))
  }

  keys
}

test "once the time has run out, no other control is where a key was" with scenarios, test_tabs {
  set_time_limit(120s)
  play(() => {
    (button, _) = (crossing_pads + road_pads)[each(0..5)]
    (olga, street) = with_long_names(if button.contains("crossing") { Crossing {} } else { none })
    tab = on_phone(olga, street, 320, 480)
    start_pad(tab, button)
    wait_out_the_count(tab, leaving: last_seconds)
    keys = keys_on_each_phone(tab)
    watch_the_time_run_out(tab)
    expect_no_control_on(tab, keys)
  })
}

test "no warning or refusal pushes a control to where a key was" with scenarios, test_tabs {
  set_time_limit(120s)
  play(() => {
    (olga, elm) = with_crossing(until: 10)
    tab = on_phone(olga, elm, 320, 480)
    start_pad(tab, "Count both directions and the crossing")
    keys = keys_on_each_phone(tab)
    wait_out_the_count(tab)
    set_crossing(olga, elm, none)
    olga.send(Server.counts.add(elm, sheet_at(march(1), "09:00", cars(5))))
    wait(3s)
    for (note, refusal) in [("Rain ".repeat(50), "Keep the note to"), ("Rain", "already saved")] {
      tab.type("Note", note)
      tab.click("Save just the vehicles")
      expect tab.has_text(css("form"), refusal)
      expect_no_control_on(tab, keys)
    }
  })
}
