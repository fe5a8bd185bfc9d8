// Pressing the tap counter's keys, with fingers, a mouse or a keyboard.
import test_tabs { BrowserTab, css }
import server/scenarios
import ../account { joined }
import ../main { play }
import ./fixtures { with_elm }
import ./tabs { last_seconds, wait_out_the_count, watch_the_time_run_out }

test "two thumbs that are down at once count a vehicle each" with scenarios, test_tabs {
  set_time_limit(120s)
  play(() => {
    (olga, elm) = with_elm()
    tab = olga.open_tab("/streets/{elm}/count")
    tab.click("Count both directions")
    tab.finger_down("Cars, Northbound", 20.0, 20.0, finger: 1)
    tab.finger_down("Cars, Southbound", 20.0, 20.0, finger: 2)
    for finger in [1, 2] { tab.finger_up(finger: finger) }
    expect tab.texts(css(".key strong")) == ["1", "0", "0", "1", "0", "0"]
  })
}

const pad_keys: [(Str, Str)] = [
  ("Cars, Northbound", "f"), ("Trucks, Northbound", "d"), ("Bicycles, Northbound", "s"),
  ("Cars, Southbound", "j"), ("Trucks, Southbound", "k"), ("Bicycles, Southbound", "l"),
]

type Press = finger | mouse | enter | shortcut

test "each press counts one vehicle, however it's made" with scenarios, test_tabs {
  set_time_limit(120s)
  play(() => {
    (olga, elm) = with_elm()
    tab = olga.open_tab("/streets/{elm}/count")
    tab.click("Count both directions")
    var expected = List.filled(pad_keys.size, 0)
    for position, (label, shortcut) in pad_keys {
      for press in Press.all {
        match press {
          :finger => tab.tap(label)
          :mouse => tab.click(label)
          :enter => tab.press_in(label, "enter")
          :shortcut => tab.press(shortcut)
        }

        expected[position] += 1
        expect tab.texts(css(".key strong")) == expected.map(passed => "{passed}")
      }

      // One thumb rests on this key while the other taps each of them.
      tab.finger_down(label, 20.0, 20.0, finger: 1)
      for other, (other_label, _) in pad_keys {
        tab.finger_down(other_label, 80.0, 20.0, finger: 2)
        tab.finger_up(finger: 2)
        expected[other] += 1
      }

      tab.finger_up(finger: 1)
      expected[position] += 1
      expect tab.texts(css(".key strong")) == expected.map(passed => "{passed}")
    }
  })
}

// ## The keyboard

fn press_each(tab: BrowserTab, keys: Str) {
  for key in keys.chars { tab.press("{key}") }
}

test "the keys go on counting after the account menu is closed, but not in the note"
    with scenarios, test_tabs {
  set_time_limit(120s)
  play(() => {
    (_, elm) = with_elm()
    tab = joined("ann").open_tab("/streets/{elm}/count")
    tab.click("Count both directions")
    wait_out_the_count(tab, leaving: last_seconds)
    press_each(tab, "fff")
    tab.click("Account")
    tab.press("escape")
    press_each(tab, "fffff")
    expect tab.texts(css(".key strong")) == ["8", "0", "0", "0", "0", "0"]

    for target in ["Account", css(".floating-backdrop")] { tab.click(target) }
    press_each(tab, "jj")
    watch_the_time_run_out(tab)
    tab.click("Note")
    press_each(tab, "fog")
    expect tab.value("Note") == "fog"
    expect tab.texts(css(".key strong")) == ["8", "0", "0", "2", "0", "0"]
  })
}

test "a key counts once wherever the focus is, unless a menu or a dialog is open"
    with scenarios, test_tabs {
  set_time_limit(120s)
  play(() => {
    (olga, elm) = with_elm()
    tab = olga.open_tab("/streets/{elm}/count")
    tab.click("Count only Northbound")

    // Undo is disabled while it has the focus, and then Tab goes all the way round the page.
    tab.press("f")
    tab.click("Undo last tap")
    var counted = 0
    for _ in 0..tab.count(css("a, button")) + 2 {
      press_each(tab, "fj")
      for other in ["ctrl+f", "alt+f", "meta+f"] { tab.press(other) }
      counted += 1
      expect tab.texts(css(".key strong")) == ["{counted}", "0", "0"]
      tab.press("tab")
    }

    for (opener, closer) in [("Account", "escape"), ("Account", "tab"), ("Discard", "escape")] {
      tab.click(opener)
      press_each(tab, "fds")
      tab.press(closer)
      tab.key_down("f")
      tab.key_repeat("f")
      tab.key_up("f")
      counted += 1
      expect tab.texts(css(".key strong")) == ["{counted}", "0", "0"]
    }

    tab.click("Your turns")
    tab.press("f")
    tab.back()
    tab.press("f")
    expect tab.texts(css(".key strong")) == ["{counted + 1}", "0", "0"]
  })
}
