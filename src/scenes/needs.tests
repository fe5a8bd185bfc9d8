// The list of slots that most need another volunteer.
import test_tabs { css }
import server/scenarios { wait }
import ../../share/slots { Spell }
import ../../share/traffic { People }
import ../account { joined }
import ../counts { Sheet }
import ../main { play }
import ../set_aside
import ../turns
import ./fixtures {
  cars, counted_elm, february, march, sheet_at, spell_at, with_crossing, with_elm,
}

test "holes are asked for first, and then the slots with the fewest dates"
    with scenarios, test_tabs {
  play(() => {
    (_, ann, elm) = counted_elm()
    for day in [8, 9] {
      ann.send(Server.counts.add(elm, sheet_at(february(day), "07:00", cars(1), cars(1))))
    }

    ann.send(Server.counts.add(elm, sheet_at(february(8), "07:15", none, cars(1))))
    tab = ann.open_tab("/streets/{elm}")
    (slots, reasons) = (tab.texts(css(".need strong")), tab.texts(css(".need small")))
    expect List.filled_by(slots.size, i => "{slots[i]} {reasons[i]}") == [
      "8:15–8:30 AM Not counted: Southbound",
      "7:30–7:45 AM Only 1 date: both directions",
      "7:45–8:00 AM Only 1 date: both directions",
      "8:30–8:45 AM Only 1 date: both directions",
      "8:45–9:00 AM Only 1 date: both directions",
      "7:15–7:30 AM Only 1 date: Northbound",
      "8:00–8:15 AM Only 2 dates: both directions",
    ]
  })
}

test "everyone is thanked once each slot has three dates, until one of those is set aside"
    with scenarios, test_tabs {
  set_time_limit(120s)
  play(() => {
    ((olga, elm), ann) = (with_elm(until: 8), joined("ann"))
    for day in 1..=3 {
      for start in ["07:00", "07:15", "07:30", "07:45"] {
        ann.send(Server.counts.add(elm, sheet_at(february(day), start, cars(5), cars(5))))
      }
    }

    (tab, thanks) =
      (ann.open_tab("/streets/{elm}"), "Every slot has enough dates. Thank you, everyone!")
    expect tab.is_visible(thanks) and tab.count(css(".need")) == 0

    olga.send(Server.set_aside.add_date(february(2), "Parade"))
    wait(3s)
    expect not tab.is_visible(thanks)
    expect tab.texts(css(".need strong"))
      == ["7:00–7:15 AM", "7:15–7:30 AM", "7:30–7:45 AM", "7:45–8:00 AM"]
    expect tab.texts(css(".need small")) == List<Text>.filled(4, "Only 2 dates: both directions")

    for (slot, has_earlier, has_later) in [(28, false, true), (29, true, true), (31, true, false)] {
      tab.click(css(".need[href='/streets/{elm}/slots/{slot}']"))
      expect tab.is_visible("Earlier slot") == has_earlier
        and tab.is_visible("Later slot") == has_later
      tab.back()
    }
  })
}

test "the crossing needs volunteers as a third direction, and each entry says what's lacking"
    with scenarios, test_tabs {
  set_time_limit(120s)
  play(() => {
    ((_, elm), ann, bo) = (with_crossing(until: 8), joined("ann"), joined("bo"))
    tab = ann.open_tab("/streets/{elm}")
    expect tab.texts(css(".need small"))[0] == "Not counted: both directions and the crossing"
    for position, (north, south, crossing) in [(3, 3, 3), (3, 3, 1), (3, 3, 0), (1, 0, 2)] {
      for day in 1..=max(north, crossing) {
        ann.send(Server.counts.add(elm, Sheet {
          spell: Spell { date: february(day), slot: 28 + position },
          first: if day <= north { cars(1) } else { none },
          second: if day <= south { cars(1) } else { none },
          crossing: if day <= crossing { People { adults: 1, children: 0 } } else { none },
        }))
      }
    }

    wait(3s)
    expect tab.texts(css(".need :is(strong, small)")) == [
      "7:45–8:00 AM", "Not counted: Southbound", "Only 1 date: Northbound",
      "Only 2 dates: the crossing",
      "7:30–7:45 AM", "Not counted: the crossing",
      "7:15–7:30 AM", "Only 1 date: the crossing",
    ]

    bo.send(Server.turns.sign_up(elm, spell_at(march(2), "07:45")))
    wait(3s)
    expect tab.texts(css(".need strong")) == ["7:30–7:45 AM", "7:45–8:00 AM", "7:15–7:30 AM"]
  })
}
