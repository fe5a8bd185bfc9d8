import calls { Seen }
import test_tabs { css, in_row }
import server/scenarios { anonymous, checkpoint, wait }
import server/two_worlds
import ./account { joined, mailed_code }
import ./counts
import ./main { play }
import ./people { invited }
import ./reset
import ./scenes/fixtures {
  add_street, all_day_plan, cars, march, oak_plan, send_made_up_reading, sheet_at, spell_at,
  with_elm, with_street,
}
import ./set_aside
import ./streets

test "a turn can only be taken for a coming time that the typical day will use" with scenarios {
  play(() => {
    ((olga, elm), ann) = (with_elm(), joined("ann"))
    olga.send(Server.set_aside.add_date(march(3), "Parade"))
    expect ann.send(Server.turns.offers(elm, 32)).map(offer => offer.spell.date.day)
      == [2, 4, 5, 8, 9, 10, 11, 12]
    for (day, start) in [(1, "08:00"), (2, "12:00"), (3, "08:00"), (6, "08:00"), (15, "08:00")] {
      expect ann.send(Server.turns.sign_up(elm, spell_at(march(day), start))) fails e
        and e.message.contains("Choose another")
    }
  })
}

test "nobody is due on two streets at once, and a removed street's turns go with it"
    with scenarios {
  play(() => {
    ((olga, elm), ann, spell) = (with_elm(), joined("ann"), spell_at(march(2), "08:00"))
    oak = add_street(olga, oak_plan())
    ann.send(Server.turns.sign_up(elm, spell))
    expect ann.send(Server.turns.sign_up(oak, spell)) fails e
      and e.message.contains("turn on Elm Street")
    olga.send(Server.streets.remove(Seen.of(olga.send(Server.streets.one(elm)))))
    expect ann.send(Server.turns.list()).is_empty()
  })
}

test "a turn that has passed covers no slot, and waits for its count" with scenarios {
  play(() => {
    ((olga, elm), ann, spell) = (with_elm(), joined("ann"), spell_at(march(2), "08:00"))
    ann.send(Server.turns.sign_up(elm, spell))
    olga.send(Server.turns.withdraw(elm, spell))
    expect olga.send(Server.turns.list()).map(turn => turn.volunteer) == ["ann"]
    wait(24h)
    expect olga.send(Server.turns.coming(elm)).is_empty()
    expect ann.send(Server.turns.list()).map(turn => turn.has_ended) == [true]
    ann.send(Server.counts.add(elm, sheet_at(march(2), "08:00", cars(5))))
    expect ann.send(Server.turns.list()).is_empty()
  })
}

test "a neighbor can't tell who has taken a turn" with scenarios {
  set_time_limit(5m)
  two_worlds.run(play, worlds => {
    ((_, elm), ann, bo, cy) = (with_elm(), joined("ann"), joined("bo"), joined("cy"))
    signing_up = Server.turns.sign_up(elm, spell_at(march(2), "08:00"))
    _ = worlds.secretly_either(
      owner: ann,
      outsiders: [cy, anonymous()],
      () => ann.post_call(signing_up),
      () => bo.post_call(signing_up),
    )
    _ = cy.send(Server.turns.offers(elm, 32))

    // The test can't guess a mailed code. Using one signs its member out, so these are bystanders'.
    for (outsider, bystander) in [(cy, "di"), (anonymous(), "ed")] {
      (_, since) = (joined(bystander), checkpoint())
      outsider.send(Server.reset.send_link("{bystander}@example.com"))
      outsider.send(Server.reset.set_password(mailed_code(bystander, since), "another-password"))
      send_made_up_reading(outsider)
    }
  })
}

test "a neighbor takes a turn at a hole, and others are steered to the next one"
    with scenarios, test_tabs {
  set_time_limit(120s)
  play(() => {
    (_, elm) = with_elm()
    (ann, bo) = (joined("ann").open_tab("/streets/{elm}"), joined("bo").open_tab("/streets/{elm}"))
    ann.click(css(".needs li:first-child a"))
    ann.click("Wed, Mar 3 Free")
    expect ann.is_visible("Your turn")
    wait(3s)
    slots = bo.texts(css(".need strong"))
    expect slots.first() == "7:15–7:30 AM" and slots.last() == "7:00–7:15 AM"
    expect bo.texts(css(".needs li:last-child .badge")) == ["Someone's coming Wed, Mar 3"]

    ann.click("Your turns")
    ann.click("Drop Wed, Mar 3, 7:00–7:15 AM")
    wait(3s)
    expect bo.texts(css(".need strong")).first() == "7:00–7:15 AM"
  })
}

test "a shared turn says how many are coming, and only today's leads to the counter"
    with scenarios, test_tabs {
  set_time_limit(120s)
  play(() => {
    ((olga, elm), ann) = (with_street(all_day_plan()), joined("ann"))
    for volunteer in [ann, joined("bo")] {
      volunteer.send(Server.turns.sign_up(elm, spell_at(march(2), "08:00")))
    }

    expect olga.open_tab("/streets/{elm}/slots/32").is_visible("Tue, Mar 2 2 coming")
    tab = ann.open_tab("/streets/{elm}/slots/32")
    expect tab.is_visible("Tue, Mar 2 You and 1 more")
    tab.click("Your turns")
    expect tab.count(css(".turn")) == 1 and not tab.is_visible("Open the counter")

    ann.send(Server.turns.sign_up(elm, spell_at(march(1), "23:45")))
    wait(3s)
    tab.click(in_row("Mon, Mar 1, 11:45 PM–12:00 AM", "Open the counter"))
    expect tab.address() == "/streets/{elm}/count" and tab.is_visible("Count both directions")
  })
}

test "a turn that has ended leads to a form with its date and time" with scenarios, test_tabs {
  play(() => {
    ((_, elm), ann) = (with_elm(), joined("ann"))
    ann.send(Server.turns.sign_up(elm, spell_at(march(2), "07:30")))
    wait(48h)
    tab = ann.open_tab("/turns")
    tab.click("Enter your count")
    expect tab.value("Date") == "2027-03-02" and tab.value("Time") == "30"
  })
}

test "a volunteer is told if their turn's date has been set aside since" with scenarios, test_tabs {
  play(() => {
    ((olga, elm), ann) = (with_elm(), joined("ann"))
    ann.send(Server.turns.sign_up(elm, spell_at(march(2), "07:30")))
    olga.send(Server.set_aside.add_date(march(2), "Parade"))
    expect ann.open_tab("/turns").is_visible("Date set aside")
    expect ann.send(Server.turns.coming(elm)).is_empty()
  })
}

// ## Disabled accounts

test "nobody is said to be coming while their account is disabled" with scenarios, test_tabs {
  set_time_limit(120s)
  play(() => {
    ((olga, _), (mal, mal_id), bo) = (with_elm(), invited("mal"), joined("bo"))
    oak = add_street(olga, oak_plan(until: 8))
    mal.send(Server.turns.sign_up(oak, spell_at(march(2), "07:00")))
    (day_tab, slot_tab) = (bo.open_tab("/streets/{oak}"), bo.open_tab("/streets/{oak}/slots/28"))
    office = olga.open_tab("/turns")
    for is_disabled in [false, true, false] {
      olga.send(Server.people.set_disabled(mal_id, is_disabled))
      wait(3s)
      needed = day_tab.texts(css(".need strong")).map(label => Text(label.first_bytes(4)))
      if is_disabled {
        expect needed == ["7:00", "7:15", "7:30", "7:45"]
        expect day_tab.count(css(".need .badge")) == 0
        expect slot_tab.is_visible("Tue, Mar 2 Free")
        expect office.count(css(".turn")) == 0
      } else {
        expect needed == ["7:15", "7:30", "7:45", "7:00"]
        expect day_tab.texts(css(".need .badge")) == ["Someone's coming Tue, Mar 2"]
        expect slot_tab.is_visible("Tue, Mar 2 1 coming")
        expect office.texts(css(".turn span")) == ["mal"]
      }
    }
  })
}

// The ranges are narrow, so that volunteers often take the same turn.
type Volunteer = Int where 0 <= it <= 1
type Day = Int where 2 <= it <= 3
type NearbySlot = Int where 28 <= it <= 29
type Promises = [(Volunteer, Day, NearbySlot); 5]

const volunteer_names: [Str] = ["ann", "mal"]

test "everyone is shown just the turns of accounts that are enabled" (promises: Promises)
    with scenarios {
  set_time_limit(120s)
  play(() => {
    ((olga, elm), bo) = (with_elm(), joined("bo"))
    volunteers = volunteer_names.map(name => invited(name))
    var taken = List<(Spell, Text)>()
    for (who, day, slot) in promises {
      turn = (Spell { date: march(day), slot }, Text(volunteer_names[who]))
      volunteers[who].0.send(Server.turns.sign_up(elm, turn.0))
      if not taken.has(turn) { taken.push(turn) }
    }

    var disabled = Map<Text, Bool>()
    for (who, is_disabled) in [(0, true), (1, true), (0, false), (1, false)] {
      olga.send(Server.people.set_disabled(volunteers[who].1, is_disabled))
      disabled[volunteer_names[who]] = is_disabled
      shown = taken.filter(((_, name)) => disabled.get(name) != true).sorted()
      expect olga.send(Server.turns.list()).map(it => (it.spell, it.volunteer)).sorted() == shown
      for reader in [olga, bo] {
        expect reader.send(Server.turns.coming(elm)) == shown.map(it => it.0)
        for offer in [28, 29].flat_map(slot => reader.send(Server.turns.offers(elm, slot))) {
          expect offer.others == shown.count(it => it.0 == offer.spell)
        }
      }
    }
  })
}
