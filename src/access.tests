import calls { Edit, Seen }
import server/access_test { Customer }
import server/scenarios { anonymous }
import server/two_worlds
import ../share/street_plan { Crossing }
import ./account { joined, signed_in }
import ./counts { Sheet }
import ./main { play }
import ./people { invited }
import ./scenes/fixtures {
  add_street, cars, counted_elm, elm_plan, february, latest_count, march, people_at,
  send_made_up_reading, sheet_at, spell_at,
}
import ./set_aside
import ./streets
import ./turns
import ./typical_day

// This fails if a user can see or change what's another's, or use what's for organizers. It finds
// each export by itself, so whatever the app is meant to share is listed here.
test "each route keeps users apart" with scenarios {
  set_time_limit(5m)
  access_test.run(play, set_up_users, [
    :shared("/_calls/account/join"),
    :shared("/_calls/reset/*"),
    :shared("/_calls/counts/add"),
    :shared("/_calls/counts/on_street"),
    :shared("/_calls/set_aside/dates"),
    :shared("/_calls/streets/clocks"),
    :shared("/_calls/streets/list"),
    :shared("/_calls/streets/one"),
    :shared("/_calls/turns/coming"),
    :shared("/_calls/turns/offers"),
    :shared("/_calls/turns/sign_up"),
    :shared("/_calls/typical_day/*"),
  ])
}

// The test above lets a `:shared` route send anything. This one plays a scene twice, changing only
// a secret, and fails if any route then sends an outsider something different. Copy it for each
// thing that your app hides, such as a private title or a bid.
test "only organizers can tell what a member's email address is" with scenarios {
  set_time_limit(5m)
  two_worlds.run(play, worlds => {
    (organizer, (bo, bo_id)) = (signed_in("olga"), invited("bo"))
    _ = worlds.secretly_either(
      owner: organizer,
      outsiders: [bo, anonymous()],
      () => organizer.post_call(Server.people.invite("Ann", "ann@example.com")),
      () => organizer.post_call(Server.people.invite("Ann", "amy@example.com")),
    )

    // The test can't make up these calls' arguments.
    for outsider in [bo, anonymous()] {
      _ = outsider.post_call(Server.set_aside.add_account(bo_id, Seen.of(0), "Made up"))
      send_made_up_reading(outsider)
    }
  })
}

const only_for_organizers: List<Text> = [
  "/_calls/people/*",
  "/_calls/set_aside/add_account",
  "/_calls/set_aside/add_count",
  "/_calls/set_aside/add_date",
  "/_calls/set_aside/of_account",
  "/_calls/set_aside/restore_account",
  "/_calls/set_aside/restore_count",
  "/_calls/set_aside/restore_date",
  "/_calls/streets/add",
  "/_calls/streets/change",
  "/_calls/streets/remove",
  "/_calls/streets/time_zones",
]

// This is called for each of two users, on one server. If the test can't make an export work, it
// prints a line to add here, and a release waits for that.
fn set_up_users(name: Str) -> Customer {
  (user, signed_out, organizer) = (joined(name), joined("old-{name}"), signed_in("olga"))
  expect signed_out.post("/_calls/sign_out", "").status() == 204

  // The test has the organizer demote and disable an account, which mustn't be the leaver's.
  _ = invited("spare-{name}")
  (leaver, leaver_id) = invited("left-{name}", :organizer)
  plan = StreetPlan { ..elm_plan(), name: "{name} Street", crossing: Crossing {} }
  street_id = add_street(organizer, plan)
  user.send(Server.counts.add(street_id, Sheet {
    ..people_at(february(1), "08:00", 2),
    first: cars(5),
  }))

  for count in user.send(Server.counts.on_street(street_id)) {
    _ = user.send(Server.counts.correct(count.id, Edit.of(count.reading, count.reading)))
  }

  user.send(Server.counts.add(street_id, sheet_at(february(2), "08:00", cars(5))))
  unwanted = latest_count(user, street_id)
  user.send(Server.counts.delete(unwanted.id, Seen.of(unwanted.reading)))
  user.send(Server.turns.sign_up(street_id, spell_at(march(2), "08:00")))
  Customer {
    people: [user],
    staff: [copy organizer],  // They may see every user's data.
    staff_only: only_for_organizers,
    refused: [(signed_out, "/_calls/account/my_name")],
    leavers: [(leaver, organizer.new_call(Server.people.set_disabled(leaver_id, true)))],
  }
}

// The first test lets a `:shared` route answer anyone, so it wouldn't notice a stray `by anyone`.
test "a visitor who isn't signed in sees nothing of the project" with scenarios {
  play(() => {
    ((_, _, elm), visitor) = (counted_elm(), anonymous())
    for reply in [
      visitor.post_call(Server.counts.on_street(elm)),
      visitor.post_call(Server.set_aside.dates()),
      visitor.post_call(Server.streets.clocks(elm)),
      visitor.post_call(Server.streets.list()),
      visitor.post_call(Server.streets.one(elm)),
      visitor.post_call(Server.turns.coming(elm)),
      visitor.post_call(Server.turns.offers(elm, 32)),
      visitor.post_call(Server.typical_day.of_street(elm)),
      visitor.post_call(Server.typical_day.overviews()),
      visitor.post_call(Server.typical_day.scope(elm)),
      visitor.post_call(Server.typical_day.workings(elm, 32)),
    ] {
      expect reply.status() == 401
    }
  })
}
