// These tests break each rule in `State.rules` on purpose. The mutations never do, so nothing else
// would notice if a rule were weakened or removed.
import ./streets { elm_plan }

fn sample_state() -> State {
  var sample = State {}
  sample.streets.insert("elm", Street { plan: elm_plan() })
  sample.streets.insert("oak", Street { plan: elm_plan() })
  sample
}

// Returns whether the rules let `user_id` make this edit to the sample. Olga is the organizer.
fn is_allowed(user_id: Str, make_edit: fn(edit State)) -> Bool {
  role = if user_id == "olga" { Role.organizer } else { Role.neighbor }
  before = sample_state()
  var after = copy before, tx = saved_state.fake_tx(user_id, Moment.epoch(), role.rank())
  make_edit(edit after)
  saved_state.run_rules(before, after, edit tx)
  tx.broken_rule is none
}

test "only an organizer can set someone else's name" {
  expect is_allowed(each("ann", "olga"), db => db.names.put("ann", "Ann"))
  expect not is_allowed("bo", db => db.names.put("ann", "Ann"))
}

test "only an organizer can add, change or remove a street" {
  user_id = each("olga", "ann")
  renamed = Street { plan: StreetPlan { ..elm_plan(), name: "Ash Lane" } }
  street_id = each("elm", "ash")
  expect is_allowed(user_id, db => db.streets.put(street_id, renamed)) == (user_id == "olga")
  expect is_allowed(user_id, db => db.streets.remove("oak")) == (user_id == "olga")
}
