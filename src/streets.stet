// The streets that are being counted.
import calls { Edit, Seen }
import tzdata
import unicode
import server/backend { Staff, Tx }
import ../share/street_plan { StreetPlan }
import ../share/zone_rules { ZoneRules }
import ./access
import ./state { State, Street }
import ./street_clock

// A street as the page gets it, with its id.
pub data ListedStreet { key id: Text, plan: StreetPlan }

export query list(db: State) -> List<ListedStreet> { access.street_ids(db).map(id => one(db, id)) }

export query one(db: State, id: Text) -> ListedStreet {
  ListedStreet { id, plan: access.street(db, id) }
}

export query clocks(db: State, id: Text) -> ZoneRules {
  street_clock.rules_of(access.street(db, id).zone)
}

export query time_zones(_: Staff) -> List<Text> { tzdata.names() }

export mutation add(_: Staff, edit db: State, edit tx: Tx, plan: StreetPlan) -> Text {
  id = tx.new_id()
  check_plan(db, id, plan)
  db.streets.insert(id, Street { plan })
  id
}

export mutation change(_: Staff, edit db: State, id: Text, edited: Edit<StreetPlan>) -> StreetPlan {
  saved = access.street(db, id)
  plan = edited.over(saved)
  check_plan(db, id, plan)
  is_turned = is_same_name(plan.first_direction, saved.second_direction)
    or is_same_name(plan.second_direction, saved.first_direction)
  if is_turned and access.has_counts(db, id) {
    fail calls.invalid(
      "Neighbors have counted here, so giving one direction the other's name would show their counts going the wrong way."
    )
  }

  if plan.crossing is none and access.has_crossing_counts(db, id) {
    fail calls.invalid(
      "Neighbors have counted people crossing here, so that can't be turned off.",
      field: "crossing",
    )
  }

  db.streets.put(id, Street { plan })
  plan
}

export mutation remove(_: Staff, edit db: State, seen: Seen<ListedStreet>) {
  id = seen.value.id
  seen.check_unchanged(one(db, id))
  if access.has_counts(db, id) {
    fail calls.invalid("Neighbors have counted on this street, so it can't be removed.")
  }

  db.clear_turns(id)
  db.streets.remove(id)
}

// Refuses a plan that would leave a volunteer unsure of what, or when, they're counting, or
// whose test could never be met.
fn check_plan(db: State, id: Str, plan: StreetPlan) {
  for other_id in access.street_ids(db) {
    if other_id != id and is_same_name(access.street(db, other_id).name, plan.name) {
      fail calls.invalid("There's already a street with that name.", field: "name")
    }
  }

  if is_same_name(plan.first_direction, plan.second_direction) {
    fail calls.invalid("Give the two directions different names.", field: "second_direction")
  }

  hours = plan.hours.end - plan.hours.start
  if plan.crossing?.towns_test is some(asked) and asked.hours > hours {
    fail calls.invalid(
      "The town's test can't ask for more than the street's {hours.with_noun("hour", "hours")}.",
      field: "crossing.towns_test.hours",
    )
  }

  if tzdata.load(plan.zone) is none {
    fail calls.invalid("Choose a time zone from the list.", field: "zone")
  }
}

fn is_same_name(a: Str, b: Str) -> Bool { unicode.name_key(a) == unicode.name_key(b) }
