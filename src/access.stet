// Who may see and do what. Queries and mutations get their rows from these functions, and don't
// test the user themselves. What only an organizer may do takes `Staff`, which the server supplies
// to nobody else.
import calls
import time
import server/backend { Staff, User }
import ../share/standing { Scope }
import ../share/street_plan { StreetPlan }
import ../share/traffic { Reason }
import ./roles { Role }
import ./state { Count, State }

pub fn is_organizer(user: User) -> Bool { user.role >= Role.organizer.rank() }

// ## Streets
// Everyone who has joined sees every street.

pub fn street_ids(db: State) -> List<Text> { db.streets.all().keys() }

pub fn street(db: State, id: Str) -> StreetPlan {
  db.streets.get(id)?.plan
    else fail calls.not_found("There's no such street. It may have been removed.")
}

// ## Counts
// Everyone who has joined sees every count, but only its counter may change what it says.

// By id, in the order that they were saved.
pub fn counts_on(db: State, street_id: Str) -> Map<Text, Count> {
  // It has every count of this street, just as it's saved, and no other.
  claim every id: Text {
    if db.counts.row(id) is some(saved) and saved.street_id == street_id { result.get(id) == saved }
  }

  claim every id, count in result { db.counts.row(id) == count and count.street_id == street_id }

  db.counts.all_with_key(it => it.street, street_id).to_map()
}

// By id, on every street.
pub fn counts_by(db: State, counter_id: Str) -> Map<Text, Count> {
  // It has every count of this account, just as it's saved, and no other.
  claim every id: Text {
    if db.counts.row(id) is some(saved) and saved.counter_id == counter_id {
      result.get(id) == saved
    }
  }

  claim every id, count in result {
    db.counts.row(id) == count and count.counter_id == counter_id
  }

  db.counts.all_with_key(it => it.counter, counter_id).to_map()
}

pub fn is_counter(user: User, count: Count) -> Bool { count.counter_id == user.id }

pub fn visible_counter_id(user: User, count: Count) -> Text? {
  if is_organizer(user) { count.counter_id } else { none }
}

pub fn any_count(db: State, id: Str) -> Count {
  db.counts.get(id) else fail calls.not_found("That count has been deleted.")
}

pub fn own_count(db: State, user: User, id: Str) -> Count {
  saved = any_count(db, id)
  if not is_counter(user, saved) {
    fail calls.forbidden("Only the person who made a count can correct or delete it.")
  }

  saved
}

pub fn has_counts(db: State, street_id: Str) -> Bool {
  db.counts.count_by(it => it.street, street_id) > 0
}

pub fn has_crossing_counts(db: State, street_id: Str) -> Bool {
  db.counts.count_by(it => it.crossing, street_id) > 0
}

pub fn is_repeat(db: State, count: Count) -> Bool {
  db.counts.find(it => it.occasion, count.occasion()) is not none
}

pub fn counts_made_on(db: State, date: time.Date) -> Int { db.counts.count_by(it => it.date, date) }

// ## Dates that are set aside
// Everyone who has joined sees them, and why.

pub fn dates_set_aside(db: State) -> Map<time.Date, Reason> {
  claim every date: time.Date { result.get(date) == db.dates_set_aside.row(date) }

  var reasons = Map<time.Date, Reason>()
  for row in db.dates_set_aside.all() { reasons[row.key()] = row.value() }
  reasons
}

// Whether it has this street's hours and crossing, and exactly the dates that are set aside.
pub spec fn is_scope_of(found: Scope, db: State, street_id: Str) -> Bool {
  db.streets.row(street_id)?.plan.hours == found.hours
    and db.streets.row(street_id)?.plan.crossing == found.crossing
    and every date: time.Date {
      found.dates_set_aside.has(date) == (db.dates_set_aside.row(date) is not none)
    }
}

pub fn scope(db: State, street_id: Str) -> Scope {
  claim fails == (db.streets.row(street_id) is none)
  claim if succeeds { is_scope_of(result, db, street_id) }

  StreetPlan { hours, crossing, .. } = street(db, street_id)
  Scope { hours, crossing, dates_set_aside: db.dates_set_aside.all().keys() }
}
