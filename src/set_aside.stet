// Leaving an unusual date, one doubtful count or all of an account's counts out of the typical day.
// Nothing is deleted.
import calls { Seen }
import time
import server/backend { Staff, Tx }
import ../share/traffic { Reading, Reason }
import ./access
import ./state { Count, State }

pub data UnusualDate { date: time.Date, reason: Reason }

// `counts` is how many were made on that date, on any street.
pub data ListedDate { unusual: UnusualDate, counts: Int }

// The latest come first.
export query dates(db: State) -> List<ListedDate> {
  earliest_first = access.dates_set_aside(db).map((date, reason) => ListedDate {
    unusual: UnusualDate { date, reason },
    counts: access.counts_made_on(db, date),
  })

  earliest_first.reversed()
}

export mutation add_date(_: Staff, edit db: State, date: time.Date, reason: Reason) {
  // An organizer can set aside any date that isn't already, and that touches no count.
  claim succeeds == ((old db).dates_set_aside.row(date) is none)
  claim if succeeds {
    db.dates_set_aside.row(date) == reason
      and db.dates_set_aside.differs_only_at((old db).dates_set_aside, date)
  }

  claim identical(db.counts, (old db).counts)

  if access.dates_set_aside(db).has(date) {
    fail calls.invalid("That date has already been set aside.", field: "date")
  }

  db.dates_set_aside.put(date, reason)
}

// Nobody brings something back without having seen the reason that it's set aside for now.
spec fn knows_why(seen: Str, saved: Reason?) -> Bool { saved is none or saved == seen }

export mutation restore_date(_: Staff, edit db: State, seen: Seen<UnusualDate>) {
  // Just that date comes back, and no count is touched.
  claim if succeeds { db.dates_set_aside.row(seen.value.date) is none }
  claim every other: time.Date {
    other == seen.value.date or db.dates_set_aside.row(other) == (old db).dates_set_aside.row(other)
  }

  claim identical(db.counts, (old db).counts)
  claim succeeds == knows_why(seen.value.reason, (old db).dates_set_aside.row(seen.value.date))

  date = seen.value.date
  reason = access.dates_set_aside(db).get(date) else return
  seen.check_unchanged(UnusualDate { date, reason })
  db.dates_set_aside.remove(date)
}

// Whether one count has been set aside for this reason, or brought back, with no other change.
spec fn is_marked(db: State, before: State, id: Str, set_aside_for: Reason?) -> Bool {
  before.counts.row(id) is some(was)
    and db.counts.row(id) == Count { ..was, set_aside_for }
    and db.counts.differs_only_at(before.counts, id)
}

// Its counter may have corrected it meanwhile, so this takes the numbers that the organizer saw.
export mutation add_count(_: Staff, edit db: State, id: Text, seen: Seen<Reading>, reason: Reason) {
  claim succeeds
    == ((old db).counts.row(id) is some(was)
      and seen.value == was.reading()
      and was.set_aside_for is none)
  claim if succeeds { is_marked(db, old db, id, reason) }

  saved = access.any_count(db, id)
  if saved.set_aside_for is not none {
    fail calls.invalid("That count has already been set aside.")
  }

  seen.check_unchanged(saved.reading())
  db.counts.put(id, Count { ..saved, set_aside_for: reason })
}

pub data DoubtfulCount { reading: Reading, reason: Text }

export mutation restore_count(_: Staff, edit db: State, id: Text, seen: Seen<DoubtfulCount>) {
  claim succeeds
    == ((old db).counts.row(id) is some(was)
      and knows_why(seen.value.reason, was.set_aside_for)
      and (was.set_aside_for is none or seen.value.reading == was.reading()))
  claim if succeeds { is_marked(db, old db, id, none) }

  saved = access.any_count(db, id)
  reason = saved.set_aside_for else return
  seen.check_unchanged(DoubtfulCount { reading: saved.reading(), reason })
  db.counts.put(id, Count { ..saved, set_aside_for: none })
}

// ## All of an account's counts

// How many of an account's counts are set aside alone for one reason.
pub data Batch { reason: Reason, counts: Int }

// `remaining` is how many aren't set aside alone, whether or not their dates are.
pub data AccountCounts { remaining: Int, batches: List<Batch> }

spec fn number_marked(db: State, counter_id: Str, set_aside_for: Reason?) -> Int {
  access.counts_by(db, counter_id).count((_, count) => count.set_aside_for == set_aside_for)
}

export query of_account(_: Staff, db: State, counter_id: Text) -> AccountCounts {
  claim succeeds and result.remaining == number_marked(db, counter_id, none)

  theirs = access.counts_by(db, counter_id)
  var sizes = Map<Reason, Int>()
  for _, count in theirs {
    if count.set_aside_for is some(reason) { sizes.get_or_insert(reason, 0) += 1 }
  }

  AccountCounts {
    remaining: theirs.count((_, count) => count.set_aside_for is none),
    batches: sizes.map((reason, counts) => Batch { reason, counts }),
  }
}

// Whether each of this account's counts that was marked `from` is marked `to`, with no other change
// to any count or date.
spec fn are_marked(db: State, before: State, counter_id: Str, from: Reason?, to: Reason?) -> Bool {
  identical(db.dates_set_aside, before.dates_set_aside) and every id: Text {
    if before.counts.row(id) is some(was)
        and was.counter_id == counter_id
        and was.set_aside_for == from {
      db.counts.row(id) == Count { ..was, set_aside_for: to }
    } else {
      db.counts.row(id) == before.counts.row(id)
    }
  }
}

// Returns how many counts it changed.
fn mark_all(edit db: State, counter_id: Str, from: Reason?, to: Reason?) -> Int {
  claim are_marked(db, old db, counter_id, from, to)
  claim result == number_marked(old db, counter_id, from)

  theirs = access.counts_by(db, counter_id)
  for id, count in theirs {
    invariant every other: Text {
      if theirs.get(other) is some(was) and was.set_aside_for == from and not _rest.has(other) {
        db.counts.row(other) == Count { ..was, set_aside_for: to }
      } else {
        db.counts.row(other) == (old db).counts.row(other)
      }
    }

    if count.set_aside_for == from { db.counts.put(id, Count { ..count, set_aside_for: to }) }
  }

  theirs.count((_, count) => count.set_aside_for == from)
}

const number_changed = "The number of counts has changed. Check it, and try again."

// `seen` is how many counts the organizer was told that this would be.
export mutation add_account(
  _: Staff,
  edit db: State,
  edit tx: Tx,
  counter_id: Text,
  seen: Seen<Int>,
  reason: Reason,
) {
  claim succeeds
    == ((old tx).members.get(counter_id)?.disabled == true
      and seen.value == number_marked(old db, counter_id, none))
  claim if succeeds { are_marked(db, old db, counter_id, none, reason) }

  if tx.members.get(counter_id)?.disabled != true {
    fail calls.invalid("Disable this account before you set all its counts aside.")
  }

  counts = mark_all(edit db, counter_id, none, reason)
  seen.check_unchanged(counts, message: number_changed)
}

export mutation restore_account(_: Staff, edit db: State, counter_id: Text, seen: Seen<Batch>) {
  claim succeeds == (seen.value.counts == number_marked(old db, counter_id, seen.value.reason))
  claim if succeeds { are_marked(db, old db, counter_id, seen.value.reason, none) }

  reason = seen.value.reason
  counts = mark_all(edit db, counter_id, reason, none)
  seen.check_unchanged(Batch { reason, counts }, message: number_changed)
}
