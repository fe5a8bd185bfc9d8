// Leaving an unusual date, or one doubtful count, out of the typical day. Nothing is deleted.
import calls { Seen }
import time
import server/backend { Staff }
import ../share/traffic { Reading, Reason }
import ./access
import ./state { Count, State }

pub data UnusualDate { date: time.Date, reason: Reason }

// `counts` is how many were made on that date, on any street.
pub data ListedDate { unusual: UnusualDate, counts: Int }

// The latest come first.
export query dates(db: State) -> List<ListedDate> {
  earliest_first = access.dates_set_aside(db).map((date, reason) => ListedDate {
    unusual: UnusualDate { date, reason },
    counts: access.counts_made_on(db, date),
  })

  earliest_first.reversed()
}

export mutation add_date(_: Staff, edit db: State, date: time.Date, reason: Reason) {
  // An organizer can set aside any date that isn't already, and that touches no count.
  claim succeeds == ((old db).dates_set_aside.row(date) is none)
  claim if succeeds {
    db.dates_set_aside.row(date) == reason
      and db.dates_set_aside.differs_only_at((old db).dates_set_aside, date)
  }

  claim identical(db.counts, (old db).counts)

  if access.dates_set_aside(db).has(date) {
    fail calls.invalid("That date has already been set aside.", field: "date")
  }

  db.dates_set_aside.put(date, reason)
}

// Nobody brings something back without having seen the reason that it's set aside for now.
spec fn knows_why(seen: Str, saved: Reason?) -> Bool { saved is none or saved == seen }

export mutation restore_date(_: Staff, edit db: State, seen: Seen<UnusualDate>) {
  // Just that date comes back, and no count is touched.
  claim if succeeds { db.dates_set_aside.row(seen.value.date) is none }
  claim every other: time.Date {
    other == seen.value.date or db.dates_set_aside.row(other) == (old db).dates_set_aside.row(other)
  }

  claim identical(db.counts, (old db).counts)
  claim succeeds == knows_why(seen.value.reason, (old db).dates_set_aside.row(seen.value.date))

  date = seen.value.date
  reason = access.dates_set_aside(db).get(date) else return
  seen.check_unchanged(UnusualDate { date, reason })
  db.dates_set_aside.remove(date)
}

// Whether one count has been set aside for this reason, or brought back, with no other change.
spec fn is_marked(db: State, before: State, id: Str, set_aside_for: Reason?) -> Bool {
  before.counts.row(id) is some(was)
    and db.counts.row(id) == Count { ..was, set_aside_for }
    and db.counts.differs_only_at(before.counts, id)
}

// Its counter may have corrected it meanwhile, so this takes the numbers that the organizer saw.
export mutation add_count(_: Staff, edit db: State, id: Text, seen: Seen<Reading>, reason: Reason) {
  claim succeeds
    == ((old db).counts.row(id) is some(was)
      and seen.value == was.reading()
      and was.set_aside_for is none)
  claim if succeeds { is_marked(db, old db, id, reason) }

  saved = access.any_count(db, id)
  if saved.set_aside_for is not none {
    fail calls.invalid("That count has already been set aside.")
  }

  seen.check_unchanged(saved.reading())
  db.counts.put(id, Count { ..saved, set_aside_for: reason })
}

pub data DoubtfulCount { reading: Reading, reason: Text }

export mutation restore_count(_: Staff, edit db: State, id: Text, seen: Seen<DoubtfulCount>) {
  claim succeeds
    == ((old db).counts.row(id) is some(was)
      and knows_why(seen.value.reason, was.set_aside_for)
      and (was.set_aside_for is none or seen.value.reading == was.reading()))
  claim if succeeds { is_marked(db, old db, id, none) }

  saved = access.any_count(db, id)
  reason = saved.set_aside_for else return
  seen.check_unchanged(DoubtfulCount { reading: saved.reading(), reason })
  db.counts.put(id, Count { ..saved, set_aside_for: none })
}
