// Leaving an unusual date out of the typical day. Nothing is deleted.
import calls { Seen }
import time
import server/backend { Staff }
import ../share/traffic { Reason }
import ./access
import ./state { State }

pub data UnusualDate { date: time.Date, reason: Reason }

// `counts` is how many were made on that date, on any street.
pub data ListedDate { unusual: UnusualDate, counts: Int }

// The latest come first.
export query dates(db: State) -> List<ListedDate> {
  earliest_first = access.dates_set_aside(db).map((date, reason) => ListedDate {
    unusual: UnusualDate { date, reason },
    counts: access.counts_made_on(db, date),
  })

  earliest_first.reversed()
}

export mutation add_date(_: Staff, edit db: State, date: time.Date, reason: Reason) {
  if access.dates_set_aside(db).has(date) {
    fail calls.invalid("That date has already been set aside.", field: "date")
  }

  db.dates_set_aside.put(date, reason)
}

export mutation restore_date(_: Staff, edit db: State, seen: Seen<UnusualDate>) {
  date = seen.value.date
  reason = access.dates_set_aside(db).get(date) else return
  seen.check_unchanged(UnusualDate { date, reason })
  db.dates_set_aside.remove(date)
}
