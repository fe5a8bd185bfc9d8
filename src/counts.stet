// The counts that neighbors have made.
import calls { Edit, Seen }
import fields
import time
import server/backend { Tx, User }
import ../share/slots { Slot, Spell }
import ../share/standing { Standing }
import ../share/street_plan { StreetPlan }
import ../share/traffic { Direction, Note, People, Reading, Tally }
import ./access
import ./account
import ./roles { Role }
import ./state { Count, CountTable, State, most_counts_a_day, most_earlier_readings, saved_lately }
import ./street_clock

// What someone brings back from the curb. A direction or a crossing that they didn't watch is none.
pub data Sheet {
  spell: Spell,
  first: Tally?,
  second: Tally?,
  crossing: People? = none,
  note: Note = "",
}

pub data ListedCount {
  key id: Text,
  date: time.Date,
  slot: Slot,
  direction: Text?,  // none for a crossing count
  reading: Reading,
  earlier: List<Reading>,
  counter: Text,
  counter_id: Text?,  // only for an organizer, who can look it up in the list of people
  is_mine: Bool,
  standing: Standing,
  set_aside_for: Text?,
}

pub ListedCount is fields.Fields

const oldest_days = 366

// Whether it says who saw what, when and in which direction, just as that's saved.
spec fn ListedCount.shows(self, saved: Count, db: State) -> Bool {
  street = db.streets.row(saved.street_id) else return false
  direction: Text? = match saved.direction {
    :first => street.plan.first_direction
    :second => street.plan.second_direction
    :crossing => none
  }

  @reading.tally == saved.tally
    and @reading.people == saved.people
    and @reading.note == saved.note
    and @earlier == saved.earlier
    and @date == saved.spell.date
    and @slot == saved.spell.slot
    and @direction == direction
    and @counter == (db.names.row(saved.counter_id) else "")
}

// Whether it's marked as set aside, with the organizer's reason, exactly when it or its date is.
spec fn ListedCount.is_marked_like(self, saved: Count, db: State) -> Bool {
  reason = saved.set_aside_for else db.dates_set_aside.row(saved.spell.date)
  @set_aside_for == reason
    and (@standing is :count_set_aside | :date_set_aside) == (reason is not none)
}

// The latest come first.
export query on_street(user: User, db: State, street_id: Text) -> List<ListedCount> {
  claim fails == (db.streets.row(street_id) is none)

  // Whoever asks, every count of the street is listed, even if it or its date is set aside.
  claim if succeeds {
    every id: Text {
      if db.counts.row(id)?.street_id == street_id {
        any listed in result { listed.id == id }
      }
    }
  }

  // Nothing else is listed, and nothing twice.
  claim if succeeds { result.all_distinct(listed => listed.id) }
  claim if succeeds {
    every listed in result {
      db.counts.row(listed.id) is some(saved)
        and saved.street_id == street_id
        and listed.shows(saved, db)
        and listed.is_marked_like(saved, db)
    }
  }

  // An organizer is told which account made each count, and nobody else is.
  claim if succeeds {
    every listed in result {
      if user.role >= Role.organizer.rank() {
        listed.counter_id == db.counts.row(listed.id)?.counter_id
      } else {
        listed.counter_id is none
      }
    }
  }

  plan = access.street(db, street_id)
  (scope, reasons) = (access.scope(db, street_id), access.dates_set_aside(db))
  listed = access.counts_on(db, street_id).map((id, count) => ListedCount {
    id,
    date: count.spell.date,
    slot: count.spell.slot,
    direction: if count.direction is :crossing {
      none
    } else {
      plan.direction_name(count.direction)
    },
    reading: count.reading(),
    earlier: count.earlier,
    counter: account.name_of(db, count.counter_id),
    counter_id: access.visible_counter_id(user, count),
    is_mine: access.is_counter(user, count),
    standing: scope.standing(count.spell, is_set_aside: count.set_aside_for is not none),
    set_aside_for: count.set_aside_for else reasons.get(count.spell.date),
  })

  listed.sorted_by(count => (-count.date.day_number(), -count.slot))
}

// The count that this sheet has for one direction or the crossing, if that was watched.
spec fn Sheet.count(
  self,
  street_id: Text,
  counter_id: Text,
  direction: Direction,
  now: Moment,
) -> Count? {
  tally: Tally? = match direction {
    :first => @first
    :second => @second
    :crossing => none
  }

  people: People? = if direction is :crossing { @crossing } else { none }
  if tally is none and people is none { return none }
  Count {
    street_id,
    counter_id,
    spell: @spell,
    direction,
    tally,
    people,
    note: @note,
    saved_at: now,
  }
}

spec fn is_saved(db: State, sent: Count?) -> Bool {
  sent is none or any id: Text { db.counts.row(id) == sent }
}

spec fn is_repeated(db: State, sent: Count?) -> Bool {
  opaque
  sent is some(count) and any id: Text {
    db.counts.row(id) is some(saved)
      and saved.street_id == count.street_id
      and saved.counter_id == count.counter_id
      and saved.spell == count.spell
      and saved.direction == count.direction
  }
}

spec fn one_if_sent(sent: Count?) -> Int {
  if sent is none { 0 } else { 1 }
}

spec fn is_timely(spell: Spell, zone: Str, now: Moment) -> Bool {
  street_clock.has_ended(spell, zone, now)
    and time.days_between(spell.date, street_clock.current_spell(zone, now).date) <= 366
}

// Saves a count for each direction on the sheet and for its crossing, or none if any is refused.
export mutation add(user: User, edit db: State, edit tx: Tx, street_id: Text, sheet: Sheet) {
  spec first = sheet.count(street_id, user.id, :first, (old tx).now)
  spec second = sheet.count(street_id, user.id, :second, (old tx).now)
  spec crossing = sheet.count(street_id, user.id, :crossing, (old tx).now)

  // Every good sheet is accepted, and no other.
  claim succeeds
    == ((old db).streets.row(street_id) is some(street)
      and is_timely(sheet.spell, street.plan.zone, (old tx).now)
      and (first is not none or second is not none or crossing is not none)
      and (crossing is none or street.plan.crossing is not none)
      and not is_repeated(old db, first)
      and not is_repeated(old db, second)
      and not is_repeated(old db, crossing)
      and saved_lately((old db).counts, user.id, (old tx).now).size
          + one_if_sent(first)
          + one_if_sent(second)
          + one_if_sent(crossing)
        <= 500)

  // What's on the sheet is saved just as it was sent, and no other count is added or changed.
  claim if succeeds {
    is_saved(db, first) and is_saved(db, second) and is_saved(db, crossing)
  }

  claim every id: Text {
    db.counts.row(id) == (old db).counts.row(id)
      or ((old db).counts.row(id) is none
        and (db.counts.row(id) == first
          or db.counts.row(id) == second
          or db.counts.row(id) == crossing))
  }

  plan = access.street(db, street_id)
  check_sheet(sheet, plan, tx.now)
  (first_count, second_count, crossing_count) = (
    new_count(sheet, street_id, user, :first, tx.now),
    new_count(sheet, street_id, user, :second, tx.now),
    new_count(sheet, street_id, user, :crossing, tx.now),
  )
  check_unsaved(db, plan, first_count)
  check_unsaved(db, plan, second_count)
  check_unsaved(db, plan, crossing_count)
  db.drop_turn(user, sheet.spell, street_id)
  if first_count is some(count) { insert(edit db.counts, tx.new_id(), count, tx.now) }
  if second_count is some(count) { insert(edit db.counts, tx.new_id(), count, tx.now) }
  if crossing_count is some(count) { insert(edit db.counts, tx.new_id(), count, tx.now) }
}

fn new_count(
  sheet: Sheet,
  street_id: Str,
  user: User,
  direction: Direction,
  now: Moment,
) -> Count? {
  (tally, people): (Tally?, People?) = match direction {
    :first => (try sheet.first, none)
    :second => (try sheet.second, none)
    :crossing => (none, try sheet.crossing)
  }

  Count {
    street_id,
    counter_id: user.id,
    spell: sheet.spell,
    direction,
    tally,
    people,
    note: sheet.note,
    saved_at: now,
  }
}

fn insert(edit counts: CountTable, id: Text, count: Count, now: Moment) {
  proved require count.saved_at == now

  // It needs one of its counter's 500, and uses up just that one.
  claim if saved_lately(old counts, count.counter_id, now) returns before {
    succeeds == (before.size < 500)
      and if succeeds and saved_lately(counts, count.counter_id, now) returns after {
        after.size == before.size + 1
      }
  }

  recent = saved_lately(counts, count.counter_id, now)
  if recent.size >= most_counts_a_day {
    one_count = if count.direction is :crossing {
      "each direction or crossing"
    } else {
      "each direction"
    }

    fail calls.invalid(
      "Nobody can save more than {most_counts_a_day} counts in 24 hours, and {one_count} is a count. What you entered stays on this device, so you can save it later."
    )
  }

  counts.insert(id, count)
  proof if saved_lately(counts, count.counter_id, now) returns after {
    have_same_size(SpecMap.of(recent), SpecMap.of(after).without(id))
  }
}

proof fn have_same_size(one: SpecMap<Text, Count>, other: SpecMap<Text, Count>) {
  require every id: Text { one.get(id) == other.get(id) }
  claim one.size() == other.size()
}

fn check_unsaved(db: State, plan: StreetPlan, sent: Count?) {
  claim fails == is_repeated(db, sent)

  if sent is some(count) and access.is_repeat(db, count) {
    fail calls.invalid(
      "You've already saved a count of “{plan.direction_name(count.direction)}” for that quarter of an hour. You can correct it under Counts."
    )
  }
}

fn check_sheet(sheet: Sheet, plan: StreetPlan, now: Moment) {
  if sheet.first is none and sheet.second is none and sheet.crossing is none {
    or_crossing = if plan.crossing is none { "" } else { ", or the crossing" }
    fail calls.invalid("Choose at least one direction{or_crossing}.")
  }

  if sheet.crossing is not none and plan.crossing is none {
    fail calls.invalid("People crossing aren't being counted on this street.")
  }

  if not street_clock.has_ended(sheet.spell, plan.zone, now) {
    fail calls.invalid("That quarter of an hour hasn't ended yet. Check the date and the time.")
  }

  today = street_clock.current_spell(plan.zone, now).date
  if time.days_between(sheet.spell.date, today) > oldest_days {
    fail calls.invalid("That's more than a year ago. Check the date.")
  }
}

// What a count has to keep once it has been corrected to say `reading`.
spec fn kept_after(was: Count, reading: Reading, db: State) -> [Reading] {
  replaced = Reading { tally: was.tally, people: was.people, note: was.note }
  reason = was.set_aside_for else db.dates_set_aside.row(was.spell.date)
  if reason is none or reading == replaced { was.earlier } else { was.earlier + [replaced] }
}

export mutation correct(user: User, edit db: State, id: Text, edited: Edit<Reading>) -> Reading {
  // Its counter's correction of what it now says is only refused if that would keep a fourth, or
  // would swap vehicles and people.
  claim if (old db).counts.row(id) is some(was) and was.counter_id == user.id {
    if edited.over(was.reading()) returns wanted {
      succeeds
        == (kept_after(was, wanted, old db).size <= 3
          and (wanted.people is none) == (was.people is none))
    }
  }

  // The new numbers and note are saved, with any that have to be kept. Nothing else about this
  // count or any other changes.
  claim if succeeds {
    (old db).counts.row(id) is some(was)
      and result == edited.over(Reading { tally: was.tally, people: was.people, note: was.note })
      and db.counts.row(id) is some(now)
      and now.earlier == kept_after(was, result, old db)
      and now == Count {
        ..was,
        tally: result.tally,
        people: result.people,
        note: result.note,
        earlier: now.earlier,
      }
      and db.counts.differs_only_at((old db).counts, id)
  }

  saved = access.own_count(db, user, id)
  reading = edited.over(saved.reading())
  if (reading.people is none) != (saved.people is none) {
    fail calls.invalid("A correction can't turn vehicles into people, or people into vehicles.")
  }

  var corrected = Count {
    ..saved,
    tally: reading.tally,
    people: reading.people,
    note: reading.note,
  }

  if db.is_set_aside(saved) and reading != saved.reading() {
    if saved.earlier.size == most_earlier_readings {
      fail calls.invalid(
        "This count is set aside, and already keeps {most_earlier_readings} earlier versions, which is the most it can. It can't be corrected again until an organizer brings it back."
      )
    }

    corrected.earlier = saved.earlier + [saved.reading()]
  }

  db.counts.put(id, corrected)
  reading
}

export mutation delete(user: User, edit db: State, id: Text, seen: Seen<Reading>) {
  claim if succeeds {
    db.counts.row(id) is none and db.counts.differs_only_at((old db).counts, id)
  }

  saved = access.own_count(db, user, id)
  seen.check_unchanged(saved.reading())
  if db.is_set_aside(saved) {
    fail calls.invalid(
      "This count has been set aside, so it has to stay visible. It affects no figures."
    )
  }

  db.counts.remove(id)
}
