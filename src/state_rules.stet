// The rules on streets, counts and setting aside that every change has to pass. Each is a function,
// which `State.rules` has to call. state.tests breaks each one on purpose.
part of state

fn is_by_organizer(tx: Tx) -> Bool { tx.role >= Role.organizer.rank() }

// ## Streets

fn only_organizers_change_streets(before: State, after: State, edit tx: Tx) {
  by_organizer = after.streets.all_changes(before.streets, (_, _, _) => is_by_organizer(tx))

  kept = tx.keeps_rule("only an organizer can add, change or remove a street", by_organizer)
  proved require kept
}

// To a reader, a count's direction is its name.
fn counted_directions_are_never_swapped(before: State, after: State, edit tx: Tx) {
  none_turned = after.streets.all_changes(before.streets, (id, old_street, new_street) => {
    (some(was), some(now)) = (old_street, new_street) else return true
    after.counts.count_by(it => it.street, id) == 0 or faces_the_same_way(was.plan, now.plan)
  })

  kept =
    tx.keeps_rule("once a street has counts, neither direction takes the other's name", none_turned)
  proved require kept
}

fn faces_the_same_way(was: StreetPlan, now: StreetPlan) -> Bool {
  unicode.name_key(now.first_direction) != unicode.name_key(was.second_direction)
    and unicode.name_key(now.second_direction) != unicode.name_key(was.first_direction)
}

// ## Counts

fn only_counters_change_counts(before: State, after: State, edit tx: Tx) {
  only_own_counts = after.counts.all_changes(before.counts, (_, old_count, new_count) => {
    match (old_count, new_count) {
      (some(was), some(now)) => if was.counter_id == tx.user_id {
        now.counter_id == tx.user_id
      } else {
        was.says_the_same(now)
      }
      (some(count), none) | (none, some(count)) => count.counter_id == tx.user_id
      (none, none) => true
    }
  })

  kept = tx.keeps_rule("only its counter can save, correct or delete a count", only_own_counts)
  proved require kept
}

fn Count.says_the_same(self, other: Count) -> Bool {
  other == Count { ..self, set_aside_for: other.set_aside_for }
}

// Otherwise a count could be moved off a date that's set aside, or out of its street's list.
fn counts_never_move(before: State, after: State, edit tx: Tx) {
  stay_put = after.counts.all_changes(before.counts, (_, old_count, new_count) => {
    (some(was), some(now)) = (old_count, new_count) else return true
    now.street_id == was.street_id and now.spell == was.spell and now.direction == was.direction
  })

  kept =
    tx.keeps_rule("a saved count never moves to another street, date, slot or direction", stay_put)
  proved require kept
}

fn counted_slots_have_ended(before: State, after: State, edit tx: Tx) {
  have_ended = after.counts.all_new_values(
    before.counts,
    count => (count.street_id, count.spell),
    ((street_id, spell)) => after.streets.get(street_id) is some(street)
      and street_clock.has_ended(spell, street.plan.zone, tx.now),
  )

  kept = tx.keeps_rule("nobody saves a count of a slot that hasn't ended", have_ended)
  proved require kept
}

fn counts_keep_their_saved_times(before: State, after: State, edit tx: Tx) {
  truly_dated = after.counts.all_changes(before.counts, (_, old_count, new_count) => {
    now = new_count else return true
    if old_count is some(was) { now.saved_at == was.saved_at } else { now.saved_at == tx.now }
  })

  kept = tx.keeps_rule("a count keeps the time that it was first saved", truly_dated)
  proved require kept
}

// Only the caller's counts are added up, since by `only_counters_change_counts` any new one is
// theirs. `counts_keep_their_saved_times` stops an old one from becoming recent.
fn accounts_stay_within_their_limit(before: State, after: State, edit tx: Tx) {
  none_added = after.counts.all_changes(before.counts, (_, old_count, _) => old_count is not none)
  within_limit =
    none_added or saved_lately(after.counts, tx.user_id, tx.now).size <= most_counts_a_day

  kept = tx.keeps_rule("no account has more than 500 counts from the last 24 hours", within_limit)
  proved require kept
}

// ## Setting aside

fn only_organizers_set_dates_aside(before: State, after: State, edit tx: Tx) {
  by_organizer =
    after.dates_set_aside.all_changes(before.dates_set_aside, (_, _, _) => is_by_organizer(tx))

  kept = tx.keeps_rule("only an organizer can set a date aside or bring it back", by_organizer)
  proved require kept
}

fn only_organizers_set_counts_aside(before: State, after: State, edit tx: Tx) {
  reasons_unchanged = after.counts.all_changes(before.counts, (_, old_count, new_count) => {
    old_count?.set_aside_for == new_count?.set_aside_for
  })

  kept = tx.keeps_rule(
    "only an organizer can set a count aside or bring it back",
    is_by_organizer(tx) or reasons_unchanged,
  )
  proved require kept
}

fn reasons_last_until_brought_back(before: State, after: State, edit tx: Tx) {
  same_for_dates = after.dates_set_aside.all_changes(
    before.dates_set_aside,
    (_, was, now) => keeps_reason(was, now),
  )
  same_for_counts = after.counts.all_changes(
    before.counts,
    (_, was, now) => keeps_reason(was?.set_aside_for, now?.set_aside_for),
  )

  kept = tx.keeps_rule(
    "a date or a count keeps its reason until it's brought back",
    same_for_dates and same_for_counts,
  )
  proved require kept
}

fn keeps_reason(was: Reason?, now: Reason?) -> Bool { was is none or now is none or now == was }

fn counts_set_aside_are_never_deleted(before: State, after: State, edit tx: Tx) {
  stay_visible = after.counts.all_changes(before.counts, (_, old_count, new_count) => {
    previous = old_count else return true
    new_count is not none
      or (previous.set_aside_for is none and not after.dates_set_aside.has(previous.spell.date))
  })

  kept = tx.keeps_rule("counts that are set aside are never deleted", stay_visible)
  proved require kept
}

fn counts_set_aside_keep_earlier_readings(before: State, after: State, edit tx: Tx) {
  none_wiped = after.counts.all_changes(before.counts, (_, old_count, new_count) => {
    (some(was), some(now)) = (old_count, new_count) else return true
    is_still_there = now.reading() == was.reading() or now.earlier.has(was.reading())
    (is_still_there or not before.is_set_aside(was))
      and was.earlier.all(reading => now.earlier.has(reading))
  })

  kept = tx.keeps_rule("a count keeps whatever is replaced while it's set aside", none_wiped)
  proved require kept
}
