// What the server saves, and the rules that it follows. Rows are held in memory, and each change is
// synced to a log on disk before the reply is sent.
part state_rules, turn_access

import system
import time
import unicode
import server/backend { User }
import server/members { Members }
import server/saved_state { Tx }
import server/store
import ../share/slots { Spell }
import ../share/street_plan { StreetPlan }
import ../share/traffic { Direction, Note, People, Reading, Reason, Tally }
import ./roles { Role }
import ./street_clock

// A form shows the message that follows each `where`.
pub type UserName = Text
  where not it.is_blank() and it.char_count() <= 100, "Enter a name of up to 100 characters."

pub data Street { plan: StreetPlan }

pub const most_counts_a_day = 500
pub const most_earlier_readings = 3

// What corrections have replaced while a count was set aside, oldest first.
pub type EarlierReadings = List<Reading> where it.size <= most_earlier_readings

pub data Count {
  street_id: Text,
  counter_id: Text,
  spell: Spell,
  direction: Direction,
  tally: Tally?,
  people: People? = none,
  note: Note,
  set_aside_for: Reason? = none,
  earlier: EarlierReadings = [],
  saved_at: Moment? = none,  // none for a count from before these times were kept
}
  // The crossing's counts have only people, and a direction's have only vehicles.
  where (direction is :crossing) == (tally is none) and (tally is none) != (people is none)

pub fn Count.reading(self) -> Reading { Reading { tally: @tally, people: @people, note: @note } }

// The street, the counter, the date, the slot and the direction, which no two counts share.
pub type Occasion = (Text, Text, time.Date, Int, Int)

pub fn Count.occasion(self) -> Occasion {
  (@street_id, @counter_id, @spell.date, @spell.slot, Int(@direction))
}

pub data CountIndexes {
  street: store.Index<Text>,
  crossing: store.Index<Text>,  // by street, for just its crossing counts
  counter: store.Index<Text>,
  date: store.Index<time.Date>,
  occasion: store.Index<Occasion>,
  saved: store.Index<(Text, Int)>,  // by whom, and when in milliseconds
}

pub CountIndexes is store.Indexes<Text, Count> {
  fn add_keys(edit self, _id: Text, count: Count) {
    @street.add(count.street_id)
    if count.direction is :crossing { @crossing.add(count.street_id) }
    @counter.add(count.counter_id)
    @date.add(count.spell.date)
    @occasion.add_unique(count.occasion())
    if count.saved_at is some(saved_at) { @saved.add((count.counter_id, saved_at.ms())) }
  }
}

pub type CountTable = store.Table<Text, Count, store.InMemory, CountIndexes>

// The volunteer, the date and the slot, so nobody is due on two streets at once.
pub type TurnKey = (Text, time.Date, Int)

pub data TurnIndexes { street: store.Index<Text> }

pub TurnIndexes is store.Indexes<TurnKey, Text> {
  fn add_keys(edit self, _key: TurnKey, street_id: Text) { @street.add(street_id) }
}

pub type State {
  // By user id. Show these to others, and not email addresses.
  pub names: store.Table<Text, UserName> = store.Table(),
  pub streets: store.Table<Text, Street> = store.Table(),  // by id
  pub counts: CountTable = store.Table(),                  // by id
  pub dates_set_aside: store.Table<time.Date, Reason> = store.Table(),
  turns: store.Table<TurnKey, Text, store.InMemory, TurnIndexes> = store.Table(),  // to street ids
}

pub State is store.Tables

pub fn State.is_set_aside(self, count: Count) -> Bool {
  count.set_aside_for is not none or @dates_set_aside.has(count.spell.date)
}

const ms_per_day = 86_400_000

spec fn Count.uses_allowance(self, counter_id: Text, now: Moment) -> Bool {
  @counter_id == counter_id
    and @saved_at is some(saved_at)
    and saved_at.ms() > now.ms() - 24 * 60 * 60 * 1_000
}

// This account's counts that were saved in the last 24 hours, by id.
pub fn saved_lately(counts: CountTable, counter_id: Text, now: Moment) -> Map<Text, Count> {
  claim every id: Text {
    if counts.row(id) is some(count) and count.uses_allowance(counter_id, now) {
      result.get(id) == count
    }
  }

  claim every id, count in result {
    counts.row(id) == count and count.uses_allowance(counter_id, now)
  }

  counts
    .all_by(it => it.saved)
    .under(counter_id)
    .after((counter_id, now.ms() - ms_per_day))
    .to_map()
}

pub const database = saved_state.Database<State>.new()

// Users sign in with an email address that they've shown is theirs. Their session is in a cookie.
pub const store_options: saved_state.Options = saved_state.Options {
  members: members.Options {
    token_transport: :cookie,
    names: :confirmed_emails,
    // This lets an organizer who leaves be demoted or disabled by another.
    top_role: Role.organizer.rank(),
  },
  // A flood is set aside in one change, which can be larger than the store usually allows.
  max_change_bytes: system.no_limit,
}

pub State is saved_state.Stored {
  keeps_members = true
  keeps_jobs = true
  staff_role = Role.organizer.rank()  // The lowest rank for an export that takes `Staff`.

  // This runs after every change, whichever mutation, job or sign-up made it. If a rule is broken,
  // nothing is saved, and `stet prove` shows that no mutation breaks a `keeps_rule`.
  fn rules(before: State, after: State, edit tx: Tx) {
    // A new table won't compile until it's listed here.
    State { names, streets: _, counts: _, dates_set_aside: _, turns } = after

    // Streets
    only_organizers_change_streets(before, after, edit tx)
    counted_directions_are_never_swapped(before, after, edit tx)

    // Counts
    only_counters_change_counts(before, after, edit tx)
    counts_never_move(before, after, edit tx)
    counted_slots_have_ended(before, after, edit tx)
    counts_keep_their_saved_times(before, after, edit tx)
    accounts_stay_within_their_limit(before, after, edit tx)

    // Setting aside
    only_organizers_set_dates_aside(before, after, edit tx)
    only_organizers_set_counts_aside(before, after, edit tx)
    reasons_last_until_brought_back(before, after, edit tx)
    counts_set_aside_are_never_deleted(before, after, edit tx)
    counts_set_aside_keep_earlier_readings(before, after, edit tx)

    // Names
    only_own_name = names.all_changes(before.names, (member_id, _, _) => member_id == tx.user_id)
    tx.guard_rule(
      "only an organizer can set someone else's name",
      only_own_name or is_by_organizer(tx),
    )

    // Turns. This rule stays here, since the prover only passes those above on to the mutations if
    // this function has a `proved require` of its own.
    only_own_turns = turns.all_changes(before.turns, (key, old_street, new_street) => {
      key.0 == tx.user_id
        or (new_street is none and old_street is some(id) and not after.streets.has(id))
    })

    kept = tx.keeps_rule(
      "only you can take or drop your turn, unless its street is removed",
      only_own_turns,
    )
    proved require kept
  }

  // These are proved too, and a release tests them on the rows that it starts with.
  fn invariants(before: State, after: State, edit checks: saved_state.Checks) {
    State { streets, counts, .. } = after

    on_a_street =
      counts.all_new_values(before.counts, count => count.street_id, id => streets.has(id))
    none_stranded = streets.all_changes(before.streets, (id, _, _) => {
      streets.has(id) or counts.count_by(it => it.street, id) == 0
    })

    kept_counted_streets =
      checks.keeps_rule("every count's street exists", on_a_street and none_stranded)
    proved require kept_counted_streets

    are_wanted = counts.all_new_values(
      before.counts,
      count => (count.street_id, count.direction),
      ((id, direction)) => direction is not :crossing or streets.get(id)?.plan.crossing is not none,
    )
    none_hidden = streets.all_changes(before.streets, (id, was, now) => {
      is_turned_off = was?.plan.crossing is not none and now?.plan.crossing is none
      not is_turned_off or counts.count_by(it => it.crossing, id) == 0
    })

    kept_crossings = checks.keeps_rule(
      "a street only has crossing counts while they're turned on",
      are_wanted and none_hidden,
    )
    proved require kept_crossings

    tests_fit = streets.all_new_values(
      before.streets,
      street => street.plan,
      plan => {
        asked = plan.crossing?.towns_test else return true
        asked.hours <= plan.hours.end - plan.hours.start
      },
    )

    kept_tests =
      checks.keeps_rule("a town's test never asks for more hours than its street has", tests_fit)
    proved require kept_tests
  }
}
