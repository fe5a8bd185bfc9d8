// Signing up to count, so that neighbors don't all go out for the same hole.
import calls
import server/backend { Now, Request, Tx, User }
import server/members { Members }
import ../share/slots { Slot, Spell }
import ../share/standing { Standing }
import ./access
import ./account
import ./roles { Role }
import ./state { State, database }
import ./street_clock

const days_ahead = 14

// `others` is how many other people have taken it.
pub data Offer { spell: Spell, is_mine: Bool, others: Int }

pub data ListedTurn {
  street_id: Text,
  street: Text,
  spell: Spell,
  volunteer: Text,
  is_mine: Bool,
  is_today: Bool,
  has_ended: Bool,
  standing: Standing,
}

// Returns the coming chances to count this slot for the typical day, starting with any under way.
fn open_spells(db: State, street_id: Str, slot: Slot, now: Moment) -> List<Spell> {
  scope = access.scope(db, street_id)
  current = street_clock.current_spell(access.street(db, street_id).zone, now)
  var spells = List<Spell>()
  for days in 0..days_ahead {
    spell = Spell { date: current.date.plus_days(days) else break, slot }
    if spell >= current and scope.standing(spell, is_set_aside: false) is :used {
      spells.push(spell)
    }
  }

  spells
}

// These queries need to know whose account is disabled, which one that takes `db` can't ask.
export query offers(
  request: Request,
  user: User,
  now: Now,
  street_id: Text,
  slot: Slot,
) -> List<Offer> {
  accounts = database.members()
  database.read(request, db => {
    taken = db.spells_taken(accounts, street_id)
    open_spells(db, street_id, slot, now).map(spell => {
      is_mine = db.own_turn(user, spell) == street_id
      Offer {
        spell,
        is_mine,
        others: taken.count(it => it == spell) - (if is_mine { 1 } else { 0 }),
      }
    })
  })
}

// When somebody is coming to make a count that will be used, soonest first.
export query coming(request: Request, now: Now, street_id: Text) -> List<Spell> {
  accounts = database.members()
  database.read(request, db => {
    scope = access.scope(db, street_id)
    current = street_clock.current_spell(access.street(db, street_id).zone, now)
    db.spells_taken(accounts, street_id)
      .filter(spell => spell >= current and scope.standing(spell, is_set_aside: false) is :used)
  })
}

export query list(request: Request, user: User, now: Now) -> List<ListedTurn> {
  claim if succeeds and user.role < Role.organizer.rank() {
    every turn in result { turn.is_mine }
  }

  accounts = database.members()
  database.read(request, db => listed_for(db, accounts, user, now))
}

// Someone's own turn stays listed after it has ended, as a reminder to enter its count.
fn listed_for(db: State, accounts: Members, user: User, now: Moment) -> List<ListedTurn> {
  // A neighbor's list never names anyone else.
  claim if succeeds and user.role < Role.organizer.rank() {
    every turn in result {
      turn.is_mine and turn.volunteer == (db.names.row(user.id) else "")
    }
  }

  listed = db.turns_seen_by(accounts, user).map(turn => {
    plan = access.street(db, turn.street_id)
    ListedTurn {
      street_id: turn.street_id,
      street: plan.name,
      spell: turn.spell,
      volunteer: account.name_of(db, turn.volunteer_id),
      is_mine: turn.volunteer_id == user.id,
      is_today: turn.spell.date == street_clock.current_spell(plan.zone, now).date,
      has_ended: street_clock.has_ended(turn.spell, plan.zone, now),
      standing: access.scope(db, turn.street_id).standing(turn.spell, is_set_aside: false),
    }
  })

  listed.filter(turn => turn.is_mine or not turn.has_ended).sorted_by(turn => turn.spell)
}

export mutation sign_up(user: User, edit db: State, edit tx: Tx, street_id: Text, spell: Spell) {
  if not open_spells(db, street_id, spell.slot, tx.now).has(spell) {
    fail calls.invalid("That time has passed, or isn't being counted. Choose another.")
  }

  if db.own_turn(user, spell) is some(other_id) and other_id != street_id {
    fail calls.invalid(
      "You already have a turn on {access.street(db, other_id).name} at that time."
    )
  }

  db.take_turn(user, spell, street_id)
}

export mutation withdraw(user: User, edit db: State, street_id: Text, spell: Spell) {
  db.drop_turn(user, spell, street_id)
}
