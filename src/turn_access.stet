// Who may see and change the turns that people have taken. A turn says where someone will be, so
// its table is private, and these are the only ways to it.
part of state

pub data Turn { volunteer_id: Text, spell: Spell, street_id: Text }

fn turn_key(volunteer_id: Str, spell: Spell) -> TurnKey { (volunteer_id, spell.date, spell.slot) }

// A disabled account's turns are kept, in case it's enabled again, but are shown to nobody.
fn can_come(accounts: Members, volunteer_id: Str) -> Bool {
  accounts.get(volunteer_id)?.disabled == false
}

// An organizer sees everyone's turns, and anyone else just their own.
pub fn State.turns_seen_by(self, accounts: Members, user: User) -> List<Turn> {
  claim if user.role < Role.organizer.rank() {
    every turn in result { turn.volunteer_id == user.id }
  }

  // Not even an organizer is shown a disabled account's turn.
  claim every turn in result {
    accounts.get(turn.volunteer_id) is some(volunteer) and not volunteer.disabled
  }

  everyones = @turns.all().map(row => {
    (volunteer_id, date, slot) = row.key()
    Turn { volunteer_id, spell: Spell { date, slot }, street_id: row.value() }
  })

  everyones
    .filter(turn => can_come(accounts, turn.volunteer_id))
    .filter(turn => turn.volunteer_id == user.id or user.role >= Role.organizer.rank())
}

// Anyone may know when somebody is coming. The spells are sorted, so their order doesn't say who.
pub fn State.spells_taken(self, accounts: Members, street_id: Str) -> List<Spell> {
  // Nobody is said to be coming unless they've taken that turn and can sign in.
  claim every spell in result {
    any key: TurnKey {
      @turns.row(key) == street_id
        and (key.1, key.2) == (spell.date, spell.slot)
        and accounts.get(key.0) is some(volunteer)
        and not volunteer.disabled
    }
  }

  keys = @turns.all_with_key(it => it.street, street_id).keys()
  keys
    .filter(((volunteer_id, _, _)) => can_come(accounts, volunteer_id))
    .map(((_, date, slot)) => Spell { date, slot })
    .sorted()
}

// Returns the street that this user is due on.
pub fn State.own_turn(self, user: User, spell: Spell) -> Text? {
  @turns.get(turn_key(user.id, spell))
}

pub fn State.take_turn(edit self, user: User, spell: Spell, street_id: Str) {
  @turns.put(turn_key(user.id, spell), street_id)
}

pub fn State.drop_turn(edit self, user: User, spell: Spell, street_id: Str) {
  if @own_turn(user, spell) == street_id { @turns.remove(turn_key(user.id, spell)) }
}

pub fn State.clear_turns(edit self, street_id: Str) {
  // Turns on other streets are left alone.
  claim every key: TurnKey {
    @turns.row(key) == (old @turns).row(key)
      or (@turns.row(key) is none and (old @turns).row(key) == street_id)
  }

  for key in @turns.all_with_key(it => it.street, street_id).keys() { @turns.remove(key) }
}
