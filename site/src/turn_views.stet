// Taking a turn to count, and the list of turns that have been taken.
import icons { Icon }
import ../../share/slots { Slot, slot_label }
import ../../src/turns { ListedTurn, Offer }
import ./date_labels { day_label }
import ./layout { Shell }

pub view TurnPicker(street_id: Text, slot: Slot, offers: List<Offer>) {
  <div class="card stack screen-only">
    <hgroup>
      <h3>"Could you count {slot_label(slot)}?"</h3>
      <p>"Pick a day. Neighbors will see that someone is coming, but only organizers see who."</p>
    </hgroup>
    <div class="offers">
      for offer in offers key offer.spell.date {
        <OfferButton street_id={street_id} offer={offer}/>
      }
    </div>
  </div>
}

view OfferButton(street_id: Text, offer: Offer) {
  <button
    class="plain offer"
    aria-pressed={offer.is_mine}
    on.click={
      if offer.is_mine {
        await Server.turns.withdraw(street_id, offer.spell)
      } else {
        await Server.turns.sign_up(street_id, offer.spell)
      }
    }
  >
    <strong>"{day_label(offer.spell.date)} "</strong>
    <small>
      match (offer.is_mine, offer.others) {
        (false, 0) => "Free"
        (false, others) => "{others} coming"
        (true, 0) => "Your turn"
        (true, others) => "You and {others} more"
      }
    </small>
  </button>
}

view TurnsScreen() at "/turns" in Shell {
  live listed = await Server.turns.list()
  live mine = @listed.filter(turn => turn.is_mine)
  live others = @listed.filter(turn => not turn.is_mine)

  <title>"Your turns"</title>
  <h1>"Your turns"</h1>
  if @mine.is_empty() {
    <div class="empty">
      <p>"You have no turns coming up. Each street lists the slots that need you most."</p>
      <a class="button" href="/">"Choose a street"</a>
    </div>
  }
  <TurnList listed={@mine}/>
  if not @others.is_empty() {
    <section>
      <hgroup><h2>"Everyone else's"</h2><p>"Only organizers see these."</p></hgroup>
      <TurnList listed={@others}/>
    </section>
  }
}

view TurnList(listed: List<ListedTurn>) {
  <ul class="list" tabindex="-1">
    for i, turn in listed key (i, turn.spell.date, turn.spell.slot) { <TurnRow turn={turn}/> }
  </ul>
}

view TurnRow(turn: ListedTurn) {
  live label = "{day_label(turn.spell.date)}, {slot_label(turn.spell.slot)}"

  <li class="turn">
    <div><strong>{@label}</strong><small>{turn.street}</small></div>
    if turn.standing is not :used { <span class="badge warning">{turn.standing.label}</span> }
    if not turn.is_mine {
      <span>{turn.volunteer}</span>
    } else {
      if turn.has_ended {
        <a
          class="button primary"
          href="/streets/{turn.street_id}/enter?date={turn.spell.date}&slot={turn.spell.slot}"
        >
          "Enter your count"
        </a>
      } else if turn.is_today {
        <a class="button" href="/streets/{turn.street_id}/count">
          <Icon name={icons.timer}/>"Open the counter"
        </a>
      }
      <button
        class="ghost"
        aria-label="Drop {@label}"
        on.click={await Server.turns.withdraw(turn.street_id, turn.spell)}
      >
        "Drop"
      </button>
    }
  </li>
}
