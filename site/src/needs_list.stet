// The slots that most need another volunteer.
import ../../share/needs { Coverage, enough_dates }
import ../../share/slots { Spell, slot_label }
import ../../share/street_plan { StreetPlan }
import ../../src/composite { TypicalDay }
import ../../src/streets { Street }
import ./street_time { day_label }

const shown_at_first = 8

pub view NeedsList(street: Street, day: TypicalDay, coming: List<Spell>) {
  live coverage = needs.coverage(day.hours.first_slot(), day.first.slots, day.second.slots)
  live needed = needs.most_needed(@coverage, coming)
  var shows_all = false

  <section class="screen-only">
    <hgroup>
      <h2>"Where another volunteer is needed most"</h2>
      <p>
        "Choose a slot to take a turn. Holes come first, and then those with under {enough_dates} dates."
      </p>
    </hgroup>
    if @needed.is_empty() {
      <p class="alert success">"Every slot has enough dates. Thank you, everyone!"</p>
    }
    <ol class="needs">
      for rank, need in @needed key need.slot {
        if @shows_all or rank < shown_at_first {
          <li>
            <NeedCard
              street={street}
              need={need}
              next_turn={coming.first_where(spell => spell.slot == need.slot)}
            />
          </li>
        }
      }
    </ol>
    if @needed.size > shown_at_first {
      <div>
        <button on.click={@shows_all = not @shows_all}>
          if @shows_all { "Show fewer" } else { "Show all {@needed.size}" }
        </button>
      </div>
    }
  </section>
}

view NeedCard(street: Street, need: Coverage, next_turn: Spell?) {
  <a class="need" href="/streets/{street.id}/slots/{need.slot}">
    <i class="marker" class.hatched={need.fewest_dates() == 0}></i>
    <strong>{slot_label(need.slot)}</strong>
    <small>{shortfall(need, street.plan)}</small>
    if next_turn is some(spell) {
      <span class="badge success">"Someone's coming {day_label(spell.date)}"</span>
    }
  </a>
}

fn shortfall(need: Coverage, plan: StreetPlan) -> Text {
  dates = need.fewest_dates()
  so_far = if dates == 0 { "Not counted" } else { "Only {dates.with_noun("date", "dates")}" }
  if need.first_dates == need.second_dates { return "{so_far}: both directions" }
  "{so_far}: {plan.direction_name(if need.first_dates == dates { :first } else { :second })}"
}
