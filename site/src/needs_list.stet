// The slots that most need another volunteer.
import ../../share/needs { Coverage, enough_dates }
import ../../share/slots { Spell, slot_label }
import ../../share/street_plan { StreetPlan }
import ../../src/composite { TypicalDay }
import ../../src/streets { ListedStreet }
import ./date_labels { day_label }

const shown_at_first = 8

pub view NeedsList(street: ListedStreet, day: TypicalDay, coming: List<Spell>) {
  live coverage =
    needs.coverage(day.hours.first_slot(), day.first.slots, day.second.slots, day.crossing?.slots)
  live needed = needs.most_needed(@coverage, coming)
  var shows_all = false

  <section class="screen-only">
    <hgroup>
      <h2>"Where another volunteer is needed most"</h2>
      <p>
        "Choose a slot to take a turn. Holes come first, and then those with under {enough_dates} dates."
      </p>
    </hgroup>
    if @needed.is_empty() {
      <p class="alert success">"Every slot has enough dates. Thank you, everyone!"</p>
    }
    <ol class="needs">
      for rank, need in @needed key need.slot {
        if @shows_all or rank < shown_at_first {
          <li>
            <NeedCard
              street={street}
              need={need}
              next_turn={coming.first_where(spell => spell.slot == need.slot)}
            />
          </li>
        }
      }
    </ol>
    if @needed.size > shown_at_first {
      <div>
        <button on.click={@shows_all = not @shows_all}>
          if @shows_all { "Show fewer" } else { "Show all {@needed.size}" }
        </button>
      </div>
    }
  </section>
}

view NeedCard(street: ListedStreet, need: Coverage, next_turn: Spell?) {
  <a class="need" href="/streets/{street.id}/slots/{need.slot}">
    <i class="marker" class.hatched={need.fewest_dates() == 0}></i>
    <strong>{slot_label(need.slot)}</strong>
    for line in shortfalls(need, street.plan) { <small>{line}</small> }
    if next_turn is some(spell) {
      <span class="badge success">"Someone's coming {day_label(spell.date)}"</span>
    }
  </a>
}

// Names the thinner direction. Where there's a crossing too, it names all that's short of dates.
fn shortfalls(need: Coverage, plan: StreetPlan) -> List<Text> {
  var lines = List<Text>()
  for dates in 0..enough_dates {
    var lacking = List<Text>()
    match (need.first_dates == dates, need.second_dates == dates) {
      (true, true) => lacking.push("both directions")
      (true, false) => lacking.push(plan.first_direction)
      (false, true) => lacking.push(plan.second_direction)
      (false, false) => {}
    }

    if need.crossing_dates == dates { lacking.push("the crossing") }
    if lacking.is_empty() { continue }
    so_far = if dates == 0 { "Not counted" } else { "Only {dates.with_noun("date", "dates")}" }
    lines.push("{so_far}: {lacking.join(" and ")}")
    if need.crossing_dates is none { break }
  }

  lines
}
