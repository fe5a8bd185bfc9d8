// The form for a count that was made on paper.
import drafts
import editing { Draft }
import router
import time
import widgets/toasts
import ../../share/slots { Slot, slot_label, slots_per_day }
import ../../share/traffic { People, Tally, who_to_count }
import ../../src/counts { Sheet }
import ../../src/streets
import ./form_fields { Field, PeopleFields, VehicleFields }
import ./layout { Shell }

view EnterCount(
  id: Text,
  date: time.Date? = none,
  slot: Slot? = none,
) at "/streets/{id}/enter" in Shell {
  live street = await Server.streets.one(id)
  live clocks = await Server.streets.clocks(id)
  var opened_at = Clock.now()
  live just_ended = @clocks.spell_at(@opened_at - 15m)
  var draft = Draft<Sheet>.blank().preset((edit sheet) => {
    sheet.spell.date.set(date else @just_ended.date)
    sheet.spell.slot.set(slot else @just_ended.slot)
    sheet.first.switch(true)
    sheet.second.switch(true)
  })

  <title>"Enter a count"</title>
  <form
    class="card lone-form"
    edits={edit @draft}
    key={id}
    on.submit={
      await Server.counts.add(id, form)
      toasts.show("Your count is saved. Thank you!", kind: :success)
      router.push("/streets/{id}/counts")
    }
  >
    <hgroup>
      <h1>"Enter a count"</h1>
      <p>"{@street.plan.name}. Its typical day uses weekdays, {@street.plan.hours.label()}."</p>
    </hgroup>

    // This keeps the numbers with the date and time that they were typed under.
    <drafts.Autosave name="count"/>
    <div class="field-pair">
      <Field label="Date" type="date" value={edit @draft.spell.date} required/>
      <div>
        <label>
          "Time"
          <select value={edit @draft.spell.slot}>
            for choice in 0..slots_per_day { <option value={choice}>{slot_label(choice)}</option> }
          </select>
        </label>
      </div>
    </div>
    <DirectionFields name={@street.plan.first_direction} tally={edit @draft.first}/>
    <DirectionFields name={@street.plan.second_direction} tally={edit @draft.second}/>

    // If crossing counts are turned off meanwhile, it must still be possible to leave this out.
    if @street.plan.crossing is not none or @draft.crossing.is_on() {
      <CrossingFields people={edit @draft.crossing}/>
    }
    <Field
      label="Note"
      hint="Anything odd, such as rain or road works. Your neighbors can read this."
      value={edit @draft.note}
    />
    <footer>
      <button
        type="button"
        on.click={
          form.reset()
          router.push("/streets/{id}/counts")
        }
      >
        "Cancel"
      </button>
      <button class="primary">"Save count"</button>
    </footer>
  </form>
}

// Leaving a direction out isn't the same as seeing nothing pass, so it takes a checkbox.
view DirectionFields(name: Str, edit tally: Draft<Tally?>) {
  <div class="option-box">
    <label><input type="checkbox" checked={edit @tally}/>"I counted {name}"</label>
    if @tally.is_on() {
      <VehicleFields tally={edit @tally} direction={name}/>
    }
  </div>
}

view CrossingFields(edit people: Draft<People?>) {
  <div class="option-box">
    <label><input type="checkbox" checked={edit @people}/>"I counted people crossing"</label>
    if @people.is_on() {
      <PeopleFields people={edit @people}/>
      <small class="muted">{who_to_count}</small>
    }
  </div>
}
