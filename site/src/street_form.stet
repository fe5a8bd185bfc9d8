// The organizer's screens for adding a street and changing one.
import calls
import editing { Draft }
import locale
import router
import text_search
import widgets/combobox
import widgets/dialog
import ../../share/slots { Hour, hour_label }
import ../../share/street_plan { StreetPlan }
import ../../share/towns_test { TownsTest }
import ../../src/streets { ListedStreet }
import ./form_fields { Field, WholeNumberField }
import ./layout { Shell }

view NewStreet() at "/streets/new" in Shell {
  live zones = await Server.streets.time_zones()
  live own_zone = locale.zone_name() else "UTC"
  var draft = Draft<StreetPlan>.blank().preset((edit plan) => {
    plan.first_direction.set("Northbound")
    plan.second_direction.set("Southbound")
    plan.hours.start.set(7)
    plan.hours.end.set(19)
    plan.zone.set(@own_zone)
  })

  <title>"Add a street"</title>
  <form
    class="card lone-form"
    edits={edit @draft}
    key={1}
    on.submit={
      id = await Server.streets.add(form)
      router.push("/streets/{id}")
    }
  >
    <h1>"Add a street"</h1>
    <PlanFields plan={edit @draft} zones={@zones}/>
    <footer>
      <button type="button" on.click={router.push("/")}>"Cancel"</button>
      <button class="primary">"Add street"</button>
    </footer>
  </form>
}

view EditStreet(id: Text) at "/streets/{id}/edit" in Shell {
  live zones = await Server.streets.time_zones()
  live street = await Server.streets.one(id)
  var draft = Draft.of(@street.plan)

  <title>"Edit {@street.plan.name}"</title>
  <form
    class="card lone-form"
    edits={edit @draft}
    key={id}
    on.submit={
      await Server.streets.change(id, form)
      router.push("/streets/{id}")
    }
  >
    <hgroup>
      <h1>"Edit {@street.plan.name}"</h1>
      <p>"Counts stay with their direction when you rename it, so don't swap the two names."</p>
    </hgroup>
    <PlanFields plan={edit @draft} zones={@zones}/>
    <footer>
      <RemoveButton street={@street}/>
      <button type="button" on.click={router.push("/streets/{id}")}>"Cancel"</button>
      <button class="primary">"Save"</button>
    </footer>
  </form>
}

view RemoveButton(street: ListedStreet) {
  live decision = calls.deciding_on(street)

  <button
    type="button"
    class="ghost danger"
    on.click={
      if await dialog.confirm(
        "Remove {street.plan.name}?",
        accept: "Remove",
        is_destructive: true,
      ) {
        await Server.streets.remove(@decision.seen)
        router.push("/")
      }
    }
  >
    "Remove street"
  </button>
}

view PlanFields(edit plan: Draft<StreetPlan>, zones: List<Text>) {
  <Field label="Street" placeholder="Elm Street at Fifth Avenue" value={edit @plan.name} required/>
  <Field
    label="Where to stand"
    hint="Counts only compare if everyone watches the same spot."
    value={edit @plan.spot}
  />
  <div class="field-pair">
    <Field label="One direction" value={edit @plan.first_direction} required/>
    <Field label="The other direction" value={edit @plan.second_direction} required/>
  </div>
  <div class="field-pair">
    <HourField label="Count from" hour={edit @plan.hours.start} earliest={0}/>
    <HourField label="Count until" hour={edit @plan.hours.end} earliest={1}/>
  </div>
  <ZoneField zone={edit @plan.zone} zones={zones}/>
  <div class="option-box">
    <label><input type="checkbox" checked={edit @plan.crossing}/>"Count people crossing"</label>
    if @plan.crossing.is_on() { <TestFields asked={edit @plan.crossing.towns_test}/> }
  </div>
}

view TestFields(edit asked: Draft<TownsTest?>) {
  <label><input type="checkbox" checked={edit @asked}/>"Apply the town's test"</label>
  if @asked.is_on() {
    <small class="muted">
      "At least so many people and so many motor vehicles in the same hour, in so many separate hours."
    </small>
    <div class="field-triple">
      <WholeNumberField label="People crossing" value={edit @asked.people}/>
      <WholeNumberField label="Motor vehicles" value={edit @asked.motor_vehicles}/>
      <WholeNumberField label="Separate hours" value={edit @asked.hours}/>
    </div>
  }
}

view HourField(label: Str, edit hour: Draft<Hour>, earliest: Int) {
  <div>
    <label>
      {label}
      <select value={edit @hour}>
        for choice in earliest..earliest + 24 {
          <option value={choice}>{hour_label(choice)}</option>
        }
      </select>
    </label>
  </div>
}

view ZoneField(edit zone: Draft<Text>, zones: List<Text>) {
  live typed = @zone.text().replace(" ", "_")
  live matches = zones.filter(name => text_search.contains(name, @typed))

  <div form-part={edit @zone}>
    <label>
      "Time zone"
      <combobox.Combobox
        aria-label="Time zone"
        text={@zone.text()}
        options={@matches}
        on.input={@zone.set(value)}
        on.pick={@zone.set(value)}
      >
        view row(name) { {name} }
      </combobox.Combobox>
    </label>
  </div>
}
