// The fields that more than one form has.
import editing { Draft }
import ../../share/traffic { People, Tally }

// An input and its label. If what's typed is refused, Stet puts the reason after the label, inside
// the div.
pub view Field(label: Str, hint: Str = "", ...input) {
  <div>
    <label>
      {label}
      <input aria-label={label} .../>
      if not hint.is_empty() { <small>{hint}</small> }
    </label>
  </div>
}

pub view WholeNumberField(label: Str, ...input) {
  <div><label>{label} <input inputmode="numeric" autocomplete="off" required .../></label></div>
}

// A form that has these twice gives each its `direction`, so that a screen reader can tell them
// apart.
pub view VehicleFields(edit tally: Draft<Tally?>, direction: Str? = none) {
  <div class="field-triple">
    <WholeNumberField label="Cars" aria-label={named("Cars", direction)} value={edit @tally.cars}/>
    <WholeNumberField
      label="Trucks"
      aria-label={named("Trucks", direction)}
      value={edit @tally.trucks}
    />
    <WholeNumberField
      label="Bicycles"
      aria-label={named("Bicycles", direction)}
      value={edit @tally.bicycles}
    />
  </div>
}

fn named(label: Str, direction: Str?) -> Text? { "{label}, {try direction}" }

pub view PeopleFields(edit people: Draft<People?>) {
  <div class="field-pair">
    <WholeNumberField label="Adults" value={edit @people.adults}/>
    <WholeNumberField label="Children" value={edit @people.children}/>
  </div>
}
