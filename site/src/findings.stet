// What a typical day, or a zoomed part of it, shows: its busiest hour, and its total if it has no
// holes.
import ../../share/flow { Flow, whole }
import ../../share/profile { BusiestHour, Profile, motor_vehicles_in_hour }
import ../../share/slots { Hours }
import ../../share/street_plan { StreetPlan, crossing_name }
import ../../src/composite { TypicalDay }
import ./wording { children, hour_span, motor_vehicles, people, vehicles }

// What one card is about. `profile` has the slots of the `hours` that are shown, and `whole_day`
// has all of them.
data Subject { name: Text, profile: Profile, hours: Hours, is_zoomed: Bool, whole_day: Profile }

// `shown` is the part of `day` that's zoomed in on, which may be all of it.
pub view Findings(plan: StreetPlan, shown: TypicalDay, day: TypicalDay) {
  fn about(name: Str, profile: Profile, whole_day: Profile) -> Subject {
    Subject { name, profile, hours: shown.hours, is_zoomed: shown.hours != day.hours, whole_day }
  }

  <div class="cards">
    <VehiclesCard subject={about("Both directions", shown.both, day.both)}/>
    <VehiclesCard subject={about(plan.first_direction, shown.first, day.first)}/>
    <VehiclesCard subject={about(plan.second_direction, shown.second, day.second)}/>
    if shown.crossing is some(crossing) and day.crossing is some(all_day) {
      <CrossingCard subject={about(crossing_name, crossing, all_day)} both={shown.both}/>
    }
  </div>
}

view VehiclesCard(subject: Subject) {
  <Card subject={subject}>
    view peak(hour) {
      <dd>"{vehicles(hour.flow)}{pace(whole(hour.flow.parts()))}"</dd>
    }
    view total(flow) {
      <dd class="figure">{vehicles(flow)}</dd>
      <dd>{mix(flow)}</dd>
    }
  </Card>
}

view CrossingCard(subject: Subject, both: Profile) {
  <Card subject={subject}>
    view peak(hour) {
      <dd>"{people(whole(hour.flow.parts()))}, including {children(whole(hour.flow.children))}"</dd>
      <dd>
        if motor_vehicles_in_hour(both.slots, hour.position) is some(passed) {
          "{motor_vehicles(passed)} in that hour"
        } else {
          "No figure for motor vehicles, since a direction has a hole in that hour"
        }
      </dd>
    }
    view total(flow) {
      <dd class="figure">{people(whole(flow.parts()))}</dd>
      <dd>"Including {children(whole(flow.children))}"</dd>
    }
  </Card>
}

view Card(subject: Subject, peak: view(BusiestHour), total: view(Flow)) {
  Subject { name, profile, hours, is_zoomed, whole_day } = subject

  <div class="card findings" role="group" aria-label="Findings: {name}">
    <h2>{name}</h2>
    <dl>
      <div class="peak">
        <dt>"Busiest fully counted hour"</dt>
        if profile.busiest is some(hour) {
          <dd class="figure">{hour_span(hour.position, hours)}</dd>
          peak(hour)
        } else {
          <dd class="figure missing">"None yet"</dd>
          <dd>"It takes four counted slots in a row"</dd>
        }
      </div>
      <div class="total">
        <dt>
          if is_zoomed { "Total, {hours.label()} only" } else { "Daily total, {hours.label()}" }
        </dt>
        if profile.total is some(flow) {
          total(flow)

          // Zooming past a hole mustn't make the day look finished.
          if whole_day.total is none {
            <dd>
              "No daily total yet, with {whole_day.holes()} of the day's {whole_day.slots.size} slots still empty"
            </dd>
          }
        } else {
          <dd class="figure missing">"No total yet"</dd>
          <dd>"{profile.holes()} of {profile.slots.size} slots still empty"</dd>
        }
      </div>
    </dl>
  </div>
}

// Cars are left out, since three rounded numbers needn't add up to the rounded total.
fn mix(flow: Flow) -> Text {
  trucks = whole(flow.trucks).with_noun("truck", "trucks")
  "Including {trucks} and {whole(flow.bicycles).with_noun("bicycle", "bicycles")}"
}

// Says what an hour's traffic is like for someone who's waiting to cross.
fn pace(vehicles_an_hour: Int) -> Text {
  if vehicles_an_hour is not 30..=1_800 { return "" }
  ", about one every {(3_600 + vehicles_an_hour / 2) / vehicles_an_hour} seconds"
}
