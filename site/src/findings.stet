// What a typical day, or a zoomed part of it, shows: its busiest hour, and its total if it has no
// holes.
import ../../share/flow { Flow, whole }
import ../../share/profile { BusiestHour, Profile, motor_vehicles_in_hour }
import ../../share/slots { Hours, slots_per_hour, span_label }

// `profile` has the slots of the `hours` that are shown, and `whole_day` has all of them.
pub view Findings(name: Str, profile: Profile, hours: Hours, whole_day: Profile) {
  <Card name={name} profile={profile} hours={hours} whole_day={whole_day}>
    view peak(hour) {
      <dd>"{vehicles(hour.flow)}{pace(whole(hour.flow.parts()))}"</dd>
    }
    view total(flow) {
      <dd class="figure">{vehicles(flow)}</dd>
      <dd>{mix(flow)}</dd>
    }
  </Card>
}

pub view CrossingFindings(
  name: Str,
  crossing: Profile,
  both: Profile,
  hours: Hours,
  whole_day: Profile,
) {
  <Card name={name} profile={crossing} hours={hours} whole_day={whole_day}>
    view peak(hour) {
      <dd>"{people(whole(hour.flow.parts()))}, including {children(whole(hour.flow.children))}"</dd>
      <dd>
        if motor_vehicles_in_hour(both.slots, hour.position) is some(passed) {
          "{motor_vehicles(passed)} in that hour"
        } else {
          "No figure for motor vehicles, since a direction has a hole in that hour"
        }
      </dd>
    }
    view total(flow) {
      <dd class="figure">{people(whole(flow.parts()))}</dd>
      <dd>"Including {children(whole(flow.children))}"</dd>
    }
  </Card>
}

view Card(
  name: Str,
  profile: Profile,
  hours: Hours,
  whole_day: Profile,
  peak: view(BusiestHour),
  total: view(Flow),
) {
  live is_zoomed = profile.slots.size < whole_day.slots.size

  <div class="card findings" role="group" aria-label="Findings: {name}">
    <h2>{name}</h2>
    <dl>
      <div class="peak">
        <dt>"Busiest fully counted hour"</dt>
        if profile.busiest is some(hour) {
          <dd class="figure">{hour_span(hour.position, hours)}</dd>
          peak(hour)
        } else {
          <dd class="figure missing">"None yet"</dd>
          <dd>"It takes four counted slots in a row"</dd>
        }
      </div>
      <div class="total">
        <dt>
          if @is_zoomed { "Total, {hours.label()} only" } else { "Daily total, {hours.label()}" }
        </dt>
        if profile.total is some(flow) {
          total(flow)

          // Zooming past a hole mustn't make the day look finished.
          if whole_day.total is none {
            <dd>
              "No daily total yet, with {whole_day.holes()} of the day's {whole_day.slots.size} slots still empty"
            </dd>
          }
        } else {
          <dd class="figure missing">"No total yet"</dd>
          <dd>"{profile.holes()} of {profile.slots.size} slots still empty"</dd>
        }
      </div>
    </dl>
  </div>
}

pub fn hour_span(position: Size, hours: Hours) -> Text {
  start = hours.first_slot() + position
  span_label(start, start + slots_per_hour)
}

pub fn vehicles(flow: Flow) -> Text { whole(flow.parts()).with_noun("vehicle", "vehicles") }

pub fn motor_vehicles(number: Int) -> Text { number.with_noun("motor vehicle", "motor vehicles") }

pub fn people(number: Int) -> Text { number.with_noun("person", "people") }

fn children(number: Int) -> Text { number.with_noun("child", "children") }

// Cars are left out, since three rounded numbers needn't add up to the rounded total.
fn mix(flow: Flow) -> Text {
  trucks = whole(flow.trucks).with_noun("truck", "trucks")
  "Including {trucks} and {whole(flow.bicycles).with_noun("bicycle", "bicycles")}"
}

// Says what an hour's traffic is like for someone who's waiting to cross.
fn pace(vehicles_an_hour: Int) -> Text {
  if vehicles_an_hour is not 30..=1_800 { return "" }
  ", about one every {(3_600 + vehicles_an_hour / 2) / vehicles_an_hour} seconds"
}
