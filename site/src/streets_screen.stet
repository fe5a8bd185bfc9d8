// The first screen, which shows how far along each street is.
import icons { Icon }
import ../../share/profile { Profile }
import ../../src/account
import ../../src/typical_day { Overview }
import ./layout { Shell }
import ./proportions { percent }
import ./wording { hour_span, vehicles }

view StreetsScreen() at "/" in Shell {
  live overviews = await Server.typical_day.overviews()
  live is_organizer = await Server.account.is_organizer()

  <header>
    <hgroup>
      <h1>"Our streets"</h1>
      <p>
        "Each yellow stripe is a quarter of an hour that still needs counting. Could you take one?"
      </p>
    </hgroup>
    if @is_organizer {
      <a class="button primary" href="/streets/new"><Icon name={icons.plus}/>"Add a street"</a>
    }
  </header>
  if @overviews.is_empty() {
    <p class="empty">
      if @is_organizer {
        "Add the first street, and then send your neighbors this page's address."
      } else {
        "There's nothing to count until an organizer adds a street."
      }
    </p>
  }
  <div class="streets">
    for overview in @overviews key overview.street.id { <StreetCard overview={overview}/> }
  </div>
}

view StreetCard(overview: Overview) {
  (plan, profile) = (overview.street.plan, overview.both_ways)

  <a class="card street" href="/streets/{overview.street.id}">
    <hgroup><h2>{plan.name}</h2><p>"Both directions, {plan.hours.label()}"</p></hgroup>
    <Skyline profile={profile}/>
    <p class="progress">
      if profile.total is some(total) {
        <span class="badge success">"{vehicles(total)} a weekday, {plan.hours.label()}"</span>
      } else {
        <span class="badge warning">
          "{profile.holes()} of {profile.slots.size} slots still empty"
        </span>
      }
    </p>
    if overview.crossing is some(people) and people.holes() > 0 {
      <p class="progress">
        <span class="badge warning">
          "{people.holes()} of the crossing's {people.slots.size} slots {if people.holes() == 1 { "is" } else { "are" }} empty"
        </span>
      </p>
    }
    <p class="peak muted">
      if profile.busiest is some(hour) {
        "Busiest counted hour: {hour_span(hour.position, plan.hours)}, {vehicles(hour.flow)}"
      } else {
        "No hour has been fully counted yet"
      }
    </p>
  </a>
}

view Skyline(profile: Profile) {
  live tallest = max(profile.slots.map(slot => slot?.flow.parts() else 0).max() else 0, 1)

  <div class="skyline" aria-hidden="true">
    for position, slot in profile.slots key position {
      if slot is some(average) {
        <span class="bar" style.height="{percent(average.flow.parts(), @tallest)}%"></span>
      } else {
        <span class="hatched"></span>
      }
    }
  </div>
}
