// A street's first screen, which has its typical weekday.
import icons { Icon }
import ../../share/slots { Hours }
import ../../src/composite { TypicalDay }
import ../../src/set_aside { ListedDate }
import ../../src/streets
import ../../src/turns
import ../../src/typical_day
import ./date_labels { date_label }
import ./day_chart { DayChart }
import ./findings { Findings }
import ./needs_list { NeedsList }
import ./outcome_card { OutcomeCard }
import ./street_layout { StreetLayout }
import ./zoom { hours_to_show, zoomed }
import ./zoom_controls { ZoomControls }

view DayScreen(
  id: Text,
  edit from: Int? = none,
  edit to: Int? = none,
) at "/streets/{id}" in StreetLayout {
  live street = await Server.streets.one(id)
  live day = await Server.typical_day.of_street(id)
  live coming = await Server.turns.coming(id)
  live dates = await Server.set_aside.dates()
  live shown = zoomed(@day, hours_to_show(@day.hours, @from, @to))

  // The whole day has the street's plain address, which follows any change to its hours.
  fn zoom_to(hours: Hours) {
    (@from, @to) = if hours == @day.hours { (none, none) } else { (hours.start, hours.end) }
  }

  <ZoomControls shown={@shown.hours} whole={@day.hours} on.zoom={zoom_to(value)}/>
  <HoursShown shown={@shown.hours} day={@day}/>
  <DayChart street={@street} day={@shown}/>
  <Findings plan={@street.plan} shown={@shown} day={@day}/>
  if @day.outcome is some(outcome) { <OutcomeCard outcome={outcome} hours={@day.hours}/> }
  <NeedsList street={@street} day={@day} coming={@coming}/>
  <Method dates={@dates} day={@day}/>
}

// A printout has no fields, so this is how its reader learns of a zoom.
view HoursShown(shown: Hours, day: TypicalDay) {
  <p class="muted" role="status">
    if shown == day.hours {
      "Showing the whole day, {day.hours.label()}."
    } else {
      <strong>"Showing only {shown.label()}."</strong>
      " The whole day is {day.hours.label()}."
      if day.outcome is not none { " The town's test is judged on all of it." }
    }
  </p>
}

// A printout may be read by someone who has never seen the app, so it has to explain itself.
view Method(dates: List<ListedDate>, day: TypicalDay) {
  live left_out = dates.map(it => "{date_label(it.unusual.date)} ({it.unusual.reason})")

  <section>
    <header>
      <h2>"How these figures are made"</h2>
      <button class="screen-only" on.click={Window.print()}>
        <Icon name={icons.printer}/>"Print as a report"
      </button>
    </header>
    <p class="muted">
      "Neighbors count for a quarter of an hour at a time. People who count the same slot, date and direction are averaged as one observation, and each bar is the average of its observations from Monday to Friday, leaving out any that an organizer has set aside. Nothing is guessed, so an uncounted slot stays a hole, and there's no daily total until every hole is filled. Figures are rounded last, so they may not quite add up."
    </p>
    if day.crossing is not none {
      <p class="muted">
        "People crossing are everyone who walks or wheels across the street, either way. They're counted and averaged just as vehicles are, but apart from them, so neither fills the other's holes. Each figure for people includes its children. Motor vehicles are cars and trucks in both directions, without bicycles. Buses count as trucks, and vans and motorcycles as cars."
      </p>
    }
    if day.outcome is not none {
      <p class="muted">
        "The town's test was entered by an organizer. An hour is any four quarter-hour slots in a row. It passes if the crossing and both directions have been counted in all four, and its people and motor vehicles both reach the test's. Those are compared as the whole numbers that are shown, with halves rounded up. The earliest hour that passes is listed, then the earliest that passes without overlapping it, and so on. The test is “Met” if enough hours are listed. Otherwise it's “Too early to say” while any slot has a hole, in the crossing or either direction, and “Not met” once none has."
      </p>
    }
    if not dates.is_empty() {
      <p class="muted">"Dates left out: {@left_out.join("; ")}."</p>
    }
  </section>
}
