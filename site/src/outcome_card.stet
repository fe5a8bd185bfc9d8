// The town's test, the hours that pass it, and its verdict.
import extra/data_table { column }
import ../../share/slots { Hours }
import ../../share/towns_test { CountedHour, Outcome, Verdict }
import ./wording { hour_span, motor_vehicles, people }

pub view OutcomeCard(outcome: Outcome, hours: Hours) {
  (asked, verdict) = (outcome.asked, outcome.verdict)

  <div class="card stack outcome" role="group" aria-label="The town's test">
    <hgroup>
      <h2>"The town's test"</h2>
      <p>
        "At least {people(asked.people)} crossing and {motor_vehicles(asked.motor_vehicles)} in the same hour, in {asked.hours.with_noun("hour", "separate hours")}."
      </p>
    </hgroup>
    <p class="alert" class.success={verdict is :met} class.warning={verdict is :too_early(_)}>
      <span><strong>"{verdict_label(verdict)}."</strong>" {grounds(outcome)}"</span>
    </p>
    if not outcome.hours.is_empty() { <HoursTable passing={outcome.hours} hours={hours}/> }
  </div>
}

fn verdict_label(verdict: Verdict) -> Str {
  match verdict {
    :met => "Met"
    :too_early(_) => "Too early to say"
    :not_met => "Not met"
  }
}

fn grounds(outcome: Outcome) -> Text {
  passing = match outcome.hours.size {
    0 => "No hour passes"
    1 => "1 hour passes"
    else => "{outcome.hours.size} separate hours pass"
  }

  match outcome.verdict {
    :met => "{passing}."
    :too_early(slots) =>
      "{passing} so far, and {slots.with_noun("slot still has", "slots still have")} a hole."
    :not_met => "{passing}, and every slot has been counted."
  }
}

view HoursTable(passing: List<CountedHour>, hours: Hours) {
  live columns = [
    column("position", "Hour"),
    column("people", "People"),
    column("children", "Of them, children"),
    column("motor_vehicles", "Motor vehicles"),
  ]
  live table =
    data_table.table(passing, hour => "{hour.position}", @columns, default_sort: "position")

  <data_table.Table table={@table} label="Hours that pass">
    view cell(hour, field) {
      match field {
        "position" => <span class="hour">{hour_span(hour.position, hours)}</span>
        "people" => "{hour.people.with_commas()}"
        "children" => "{hour.children.with_commas()}"
        else => "{hour.motor_vehicles.with_commas()}"
      }
    }
  </data_table.Table>
}
