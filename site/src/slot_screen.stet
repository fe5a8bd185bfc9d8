// One slot of the typical day, and the counts that its figures come from.
import icons { Icon }
import extra/data_table { column }
import ../../share/flow { in_tenths }
import ../../share/slots { Slot, slot_label }
import ../../src/streets
import ../../src/turns
import ../../src/typical_day { Working }
import ./date_labels { date_label }
import ./street_layout { StreetLayout }
import ./turn_views { TurnPicker }

view SlotScreen(id: Text, slot: Slot) at "/streets/{id}/slots/{slot}" in StreetLayout {
  live street = await Server.streets.one(id)
  live workings = await Server.typical_day.workings(id, slot)
  live offers = await Server.turns.offers(id, slot)

  <div class="row">
    <h2>"Weekdays, {slot_label(slot)}"</h2>
    <a class="end" href="/streets/{id}">"Whole day"</a>
    if Slot.of(slot - 1) is some(earlier) and @street.plan.hours.has(earlier) {
      <a class="button icon" href="/streets/{id}/slots/{earlier}" aria-label="Earlier slot">
        <Icon name={icons.chevron_left}/>
      </a>
    }
    if Slot.of(slot + 1) is some(later) and @street.plan.hours.has(later) {
      <a class="button icon" href="/streets/{id}/slots/{later}" aria-label="Later slot">
        <Icon name={icons.chevron_right}/>
      </a>
    }
  </div>
  if @street.plan.hours.has(slot) {
    <div class="cards roomy">
      for i, working in @workings key i { <WorkingCard working={working}/> }
    </div>
  } else {
    <p class="alert">
      "Outside the hours: the typical day only uses {@street.plan.hours.label()}. Any counts of this slot are listed under Counts."
    </p>
  }
  if not @offers.is_empty() {
    <TurnPicker street_id={id} slot={slot} offers={@offers}/>
  }
}

view WorkingCard(working: Working) {
  live columns = [
    column("date", "Date"),
    column("counted", "Counted", sortable: false, cell_class: "wrap"),
    column("parts", if working.is_crossing { "People" } else { "Vehicles" }),
    column("children", "Children"),
  ].filter(it => working.is_crossing or it.field != "children")
  live table =
    data_table.table(working.dates, line => "{line.date}", @columns, default_sort: "date")

  <div class="card stack working">
    <hgroup>
      <h3>{working.direction}</h3>
      if working.average?.flow is some(average) {
        <p>
          <strong>"Average {in_tenths(average.parts())}"</strong>
          if working.is_crossing {
            " · adults {in_tenths(average.adults)}, children {in_tenths(average.children)}"
          } else {
            " · cars {in_tenths(average.cars)}, trucks {in_tenths(average.trucks)}, bicycles {in_tenths(average.bicycles)}"
          }
        </p>
      }
    </hgroup>
    if working.average is none {
      <p class="alert warning">"Not yet counted on an ordinary weekday."</p>
    } else {
      <data_table.Table table={@table} label={working.direction}>
        view cell(line, field) {
          match field {
            "date" => "{date_label(line.date)}"
            "counted" => "{line.counted}"
            "children" => "{in_tenths(line.children)}"
            else => "{in_tenths(line.parts)}"
          }
        }
      </data_table.Table>
      if @table.page_count > 1 { <data_table.Footer table={@table}/> }
    }
  </div>
}
