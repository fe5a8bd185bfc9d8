// Every count of a street, whether or not its typical day uses it.
import browser
import calls
import icons { Icon }
import extra/data_table { DataTable, FilterOption, column }
import ../../share/slots { slot_label }
import ../../share/standing { Standing }
import ../../src/account
import ../../src/counts { ListedCount }
import ../../src/people
import ../../src/set_aside { DoubtfulCount }
import ../../src/streets
import ./count_dialogs { CorrectCount, SetCountAside, describe }
import ./date_labels { date_label }
import ./spreadsheet
import ./street_layout { StreetLayout }

view CountsScreen(id: Text) at "/streets/{id}/counts" in StreetLayout {
  live listed = await Server.counts.on_street(id)
  live is_organizer = await Server.account.is_organizer()
  live street = await Server.streets.one(id)
  live has_people = @street.plan.crossing is not none

  if @is_organizer {
    <OrganizersTable listed={@listed} has_people={@has_people}/>
  } else {
    <CountsTable listed={@listed} has_people={@has_people} is_organizer={false} addresses={Map()}/>
  }
}

// This is a view of its own because anyone else would be refused its query.
view OrganizersTable(listed: List<ListedCount>, has_people: Bool) {
  live everyone = Server.people.list()
  live addresses = Map.of(@everyone else [], person => (person.id, person.email))

  <CountsTable listed={listed} has_people={has_people} is_organizer={true} addresses={@addresses}/>
}

view CountsTable(
  listed: List<ListedCount>,
  has_people: Bool,
  is_organizer: Bool,
  addresses: Map<Text, Text>,
) {
  live standings = Standing.all.map(it => FilterOption { value: it.name, label: it.label })
  live columns = [
    column("date", "Date"),
    column("slot", "Time", searchable: false),
    column("direction", "Direction", filter: true),
    column("reading.tally.cars", "Cars"),
    column("reading.tally.trucks", "Trucks"),
    column("reading.tally.bicycles", "Bicycles"),
    column("reading.people.adults", "Adults"),
    column("reading.people.children", "Children"),
    column("counter", "Counted by", filter: true, cell_class: "wrap", also_shows: ["reading.note"]),
    column("standing", "Status", options: @standings, cell_class: "wrap", also_shows: [
      "set_aside_for",
    ]),
    data_table.actions_column("Change", width: 96),
  ].filter(it => has_people or not it.field.starts_with("reading.people"))
  live table = data_table.table(listed, count => count.id, @columns, default_sort: "-date")
  var correcting: Text? = none
  var doubting: Text? = none

  <DataTable
    table={@table}
    class.crowded={has_people}
    label="Counts"
    empty="Nobody has counted here yet."
  >
    view buttons() {
      <button
        on.click={Files.download(
          File([spreadsheet.as_csv(listed, has_people)], "traffic-counts.csv")
        )}
      >
        <Icon name={icons.download}/>"Download all"
      </button>
    }
    view cell(count, field) {
      match field {
        "date" => "{date_label(count.date)}"
        "slot" => "{slot_label(count.slot)}"
        "counter" => <Counter count={count} addresses={addresses}/>
        "standing" => <StandingBadge count={count}/>
        "actions" => <RowButtons
          count={count}
          is_organizer={is_organizer}
          on.correct={@correcting = count.id}
          on.doubt={@doubting = count.id}
        />
        else => "{@table.cell_text(count, field)}"
      }
    }
  </DataTable>
  if listed.first_where(count => count.id == @correcting) is some(count) {
    <CorrectCount count={count} key={count.id} on.close={@correcting = none}/>
  }
  if listed.first_where(count => count.id == @doubting) is some(count) {
    <SetCountAside count={count} key={count.id} on.close={@doubting = none}/>
  }
}

view Counter(count: ListedCount, addresses: Map<Text, Text>) {
  <div>
    {count.counter}
    if count.counter_id is some(id) and addresses.get(id) is some(address) {
      <small class="address screen-only">" {address}"</small>
    }
    <small class="aside">{count.reading.note}</small>
  </div>
}

view StandingBadge(count: ListedCount) {
  <div>
    <span
      class="badge"
      class.success={count.standing is :used}
      class.warning={count.set_aside_for is not none}
    >
      {count.standing.label}
    </span>
    if count.set_aside_for is some(reason) { " " <small class="aside">{reason}</small> }
    for i, reading in count.earlier key i {
      <small class="aside earlier">" " <strong>"Earlier:"</strong> " {reading.label()}"</small>
    }
  </div>
}

view RowButtons(count: ListedCount, is_organizer: Bool, on.correct, on.doubt) {
  if count.is_mine {
    <RowButton verb="Correct" icon={icons.pencil} count={count} on.click={on.correct()}/>
  }
  if is_organizer and count.standing is :count_set_aside and count.set_aside_for is some(reason) {
    <BringBackButton count={count} reason={reason}/>
  } else if is_organizer {
    <RowButton verb="Set aside" icon={icons.circle_slash} count={count} on.click={on.doubt()}/>
  }
}

view BringBackButton(count: ListedCount, reason: Text) {
  live decision = calls.deciding_on(DoubtfulCount { reading: count.reading, reason })

  <RowButton
    verb="Bring back"
    icon={icons.undo_2}
    count={count}
    on.click={await Server.set_aside.restore_count(count.id, @decision.seen)}
  />
}

view RowButton(verb: Literal, icon: icons.Drawing, count: ListedCount, ...button) {
  <button class="ghost icon small" aria-label="{verb} {describe(count)}" data-tip={verb} ...>
    <Icon name={icon}/>
  </button>
}
