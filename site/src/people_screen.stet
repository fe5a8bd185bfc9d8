// The organizers' list of accounts. Anyone else's query is refused, and they get the error page.
import icons { Icon }
import extra/data_table { DataTable, column }
import widgets/dialog
import widgets/menus
import widgets/toasts
import ../../src/people { Person }
import ./account_counts { AccountCountsDialog }
import ./form_fields { Field }
import ./layout { Shell }

view PeopleScreen() at "/people" in Shell {
  live everyone = await Server.people.list()
  live columns = [
    column("name", "Name"),
    column("email", "Email"),
    column("role", "Role"),
    data_table.actions_column("Change"),
  ]
  live table = data_table.table(@everyone, person => person.id, @columns, default_sort: "name")
  var reviewing: Text? = none

  <title>"People"</title>
  <hgroup>
    <h1>"People"</h1>
    <p>"Anyone with this site's address can join as a neighbor. Only organizers see this list."</p>
  </hgroup>
  <DataTable table={@table} label="People">
    view cell(person, field) {
      match field {
        "email" => <span class="screen-only">{person.email}</span>
        "role" => <AccountBadges person={person}/>
        "actions" => if person.may_change {
          <PersonMenu person={person} on.review={@reviewing = person.id}/>
        }
        else => "{@table.cell_text(person, field)}"
      }
    }
  </DataTable>
  <InviteForm/>
  if @everyone.first_where(person => person.id == @reviewing) is some(person) {
    <AccountCountsDialog person={person} key={person.id} on.close={@reviewing = none}/>
  }
}

view AccountBadges(person: Person) {
  <span class="row">
    <span class="badge" class.primary={person.role is :organizer}>{person.role.name}</span>
    if person.is_invited { <span class="badge">"invited"</span> }
    if person.is_disabled { <span class="badge danger">"disabled"</span> }
  </span>
}

view PersonMenu(person: Person, on.review) {
  action promote() {
    skip if running

    detail = "An organizer can demote or disable any other, including you."
    if await dialog.confirm("Make {person.name} an organizer?", detail, accept: "Make organizer") {
      await Server.people.set_role(person.id, :organizer)
    }
  }

  <menus.Menu class="ghost icon" aria-label="Change {person.email}">
    view label() { <Icon name={icons.ellipsis}/> }
    if person.role is :organizer {
      <menus.MenuItem on.click={Server.people.set_role(person.id, :neighbor)}>
        "Make a neighbor"
      </menus.MenuItem>
    } else {
      <menus.MenuItem on.click={promote()}>"Make an organizer"</menus.MenuItem>
    }
    <menus.MenuItem on.click={Server.people.set_disabled(person.id, not person.is_disabled)}>
      if person.is_disabled { "Enable" } else { "Disable" }
    </menus.MenuItem>
    <menus.MenuItem on.click={on.review()}>"Set aside or bring back counts"</menus.MenuItem>
    if person.is_invited {
      <menus.MenuItem on.click={Server.people.withdraw(person.id)}>
        "Withdraw the invitation"
      </menus.MenuItem>
    }
  </menus.Menu>
}

view InviteForm() {
  <section>
    <h2>"Invite a neighbor"</h2>
    <form
      class="inline-form"
      on.submit={
        await Server.people.invite(form)
        form.reset()
        toasts.show("The invitation is on its way.", kind: :success)
      }
    >
      <Field label="Their name" name="name" required autocomplete="off"/>
      <Field label="Their email" name="email" type="email" required autocomplete="off"/>
      <button class="primary">"Invite"</button>
    </form>
  </section>
}
