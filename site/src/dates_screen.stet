// The dates that are left out of every street's typical day.
import calls
import ../../src/account
import ../../src/set_aside { ListedDate }
import ./date_labels { date_label }
import ./form_fields { Field }
import ./layout { Shell }

view DatesScreen() at "/dates" in Shell {
  live dates = await Server.set_aside.dates()
  live is_organizer = await Server.account.is_organizer()

  <title>"Unusual dates"</title>
  <hgroup>
    <h1>"Unusual dates"</h1>
    <p>
      "A parade or a snowstorm isn't a typical day. When an organizer sets a date aside, its counts stay visible on each street, but are left out of the averages."
    </p>
  </hgroup>
  if @is_organizer { <NewDateForm/> }
  if @dates.is_empty() { <p class="empty">"No dates have been set aside."</p> }
  <ul class="list" tabindex="-1">
    for listed in @dates key listed.unusual.date {
      <DateRow listed={listed} may_restore={@is_organizer}/>
    }
  </ul>
}

view NewDateForm() {
  <form
    class="card inline-form"
    on.submit={
      await Server.set_aside.add_date(form)
      form.reset()
    }
  >
    <Field label="Date" name="date" type="date" required/>
    <Field label="What's unusual about it?" name="reason" placeholder="Spring parade" required/>
    <button class="primary">"Set date aside"</button>
  </form>
}

view DateRow(listed: ListedDate, may_restore: Bool) {
  live decision = calls.deciding_on(listed.unusual)
  live label = date_label(listed.unusual.date)

  <li>
    <div>
      <strong>{listed.unusual.reason}</strong>
      <small>"{@label} · {listed.counts.with_noun("count", "counts")} left out"</small>
    </div>
    if may_restore {
      <button
        aria-label="Bring back {@label}"
        on.click={await Server.set_aside.restore_date(@decision.seen)}
      >
        "Bring back"
      </button>
    }
  </li>
}
