// What can be done to a count once it's saved.
import calls
import editing { Draft }
import widgets/dialog { Dialog }
import ../../share/slots { slot_label }
import ../../share/street_plan { crossing_name }
import ../../src/counts { ListedCount }
import ../../src/set_aside
import ./date_labels { day_label }
import ./form_fields { Field, PeopleFields, VehicleFields }

pub fn describe(count: ListedCount) -> Text {
  "{count.direction else crossing_name}, {day_label(count.date)}, {slot_label(count.slot)}"
}

pub view CorrectCount(count: ListedCount, on.close) {
  var draft = Draft.of(count.reading)

  <Dialog aria-label="Correct your count" on.close={on.close()}>
    <form
      edits={edit @draft}
      key={count.id}
      on.submit={
        await Server.counts.correct(count.id, form)
        on.close()
      }
    >
      <hgroup><h2>"Correct your count"</h2><p>{describe(count)}</p></hgroup>
      if count.reading.people is not none {
        <PeopleFields people={edit @draft.people}/>
      } else {
        <VehicleFields tally={edit @draft.tally}/>
      }
      <Field label="Note" value={edit @draft.note}/>
      if count.set_aside_for is none {
        <p class="muted">
          "If the date, time or direction is wrong, delete it and enter it again."
        </p>
      } else {
        <p class="muted">
          "This count is set aside, so everyone will still see the numbers and note that you replace."
        </p>
      }
      <footer>
        <button class="primary">"Save"</button>
        <button type="button" on.click={on.close()}>"Cancel"</button>
        if count.set_aside_for is none { <DeleteButton count={count}/> }
      </footer>
    </form>
  </Dialog>
}

view DeleteButton(count: ListedCount) {
  live decision = calls.deciding_on(count.reading)

  <button
    type="button"
    class="ghost danger"
    on.click={
      if await dialog.confirm(
        "Delete this count?",
        describe(count),
        accept: "Delete it",
        is_destructive: true,
      ) {
        await Server.counts.delete(count.id, @decision.seen)
      }
    }
  >
    "Delete"
  </button>
}

pub view SetCountAside(count: ListedCount, on.close) {
  live decision = calls.deciding_on(count.reading)

  <Dialog aria-label="Set this count aside" on.close={on.close()}>
    <form
      key={count.id}
      on.submit={
        await Server.set_aside.add_count(count.id, @decision.seen, form)
        on.close()
      }
    >
      <hgroup><h2>"Set {count.counter}'s count aside"</h2><p>{describe(count)}</p></hgroup>
      <Field
        label="Reason"
        name="reason"
        hint="The count stays visible, with this beside it, but is left out of the averages."
        required
      />
      <footer>
        <button class="primary">"Set count aside"</button>
        <button type="button" on.click={on.close()}>"Cancel"</button>
      </footer>
    </form>
  </Dialog>
}
