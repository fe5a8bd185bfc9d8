// Setting all of one account's counts aside, and bringing them back.
import calls
import widgets/dialog { Dialog }
import ../../src/people { Person }
import ../../src/set_aside { Batch }
import ./form_fields { Field }

pub view AccountCountsDialog(person: Person, on.close) {
  live loaded = Server.set_aside.of_account(person.id)

  <Dialog aria-label="Their counts" on.close={on.close()}>
    <div class="stack">
      <hgroup><h2>"{person.name}'s counts"</h2><p class="screen-only">{person.email}</p></hgroup>
      if @loaded is some(counts) {
        if counts.remaining == 0 {
          <p class="muted">"They have no counts left to set aside."</p>
        } else if person.is_disabled {
          <SetAllAside counter_id={person.id} remaining={counts.remaining}/>
        } else {
          <p class="muted">"To set all their counts aside, disable their account first."</p>
        }
        <ul class="list" tabindex="-1">
          for batch in counts.batches key batch.reason {
            <BatchRow counter_id={person.id} batch={batch}/>
          }
        </ul>
      }
      <div><button on.click={on.close()}>"Close"</button></div>
    </div>
  </Dialog>
}

fn how_many(counts: Int) -> Text { counts.with_noun("count", "counts") }

view SetAllAside(counter_id: Text, remaining: Int) {
  live decision = calls.deciding_on(remaining)

  <form
    key={counter_id}
    on.submit={await Server.set_aside.add_account(counter_id, @decision.seen, form)}
  >
    <p>
      "This sets aside "
      <strong>{how_many(remaining)}</strong>
      ", over all streets. Any that's already set aside alone keeps its own reason."
    </p>
    <Field
      label="Reason"
      name="reason"
      hint="The counts stay visible, with this beside them, but are left out of the averages."
      required
    />
    <footer><button class="primary">"Set {how_many(remaining)} aside"</button></footer>
  </form>
}

view BatchRow(counter_id: Text, batch: Batch) {
  live decision = calls.deciding_on(batch)

  <li>
    <div><strong>{batch.reason}</strong><small>"{how_many(batch.counts)} set aside"</small></div>
    <button
      aria-label="Bring back those set aside for {batch.reason}"
      on.click={await Server.set_aside.restore_account(counter_id, @decision.seen)}
    >
      "Bring back"
    </button>
  </li>
}
