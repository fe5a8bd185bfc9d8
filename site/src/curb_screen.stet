// Counting at the curb, from getting ready to saving.
import icons { Icon }
import router
import storage
import widgets/dialog
import widgets/toasts
import ../../share/slots { slot_label }
import ../../share/street_plan { StreetPlan }
import ../../share/traffic { Note }
import ../../share/zone_rules { ZoneRules }
import ../../src/counts { Sheet }
import ../../src/streets { ListedStreet }
import ../../src/typical_day
import ./clicker { Clicker, Tap, next_start }
import ./date_labels { day_label }
import ./getting_ready { GettingReady }
import ./keyboard { Keyboard }
import ./layout { MessagesOnTop, Shell }
import ./screen_lock
import ./tap_pad { TapPad, key_commands }

view CurbScreen(id: Text) at "/streets/{id}/count" in Shell {
  live street = await Server.streets.one(id)
  live clocks = await Server.streets.clocks(id)
  live scope = await Server.typical_day.scope(id)

  // The taps are kept on the device, so that a reload or a lost signal doesn't waste the effort.
  live kept = storage.slot<Clicker?>("clicker-{id}", none, area: :unsent)
  var now = Clock.now()

  task tick {
    loop {
      await sleep(1s)
      @now = Clock.now()
    }
  }

  task stay_awake {
    run while @kept.value?.stage(@now) is some(:waiting | :counting)

    await screen_lock.hold_off()
  }

  fn add(tap: Tap) {
    tapped_at = Clock.now()
    @kept.change(it => if edit it is some(current) { current.add(tap, tapped_at) })
  }

  // By the time that a save or a dialog is answered, the next count may have begun.
  fn forget(ended: Clicker) {
    @kept.change(it => if it?.starts_at == ended.starts_at { it = none })
  }

  action discard(unwanted: Clicker) {
    skip if running

    if await dialog.confirm("Discard this count?", accept: "Discard it", is_destructive: true) {
      forget(unwanted)
    }
  }

  <title>"Counting on {@street.plan.name}"</title>

  // A message at the foot of the window would cover keys, or the buttons that start a count.
  <MessagesOnTop/>

  // The `tabindex` lets this take the focus when the button that had it goes, as one does whenever
  // a count begins or ends. A screen reader would otherwise lose its place.
  <div
    class="lone-form stack"
    class.fills-window={@kept.value is not none}
    class.counter={@kept.value is not none}
    class.finished={@kept.value?.stage(@now) is some(:finished)}
    tabindex="-1"
  >
    if @kept.value is some(current) {
      <Keyboard commands={key_commands(current.directions)} on.tap={add(value)}/>
      <div class="timer-room">
        <Countdown plan={@street.plan} clocks={@clocks} current={current} now={@now}/>
        if current.stage(@now) is :finished {
          <SaveForm
            street={@street}
            clocks={@clocks}
            finished={current}
            on.note={@kept.change(it => if edit it is some(latest) { latest.note = value })}
            on.save={
              forget(value)
              if @kept.value is none { router.push("/streets/{id}") }
            }
          />
        }
      </div>
      <TapPad
        class="keys"
        plan={@street.plan}
        current={current}
        stage={current.stage(@now)}
        on.tap={add(value)}
      />
      <div class="row">
        <button
          disabled={current.taps.is_empty()}
          on.click={@kept.change(it => if edit it is some(latest) { latest.undo() })}
        >
          <Icon name={icons.undo_2}/>"Undo last tap"
        </button>
        <button class="ghost end" on.click={discard(current)}>"Discard"</button>
      </div>
    } else {
      <GettingReady
        plan={@street.plan}
        clocks={@clocks}
        scope={@scope}
        now={@now}
        on.start={
          @now = Clock.now()
          @kept.set(Clicker { starts_at: next_start(@now), directions: value })
        }
      />
    }
  </div>
}

view Countdown(plan: StreetPlan, clocks: ZoneRules, current: Clicker, now: Moment) {
  live spell = clocks.spell_at(current.starts_at)

  <hgroup class="countdown">
    <h1>
      match current.stage(now) {
        :waiting => "Starts in {minutes_and_seconds(current.starts_at - now)}"
        :counting => "{minutes_and_seconds(current.ends_at() - now)} left"
        :finished => "Time's up"
      }
    </h1>
    <p>{plan.name}<br/>"{day_label(@spell.date)}, {slot_label(@spell.slot)}"</p>
  </hgroup>
}

fn minutes_and_seconds(left: Duration) -> Text {
  seconds = left.ms().ceil_div(1_000)
  "{seconds / 60}:{(seconds % 60).zero_pad(2)}"
}

view SaveForm(
  street: ListedStreet,
  clocks: ZoneRules,
  finished: Clicker,
  on.note: Text,
  on.save: Clicker,
) {
  // If crossing counts were turned off meanwhile, that needn't waste the vehicles too.
  live drops_people =
    street.plan.crossing is none and finished.people() is not none and finished.directions.size > 1

  action save(note: Note) {
    skip if running

    on.note(note)  // If the count is refused, its note has to wait with its taps.
    sent = copy finished
    spell = clocks.spell_at(sent.starts_at)
    await Server.counts.add(street.id, Sheet {
      spell,
      first: sent.tally(:first),
      second: sent.tally(:second),
      crossing: if @drops_people { none } else { sent.people() },
      note,
    })

    toasts.show("Your count is saved. Thank you!", kind: :success)
    await on.save(sent)
  }

  <form on.submit={save(form)}>
    <div>
      <input
        name="note"
        aria-label="Note"
        value={finished.note}
        placeholder="Note anything odd, such as rain"
      />
    </div>
    <button class="primary">
      if @drops_people { "Save just the vehicles" } else { "Save count" }
    </button>
  </form>
  if @drops_people {
    <p class="alert warning">"People crossing are no longer counted on this street."</p>
  }
  <p class="muted">"Only save this if you watched for the whole quarter of an hour."</p>
}
