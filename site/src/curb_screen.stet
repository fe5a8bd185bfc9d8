// Counting at the curb, from getting ready to saving.
import icons { Icon }
import router
import storage
import widgets/dialog
import widgets/toasts
import ../../share/slots { slot_label }
import ../../share/standing { Scope }
import ../../share/street_plan { StreetPlan }
import ../../share/traffic { Direction, Note, road_directions, who_to_count }
import ../../share/zone_rules { ZoneRules }
import ../../src/counts { Sheet }
import ../../src/streets { Street }
import ../../src/typical_day
import ./clicker { Clicker, Tap, next_start }
import ./keyboard { Keyboard }
import ./layout { Shell }
import ./screen_lock
import ./tap_pad { Countdown, TapPad, key_commands }

view CurbScreen(id: Text) at "/streets/{id}/count" in Shell {
  live street = await Server.streets.one(id)
  live clocks = await Server.streets.clocks(id)
  live scope = await Server.typical_day.scope(id)

  // The taps are kept on the device, so that a reload or a lost signal doesn't waste the effort.
  live kept = storage.slot<Clicker?>("clicker-{id}", none, area: :unsent)
  var now = Clock.now()

  task tick {
    loop {
      await sleep(1s)
      @now = Clock.now()
    }
  }

  task stay_awake {
    run while @kept.value?.stage(@now) is some(:waiting | :counting)

    await screen_lock.hold_off()
  }

  fn add(tap: Tap) {
    tapped_at = Clock.now()
    @kept.change(it => if edit it is some(current) { current.add(tap, tapped_at) })
  }

  // By the time that a save or a dialog is answered, the next count may have begun.
  fn forget(ended: Clicker) {
    @kept.change(it => if it?.starts_at == ended.starts_at { it = none })
  }

  action discard(unwanted: Clicker) {
    skip if running

    if await dialog.confirm("Discard this count?", accept: "Discard it", is_destructive: true) {
      forget(unwanted)
    }
  }

  <title>"Counting on {@street.plan.name}"</title>

  // The `tabindex` lets this take the focus when the button that had it goes, as one does whenever
  // a count begins or ends. A screen reader would otherwise lose its place.
  <div
    class="lone-form stack messages-on-top"
    class.fills-window={@kept.value is not none}
    class.counter={@kept.value is not none}
    class.finished={@kept.value?.stage(@now) is some(:finished)}
    tabindex="-1"
  >
    if @kept.value is some(current) {
      <Keyboard commands={key_commands(current.directions)} on.tap={add(value)}/>
      <div class="heading">
        <Countdown plan={@street.plan} clocks={@clocks} current={current} now={@now}/>
        if current.stage(@now) is :finished {
          <SaveForm
            street={@street}
            clocks={@clocks}
            finished={current}
            on.note={@kept.change(it => if edit it is some(latest) { latest.note = value })}
            on.save={
              forget(value)
              if @kept.value is none { router.push("/streets/{id}") }
            }
          />
        }
      </div>
      <TapPad
        plan={@street.plan}
        current={current}
        stage={current.stage(@now)}
        on.tap={add(value)}
      />
      <div class="row">
        <button
          disabled={current.taps.is_empty()}
          on.click={@kept.change(it => if edit it is some(latest) { latest.undo() })}
        >
          <Icon name={icons.undo_2}/>"Undo last tap"
        </button>
        <button class="ghost end" on.click={discard(current)}>"Discard"</button>
      </div>
    } else {
      <GettingReady
        plan={@street.plan}
        clocks={@clocks}
        scope={@scope}
        now={@now}
        on.start={
          @now = Clock.now()
          @kept.set(Clicker { starts_at: next_start(@now), directions: value })
        }
      />
    }
  </div>
}

view GettingReady(
  plan: StreetPlan,
  clocks: ZoneRules,
  scope: Scope,
  now: Moment,
  on.start: List<Direction>,
) {
  live spell = clocks.spell_at(next_start(now))
  live standing = scope.standing(@spell, is_set_aside: false)
  var also_crossing = false
  live with_crossing = @also_crossing and plan.crossing is not none

  fn start(road: List<Direction>) {
    on.start(if @with_crossing { road + [Direction.crossing] } else { road })
  }

  <div class="card stack">
    <hgroup>
      <h1>"Count {slot_label(@spell.slot)}"</h1>
      <p>"{plan.name}. {plan.spot}"</p>
    </hgroup>
    if @standing is not :used {
      <p class="alert warning">
        "{@standing.label}: this count will be listed, but won't go into the typical day."
      </p>
    }
    <p>
      "Stand well back from the road, and tap once for everything that passes. Count buses as trucks, and vans and motorcycles as cars."
    </p>
    if plan.crossing is not none {
      <div class="direction-fields">
        <label>
          <input type="checkbox" checked={edit @also_crossing}/>"Watch the crossing too"
        </label>
        <small class="muted">{who_to_count}</small>
      </div>
    }
    <button class="primary" on.click={start(road_directions)}>
      if @with_crossing {
        "Count both directions and the crossing"
      } else {
        "Count both directions"
      }
    </button>
    for direction in road_directions {
      name = plan.direction_name(direction)
      <button on.click={start([direction])}>
        if @with_crossing { "Count {name} and the crossing" } else { "Count only {name}" }
      </button>
    }
    if plan.crossing is not none {
      <button on.click={on.start([:crossing])}>"Count only the crossing"</button>
    }
  </div>
}

view SaveForm(
  street: Street,
  clocks: ZoneRules,
  finished: Clicker,
  on.note: Text,
  on.save: Clicker,
) {
  // If crossing counts were turned off meanwhile, that needn't waste the vehicles too.
  live drops_people =
    street.plan.crossing is none and finished.people() is not none and finished.directions.size > 1

  action save(note: Note) {
    skip if running

    on.note(note)  // If the count is refused, its note has to wait with its taps.
    sent = copy finished
    spell = clocks.spell_at(sent.starts_at)
    await Server.counts.add(street.id, Sheet {
      spell,
      first: sent.tally(:first),
      second: sent.tally(:second),
      crossing: if @drops_people { none } else { sent.people() },
      note,
    })

    toasts.show("Your count is saved. Thank you!", kind: :success)
    await on.save(sent)
  }

  <form on.submit={save(form)}>
    <div>
      <input
        name="note"
        aria-label="Note"
        value={finished.note}
        placeholder="Note anything odd, such as rain"
      />
    </div>
    <button class="primary">
      if @drops_people { "Save just the vehicles" } else { "Save count" }
    </button>
  </form>
  if @drops_people {
    <p class="alert warning">"People crossing are no longer counted on this street."</p>
  }
  <p class="muted">"Only save this if you watched for the whole quarter of an hour."</p>
}
