// What the tap counter shows before a count: which slot it's for, and a choice of what to watch.
import ../../share/slots { slot_label }
import ../../share/standing { Scope }
import ../../share/street_plan { StreetPlan }
import ../../share/traffic { Direction, road_directions, who_to_count }
import ../../share/zone_rules { ZoneRules }
import ./clicker { next_start }

pub view GettingReady(
  plan: StreetPlan,
  clocks: ZoneRules,
  scope: Scope,
  now: Moment,
  on.start: List<Direction>,
) {
  live spell = clocks.spell_at(next_start(now))
  live standing = scope.standing(@spell, is_set_aside: false)
  var also_crossing = false
  live with_crossing = @also_crossing and plan.crossing is not none

  fn start(road: List<Direction>) {
    on.start(if @with_crossing { road + [Direction.crossing] } else { road })
  }

  <div class="card stack">
    <hgroup>
      <h1>"Count {slot_label(@spell.slot)}"</h1>
      <p>"{plan.name}. {plan.spot}"</p>
    </hgroup>
    if @standing is not :used {
      <p class="alert warning">
        "{@standing.label}: this count will be listed, but won't go into the typical day."
      </p>
    }
    <p>
      "Stand well back from the road, and tap once for everything that passes. Count buses as trucks, and vans and motorcycles as cars."
    </p>
    if plan.crossing is not none {
      <div class="option-box">
        <label>
          <input type="checkbox" checked={edit @also_crossing}/>"Watch the crossing too"
        </label>
        <small class="muted">{who_to_count}</small>
      </div>
    }
    <button class="primary" on.click={start(road_directions)}>
      if @with_crossing {
        "Count both directions and the crossing"
      } else {
        "Count both directions"
      }
    </button>
    for direction in road_directions {
      name = plan.direction_name(direction)
      <button on.click={start([direction])}>
        if @with_crossing { "Count {name} and the crossing" } else { "Count only {name}" }
      </button>
    }
    if plan.crossing is not none {
      <button on.click={on.start([:crossing])}>"Count only the crossing"</button>
    }
  </div>
}
