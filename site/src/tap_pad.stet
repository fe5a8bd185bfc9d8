// The big buttons that someone uses while they watch the road.
import icons { Icon }
import widgets/shortcuts { Command }
import ../../share/street_plan { StreetPlan }
import ../../share/traffic { Direction, Kind }
import ./clicker { Clicker, Stage, Tap }

// Each hand has a direction, with cars under its first finger. The crossing is between the hands.
table key_for(direction: Direction, kind: Kind) -> shortcuts.Keys {
  :first | :car     => "f"
  :first | :truck   => "d"
  :first | :bicycle => "s"
  _      | :car     => "j"
  _      | :truck   => "k"
  _      | :bicycle => "l"
  _      | :adult   => "g"
  _      | :child   => "h"
}

pub fn key_commands(directions: [Direction]) -> List<Command<Tap>> {
  var commands = List<Command<Tap>>()
  for direction in directions {
    for kind in direction.kinds() {
      keys = key_for(direction, kind)
      commands.push(Command { id: Tap { direction, kind }, label: kind.label, keys })
    }
  }

  commands
}

fn icon_for(kind: Kind) -> icons.Drawing {
  match kind {
    :car => icons.car
    :truck => icons.truck
    :bicycle => icons.bike
    :adult => icons.person_standing
    :child => icons.baby
  }
}

// A browser sends no click for a touch that overlaps another. So each finger is counted as it's
// lifted, and any click that would follow is prevented.
pub view TapPad(plan: StreetPlan, current: Clicker, stage: Stage, on.tap: Tap, ...div) {
  <div class="pad" class.finished={stage is :finished} ...>
    for direction in current.directions {
      <div class="pad-column {direction.name}">
        <h2>{plan.direction_name(direction)}</h2>
        for kind in direction.kinds() {
          tap = Tap { direction, kind }
          <button
            class="plain key {kind.name}"
            aria-label="{kind.label}, {plan.direction_name(direction)}"
            disabled={stage is not :counting}
            on.click={on.tap(tap)}
            on.pointerup={if event.touch { on.tap(tap) }}
            on.touchend.prevent={}
          >
            <strong>{current.passed(tap)}</strong>
            <span>
              <Icon name={icon_for(kind)}/>
              {kind.label}
              <span class="wide-only"><shortcuts.KeyCaps keys={key_for(direction, kind)}/></span>
            </span>
          </button>
        }
      </div>
    }
  </div>
}
