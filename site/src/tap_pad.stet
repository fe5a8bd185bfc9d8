// The timer and the big buttons that someone uses while they watch the road.
import icons { Icon }
import widgets/shortcuts { Command }
import ../../share/slots { slot_label }
import ../../share/street_plan { StreetPlan }
import ../../share/traffic { Direction, Kind }
import ../../share/zone_rules { ZoneRules }
import ./clicker { Clicker, Stage, Tap }
import ./street_time { day_label }

// Each hand has a direction, with cars under its first finger. The crossing is between the hands.
table key_for(direction: Direction, kind: Kind) -> shortcuts.Keys {
  :first | :car     => "f"
  :first | :truck   => "d"
  :first | :bicycle => "s"
  _      | :car     => "j"
  _      | :truck   => "k"
  _      | :bicycle => "l"
  _      | :adult   => "g"
  _      | :child   => "h"
}

pub fn key_commands(directions: [Direction]) -> List<Command<Tap>> {
  var commands = List<Command<Tap>>()
  for direction in directions {
    for kind in direction.kinds() {
      keys = key_for(direction, kind)
      commands.push(Command { id: Tap { direction, kind }, label: kind.label, keys })
    }
  }

  commands
}

fn icon_for(kind: Kind) -> icons.Drawing {
  match kind {
    :car => icons.car
    :truck => icons.truck
    :bicycle => icons.bike
    :adult => icons.person_standing
    :child => icons.baby
  }
}

pub view Countdown(plan: StreetPlan, clocks: ZoneRules, current: Clicker, now: Moment) {
  live spell = clocks.spell_at(current.starts_at)

  <hgroup class="countdown">
    <h1>
      match current.stage(now) {
        :waiting => "Starts in {minutes_and_seconds(current.starts_at - now)}"
        :counting => "{minutes_and_seconds(current.ends_at() - now)} left"
        :finished => "Time's up"
      }
    </h1>
    <p>{plan.name}<br/>"{day_label(@spell.date)}, {slot_label(@spell.slot)}"</p>
  </hgroup>
}

fn minutes_and_seconds(left: Duration) -> Text {
  seconds = left.ms().ceil_div(1_000)
  "{seconds / 60}:{(seconds % 60).zero_pad(2)}"
}

// A browser sends no click for a touch that overlaps another. So each finger is counted as it's
// lifted, and any click that would follow is prevented.
pub view TapPad(plan: StreetPlan, current: Clicker, stage: Stage, on.tap: Tap) {
  <div class="pad">
    for direction in current.directions {
      <div class="pad-column {direction.name}">
        <h2>{plan.direction_name(direction)}</h2>
        for kind in direction.kinds() {
          tap = Tap { direction, kind }
          <button
            class="plain key {kind.name}"
            aria-label="{kind.label}, {plan.direction_name(direction)}"
            disabled={stage is not :counting}
            on.click={on.tap(tap)}
            on.pointerup={if event.touch { on.tap(tap) }}
            on.touchend.prevent={}
          >
            <strong>{current.passed(tap)}</strong>
            <span>
              <Icon name={icon_for(kind)}/>
              {kind.label}
              <span class="wide-only"><shortcuts.KeyCaps keys={key_for(direction, kind)}/></span>
            </span>
          </button>
        }
      </div>
    }
  </div>
}
