// Each street's typical weekday, worked out afresh from its counts.
import fields
import time
import ../share/averaging { SlotAverage }
import ../share/profile { Profile }
import ../share/slots { Slot }
import ../share/standing { Scope }
import ../share/traffic { Direction }
import ./access
import ./account
import ./composite { TypicalDay }
import ./state { Count, State }
import ./streets { Street }

export query of_street(db: State, id: Text) -> TypicalDay {
  composite.stitch(access.counts_on(db, id).values(), access.scope(db, id))
}

// The page warns someone who is about to make a count that wouldn't be used.
export query scope(db: State, id: Text) -> Scope { access.scope(db, id) }

pub data Overview { street: Street, both_ways: Profile }

export query overviews(db: State) -> List<Overview> {
  streets.list(db).map(street => Overview { street, both_ways: of_street(db, street.id).both })
}

// One date's observation, in parts of a vehicle. `counted` says who saw how many.
pub data DateLine { date: time.Date, counted: Text, parts: Int }

pub DateLine is fields.Fields

// How one direction's figure for a slot was reached.
pub data Working { direction: Text, average: SlotAverage?, dates: List<DateLine> }

export query workings(db: State, id: Text, slot: Slot) -> List<Working> {
  (plan, street_scope) = (access.street(db, id), access.scope(db, id))
  used = access.counts_on(db, id)
    .values()
    .filter(count => count.spell.slot == slot and composite.is_used(count, street_scope))
  Direction.all.map(direction => {
    seen = composite.seen_in(used, direction, slot)
    dates = averaging.one_per_date(seen).map(merged => {
      behind_it =
        used.filter(count => count.direction == direction and count.spell.date == merged.date)
      DateLine {
        date: merged.date,
        counted: who_saw_what(db, behind_it),
        parts: merged.flow.parts(),
      }
    })

    Working {
      direction: plan.direction_name(direction),
      average: averaging.slot_average(seen),
      dates,
    }
  })
}

fn who_saw_what(db: State, counts: [Count]) -> Text {
  counts.map(count => "{count.tally.total()} by {account.name_of(db, count.counter_id)}").join(", ")
}
