// Each street's typical weekday, worked out afresh from its counts.
import ./access
import ./composite { TypicalDay }
import ./state { State }

export query of_street(db: State, id: Text) -> TypicalDay {
  composite.stitch(access.counts_on(db, id).values(), access.scope(db, id))
}
