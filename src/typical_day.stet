// Each street's typical weekday, worked out afresh from its counts.
import ../share/profile { Profile }
import ../share/standing { Scope }
import ./access
import ./composite { TypicalDay }
import ./state { State }
import ./streets { Street }

export query of_street(db: State, id: Text) -> TypicalDay {
  composite.stitch(access.counts_on(db, id).values(), access.scope(db, id))
}

// The page warns someone who is about to make a count that wouldn't be used.
export query scope(db: State, id: Text) -> Scope { access.scope(db, id) }

pub data Overview { street: Street, both_ways: Profile }

export query overviews(db: State) -> List<Overview> {
  streets.list(db).map(street => Overview { street, both_ways: of_street(db, street.id).both })
}
