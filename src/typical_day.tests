// What the server sends of a typical day. The screens that draw it are tested in scenes/.
import calls { Edit }
import server/scenarios
import ../share/slots { Hours }
import ./counts
import ./main { play }
import ./scenes/fixtures { add_street, cars, counted_elm, elm_plan, february, oak_plan, sheet_at }

test "widening the hours takes the total away" with scenarios {
  play(() => {
    (olga, ann, elm) = counted_elm()
    wider = StreetPlan { ..elm_plan(), hours: Hours { start: 6, end: 9 } }
    _ = olga.send(Server.streets.change(elm, Edit.of(elm_plan(), wider)))
    northbound = ann.send(Server.typical_day.of_street(elm)).first
    expect northbound.total is none and northbound.holes() == 4
  })
}

test "every slot's workings have its bar's figure, and none outside the hours has one"
    with scenarios {
  play(() => {
    (olga, ann, elm) = counted_elm()
    oak = add_street(olga, oak_plan())
    ann.send(Server.counts.add(oak, sheet_at(february(4), "08:15", cars(7), cars(7))))
    ann.send(Server.counts.add(elm, sheet_at(february(4), "09:00", cars(7), cars(7))))
    day = ann.send(Server.typical_day.of_street(elm))
    for position in 0..8 {
      expect ann.send(Server.typical_day.workings(elm, 28 + position)).map(it => it.average)
        == [day.first.slots[position], day.second.slots[position]]
    }

    expect day.second.slots[5] is none
    expect ann.send(Server.typical_day.workings(elm, 36)).all(it => it.average is none)
  })
}
