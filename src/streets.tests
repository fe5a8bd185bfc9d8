import test_tabs { css }
import server/scenarios { TestClient, anonymous }
import ../share/slots { Hours }
import ./account { joined, signed_in }
import ./main { play }

pub fn elm_plan() -> StreetPlan {
  StreetPlan {
    name: "Elm Street",
    spot: "By the school gate",
    first_direction: "Northbound",
    second_direction: "Southbound",
    hours: Hours { start: 7, end: 9 },
    zone: "UTC",
  }
}

// Returns the organizer, and the id of a street that they've added.
pub fn with_elm() -> (TestClient, Text) {
  organizer = signed_in("olga")
  id = organizer.send(Server.streets.add(elm_plan()))
  (organizer, id)
}

test "a neighbor sees the streets that the organizer has added" with scenarios, test_tabs {
  play(() => {
    _ = with_elm()
    expect joined("ann").open_tab("/").texts(css("main h2")) == ["Elm Street"]
  })
}

test "only an organizer can add a street" with scenarios {
  play(() => {
    expect joined("ann").send(Server.streets.add(elm_plan())) fails e and e.kind is :forbidden
    expect anonymous().send(Server.streets.add(elm_plan())) fails e and e.kind is :signed_out
  })
}

test "a street needs a name of its own, two directions and a real time zone" with scenarios {
  play(() => {
    (organizer, _) = with_elm()
    oak = StreetPlan { ..elm_plan(), name: "Oak Avenue" }
    mistakes = [
      (StreetPlan { ..oak, name: " elm STREET" }, "name"),
      (StreetPlan { ..oak, second_direction: "northbound" }, "second_direction"),
      (StreetPlan { ..oak, zone: "Mars/Olympus" }, "zone"),
    ]

    for (plan, field) in mistakes {
      expect organizer.send(Server.streets.add(plan)) fails e and e.field == field
    }
  })
}
