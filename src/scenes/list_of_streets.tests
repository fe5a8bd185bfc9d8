// The first screen, which has a card for each street.
import test_tabs { css }
import server/scenarios { wait }
import ../../share/street_plan { Crossing }
import ../counts
import ../main { play }
import ./fixtures {
  cars, count_people, counted_elm, february, people_at, school_run, set_crossing, sheet_at,
}

test "the first screen gives a street's total only once both directions are full"
    with scenarios, test_tabs {
  play(() => {
    (_, ann, elm) = counted_elm()
    tab = ann.open_tab("/")
    expect tab.texts(css(".progress")) == ["1 of 8 slots still empty"]
    expect tab.texts(css(".peak")) == ["Busiest counted hour: 7:15–8:15 AM, 166 vehicles"]
    expect tab.count(css(".skyline .hatched")) == 1

    ann.send(Server.counts.add(elm, sheet_at(february(4), "08:15", none, cars(10))))
    wait(3s)
    expect tab.texts(css(".progress")) == ["415 vehicles a weekday, 7 AM to 9 AM"]
    expect tab.texts(css(".peak")) == ["Busiest counted hour: 8:00–9:00 AM, 291 vehicles"]
  })
}

test "a street's card says how many of its crossing's slots are empty, until none is"
    with scenarios, test_tabs {
  set_time_limit(120s)
  play(() => {
    (olga, ann, elm) = school_run()
    tab = ann.open_tab("/")
    (vehicles, plain_card) = ("300 vehicles a weekday, 7 AM to 10 AM", tab.texts(css(".street")))
    expect tab.texts(css(".progress")) == [vehicles]

    set_crossing(olga, elm, Crossing {})
    wait(3s)
    expect tab.texts(css(".progress")) == [vehicles, "12 of the crossing's 12 slots are empty"]

    // A Saturday's count fills no hole.
    count_people(ann, elm, 0)
    ann.send(Server.counts.add(elm, people_at(february(6), "07:15", 5)))
    wait(3s)
    expect tab.texts(css(".progress")) == [vehicles, "11 of the crossing's 12 slots are empty"]

    for position in 1..11 { count_people(ann, elm, position) }
    wait(3s)
    expect tab.texts(css(".progress")) == [vehicles, "1 of the crossing's 12 slots is empty"]

    count_people(ann, elm, 11)
    wait(3s)
    expect tab.texts(css(".street")) == plain_card
  })
}
