// One slot's screen, which shows the counts behind its bars.
import calls { Edit }
import test_tabs { css }
import server/scenarios { wait }
import ../main { play }
import ../streets
import ./fixtures { counted_elm, elm_plan }

test "a bar leads to the counts that its average comes from" with scenarios, test_tabs {
  play(() => {
    (_, ann, elm) = counted_elm()
    tab = ann.open_tab("/streets/{elm}")
    tab.click("Northbound, 8:00–8:15 AM: 50 on average, from 2 dates")
    expect tab.texts(css(".working strong")) == ["Average 50", "Average 6"]
    expect tab.texts(css(".working:first-child td")).filter(cell => not cell.is_blank())
      == ["Mon, Feb 1, 2027", "30 by ann, 50 by bo", "40", "Tue, Feb 2, 2027", "60 by ann", "60"]

    tab.click("Earlier slot")
    expect tab.is_visible("Average 40 · cars 28, trucks 4, bicycles 8")
    tab.visit("/streets/{elm}/slots/33")
    expect tab.texts(css(".working strong")) == ["Average 45"]
      and tab.count(css(".working .alert")) == 1
  })
}

test "a counted slot isn't called uncounted when the hours are narrowed" with scenarios, test_tabs {
  play(() => {
    (olga, ann, elm) = counted_elm()
    tab = ann.open_tab("/streets/{elm}/slots/32")
    narrower = elm_plan(until: 8)
    _ = olga.send(Server.streets.change(elm, Edit.of(elm_plan(), narrower)))
    wait(3s)
    expect tab.texts(css(".alert")) == [
      "Outside the hours: the typical day only uses 7 AM to 8 AM. Any counts of this slot are listed under Counts.",
    ]
  })
}

test "a slot's screen says that it's uncounted just where the chart has a hole"
    with scenarios, test_tabs {
  set_time_limit(120s)
  play(() => {
    (_, ann, elm) = counted_elm()
    (chart, tab) = (ann.open_tab("/streets/{elm}"), ann.open_tab("/"))
    for slot in 27..=36 {
      tab.visit("/streets/{elm}/slots/{slot}")
      expect tab.count(css(".alert", text: "Not yet counted on an ordinary weekday."))
        == chart.count(css("[href='/streets/{elm}/slots/{slot}'] .hole"))
    }
  })
}
