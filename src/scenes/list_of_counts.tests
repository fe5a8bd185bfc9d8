// A street's list of counts, its corrections and its spreadsheet.
import calls { Edit }
import test_tabs { css }
import server/scenarios { TestClient }
import ../../share/traffic { Tally }
import ../account { joined }
import ../counts { Sheet }
import ../main { play }
import ./fixtures { cars, february, sheet_at, with_elm }
import ./tabs { table_rows }

test "a neighbor corrects their count, and then deletes it" with scenarios, test_tabs {
  play(() => {
    ((_, elm), ann) = (with_elm(), joined("ann"))
    ann.send(Server.counts.add(elm, sheet_at(february(1), "08:00", cars(500))))
    tab = ann.open_tab("/streets/{elm}/counts")
    tab.click("Correct Northbound, Mon, Feb 1, 8:00–8:15 AM")
    tab.type("Cars", "50")
    tab.click("Save")
    expect table_rows(tab)
      == ["Mon, Feb 1, 2027 | 8:00–8:15 AM | Northbound | 50 | 0 | 0 | ann | In the typical day"]

    tab.click("Correct Northbound, Mon, Feb 1, 8:00–8:15 AM")
    tab.click("Delete")
    tab.click("Delete it")
    expect tab.is_visible("Nobody has counted here yet.")
  })
}

test "the spreadsheet has every count, and a note can't run as a formula"
    with scenarios, test_tabs {
  play(() => {
    ((_, elm), ann) = (with_elm(), joined("ann"))
    sheet = sheet_at(february(6), "08:00", Tally { cars: 9, trucks: 2, bicycles: 1 })
    ann.send(Server.counts.add(elm, Sheet { ..sheet, note: "=1+1" }))
    tab = ann.open_tab("/streets/{elm}/counts")
    tab.click("Download all")
    expect tab.downloads()[0].text().lines()[1]
      == `"2027-02-06","8:00–8:15 AM","Northbound","9","2","1","ann","'=1+1","Weekend","",""`
  })
}

// Returns the organizer, and a street on which two people called ann have counted.
fn with_namesakes() -> (TestClient, Text) {
  ((olga, elm), ann, mal) = (with_elm(), joined("ann"), joined("mal"))
  _ = mal.send(Server.account.rename(Edit.of("mal", "ann")))
  ann.send(Server.counts.add(elm, sheet_at(february(2), "08:00", cars(40))))
  mal.send(Server.counts.add(elm, sheet_at(february(1), "08:00", cars(0))))
  (olga, elm)
}

test "an organizer sees each counter's address, but not on paper or in the spreadsheet"
    with scenarios, test_tabs {
  set_time_limit(120s)
  play(() => {
    (olga, elm) = with_namesakes()
    tab = olga.open_tab("/streets/{elm}/counts")
    expect table_rows(tab) == [
      "Tue, Feb 2, 2027 | 8:00–8:15 AM | Northbound | 40 | 0 | 0 | ann ann@example.com | In the typical day",
      "Mon, Feb 1, 2027 | 8:00–8:15 AM | Northbound | 0 | 0 | 0 | ann mal@example.com | In the typical day",
    ]
    tab.click("Download all")
    expect not tab.downloads()[0].text().contains("@")

    for address in ["/streets/{elm}/counts", "/people"] {
      tab.visit(address)
      for is_printing in [false, true] {
        tab.set_printing(is_printing)
        expect tab.has_text(css(".shell"), "ann")
          and tab.has_text(css(".shell"), "@") != is_printing
      }
    }
  })
}

test "a neighbor who reads the counts is sent no address" with scenarios, test_tabs {
  set_time_limit(120s)
  play(() => {
    (_, elm) = with_namesakes()
    tab = joined("bo").open_tab("/streets/{elm}/counts")
    expect table_rows(tab).size == 2
    for address in ["/streets/{elm}", "/streets/{elm}/slots/32", "/people"] { tab.visit(address) }
    expect not tab.received_text().contains("@example.com")
  })
}
