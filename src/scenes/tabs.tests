// What scenes in more than one file do with a tab, or read from it.
import test_tabs { BrowserTab, css, open_blank_tab }
import server/scenarios { TestClient, wait }

// ## Tables and forms

// Returns each of the table's rows, with a bar between the cells that aren't blank.
pub fn table_rows(tab: BrowserTab) -> List<Text> {
  List.filled_by(tab.count(css("tbody tr")), i => {
    cells = tab.texts(css("tbody tr:nth-child({i + 1}) > *"))
    cells.filter(cell => not cell.is_blank()).join(" | ")
  })
}

pub fn type_tally(tab: BrowserTab, direction: Str, passed: [Str]) {
  for i, kind in ["Cars", "Trucks", "Bicycles"] { tab.type("{kind}, {direction}", passed[i]) }
}

// Takes up the form's draft, if that's offered, and returns its date, slot and northbound cars.
pub fn resumed_entry(tab: BrowserTab) -> List<Text> {
  if tab.is_visible("Continue here") { tab.click("Continue here") }
  ["Date", "Time", "Cars, Northbound"].map(label => tab.value(label))
}

// ## The typical day

pub fn finding(tab: BrowserTab, name: Str, kind: Str) -> Text {
  tab.texts(css("[aria-label='Findings: {name}'] .{kind} dd")).join(" | ")
}

pub fn style_of(tab: BrowserTab, selector: Str) -> Text {
  tab.attribute(css(selector), "style") else ""
}

// Returns the verdict and then the listed hours, once the page has caught up.
pub fn outcome_on(tab: BrowserTab) -> List<Text> {
  wait(3s)
  tab.texts(css(".outcome .alert")) + table_rows(tab)
}

pub fn zoom(tab: BrowserTab, from: Str, to: Str) {
  tab.type("From", from)
  tab.type("To", to)
}

// ## The tap counter

// Opens a street's counter on a touch screen.
pub fn on_phone(counter: TestClient, street_id: Str, width: Int, height: Int) -> BrowserTab {
  open_blank_tab(browser: "phone").add_touch_screen()
  tab = counter.open_tab("/streets/{street_id}/count", browser: "phone")
  tab.resize(width, height)
  tab
}

pub const last_seconds = 20s

// Leaves the screen of a count that has just begun, since that's drawn every second, and comes back
// when there's this much time left.
pub fn wait_out_the_count(tab: BrowserTab, leaving: Duration = 0s) {
  tab.click("Your turns")
  wait(15m - leaving)
  tab.back()
}

// Stays on the screen for the `last_seconds`.
pub fn watch_the_time_run_out(tab: BrowserTab) {
  wait(last_seconds + 1s)
  expect tab.is_visible("Time's up")
}
