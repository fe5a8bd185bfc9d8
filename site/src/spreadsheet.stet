// A street's counts as a file, for anyone who wants to check the sums.
import csv
import ../../share/slots { slot_label }
import ../../src/counts { ListedCount }

// Without this mark, Excel garbles any letter that isn't ASCII.
const byte_order_mark = "\u{feff}"

// A number that doesn't apply is left empty, since a zero would say that it was counted.
fn cell(number: Int?) -> Text { number.map(it => "{it}") else "" }

pub fn as_csv(counts: [ListedCount]) -> Text {
  var sheet = csv.Writer.for_people(',')
  sheet.write_row([
    "Date", "Time", "Direction", "Cars", "Trucks", "Bicycles", "Counted by", "Note", "Status",
    "Reason", "Earlier",
  ])
  for count in counts {
    tally = count.reading.tally
    cells: List<Text> = [
      "{count.date}",
      slot_label(count.slot),
      count.direction else "",
      cell(tally?.cars),
      cell(tally?.trucks),
      cell(tally?.bicycles),
      count.counter,
      count.reading.note,
      count.standing.label,
      count.set_aside_for else "",
      count.earlier.map(reading => reading.label()).join("; "),
    ]
    sheet.write_row(cells)
  }

  "{byte_order_mark}{sheet.take_text()}"
}
