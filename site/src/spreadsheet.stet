// A street's counts as a file, for anyone who wants to check the sums.
import csv
import ../../share/slots { slot_label }
import ../../share/traffic { Tally }
import ../../src/counts { ListedCount }

// Without this mark, Excel garbles any letter that isn't ASCII.
const byte_order_mark = "\u{feff}"

pub fn as_csv(counts: [ListedCount]) -> Text {
  var sheet = csv.Writer.for_people(',')
  sheet.write_row([
    "Date", "Time", "Direction", "Cars", "Trucks", "Bicycles", "Counted by", "Note", "Status",
    "Reason", "Earlier",
  ])
  for count in counts {
    Tally { cars, trucks, bicycles } = count.reading.tally
    cells: List<Text> = [
      "{count.date}",
      slot_label(count.slot),
      count.direction,
      "{cars}",
      "{trucks}",
      "{bicycles}",
      count.counter,
      count.reading.note,
      count.standing.label,
      count.set_aside_for else "",
      count.earlier.map(reading => reading.label()).join("; "),
    ]
    sheet.write_row(cells)
  }

  "{byte_order_mark}{sheet.take_text()}"
}
