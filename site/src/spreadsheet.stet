// A street's counts as a file, for anyone who wants to check the sums.
import csv
import ../../share/slots { slot_label }
import ../../share/traffic { Reading }
import ../../src/counts { ListedCount }

// Without this mark, Excel garbles any letter that isn't ASCII.
const byte_order_mark = "\u{feff}"

// A number that doesn't apply is left empty, since a zero would say that it was counted.
fn cell(number: Int?) -> Text { number.map(it => "{it}") else "" }

pub fn as_csv(counts: [ListedCount], has_people: Bool) -> Text {
  var sheet = csv.Writer.for_people(',')
  var headings: List<Text> = ["Date", "Time", "Direction", "Cars", "Trucks", "Bicycles"]
  if has_people { headings += ["Adults", "Children"] }
  headings += ["Counted by", "Note", "Status", "Reason", "Earlier"]
  sheet.write_row(headings)
  for count in counts {
    Reading { tally, people, note } = count.reading
    var cells: List<Text> = [
      "{count.date}",
      slot_label(count.slot),
      count.direction else "",
      cell(tally?.cars),
      cell(tally?.trucks),
      cell(tally?.bicycles),
    ]
    if has_people { cells += [cell(people?.adults), cell(people?.children)] }
    cells += [
      count.counter,
      note,
      count.standing.label,
      count.set_aside_for else "",
      count.earlier.map(reading => reading.label()).join("; "),
    ]
    sheet.write_row(cells)
  }

  "{byte_order_mark}{sheet.take_text()}"
}
