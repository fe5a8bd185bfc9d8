import time

test "in every zone, the page has the server's slot on both sides of each change of the clocks" {
  set_time_limit(120s)
  (from, until) = (time.parse("2026-01-01T00:00:00Z"), time.parse("2030-01-01T00:00:00Z"))
  for name in tzdata.names() {
    (clocks, sent) = (tzdata.load(name) else panic("it's listed"), rules_of(name))
    var next = from
    while next is some(change) and until is some(end) and change < end {
      for moment in [change - 1ms, change] {
        expect sent.spell_at(moment) == current_spell(name, moment)
      }

      next = clocks.next_change(change)
    }
  }
}
