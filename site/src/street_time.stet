// Dates and times as they are on a street, wherever the reader is.
import locale
import time
import ../../share/slots { Spell }

// The browser's own time zones are used, to save downloading ours. If it doesn't know this one, the
// device's stands in for it.
pub fn spell_at(moment: Moment, zone: Str) -> Spell {
  on_the_clock = moment + (locale.utc_offset(moment, zone) else locale.utc_offset(moment) else 0s)
  Spell.containing(time.date(on_the_clock), time.time_of_day(on_the_clock))
}

// Whether a date is a weekday matters here, so the day of the week is always shown.
pub fn day_label(date: time.Date) -> Text {
  "{locale.date(date, :short_weekday)}, {locale.date(date, :month_and_day)}"
}

pub fn date_label(date: time.Date) -> Text {
  "{locale.date(date, :short_weekday)}, {locale.date(date)}"
}
