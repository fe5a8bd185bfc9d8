// How dates are written.
import locale
import time

// Whether a date is a weekday matters here, so the day of the week is always shown.
pub fn day_label(date: time.Date) -> Text {
  "{locale.date(date, :short_weekday)}, {locale.date(date, :month_and_day)}"
}

pub fn date_label(date: time.Date) -> Text {
  "{locale.date(date, :short_weekday)}, {locale.date(date)}"
}
