// Sizes for the charts and skylines, which are drawn in percent of their room.

// Rounds to two decimal places.
pub fn percent(part: Int, whole: Int) -> F64 { (F64(part) * 10_000.0 / F64(whole)).round() / 100.0 }
