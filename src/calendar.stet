// Dates as people write them, and the day numbers that the forecast counts with.
import time
import zone

// The range catches a mistyped year, and leaves room to look a year either side of any date.
pub type Date = time.Date where 1900 <= it.year <= 2999, "the year must be from 1900 to 2999"

// A count of days from 1 January 1970.
pub type Day = time.DayNumber

pub proof fn each_date_has_its_own_day(a: Date, b: Date) {
  claim (a.day_number() == b.day_number()) == (a == b)
}

pub fn date_text(day: Day) -> Text { time.Date.from_day_number(day).text() }

pub fn short_text(day: Day) -> Text {
  zone.format("%b %d", time.Date.from_day_number(day).start_of_day())
}

pub fn span_text(first: Day, last: Day) -> Text {
  if first == last { date_text(first) } else { "{date_text(first)} to {date_text(last)}" }
}

expect date_text(31) == "1970-02-01"
