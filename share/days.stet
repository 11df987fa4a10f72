// Dates as New Zealanders write them, for the page and for mail.
import time { Date }
import zone

pub fn day(date: Date) -> Text { zone.format("%a %-d %b %Y", date.start_of_day()) }

// The first day leaves out whatever it shares with the last.
pub fn span(first: Date, last: Date) -> Text {
  if first == last { return day(last) }
  if first.year != last.year { return "{day(first)} – {day(last)}" }
  pattern = if first.month == last.month { "%a %-d" } else { "%a %-d %b" }
  "{zone.format(pattern, first.start_of_day())} – {day(last)}"
}

test "a span names its month and its year once, if it can" {
  (last, expected) = each(
    ("2027-11-27", "Sat 27 Nov 2027"),
    ("2027-11-28", "Sat 27 – Sun 28 Nov 2027"),
    ("2027-12-01", "Sat 27 Nov – Wed 1 Dec 2027"),
    ("2028-11-01", "Sat 27 Nov 2027 – Wed 1 Nov 2028"),
  )
  first = Date { year: 2027, month: 11, day: 27 }
  expect Date.parse(last).map(date => span(first, date)) == expected
}
