// The huts are in New Zealand, so its calendar says when a trip begins and ends.
import time { Date }
import tzdata

const new_zealand = tzdata.load("Pacific/Auckland") else panic("tzdata has every zone")

pub fn day_of(moment: Moment) -> Date { new_zealand.to_local(moment).date }

test "a day ends at midnight in New Zealand, in summer and in winter" {
  (moment, day) = each(
    ("2027-03-01T10:59:59Z", "2027-03-01"),
    ("2027-03-01T11:00:00Z", "2027-03-02"),
    ("2027-07-01T11:59:59Z", "2027-07-01"),
    ("2027-07-01T12:00:00Z", "2027-07-02"),
  )
  expect time.parse(moment).map(day_of) == Date.parse(day)
}
