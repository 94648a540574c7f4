// Leaving dates and lessons go by the calendar and the clock on the workshop's wall, wherever the
// server or a reader is.
import time { Date }
import tzdata
import zone { LocalTime }

pub fn clock_at(moment: Moment) -> LocalTime {
  germany = tzdata.load("Europe/Berlin") else panic("that zone is built in")
  germany.to_local(moment)
}

pub fn date_at(moment: Moment) -> Date { clock_at(moment).date }

test "the day changes at midnight in Germany, in winter and in summer" {
  (utc, expected) = each(
    ("2027-01-31T22:59:59Z", "2027-01-31"),
    ("2027-01-31T23:00:00Z", "2027-02-01"),
    ("2027-06-30T21:59:59Z", "2027-06-30"),
    ("2027-06-30T22:00:00Z", "2027-07-01"),
  )

  expect "{date_at(time.parse(utc) else never)}" == expected
}
