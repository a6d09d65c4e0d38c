// The plant's clock. Days are Germany's, wherever the server or the browser is.
import time { Date }
import tzdata
import ../share/clock_time { ClockTime }

const plant_zone = tzdata.load("Europe/Berlin") else panic("tzdata has this zone")

pub fn day_of(moment: Moment) -> Date { plant_zone.to_local(moment).date }

pub fn time_of(moment: Moment) -> ClockTime {
  local = plant_zone.to_local(moment).time
  ClockTime { hour: local.hour, minute: local.minute }
}

// The first moment of the next day. It's none for the last day that a Date can name.
pub fn end_of(day: Date) -> Moment? { plant_zone.start_of_day(try day.plus_days(1)) }

test "a day ends at midnight in Germany, in winter and in summer" {
  for (utc, day) in [
    ("2027-01-08T22:59:59Z", "2027-01-08"),
    ("2027-01-08T23:00:00Z", "2027-01-09"),
    ("2027-07-08T21:59:59Z", "2027-07-08"),
    ("2027-07-08T22:00:00Z", "2027-07-09"),
  ] {
    expect time.parse(utc).map(day_of) == Date.parse(day)
  }
}

test "each day of a year ends just as the next one begins" {
  for day in Date { year: 2027, month: 1, day: 1 }.through(Date {
    year: 2027,
    month: 12,
    day: 31,
  }) {
    end = end_of(day) else panic("there's a next day")
    expect day_of(end - 1ms) == day and day_of(end) == day.plus_days(1)
  }
}
