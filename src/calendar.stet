// The plant's clock. Days are Germany's, wherever the server or the browser is.
import time { Date, TimeOfDay }
import tzdata

const plant_zone = tzdata.load("Europe/Berlin") else panic("tzdata has this zone")

pub fn day_of(moment: Moment) -> Date { plant_zone.to_local(moment).date }
pub fn time_of(moment: Moment) -> TimeOfDay { plant_zone.to_local(moment).time }

pub fn days_in_month_of(day: Date) -> List<Date> {
  day.year_month().first_day().through(day.year_month().last_day())
}

test "a day ends at midnight in Germany, in winter and in summer" {
  for (utc, day) in [
    ("2027-01-08T22:59:59Z", "2027-01-08"),
    ("2027-01-08T23:00:00Z", "2027-01-09"),
    ("2027-07-08T21:59:59Z", "2027-07-08"),
    ("2027-07-08T22:00:00Z", "2027-07-09"),
  ] {
    expect time.parse(utc).map(day_of) == Date.parse(day)
  }
}
