// When a station is due: daily for team leaders, weekly for supervisors and monthly for managers.
// Also when a fix is.
import time { Date }
import ../share/levels { Level }

pub type Status = overdue | due | done

// `last` is the day of the station's last audit at this level, and `due_from` the day it was added.
pub fn status(level: Level, last: Date?, due_from: Date, today: Date) -> Status {
  if last is some(day) and day >= period_start(level, today) { return :done }
  previous = previous_start(level, today)
  if last is some(day) and day >= previous { return :due }
  if due_from < previous { :overdue } else { :due }
}

fn period_start(level: Level, today: Date) -> Date {
  match level {
    :team_leader => today
    :supervisor => today.monday()
    :manager => today.with_day(1)
  }
}

// The first day of the working day, the week or the month before today's.
pub fn previous_start(level: Level, today: Date) -> Date {
  match level {
    :team_leader => working_day_before(today)
    :supervisor | :manager => period_start(level, days_before(period_start(level, today), 1))
  }
}

fn working_day_before(day: Date) -> Date {
  var earlier = days_before(day, 1)
  while not is_working_day(earlier) { earlier = days_before(earlier, 1) }
  earlier
}

// An action is due on the fifth working day after the day of its fail.
pub fn fix_due(failed_on: Date) -> Date {
  var due = failed_on
  for _ in 0..5 { due = working_day_after(due) }
  due
}

fn working_day_after(day: Date) -> Date {
  var later = next_day(day)
  while not is_working_day(later) { later = next_day(later) }
  later
}

pub fn is_working_day(day: Date) -> Bool { day.weekday() <= 5 }

pub fn days_before(day: Date, count: Int) -> Date {
  day.plus_days(-count) else panic("the clock is within the years 0 to 9999")
}

fn next_day(day: Date) -> Date {
  day.plus_days(1) else panic("the clock is within the years 0 to 9999")
}
