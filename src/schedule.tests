fn date(text: Str) -> Date { Date.parse(text) else panic("that isn't a date") }

fn after(level: Level, last: Str, today: Str) -> Status {
  status(level, date(last), date("2020-01-01"), date(today))
}

// 2027-03-01 is a Monday.
test "a team leader's audit lasts a day, and a weekend doesn't make a station overdue" {
  expect after(:team_leader, "2027-03-03", "2027-03-03") is :done
  expect after(:team_leader, "2027-03-03", "2027-03-04") is :due
  expect after(:team_leader, "2027-03-03", "2027-03-05") is :overdue
  expect after(:team_leader, "2027-03-05", each("2027-03-06", "2027-03-07", "2027-03-08")) is :due
  expect after(:team_leader, "2027-03-04", "2027-03-08") is :overdue
}

test "a supervisor's audit lasts until Sunday, even over New Year" {
  expect after(:supervisor, "2026-12-28", "2027-01-03") is :done
  expect after(:supervisor, "2027-01-03", "2027-01-04") is :due
  expect after(:supervisor, "2026-12-28", "2027-01-10") is :due
  expect after(:supervisor, "2027-01-03", "2027-01-11") is :overdue
}

test "a manager's audit lasts until the month ends" {
  expect after(:manager, "2027-03-01", "2027-03-31") is :done
  expect after(:manager, "2027-03-31", "2027-04-01") is :due
  expect after(:manager, "2026-12-01", "2027-01-31") is :due
  expect after(:manager, "2027-01-31", "2027-03-01") is :overdue
  expect after(:manager, "2026-03-15", "2027-03-15") is :overdue
}

test "a new station isn't overdue until it has missed a whole period" {
  expect status(:supervisor, none, date("2027-03-03"), date("2027-03-14")) is :due
  expect status(:supervisor, none, date("2027-03-03"), date("2027-03-15")) is :overdue
}

test "a fix is due on the fifth working day after its fail" {
  expect fix_due(date("2027-03-01")) == date("2027-03-08")
  expect fix_due(date("2027-03-04")) == date("2027-03-11")
  expect fix_due(date(each("2027-03-05", "2027-03-06", "2027-03-07"))) == date("2027-03-12")
  expect fix_due(date("2027-12-29")) == date("2028-01-05")
}
