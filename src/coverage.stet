// A month of audits at a glance, by station and day.
import time { Date }
import server/backend { Request, User }
import ../share/levels { Level }
import ./access { Viewer }
import ./schedule
import ./state { AuditId, database, State, Station }
import ./summary

pub data Cell {
  key day: Date,
  levels: List<Level>,     // those that audited the station, lowest first
  opens: AuditId?,         // the last audit at the highest of those levels
  has_disagreement: Bool,  // false while the answers are sealed
  is_missed: Bool,         // whether a working day has ended without a team leader's audit
}

pub data CoverageRow { key id: Text, name: Text, line: Text, cells: List<Cell> }
pub data Coverage { today: Date, days: List<Date>, rows: List<CoverageRow> }

// `month` is any day in the month, or none for this one.
export query of_month(user: User, request: Request, month: Date?) -> Coverage {
  viewer = access.viewer(user)
  days = days_in_month_of(month else viewer.today)
  database.read(request, db => Coverage {
    today: viewer.today,
    days,
    rows: db.stations_by_line().filter_map(((id, station)) => {
      cells = days.map(day => cell(db, viewer, id, station, day))
      if station.is_retired and cells.all(it => it.opens is none) { return none }
      CoverageRow { id, name: station.name, line: station.line, cells }
    }),
  })
}

fn days_in_month_of(day: Date) -> List<Date> {
  day.year_month().first_day().through(day.year_month().last_day())
}

fn cell(db: State, viewer: Viewer, station_id: Str, station: Station, day: Date) -> Cell {
  audits = summary.of_sheet(db, viewer, station_id, day)
  present = Level.all.filter(level => audits.any(audit => audit.level == level))
  was_due = not station.is_retired and station.due_from < day and schedule.is_working_day(day)
  Cell {
    day,
    levels: present,
    opens: audits.last_where(audit => audit.level == present.last())?.id,
    has_disagreement: audits.any(audit => audit.has_disagreement()),
    is_missed: was_due and day < viewer.today and not present.has(:team_leader),
  }
}
