// Where each station stands today, at each level.
import time { Date }
import server/backend { Request, User }
import ../share/levels { Level }
import ./access { Viewer }
import ./roster { Roster }
import ./schedule { Status }
import ./state { AuditId, database, State, Station }
import ./summary { Summary }

// `last` is the level's last audit, unless that was before last month.
pub data Standing { key level: Level, status: Status, last: Summary? }

pub data BoardRow {
  key id: Text,
  name: Text,
  line: Text,
  is_mine: Bool,
  may_audit: Bool,
  standings: List<Standing>,  // in the order of Level.all
}

pub data Board { today: Date, level: Level?, rows: List<BoardRow>, has_questions: Bool }

export query current(user: User, request: Request) -> Board {
  (viewer, auditors) = (access.viewer(user), roster.current())
  database.read(request, db => Board {
    today: viewer.today,
    level: levels.of_rank(user.role),
    rows: db.stations_in_use().map(((id, station)) => BoardRow {
      id,
      name: station.name,
      line: station.line,
      is_mine: is_on_list(station, viewer.id, auditors),
      may_audit: access.audit_refusal(db, user, id, viewer.today) is none,
      standings: Level.all.map(level => standing(db, viewer, id, station, level)),
    }),
    has_questions: not db.checklist.is_empty(),
  })
}

// If none of a station's auditors can audit at a level, it falls to everyone there.
pub fn is_on_list(station: Station, person_id: Str, auditors: Roster) -> Bool {
  level = auditors.get(person_id) else return false
  station.auditor_ids.has(person_id) or station.auditor_ids.all(id => auditors.get(id) != level)
}

fn standing(
  db: State,
  viewer: Viewer,
  station_id: Str,
  station: Station,
  level: Level,
) -> Standing {
  last = last_audit(db, viewer, station_id, level)
  Standing {
    level,
    status: schedule.status(level, last?.id.day, station.due_from, viewer.today),
    last,
  }
}

// No audit from before last month can affect what's due, so this looks no further back.
fn last_audit(db: State, viewer: Viewer, station_id: Str, level: Level) -> Summary? {
  since = schedule.previous_start(:manager, viewer.today)
  for day in reverse db.days_audited(station_id, since, viewer.today) {
    if db.sheet(station_id, day).find_last_where(audit => audit.level == level) is some(position) {
      return summary.of_audit(db, viewer, AuditId { station_id, day, position })
    }
  }

  none
}
