// An audit in one line, as every list of audits shows it.
import fields
import time { Date, TimeOfDay }
import ../share/levels { Level }
import ./access { Viewer }
import ./account
import ./calendar
import ./comparison
import ./sheet
import ./state { AuditId, State }

// `disagreements` is none unless the audit is a senior one that's paired.
pub data Outcome { asked: Int, failed: Int, disagreements: Int? }

pub data Summary {
  id: AuditId,
  station: Text,
  line: Text,
  auditor: Text,
  level: Level,
  time: TimeOfDay,
  partner: Size?,     // the position of the team leader's audit that it's paired with
  outcome: Outcome?,  // none while the answers are sealed
}

pub Outcome is fields.Fields
pub Summary is fields.Fields

pub fn Summary.has_disagreement(self) -> Bool { (@outcome?.disagreements else 0) > 0 }

// The audits of one station on one day, earliest first.
pub fn of_sheet(db: State, viewer: Viewer, station_id: Str, day: Date) -> List<Summary> {
  (station, audits) = (access.station(db, station_id), db.sheet(station_id, day))
  List.filled_by(audits.size, position => {
    (id, audit) = (AuditId { station_id, day, position }, audits[position])
    partner = sheet.partner(audits, position)
    Summary {
      id,
      station: station.name,
      line: station.line,
      auditor: account.name_of(db, audit.auditor_id),
      level: audit.level,
      time: calendar.time_of(audit.submitted_at),
      partner,
      outcome: outcome_of(db, viewer, id, partner),
    }
  })
}

fn outcome_of(db: State, viewer: Viewer, id: AuditId, partner: Size?) -> Outcome? {
  answers = try access.answers(db, viewer, id)
  Outcome {
    asked: answers.size,
    failed: answers.count(answer => answer.verdict is :failed),
    disagreements: access.partner_answers(db, viewer, id, partner).map(routine => {
      Int(comparison.compare(routine, answers).count(it => it.is_disagreement()))
    }),
  }
}
