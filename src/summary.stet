// An audit in one line, as every list of audits shows it.
import calls
import fields
import time { Date }
import ../share/clock_time { ClockTime }
import ../share/levels { Level }
import ./access { Viewer }
import ./account
import ./comparison
import ./plant_clock
import ./sheet
import ./state { Answer, AuditId, State }

// `disagreements` is none unless the audit is a senior one that's paired, and some of its answers
// could be compared.
pub data Outcome { asked: Int, failed: Int, disagreements: Int? }

pub data Summary {
  id: AuditId,
  station: Text,
  line: Text,
  auditor: Text,
  level: Level,
  submitted_at: Moment,
  time: ClockTime,
  partner: Size?,     // the position of the team leader's audit that it's paired with
  outcome: Outcome?,  // none while the answers are sealed
}

pub Outcome is fields.Fields
pub Summary is fields.Fields

pub fn Summary.has_disagreement(self) -> Bool { (@outcome?.disagreements else 0) > 0 }

// The audits of one station on one day, earliest first.
pub fn of_sheet(db: State, viewer: Viewer, station_id: Str, day: Date) -> List<Summary> {
  List.filled_by(db.sheet(station_id, day).size, position => {
    of_audit(db, viewer, AuditId { station_id, day, position })
  })
}

pub fn of_audit(db: State, viewer: Viewer, id: AuditId) -> Summary {
  claim if succeeds {
    id.position < db.sheet(id.station_id, id.day).size
      and result.partner == sheet.partner(db.sheet(id.station_id, id.day), id.position)
  }

  audits = db.sheet(id.station_id, id.day)
  audit = audits.get(id.position) else fail calls.not_found("There's no such audit.")
  (station, partner) = (access.station(db, id.station_id), sheet.partner(audits, id.position))
  Summary {
    id,
    station: station.name,
    line: station.line,
    auditor: account.name_of(db, audit.auditor_id),
    level: audit.level,
    submitted_at: audit.submitted_at,
    time: plant_clock.time_of(audit.submitted_at),
    partner,
    outcome: outcome_of(db, viewer, id, partner),
  }
}

fn outcome_of(db: State, viewer: Viewer, id: AuditId, partner: Size?) -> Outcome? {
  // Two audits are only said to agree if both answered something, and agreed on all that they did.
  claim if result?.disagreements == 0 {
    partner is some(position)
      and db.saved_answers(AuditId { ..id, position }) is some(routine)
      and db.saved_answers(id) is some(senior)
      and agree(routine, senior)
  }

  answers = try access.answers(db, viewer, id)
  routine = access.partner_answers(db, viewer, id, partner) else []
  compared = comparison.compare(routine, answers)
  Outcome {
    asked: answers.size,
    failed: answers.count(answer => answer.verdict is :failed),
    disagreements: if compared.is_empty() {
      none
    } else {
      compared.count(it => it.is_disagreement())
    },
  }
}

spec fn agree(routine: [Answer], senior: [Answer]) -> Bool {
  (any ours in senior {
    any theirs in routine { theirs.wording_id == ours.wording_id }
  })
    and (every ours in senior {
      if (any theirs in routine { theirs.wording_id == ours.wording_id }) {
        any theirs in routine {
          theirs.wording_id == ours.wording_id and theirs.verdict == ours.verdict
        }
      }
    })
}
