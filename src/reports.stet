// A submitted audit, beside the one that it's paired with.
import time { Date }
import server/backend { Request, User }
import ./access { Viewer }
import ./ledger
import ./state { Answer, AuditId, database, State, Verdict }
import ./summary { Summary }

pub data ShownAnswer { verdict: Verdict, note: Text }

pub fn shown(answer: Answer) -> ShownAnswer {
  ShownAnswer { verdict: answer.verdict, note: answer.note }
}

// `routine` is the paired team leader's answer to the same wording, if there is one.
pub data ReportLine {
  key question_id: Text,
  question: Text,
  standard: Text,
  answer: ShownAnswer,
  routine: ShownAnswer?,
  action_id: Text?,  // the action that a fail belongs to
  routine_action_id: Text?,
}

pub data Report {
  audit: Summary,
  partner: Summary?,
  same_day: List<Summary>,   // all of the station's audits that day, including this one
  lines: List<ReportLine>?,  // none while the answers are sealed
}

export query one(
  user: User,
  request: Request,
  station_id: Text,
  day: Date,
  position: Size,
) -> Report {
  viewer = access.viewer(user)
  database.read(request, db => {
    same_day = summary.of_sheet(db, viewer, station_id, day)
    audit = summary.of_audit(db, viewer, AuditId { station_id, day, position })
    Report {
      partner: audit.partner.map(found => same_day[found]),
      lines: lines_of(db, viewer, audit.id, audit.partner),
      audit,
      same_day,
    }
  })
}

fn lines_of(db: State, viewer: Viewer, id: AuditId, partner: Size?) -> List<ReportLine>? {
  answers = try access.answers(db, viewer, id)
  routine = access.partner_answers(db, viewer, id, partner) else []
  actions = ledger.seen_by(db, viewer)
  answers.map(answer => {
    wording = db.wording(answer.wording_id)
    ReportLine {
      question_id: wording.question_id,
      question: wording.text,
      standard: wording.standard,
      answer: shown(answer),
      routine: routine.first_where(it => it.wording_id == answer.wording_id).map(shown),
      action_id: actions.action_of_fail(id, wording.question_id),
      routine_action_id: match partner {
        some(position) => actions.action_of_fail(AuditId { ..id, position }, wording.question_id)
        none => none
      },
    }
  })
}
