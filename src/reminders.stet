// What the audit form recalls under each question. It's worked out afresh for each viewer, as if
// the audits that are sealed from them hadn't been made, or it would show a senior the very answers
// that they'll be paired with.
import time { Date }
import server/backend { Request, User }
import ./access { Viewer }
import ./account
import ./calendar
import ./ledger
import ./schedule
import ./state { AuditId, database, State }

// A fail is recalled on its own day, and on this many after it.
const days_recalled = 30

// `wording_id` is that of the wording that it answered.
pub data LastFail { day: Date, who: Text, note: Text, wording_id: Text }
pub data Fix { day: Date, who: Text, note: Text }

// By question id.
pub data Reminders { fails: Map<Text, LastFail>, fixes: Map<Text, Fix> }

export query at_station(user: User, request: Request, station_id: Text) -> Reminders {
  viewer = access.viewer(user)
  database.read(request, db => {
    _ = access.station(db, station_id)
    Reminders {
      fails: last_fails(db, viewer, station_id),
      fixes: waiting_fixes(db, viewer, station_id),
    }
  })
}

// This reads the audits and not the actions, since a fail from before there were actions counts
// too.
fn last_fails(db: State, viewer: Viewer, station_id: Str) -> Map<Text, LastFail> {
  since = schedule.days_before(viewer.today, days_recalled)
  var found = Map<Text, LastFail>()
  for day in reverse db.days_audited(station_id, since, viewer.today) {
    for position, audit in reverse db.sheet(station_id, day) {
      answers = access.answers(db, viewer, AuditId { station_id, day, position }) else continue
      for answer in answers {
        if answer.verdict is :passed { continue }
        question_id = db.wording(answer.wording_id).question_id
        if found.has(question_id) { continue }
        who = account.name_of(db, audit.auditor_id)
        found[question_id] = LastFail { day, who, note: answer.note, wording_id: answer.wording_id }
      }
    }
  }

  found
}

fn waiting_fixes(db: State, viewer: Viewer, station_id: Str) -> Map<Text, Fix> {
  var found = Map<Text, Fix>()
  for wording_id in db.checklist {
    question_id = db.wording(wording_id).question_id
    entry = ledger.waiting_fix(db, viewer, station_id, question_id) else continue
    :fixed(note) = entry.event else panic("only a fix makes an action wait")
    who = account.name_of(db, entry.person_id)
    found[question_id] = Fix { day: calendar.day_of(entry.at), who, note }
  }

  found
}
