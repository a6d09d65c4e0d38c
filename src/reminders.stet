// What the audit form recalls under each question. It's worked out afresh for each viewer, as if
// the audits that are sealed from them hadn't been made, or it would show a senior the very answers
// that they'll be paired with.
import time { Date }
import server/backend { Request, User }
import ./access { Viewer }
import ./account
import ./action
import ./ledger
import ./plant_clock
import ./schedule
import ./state { AuditId, database, State }

// A fail is recalled on its own day, and on this many after it.
const days_recalled = 30

// `wording_id` is that of the wording that it answered.
pub data LastFail { day: Date, who: Text, note: Text, wording_id: Text }
pub data Fix { day: Date, who: Text, note: Text }

// By question id.
pub data Reminders { fails: Map<Text, LastFail>, fixes: Map<Text, Fix> }

export query at_station(user: User, request: Request, station_id: Text) -> Reminders {
  viewer = access.viewer(user)
  database.read(request, db => {
    _ = access.station(db, station_id)
    Reminders {
      fails: last_fails(db, viewer, station_id),
      fixes: waiting_fixes(db, viewer, station_id),
    }
  })
}

// This reads the audits and not the actions, since a fail from before there were actions counts
// too.
fn last_fails(db: State, viewer: Viewer, station_id: Str) -> Map<Text, LastFail> {
  claim every question_id, shown in result { is_saved_fail(db, station_id, question_id, shown) }
  claim every _, shown in result { db.could_have_read(viewer.id, station_id, shown.day) }

  since = schedule.days_before(viewer.today, days_recalled)
  var found = Map<Text, LastFail>()
  for day in reverse db.days_audited(station_id, since, viewer.today) {
    for position, audit in reverse db.sheet(station_id, day) {
      answers = access.answers(db, viewer, AuditId { station_id, day, position }) else continue
      for answer in answers {
        if answer.verdict is :passed { continue }
        question_id = db.wording(answer.wording_id).question_id
        if found.has(question_id) { continue }
        who = account.name_of(db, audit.auditor_id)
        found[question_id] = LastFail { day, who, note: answer.note, wording_id: answer.wording_id }
      }
    }
  }

  found
}

fn waiting_fixes(db: State, viewer: Viewer, station_id: Str) -> Map<Text, Fix> {
  claim every question_id, shown in result { is_saved_fix(db, station_id, question_id, shown) }

  actions = ledger.seen_by(db, viewer)
  var found = Map<Text, Fix>()
  for wording_id in db.checklist {
    question_id = db.wording(wording_id).question_id
    entry = actions.waiting_fix(station_id, question_id) else continue
    :fixed(note) = entry.event else panic("only a fix makes an action wait")
    who = account.name_of(db, entry.person_id)
    found[question_id] = Fix { day: plant_clock.day_of(entry.at), who, note }
  }

  found
}

// An audit of that station and day, by that person, failed that wording of the question, with that
// note.
spec fn is_saved_fail(db: State, station_id: Str, question_id: Str, shown: LastFail) -> Bool {
  audits = db.sheet(station_id, shown.day)
  db.wordings.row(shown.wording_id)?.question_id == question_id
    and (any position in 0..audits.size {
      shown.who == (db.names.row(audits[position].auditor_id) else "")
        and db.saved_answers(AuditId { station_id, day: shown.day, position }) is some(answers)
        and (any answer in answers {
          answer.wording_id == shown.wording_id
            and answer.verdict == :failed
            and answer.note == shown.note
        })
    })
}

// That person reported a fix with that note on that day, for the question at that station.
spec fn is_saved_fix(db: State, station_id: Str, question_id: Str, shown: Fix) -> Bool {
  any entry: action.HistoryEntry {
    db.ledger.has_entry(station_id, question_id, entry)
      and entry.event is :fixed(note)
      and shown.note == note
      and shown.who == (db.names.row(entry.person_id) else "")
      and shown.day == plant_clock.day_of(entry.at)
  }
}
