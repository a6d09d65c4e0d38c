// Carrying out an audit.
import calls
import server/backend { Now, Tx, User }
import server/private_rows { Private }
import ../share/clock_time { ClockTime }
import ../share/freshness
import ../share/levels { Level }
import ./access
import ./account
import ./days
import ./ledger
import ./plant_clock
import ./sheet { Audit }
import ./state { Answer, AuditId, Note, State, Verdict }

pub data Asked { question_id: Text, wording_id: Text, text: Text, standard: Text }
pub data Routine { auditor: Text, time: ClockTime }

// All that an auditor is shown before they submit, apart from what reminders.stet recalls. It has
// none of anyone's answers.
pub data Briefing {
  station: Text,
  line: Text,
  level: Level?,
  questions: List<Asked>,
  wording_ids: List<Text>,  // every wording that there has been, any of which a draft may answer
  routine: Routine?,        // the team leader's audit that a senior one would be paired with
  refusal: Text?,           // why they can't audit this station now
}

export query briefing(user: User, now: Now, db: State, station_id: Text) -> Briefing {
  (station, day) = (access.station(db, station_id), plant_clock.day_of(now))
  audits = db.sheet(station_id, day)
  Briefing {
    station: station.name,
    line: station.line,
    level: levels.of_rank(user.role),
    questions: db.checklist.map(wording_id => {
      wording = db.wording(wording_id)
      Asked {
        question_id: wording.question_id,
        wording_id,
        text: wording.text,
        standard: wording.standard,
      }
    }),
    wording_ids: db.wordings.all().keys(),
    routine: sheet.latest_routine(audits).map(position => Routine {
      auditor: account.name_of(db, audits[position].auditor_id),
      time: plant_clock.time_of(audits[position].submitted_at),
    }),
    refusal: access.audit_refusal(db, user, station_id, day),
  }
}

// The form times itself by this, since a device's own clock may be hours out.
export query server_time(_: User, now: Now) -> Moment { now }

// A row of the form. Its verdict is none until the auditor has chosen one. A stored draft names its
// rows by this type and its file, so renaming either would strand the unfinished audits.
pub data Entry { key wording_id: Text, verdict: Verdict? = none, note: Note = "" }

// `begun_at` is when the first verdict or note was entered. It's none while the form is blank.
pub data Submission { begun_at: Moment?, entries: List<Entry> }

// The server supplies the auditor, the level and the time, so a caller can't choose them.
export mutation submit(
  edit db: State,
  edit tx: Tx,
  station_id: Text,
  submission: Submission,
) -> AuditId {
  // What's saved is what was sent, as the last audit on that station's sheet.
  claim if succeeds {
    result.station_id == station_id
      and db.sheet(station_id, result.day).size == result.position + 1
      and db.saved_answers(result) is some(saved)
      and are_from(saved, submission.entries)
  }

  claim if succeeds {
    submission.begun_at is some(begun_at)
      and db.sheet(station_id, result.day).last() is some(audit)
      and audit.submitted_at - begun_at <= 2h
  }

  day = plant_clock.day_of(tx.now)
  level = access.level_to_audit(db, tx.user_id, tx.role, station_id, day)
  check_in_time(submission.begun_at, tx.now)
  answers = complete_answers(db.checklist, submission.entries)

  var audits = db.sheet(station_id, day)
  position = audits.size
  audit = Audit { auditor_id: tx.user_id, level, submitted_at: tx.now }
  audits.push(audit)
  db.sheets.put((station_id, day), audits)
  db.answers.insert((station_id, day, position), Private(tx.user_id, answers))
  days.begin(edit db, day)

  id = AuditId { station_id, day, position }
  for answer in answers {
    invariant ledger.only_confirms(old db.ledger, db.ledger, audit, (at, question_id) => {
      at == station_id and (old db).has_pass(answers, question_id)
    })

    db.ledger.add_answer(id, audit, db.wording(answer.wording_id).question_id, answer.verdict)
  }

  id
}

fn check_in_time(begun_at: Moment?, now: Moment) {
  claim succeeds == (begun_at is some(first) and now - first <= 2h)

  begun = begun_at else fail calls.invalid("An audit has to say when it was begun.")
  if freshness.is_too_old(begun, now) { fail calls.invalid(freshness.too_old) }
}

// Takes an answer for each question on the checklist, in its order. Any other entry is for a
// wording that's no longer asked, and is dropped.
fn complete_answers(checklist: [Text], entries: [Entry]) -> List<Answer> {
  claim if succeeds {
    state.answers_all(result, checklist) and are_from(result, entries)
  }

  // A form that's filled in is never refused.
  claim if (every entry in entries { entry.verdict is not none })
      and (every id in checklist {
        any entry in entries { entry.wording_id == id }
      }) {
    succeeds
  }

  checklist.map(wording_id => {
    entry = entries.first_where(it => it.wording_id == wording_id) else fail calls.invalid(
      "The checklist has just changed. Answer what's new, and submit again."
    )
    verdict = entry.verdict else fail calls.invalid("Give every question a pass or a fail first.")
    Answer { wording_id, verdict, note: entry.note }
  })
}

spec fn are_from(answers: [Answer], entries: [Entry]) -> Bool {
  every answer in answers {
    any entry in entries {
      entry.wording_id == answer.wording_id
        and entry.verdict == answer.verdict
        and entry.note == answer.note
    }
  }
}
