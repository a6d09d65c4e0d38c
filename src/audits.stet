// Carrying out an audit.
import calls
import server/backend { Tx }
import server/private_rows { Private }
import ./access
import ./calendar
import ./sheet { Audit }
import ./state { Answer, AuditId, Note, State, Verdict }

// A line of the form. Its verdict is none until the auditor has chosen one.
pub data Entry { key wording_id: Text, verdict: Verdict? = none, note: Note = "" }

// The server supplies the auditor, the level and the time, so a caller can't choose them.
export mutation submit(
  edit db: State,
  edit tx: Tx,
  station_id: Text,
  entries: List<Entry>,
) -> AuditId {
  day = calendar.day_of(tx.now)
  level = access.level_to_audit(db, tx.user_id, tx.role, station_id, day)
  answers = complete_answers(db.checklist, entries)

  var audits = db.sheet(station_id, day)
  position = audits.size
  audits.push(Audit { auditor_id: tx.user_id, level, submitted_at: tx.now })
  db.sheets.put((station_id, day), audits)
  db.answers.insert((station_id, day, position), Private(tx.user_id, answers))
  AuditId { station_id, day, position }
}

// Puts the entries in the checklist's order, and fails unless they answer exactly its questions.
fn complete_answers(checklist: [Text], entries: [Entry]) -> List<Answer> {
  claim if succeeds { state.answers_all(result, checklist) }

  if entries.size != checklist.size { fail checklist_changed() }
  checklist.map(wording_id => {
    entry = entries.first_where(it => it.wording_id == wording_id) else fail checklist_changed()
    verdict = entry.verdict else fail calls.invalid("Give every question a pass or a fail first.")
    Answer { wording_id, verdict, note: entry.note }
  })
}

fn checklist_changed() -> calls.CallError {
  calls.invalid(
    "The checklist has just changed. Look it over, answer what's new, and submit again."
  )
}
