// The tests that rules.stet applies to audits. Each looks at the sheets, answers and days that
// a change has touched.
part of state

// A sheet only grows at its end, and answers that have been saved stay as they are.
fn audits_are_final(before: State, after: State) -> Bool {
  after.answers.all_old_rows(before.answers, _ => false)
    and after.sheets.all_changes(before.sheets, (_, old_sheet, new_sheet) => {
      (earlier, audits) = (old_sheet else [], new_sheet else [])
      earlier.size < audits.size and audits[..earlier.size] == earlier[..]
    })
}

// A change adds one audit to a sheet: the caller's, at their level, on today's sheet.
fn audits_are_genuine(before: State, after: State, tx: saved_state.Tx) -> Bool {
  after.sheets.all_changes(before.sheets, ((_, day), old_sheet, new_sheet) => {
    level = levels.of_rank(tx.role) else return false
    (earlier, audits) = (old_sheet else [], new_sheet else [])
    day == plant_clock.day_of(tx.now)
      and audits.size == earlier.size + 1
      and audits[earlier.size] == Audit { auditor_id: tx.user_id, level, submitted_at: tx.now }
  })
}

fn audits_are_blind(before: State, after: State) -> Bool {
  after.sheets.all_changes(before.sheets, ((_, day), old_sheet, new_sheet) => {
    audits = new_sheet else []
    added = audits.last() else return true
    sheet.may_add(old_sheet else [], before.is_closed(day), added.auditor_id, added.level)
  })
}

fn audits_are_limited(before: State, after: State, person_id: Str) -> Bool {
  after.sheets.all_changes(before.sheets, (_, _, new_sheet) => {
    (new_sheet else []).count(audit => audit.auditor_id == person_id) <= sheet.max_per_person
  })
}

// Each audit's day is saved, or it would never be closed.
fn days_close_for_good(before: State, after: State, now: Moment) -> Bool {
  after.sheets.all_changes(before.sheets, ((_, day), _, _) => after.days.has(day))
    and after.days.all_changes(before.days, (day, old_status, new_status) => match new_status {
      some(:running) => old_status is none
      some(:closed) => day < plant_clock.day_of(now)
      none => false
    })
}

fn audits_are_complete(before: State, after: State) -> Bool {
  after.sheets.all_changes(before.sheets, ((station_id, day), old_sheet, _) => {
    stored = after.answers.get((station_id, day, (old_sheet else []).size)) else return false
    stored.read(private_rows.read_as(stored.owner)) is some(answers)
      and answers_all(answers, before.checklist)
  })
}

fn answers_have_audits(before: State, after: State) -> Bool {
  after.answers.all_changes(before.answers, ((station_id, day, position), _, _) => {
    before.sheet(station_id, day).size <= position < after.sheet(station_id, day).size
      and before.stations.get(station_id)?.is_retired == false
  })
}

// The pass has to be in an audit that this change adds, so it comes after the fix.
fn actions_close_when_confirmed(before: State, after: State, tx: saved_state.Tx) -> Bool {
  day = plant_clock.day_of(tx.now)
  ledger.closings_are_confirmed(
    before.ledger,
    after.ledger,
    tx.user_id,
    levels.of_rank(tx.role) is some(:supervisor | :manager),
    (station_id, question_id) => {
      position = before.sheet(station_id, day).size
      stored = after.answers.get((station_id, day, position)) else return false
      stored.read(private_rows.read_as(stored.owner)) is some(answers)
        and before.has_pass(answers, question_id)
    },
  )
}

pub fn State.has_pass(self, answers: [Answer], question_id: Str) -> Bool {
  claim result == (any answer in answers {
    answer.verdict == :passed and @wordings.row(answer.wording_id)?.question_id == question_id
  })

  answers.any(answer => {
    answer.verdict is :passed and @wordings.get(answer.wording_id)?.question_id == question_id
  })
}

fn fails_have_actions(before: State, after: State) -> Bool {
  after.sheets.all_changes(before.sheets, ((station_id, day), old_sheet, _) => {
    id = AuditId { station_id, day, position: (old_sheet else []).size }
    stored = after.answers.get((station_id, day, id.position)) else return false
    stored.read(private_rows.read_as(stored.owner)) is some(answers) and answers.all(answer => {
      answer.verdict is :passed
        or (before.wordings.get(answer.wording_id) is some(wording)
          and ledger.has_fail_once(after.ledger, id, wording.question_id))
    })
  })
}

// Whether there's one answer for each wording on the checklist, in its order.
pub fn answers_all(answers: [Answer], checklist: [Text]) -> Bool {
  claim result
    == (answers.size == checklist.size
      and (every i in 0..answers.size { answers[i].wording_id == checklist[i] }))

  answers.map(answer => answer.wording_id) == checklist
}
