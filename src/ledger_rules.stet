// The tests that rules.stet applies to actions. They don't call `action.step`, so they wouldn't
// share a mistake in it.
part of ledger

pub fn past_is_final(before: Ledger, after: Ledger) -> Bool {
  after.entries.all_old_rows(before.entries, _ => false)
    and after.actions.all_changes(before.actions, (_, old_action, new_action) => {
      new_action is not none and old_action?.stage is not some(:closed(_))
    })
}

// `has_passed` is given a station and a question, and says whether the caller has just passed it.
pub fn closings_are_confirmed(
  before: Ledger,
  after: Ledger,
  caller_id: Str,
  is_senior: Bool,
  has_passed: fn(Str, Str) -> Bool,
) -> Bool {
  after.actions.all_changes(
    before.actions,
    ((station_id, question_id, _), old_action, new_action) => {
      match (old_action?.stage, new_action?.stage) {
        (some(:open), some(:waiting(fixer_id))) => fixer_id == caller_id
        (some(:waiting(fixer_id)), some(:closed(_))) => fixer_id != caller_id
          and has_passed(station_id, question_id)
          and (is_senior or old_action?.needs_senior == false)
        (_, new_stage) => new_stage == :open
      }
    },
  )
}

// Whether this audit's fail of the question is in one history, once.
pub fn has_fail_once(ledger: Ledger, id: AuditId, question_id: Str) -> Bool {
  ledger.entries.count_by(it => it.fail, (id.station_id, question_id, id.day, id.position)) == 1
}

// What an audit may have done partway through its answers: each action is as it was, or is open, or
// has been closed by the audit's pass.
pub spec fn only_confirms(
  before: Ledger,
  after: Ledger,
  audit: Audit,
  has_passed: fn(Str, Str) -> Bool,
) -> Bool {
  every stored_key: StoredKey {
    (station_id, question_id, _) = stored_key
    (old_action, new_action) = (before.actions.row(stored_key), after.actions.row(stored_key))
    identical(old_action, new_action)
      or new_action?.stage == :open
      or (old_action is some(fixed)
        and fixed.stage is :waiting(fixer_id)
        and new_action?.stage is some(:closed(_))
        and fixer_id != audit.auditor_id
        and has_passed(station_id, question_id)
        and (audit.level != :team_leader or not fixed.needs_senior))
  }
}
