// A *sheet* lists the audits of one station on one day, in the order that they were submitted.
// Pairing and sealing depend on nothing else, so their rules are here, as plain functions.
import ../share/levels { Level }

// Who audited, and when. Anyone in the plant may see this, so the answers are kept apart from it.
pub data Audit { auditor_id: Text, level: Level, submitted_at: Moment }

// How often one person may audit a station in a day, which is every hour of the longest one. Audits
// can't be deleted, so without a limit one account could slow every list of them for good.
pub const max_per_person = 25

// The position of the audit that the one at `position` is compared with. It's none for a team
// leader's audit, and for a senior one that's unpaired.
pub fn partner(sheet: [Audit], position: Size) -> Size? {
  require position < sheet.size
  claim if result is some(found) {
    found < position
      and sheet[found].level == :team_leader
      and (every between in found + 1..=position { sheet[between].level != :team_leader })
  } else {
    sheet[position].level == :team_leader
      or (every earlier in 0..position { sheet[earlier].level != :team_leader })
  }

  if not sheet[position].level.is_senior() { return none }
  latest_routine(sheet[..position])
}

// The position of the last team leader's audit, which the next senior one would be paired with.
pub fn latest_routine(sheet: [Audit]) -> Size? {
  sheet.find_last_where(audit => not audit.level.is_senior())
}

// Whether this person may see the answers on a sheet. `is_over` says that its day has ended.
pub fn is_open_to(sheet: [Audit], is_over: Bool, person_id: Str) -> Bool {
  claim result == (is_over or (any audit in sheet { audit.auditor_id == person_id }))

  is_over or has_audit_by(sheet, person_id)
}

// Whether this person may add an audit to a sheet. A senior one has to be blind.
pub fn may_add(sheet: [Audit], is_over: Bool, person_id: Str, level: Level) -> Bool {
  claim result
    == (level == :team_leader
      or (not is_over and (every audit in sheet { audit.auditor_id != person_id })))

  not level.is_senior() or not is_open_to(sheet, is_over, person_id)
}

fn has_audit_by(sheet: [Audit], person_id: Str) -> Bool {
  sheet.any(audit => audit.auditor_id == person_id)
}

pub proof fn nobody_is_their_own_partner(sheet: [Audit], is_over: Bool, position: Size) {
  require position < sheet.size
  require may_add(sheet[..position], is_over, sheet[position].auditor_id, sheet[position].level)
  claim if partner(sheet, position) is some(found) {
    sheet[found].auditor_id != sheet[position].auditor_id
  }
}

// Later audits never change what an earlier one is paired with, or pair one that wasn't.
pub proof fn pairs_are_final(sheet: [Audit], position: Size, earlier_size: Size) {
  require position < earlier_size <= sheet.size
  claim partner(sheet, position) == partner(sheet[..earlier_size], position)
}
