// Who may see and do what. Queries and mutations ask these functions, and don't test the user
// themselves.

import calls
import time { Date }
import ../share/levels { Level }
import ../share/roles
import ./sheet
import ./state { State, Station, Wording }

pub fn permit_setup(rank: Int) {
  claim succeeds == roles.sets_up_plant(rank)

  if not roles.sets_up_plant(rank) {
    fail calls.forbidden("Only a manager or an admin can set up stations and the checklist.")
  }
}

// Everyone who is signed in may see every station.
pub fn station(db: State, id: Str) -> Station {
  db.stations.get(id) else fail calls.not_found("There's no such station.")
}

// Returns a question's newest wording, and that wording's id.
pub fn latest_wording(db: State, question_id: Str) -> (Text, Wording) {
  newest = db.wordings.all_with_key(it => it.question, question_id).reversed().limit(1).to_list()
  newest.first() else fail calls.not_found("There's no such question.")
}

// Returns the level at which this person would audit the station today, or says why they can't.
pub fn level_to_audit(db: State, person_id: Str, rank: Int, station_id: Str, today: Date) -> Level {
  // The rules would all hold if every audit were refused, so this says exactly when one isn't.
  claim succeeds
    == (levels.of_rank(rank) is some(own)
      and db.stations.row(station_id) is some(saved)
      and not saved.is_retired
      and db.checklist.size > 0
      and sheet.may_add(db.sheet(station_id, today), person_id, own))

  level = levels.of_rank(rank)
    else fail calls.forbidden("Admins don't audit. That's for the three levels.")
  if station(db, station_id).is_retired { fail calls.forbidden("This station has been retired.") }
  if db.checklist.is_empty() { fail calls.forbidden("The checklist has no questions yet.") }
  if not sheet.may_add(db.sheet(station_id, today), person_id, level) {
    fail calls.forbidden(
      "You've already audited this station today, so another audit wouldn't be blind."
    )
  }

  level
}
