// Who may see and do what. Queries and mutations ask these functions, and don't test the user
// themselves.

import calls
import ../share/roles
import ./state { State, Station, Wording }

pub fn permit_setup(rank: Int) {
  claim succeeds == roles.sets_up_plant(rank)

  if not roles.sets_up_plant(rank) {
    fail calls.forbidden("Only a manager or an admin can set up stations and the checklist.")
  }
}

// Everyone who is signed in may see every station.
pub fn station(db: State, id: Str) -> Station {
  db.stations.get(id) else fail calls.not_found("There's no such station.")
}

// Returns a question's newest wording, and that wording's id.
pub fn latest_wording(db: State, question_id: Str) -> (Text, Wording) {
  newest = db.wordings.all_with_key(it => it.question, question_id).reversed().limit(1).to_list()
  newest.first() else fail calls.not_found("There's no such question.")
}
