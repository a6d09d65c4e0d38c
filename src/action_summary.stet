// An action in one line, as its screen and every list of actions show it.
import fields
import time { Date }
import ../share/action_status { ActionStatus }
import ./access { Viewer }
import ./account
import ./action { Action, ActionKey }
import ./ledger
import ./retirements { Retired }
import ./roster { Roster }
import ./state { State }

pub data ActionSummary {
  id: Text,
  station: Text,
  line: Text,
  question: Text,  // in its latest wording
  status: ActionStatus,
  owner: Text?,
  due: Date,
  fails: Int,
  is_overdue: Bool,
  was_reopened: Bool,
}

pub ActionSummary is fields.Fields

pub fn of_action(
  db: State,
  auditors: Roster,
  viewer: Viewer,
  key: ActionKey,
  seen: Action,
  retired: Retired,
) -> ActionSummary {
  station = access.station(db, key.station_id)
  status = status_of(seen, retired)
  ActionSummary {
    id: ledger.seen_by(db, viewer).id_of(key) else panic("the viewer sees it"),
    station: station.name,
    line: station.line,
    question: access.latest_wording(db, key.question_id).1.text,
    status,
    owner: owner_of(seen, auditors).map(owner_id => account.name_of(db, owner_id)),
    due: seen.due,
    fails: seen.fails,
    is_overdue: is_overdue(status, seen, viewer.today),
    was_reopened: seen.was_reopened,
  }
}

pub fn status_of(seen: Action, retired: Retired) -> ActionStatus {
  match seen.stage {
    :closed(_) => :closed
    _ if retired.station or retired.question => :set_aside
    :open => :open
    :waiting(_) => :waiting
  }
}

pub fn is_overdue(status: ActionStatus, seen: Action, today: Date) -> Bool {
  status is :open and seen.due < today
}

// An owner who's disabled or has become an admin counts as none, but a closed action never changes.
pub fn owner_of(seen: Action, auditors: Roster) -> Text? {
  owner_id = try seen.owner_id
  if auditors.has(owner_id) or seen.stage is :closed(_) { owner_id } else { none }
}
