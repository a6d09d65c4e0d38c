// Where actions are saved. They're worked out from answers, and even a row's key can tell of a
// sealed fail, so the tables are private to this module.
part ledger_rules

import calls
import time { Date }
import server/store
import ./access { Viewer }
import ./action { Action, ActionId, Entry, Inspection, Story }
import ./sheet { Audit }
import ./state { AuditId, State, Verdict }

// The parts of an ActionId.
type Key = (Text, Text, Int)

// `before` is the action as the entry found it. A sealed reader's replay can start from there, and
// not from an opening that may be years back.
data Recorded { entry: Entry, before: Action? }

// By the station, the question, and the day and position of the audit.
data EntryIndexes { fail: store.Index<(Text, Text, Date, Int)> }

EntryIndexes is store.Indexes<(Text, Text, Int, Int), Recorded> {
  fn add_keys(edit self, key: (Text, Text, Int, Int), recorded: Recorded) {
    if recorded.entry.event is :failed(it) { @fail.add((key.0, key.1, it.day, it.position)) }
  }
}

pub type Ledger {
  actions: store.Table<Key, Action> = store.Table(),

  // By the action's key, and the entry's position in its history.
  entries: store.Table<(Text, Text, Int, Int), Recorded, store.InMemory, EntryIndexes> =
    store.Table(),
}

pub Ledger is store.Tables

pub fn Ledger.new() -> Ledger { Ledger {} }

fn key_of(id: ActionId) -> Key { (id.station_id, id.question_id, id.number) }

// Counts one answer of an audit that's being submitted.
pub fn Ledger.add_answer(edit self, id: AuditId, audit: Audit, question_id: Str, verdict: Verdict) {
  inspection = Inspection { day: id.day, position: id.position, level: audit.level }
  event = if verdict is :failed { action.Event.failed(inspection) } else { :passed(inspection) }

  // Only the latest action can be unclosed. Otherwise this is the next one, which a fail opens.
  latest = @actions.count_under((id.station_id, question_id))
  is_unclosed =
    @actions.get((id.station_id, question_id, latest))?.stage is some(:open | :waiting(_))
  number = if is_unclosed { latest } else { latest + 1 }
  _ = @add(
    ActionId { station_id: id.station_id, question_id, number },
    Entry { person_id: audit.auditor_id, at: audit.submitted_at, event },
  )
}

// Adds a fix or a change. Whoever sees an action as open is right, whatever is sealed from them, so
// the caller can refuse by what they see.
pub fn Ledger.add_to_open(edit self, id: ActionId, entry: Entry) {
  require entry.inspection() is none

  if not @add(id, entry) { panic("an action that's seen as open is open") }
}

// Returns whether the action took the entry.
fn Ledger.add(edit self, id: ActionId, entry: Entry) -> Bool {
  key = key_of(id)
  before = @actions.get(key)
  after = action.step(before, entry) else return false
  position = @entries.count_under(key)
  @entries.insert((id.station_id, id.question_id, id.number, position), Recorded { entry, before })
  @actions.put(key, after)
  true
}

// ## Reading, as if the audits that are sealed from the viewer hadn't been made

// An action and its history. One that only sealed audits have failed is refused like one that
// doesn't exist.
pub fn story(db: State, viewer: Viewer, id: ActionId) -> (Action, List<Entry>) {
  entries = db.ledger.entries.all().under(key_of(id)).map(row => row.value().entry)
  seen = replay_for(db, viewer, id.station_id, none, entries)
  (seen.current else fail calls.not_found("There's no such action."), seen.entries)
}

// The action that holds this audit's fail of the question. It's none for a pass, for a sealed
// audit, and for one from before there were actions.
pub fn action_of_fail(db: State, viewer: Viewer, id: AuditId, question_id: Str) -> ActionId? {
  if access.is_sealed(db, viewer, id.station_id, id.day) { return none }
  fail_key = (id.station_id, Text(question_id), id.day, id.position)
  (_, _, number, _) = try db.ledger.entries.all_with_key(it => it.fail, fail_key).keys().first()
  ActionId { station_id: id.station_id, question_id, number }
}

fn replay_for(
  db: State,
  viewer: Viewer,
  station_id: Str,
  start: Action?,
  entries: [Entry],
) -> Story {
  action.replay(start, entries, day => access.is_sealed(db, viewer, station_id, day))
}
