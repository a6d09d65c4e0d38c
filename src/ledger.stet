// Where actions are saved. They're worked out from answers, and even a row's key can tell of a
// sealed fail, so the tables are private to this module. ledger_reads.stet has the only reads.
part ledger_reads
part ledger_rules

import calls
import codec
import time { Date }
import server/store
import ./access { Viewer }
import ./action { Action, ActionKey, HistoryEntry, Inspection, Story }
import ./sheet { Audit }
import ./state { AuditId, State, Verdict }

// How the tables hold an ActionKey, which would take a migration to change. An entry's key also has
// its position in the history. Use `stored` and `key_of` at a table, and an ActionKey elsewhere.
type StoredKey = (Text, Text, Int)
type StoredEntryKey = (Text, Text, Int, Int)

fn stored(key: ActionKey) -> StoredKey { (key.station_id, key.question_id, key.number) }

fn key_of(take stored_key: StoredKey) -> ActionKey {
  (station_id, question_id, number) = take stored_key
  ActionKey { station_id, question_id, number }
}

data ActionIndexes {
  unclosed: store.Index<Text>,  // by station
  closed: store.Index<Text>,    // by station
  latest_closing: store.Index<Int>,
  closed_last_day: store.Index<Date>,
}

ActionIndexes is store.Indexes<StoredKey, Action> {
  fn add_keys(edit self, stored_key: StoredKey, saved: Action) {
    (station_id, _, _) = stored_key
    if saved.stage is :closed(at) {
      @closed.add(station_id)
      @latest_closing.add(-at.ms())
      @closed_last_day.add(saved.last_day)
    } else {
      @unclosed.add(station_id)
    }
  }
}

// `before` is the action as the entry found it. A sealed reader's replay can start from there, and
// not from an opening that may be years back.
data Recorded { entry: HistoryEntry, before: Action? }

// By the station, the question, and the day and position of the audit.
data EntryIndexes { fail: store.Index<(Text, Text, Date, Int)> }

EntryIndexes is store.Indexes<StoredEntryKey, Recorded> {
  fn add_keys(edit self, stored_key: StoredEntryKey, recorded: Recorded) {
    (station_id, question_id, _, _) = stored_key
    if recorded.entry.event is :failed(it) {
      @fail.add((station_id, question_id, it.day, it.position))
    }
  }
}

data IdIndexes { id: store.Index<Text> }

IdIndexes is store.Indexes<StoredKey, Text> {
  fn add_keys(edit self, _stored_key: StoredKey, id: Text) { @id.add_unique(id) }
}

pub type Ledger {
  actions: store.Table<StoredKey, Action, store.InMemory, ActionIndexes> = store.Table(),
  entries: store.Table<StoredEntryKey, Recorded, store.InMemory, EntryIndexes> = store.Table(),

  // Each action's id, which is random. An address stays in a shared tablet's history, so it mustn't
  // name what was failed, and one from `tx.new_id()` would count the sealed fails.
  ids: store.Table<StoredKey, Text, store.InMemory, IdIndexes> = store.Table(),
}

pub Ledger is store.Tables

pub fn Ledger.new() -> Ledger { Ledger {} }

// Counts one answer of an audit that's being submitted.
pub fn Ledger.add_answer(edit self, id: AuditId, audit: Audit, question_id: Str, verdict: Verdict) {
  inspection = Inspection { day: id.day, position: id.position, level: audit.level }
  event = if verdict is :failed { action.Event.failed(inspection) } else { :passed(inspection) }

  // Only the latest action can be unclosed. Otherwise this is the next one, which a fail opens.
  latest = @actions.count_under((id.station_id, question_id))
  is_unclosed =
    @actions.get((id.station_id, question_id, latest))?.stage is some(:open | :waiting(_))
  number = if is_unclosed { latest } else { latest + 1 }
  _ = @add(
    ActionKey { station_id: id.station_id, question_id, number },
    HistoryEntry { person_id: audit.auditor_id, at: audit.submitted_at, event },
  )
}

// Adds a fix or a change. Whoever sees an action as open is right, whatever is sealed from them, so
// the caller can refuse by what they see.
pub fn Ledger.add_to_open(edit self, key: ActionKey, entry: HistoryEntry) {
  require entry.inspection() is none

  if not @add(key, entry) { panic("an action that's seen as open is open") }
}

// Returns whether the action took the entry.
fn Ledger.add(edit self, key: ActionKey, entry: HistoryEntry) -> Bool {
  stored_key = stored(key)
  before = @actions.get(stored_key)
  after = action.step(before, entry) else return false
  if before is none { @ids.insert(stored_key, codec.hex(Random.bytes(16))) }
  position = @entries.count_under(stored_key)
  @entries.insert((key.station_id, key.question_id, key.number, position), Recorded {
    entry,
    before,
  })

  @actions.put(stored_key, after)
  true
}
