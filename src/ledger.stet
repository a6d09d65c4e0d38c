// Where actions are saved. They're worked out from answers, and even a row's key can tell of a
// sealed fail, so the tables are private to this module.
part ledger_rules

import calls
import codec
import time { Date }
import server/store
import ./access { Viewer }
import ./action { Action, ActionKey, HistoryEntry, Inspection, Story }
import ./sheet { Audit }
import ./state { AuditId, State, Verdict }

// The parts of an ActionKey.
type Parts = (Text, Text, Int)

data ActionIndexes {
  unclosed: store.Index<Text>,  // by station
  closed: store.Index<Text>,    // by station
  latest_closing: store.Index<Int>,
  closed_last_day: store.Index<Date>,
}

ActionIndexes is store.Indexes<Parts, Action> {
  fn add_keys(edit self, key: Parts, saved: Action) {
    if saved.stage is :closed(at) {
      @closed.add(key.0)
      @latest_closing.add(-at.ms())
      @closed_last_day.add(saved.last_day)
    } else {
      @unclosed.add(key.0)
    }
  }
}

// `before` is the action as the entry found it. A sealed reader's replay can start from there, and
// not from an opening that may be years back.
data Recorded { entry: HistoryEntry, before: Action? }

// By the station, the question, and the day and position of the audit.
data EntryIndexes { fail: store.Index<(Text, Text, Date, Int)> }

EntryIndexes is store.Indexes<(Text, Text, Int, Int), Recorded> {
  fn add_keys(edit self, key: (Text, Text, Int, Int), recorded: Recorded) {
    if recorded.entry.event is :failed(it) { @fail.add((key.0, key.1, it.day, it.position)) }
  }
}

data IdIndexes { id: store.Index<Text> }

IdIndexes is store.Indexes<Parts, Text> {
  fn add_keys(edit self, _key: Parts, id: Text) { @id.add_unique(id) }
}

pub type Ledger {
  actions: store.Table<Parts, Action, store.InMemory, ActionIndexes> = store.Table(),

  // By the action's key, and the entry's position in its history.
  entries: store.Table<(Text, Text, Int, Int), Recorded, store.InMemory, EntryIndexes> =
    store.Table(),

  // Each action's id, which is random. An address stays in a shared tablet's history, so it mustn't
  // name what was failed, and one from `tx.new_id()` would count the sealed fails.
  ids: store.Table<Parts, Text, store.InMemory, IdIndexes> = store.Table(),
}

pub Ledger is store.Tables

pub fn Ledger.new() -> Ledger { Ledger {} }

fn parts_of(key: ActionKey) -> Parts { (key.station_id, key.question_id, key.number) }

fn key_from(parts: Parts) -> ActionKey {
  ActionKey { station_id: parts.0, question_id: parts.1, number: parts.2 }
}

// Counts one answer of an audit that's being submitted.
pub fn Ledger.add_answer(edit self, id: AuditId, audit: Audit, question_id: Str, verdict: Verdict) {
  inspection = Inspection { day: id.day, position: id.position, level: audit.level }
  event = if verdict is :failed { action.Event.failed(inspection) } else { :passed(inspection) }

  // Only the latest action can be unclosed. Otherwise this is the next one, which a fail opens.
  latest = @actions.count_under((id.station_id, question_id))
  is_unclosed =
    @actions.get((id.station_id, question_id, latest))?.stage is some(:open | :waiting(_))
  number = if is_unclosed { latest } else { latest + 1 }
  _ = @add(
    ActionKey { station_id: id.station_id, question_id, number },
    HistoryEntry { person_id: audit.auditor_id, at: audit.submitted_at, event },
  )
}

// Adds a fix or a change. Whoever sees an action as open is right, whatever is sealed from them, so
// the caller can refuse by what they see.
pub fn Ledger.add_to_open(edit self, key: ActionKey, entry: HistoryEntry) {
  require entry.inspection() is none

  if not @add(key, entry) { panic("an action that's seen as open is open") }
}

// Returns whether the action took the entry.
fn Ledger.add(edit self, key: ActionKey, entry: HistoryEntry) -> Bool {
  parts = parts_of(key)
  before = @actions.get(parts)
  after = action.step(before, entry) else return false
  if before is none { @ids.insert(parts, codec.hex(Random.bytes(16))) }
  position = @entries.count_under(parts)
  @entries.insert((key.station_id, key.question_id, key.number, position), Recorded {
    entry,
    before,
  })

  @actions.put(parts, after)
  true
}

// ## Reading, as if the audits that are sealed from the viewer hadn't been made

// An action and its history. One that only sealed audits have failed is refused like one that
// doesn't exist.
pub fn story(db: State, viewer: Viewer, id: Str) -> (ActionKey, Action, List<HistoryEntry>) {
  claim if succeeds {
    every entry in result.2 {
      if entry.inspection() is some(it) {
        db.could_have_read(viewer.id, result.0.station_id, it.day)
      }
    }
  }

  missing = calls.not_found("There's no such action.")
  (parts, _) = db.ledger.ids.find(it => it.id, id) else fail missing
  entries = db.ledger.entries.all().under(parts).map(row => row.value().entry)
  seen = replay_for(db, viewer, parts.0, none, entries)
  (key_from(parts), seen.current else fail missing, seen.entries)
}

// It's none unless the viewer sees such an action.
pub fn id_of(db: State, viewer: Viewer, key: ActionKey) -> Text? {
  (since, parts) = (access.first_day_with_seals(db, viewer), parts_of(key))
  _ = try as_seen(db, viewer, since, parts, try db.ledger.actions.get(parts))
  db.ledger.ids.get(parts)
}

// The id of the action that holds this audit's fail of the question. It's none for a pass, for a
// sealed audit, and for one from before there were actions.
pub fn action_of_fail(db: State, viewer: Viewer, id: AuditId, question_id: Str) -> Text? {
  claim if result is not none { db.could_have_read(viewer.id, id.station_id, id.day) }

  if access.is_sealed(db, viewer, id.station_id, id.day) { return none }
  fail_key = (id.station_id, Text(question_id), id.day, id.position)
  (_, _, number, _) = try db.ledger.entries.all_with_key(it => it.fail, fail_key).keys().first()
  db.ledger.ids.get((id.station_id, question_id, number))
}

fn replay_for(
  db: State,
  viewer: Viewer,
  station_id: Str,
  start: Action?,
  entries: [HistoryEntry],
) -> Story {
  action.replay(start, entries, day => access.is_sealed(db, viewer, station_id, day))
}

// Every action that isn't closed, in no order.
pub fn unclosed(db: State, viewer: Viewer) -> List<(ActionKey, Action)> {
  since = access.first_day_with_seals(db, viewer)
  var found = List<(ActionKey, Action)>()
  for row in db.ledger.actions.all_by(it => it.unclosed) {
    if as_seen(db, viewer, since, row.key(), row.value()) is some(seen) {
      found.push((key_from(row.key()), seen))
    }
  }

  for key, seen in sealed_closings(db, viewer) {
    if seen is some(earlier) { found.push((key_from(key), earlier)) }
  }

  found
}

pub fn count_closed(db: State, viewer: Viewer, station_ids: Set<Text>) -> Int {
  var total = 0
  for station_id in station_ids {
    total += db.ledger.actions.count_by(it => it.closed, station_id)
  }

  total - sealed_closings(db, viewer).count((key, _) => station_ids.has(key.0))
}

// Up to `limit` closed actions at those stations, latest closing first, after the first `offset`.
// Years of them are too many to collect and sort.
pub fn closed(
  db: State,
  viewer: Viewer,
  station_ids: Set<Text>,
  offset: Int,
  limit: Int,
) -> List<(ActionKey, Action)> {
  (since, sealed) = (access.first_day_with_seals(db, viewer), sealed_closings(db, viewer))
  var found = List<(ActionKey, Action)>(), skipped = 0
  for row in db.ledger.actions.all_by(it => it.latest_closing) {
    if found.size >= limit { break }
    key = row.key()
    if not station_ids.has(key.0) or sealed.has(key) { continue }
    if skipped < offset {
      skipped += 1
    } else {
      seen = as_seen(db, viewer, since, key, row.value()) else panic("it's seen as closed")
      found.push((key_from(key), seen))
    }
  }

  found
}

// The closed actions that aren't closed for this viewer, with whatever they see instead.
fn sealed_closings(db: State, viewer: Viewer) -> Map<Parts, Action?> {
  since = access.first_day_with_seals(db, viewer)
  var found = Map<Parts, Action?>()
  for row in db.ledger.actions.all_by(it => it.closed_last_day).from(since) {
    seen = as_seen(db, viewer, since, row.key(), row.value())
    if seen?.stage is not some(:closed(_)) { found[row.key()] = seen }
  }

  found
}

// The entry that reported the latest fix, if the question's action at that station is waiting.
pub fn waiting_fix(db: State, viewer: Viewer, station_id: Str, question_id: Str) -> HistoryEntry? {
  claim if result is some(entry) { db.ledger.has_entry(station_id, question_id, entry) }

  since = access.first_day_with_seals(db, viewer)

  // The latest actions may have been opened by sealed audits.
  for number in reverse 1..=db.ledger.actions.count_under((station_id, question_id)) {
    seen = end_of_story(db, viewer, since, (station_id, question_id, number))
    current = seen.current else continue

    // A waiting action takes nothing more without ceasing to wait, so the fix is its last entry.
    return if current.stage is :waiting(_) { seen.entries.last() } else { none }
  }

  none
}

// Whether the entry is in the history of an action for that question at that station.
pub spec fn Ledger.has_entry(self, station_id: Str, question_id: Str, entry: HistoryEntry) -> Bool {
  any number: Int, position: Int {
    @entries.row((station_id, question_id, number, position))?.entry == entry
  }
}

// The action that `story` would give. No audit before `since` is sealed.
fn as_seen(db: State, viewer: Viewer, since: Date, key: Parts, saved: Action) -> Action? {
  if saved.last_day < since { saved } else { end_of_story(db, viewer, since, key).current }
}

// This only replays the entries since the action was last open with no audit from `since` on. So
// if it's waiting, they include its fix.
fn end_of_story(db: State, viewer: Viewer, since: Date, key: Parts) -> Story {
  claim every entry in result.entries { db.ledger.has_entry(key.0, key.1, entry) }

  var start: Action? = none, latest = List<HistoryEntry>()
  for row in db.ledger.entries.all().under(key).reversed() {
    Recorded { entry, before } = row.value()
    spec at = row.key()
    prove at.0 == key.0 and at.1 == key.1
    prove db.ledger.entries.row(at)?.entry == entry
    latest.push(entry)
    if before is some(earlier) and earlier.stage is :open and earlier.last_day < since {
      start = earlier
      break
    }
  }

  replay_for(db, viewer, key.0, start, latest.reversed())
}
