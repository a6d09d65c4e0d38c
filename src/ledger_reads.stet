// Reading actions, as if the audits that are sealed from the viewer hadn't been made.
part of ledger

// The ledger as one viewer sees it. No audit from before `since` is sealed from them.
pub type SeenLedger { pub readonly db: read State, pub readonly viewer: read Viewer, since: Date }

pub fn seen_by(db: State, viewer: Viewer) -> SeenLedger {
  claim identical(result.db, db) and result.viewer.id == viewer.id

  SeenLedger { db, viewer, since: access.first_day_with_seals(db, viewer) }
}

// ## One action

pub data SeenAction { key: ActionKey, seen: Action, history: List<HistoryEntry> }

// An action that only sealed audits have failed is refused like one that doesn't exist.
pub fn SeenLedger.find(self, id: Str) -> SeenAction {
  claim if succeeds {
    every entry in result.history {
      if entry.inspection() is some(it) {
        @db.could_have_read(@viewer.id, result.key.station_id, it.day)
      }
    }
  }

  missing = calls.not_found("There's no such action.")
  (stored_key, _) = @db.ledger.ids.find(it => it.id, id) else fail missing
  entries = @db.ledger.entries.all().under(stored_key).map(row => row.value().entry)
  key = key_of(stored_key)
  story = @replay(key.station_id, none, entries)
  SeenAction { key, seen: story.current else fail missing, history: story.entries }
}

// It's none unless the viewer sees such an action.
pub fn SeenLedger.id_of(self, key: ActionKey) -> Text? {
  stored_key = stored(key)
  _ = try @as_seen(key, try @db.ledger.actions.get(stored_key))
  @db.ledger.ids.get(stored_key)
}

// The id of the action that holds this audit's fail of the question. It's none for a pass, for a
// sealed audit, and for one from before there were actions.
pub fn SeenLedger.action_of_fail(self, id: AuditId, question_id: Str) -> Text? {
  claim if result is not none { @db.could_have_read(@viewer.id, id.station_id, id.day) }

  if access.is_sealed(@db, @viewer, id.station_id, id.day) { return none }
  fail_key = (id.station_id, Text(question_id), id.day, id.position)
  (_, _, number, _) = try @db.ledger.entries.all_with_key(it => it.fail, fail_key).keys().first()
  @db.ledger.ids.get((id.station_id, question_id, number))
}

// The entry that reported the latest fix, if the question's action at that station is waiting.
pub fn SeenLedger.waiting_fix(self, station_id: Str, question_id: Str) -> HistoryEntry? {
  claim if result is some(entry) { @db.ledger.has_entry(station_id, question_id, entry) }

  // The latest actions may have been opened by sealed audits.
  for number in reverse 1..=@db.ledger.actions.count_under((station_id, question_id)) {
    story = @end_of_story(ActionKey { station_id, question_id, number })
    current = story.current else continue

    // A waiting action takes nothing more without ceasing to wait, so the fix is its last entry.
    return if current.stage is :waiting(_) { story.entries.last() } else { none }
  }

  none
}

// Whether the entry is in the history of an action for that question at that station.
pub spec fn Ledger.has_entry(self, station_id: Str, question_id: Str, entry: HistoryEntry) -> Bool {
  any number: Int, position: Int {
    @entries.row((station_id, question_id, number, position))?.entry == entry
  }
}

// ## Lists

// Every action that isn't closed, in no order.
pub fn SeenLedger.unclosed(self) -> List<(ActionKey, Action)> {
  var found = List<(ActionKey, Action)>()
  for row in @db.ledger.actions.all_by(it => it.unclosed) {
    key = key_of(row.key())
    if @as_seen(key, row.value()) is some(seen) { found.push((key, seen)) }
  }

  for key, seen in @sealed_closings() {
    if seen is some(earlier) { found.push((key, earlier)) }
  }

  found
}

pub fn SeenLedger.count_closed(self, station_ids: Set<Text>) -> Int {
  var total = 0
  for station_id in station_ids {
    total += @db.ledger.actions.count_by(it => it.closed, station_id)
  }

  total - @sealed_closings().count((key, _) => station_ids.has(key.station_id))
}

// Up to `limit` closed actions at those stations, latest closing first, after the first `offset`.
// Years of them are too many to collect and sort.
pub fn SeenLedger.closed(
  self,
  station_ids: Set<Text>,
  offset: Int,
  limit: Int,
) -> List<(ActionKey, Action)> {
  sealed = @sealed_closings()
  var found = List<(ActionKey, Action)>(), skipped = 0
  for row in @db.ledger.actions.all_by(it => it.latest_closing) {
    if found.size >= limit { break }
    key = key_of(row.key())
    if not station_ids.has(key.station_id) or sealed.has(key) { continue }
    if skipped < offset {
      skipped += 1
    } else {
      seen = @as_seen(key, row.value()) else panic("it's seen as closed")
      found.push((key, seen))
    }
  }

  found
}

// The closed actions that aren't closed for this viewer, with whatever they see instead.
fn SeenLedger.sealed_closings(self) -> Map<ActionKey, Action?> {
  var found = Map<ActionKey, Action?>()
  for row in @db.ledger.actions.all_by(it => it.closed_last_day).from(@since) {
    key = key_of(row.key())
    seen = @as_seen(key, row.value())
    if seen?.stage is not some(:closed(_)) { found[key] = seen }
  }

  found
}

// ## Replaying a history without its sealed audits

// The action that `find` would give, without going through its whole history.
fn SeenLedger.as_seen(self, key: ActionKey, saved: Action) -> Action? {
  if saved.last_day < @since { saved } else { @end_of_story(key).current }
}

// This only replays the entries since the action was last open with no audit that may be sealed. So
// if it's waiting, they include its fix.
fn SeenLedger.end_of_story(self, key: ActionKey) -> Story {
  claim every entry in result.entries {
    @db.ledger.has_entry(key.station_id, key.question_id, entry)
  }

  var start: Action? = none, latest = List<HistoryEntry>()
  for row in @db.ledger.entries.all()
      .under((key.station_id, key.question_id, key.number))
      .reversed() {
    Recorded { entry, before } = row.value()
    spec stored_key = row.key()
    spec (station_id, question_id, _, _) = stored_key
    prove station_id == key.station_id and question_id == key.question_id
    prove @db.ledger.entries.row(stored_key)?.entry == entry
    latest.push(entry)
    if before is some(earlier) and earlier.stage is :open and earlier.last_day < @since {
      start = earlier
      break
    }
  }

  @replay(key.station_id, start, latest.reversed())
}

fn SeenLedger.replay(self, station_id: Str, start: Action?, entries: [HistoryEntry]) -> Story {
  action.replay(start, entries, day => access.is_sealed(@db, @viewer, station_id, day))
}
