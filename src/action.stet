// An *action* follows one question at one station, from a fail until its fix is confirmed. It's
// just what the entries in its history add up to, so its rules are here, as plain functions.
import time { Date }
import ../share/levels { Level }
import ./schedule

// `number` counts the actions for that question and station, from 1. The page gets a random id
// instead, and ledger.stet says why.
pub data ActionKey { station_id: Text, question_id: Text, number: Int }

pub type FixNote = Text
  where not it.is_blank() and it.char_count() <= 500, "Say what was done, in up to 500 characters."

// An audit of the action's station. Its wording and its note stay with its answers.
pub data Inspection { day: Date, position: Size, level: Level }

pub type Event =
  | failed(Inspection)
  | passed(Inspection)
  | fixed(FixNote)
  | assigned(owner_id: Text?)
  | rescheduled(due: Date)

pub data HistoryEntry { person_id: Text, at: Moment, event: Event }

pub type Stage = open | waiting(fixer_id: Text) | closed(at: Moment)

pub data Action {
  stage: Stage,
  owner_id: Text?,
  due: Date,
  fails: Int,
  needs_senior: Bool,
  was_reopened: Bool,
  last_day: Date,  // None of its audits is dated later than this.
}

pub fn HistoryEntry.inspection(self) -> Inspection? {
  match @event {
    :failed(inspection) | :passed(inspection) => inspection
    else => none
  }
}

// The action after this entry, or none if it doesn't take the entry. `before` is none for an action
// that hasn't been opened.
pub fn step(before: Action?, entry: HistoryEntry) -> Action? {
  // It closes on just the passes that confirm a fix, and then takes nothing more.
  claim (result?.stage is some(:closed(_)))
    == (before is some(fixed)
      and fixed.stage is :waiting(fixer)
      and entry.event is :passed(confirming)
      and entry.person_id != fixer
      and (confirming.level != :team_leader or not fixed.needs_senior))
  claim if before?.stage is some(:closed(_)) { result is none }

  // Any other action takes every fail, and is then open. A senior's is never forgotten.
  claim if entry.event is :failed(_) and before?.stage is not some(:closed(_)) {
    result is some(failed) and failed.stage == :open and failed.fails == (before?.fails else 0) + 1
  }

  claim if result is some(next) {
    next.needs_senior
      == (before?.needs_senior == true or (entry.event is :failed(it) and it.level != :team_leader))
  }

  current = before else {
    :failed(inspection) = entry.event else return none
    return opened_by(inspection)
  }

  match (current.stage, entry.event) {
    (:open, :failed(inspection)) => with_fail(current, inspection)
    (:open, :fixed(_)) => Action { ..current, stage: :waiting(entry.person_id) }
    (:open, :assigned(owner_id)) => Action { ..current, owner_id }
    (:open, :rescheduled(due)) => Action { ..current, due }
    (:waiting(_), :failed(inspection)) => Action {
      ..with_fail(current, inspection),
      stage: :open,
      due: schedule.fix_due(inspection.day),
      was_reopened: true,
    }
    (:waiting(fixer_id), :passed(inspection))
      if entry.person_id != fixer_id
        and (inspection.level.is_senior() or not current.needs_senior) => Action {
          ..current,
          stage: :closed(entry.at),
          last_day: later(current.last_day, inspection.day),
        }
    else => none
  }
}

fn opened_by(inspection: Inspection) -> Action {
  Action {
    stage: :open,
    owner_id: none,
    due: schedule.fix_due(inspection.day),
    fails: 1,
    needs_senior: inspection.level.is_senior(),
    was_reopened: false,
    last_day: inspection.day,
  }
}

fn with_fail(current: Action, inspection: Inspection) -> Action {
  Action {
    ..current,
    fails: current.fails + 1,
    needs_senior: current.needs_senior or inspection.level.is_senior(),
    last_day: later(current.last_day, inspection.day),
  }
}

fn later(a: Date, b: Date) -> Date {
  if a < b { b } else { a }
}

// `current` is none if nothing has opened the action. `entries` are those that it took.
pub data Story { current: Action?, entries: List<HistoryEntry> }

// Plays `entries` on from `start`, as if no audit had been made on the days that are sealed. That
// also hides what was entered after such an audit opened or reopened the action, since only an open
// one takes a fix or a change.
pub fn replay(start: Action?, entries: [HistoryEntry], is_sealed: fn(Date) -> Bool) -> Story {
  claim every taken in result.entries {
    if taken.inspection() is some(it) { not is_sealed(it.day) }
  }

  claim every taken in result.entries {
    any given in entries { identical(given, taken) }
  }

  var story = Story { current: start, entries: [] }
  for entry in entries {
    if entry.inspection() is some(inspection) and is_sealed(inspection.day) { continue }
    if step(story.current, entry) is some(next) {
      story.current = next
      story.entries.push(entry)
    }
  }

  story
}

// Whoever sees an action as open is right, whichever audits are hidden from them. This is the step
// from one saved entry to the next. So a fix or a change never has to be refused for a hidden
// reason.
pub proof fn seen_as_open_is_open(
  seen: Action?,
  saved: Action?,
  entry: HistoryEntry,
  is_hidden: Bool,
) {
  require if seen?.stage == :open { saved?.stage == :open }
  require step(saved, entry) is not none
  require if is_hidden { entry.inspection() is not none }

  spec next_seen = if is_hidden or step(seen, entry) is none { seen } else { step(seen, entry) }
  claim if next_seen?.stage == :open { step(saved, entry)?.stage == :open }
}
