import ./helpers { march }

fn by(person_id: Str, event: Event) -> HistoryEntry {
  HistoryEntry { person_id, at: Moment.epoch(), event }
}

fn inspected(person_id: Str, day: Int) -> Inspection {
  level = if person_id is "sven" | "mia" { Level.supervisor } else { :team_leader }
  Inspection { day: march(day), position: 0, level }
}

fn fail_by(person_id: Str, day: Int) -> HistoryEntry {
  by(person_id, :failed(inspected(person_id, day)))
}

fn pass_by(person_id: Str, day: Int) -> HistoryEntry {
  by(person_id, :passed(inspected(person_id, day)))
}

fn fix_by(person_id: Str) -> HistoryEntry { by(person_id, :fixed("Done")) }

fn after(entries: [HistoryEntry]) -> Action {
  replay(none, entries, _ => false).current else panic("nothing opened it")
}

test "only a fail opens an action" {
  entry = each(pass_by("tom", 1), fix_by("tom"), by("sven", :assigned("tom")))
  expect step(none, entry) is none
}

test "a fail that joins an open action leaves its date alone, and a pass does nothing" {
  joined = after([fail_by("tom", 1), fail_by("tom", 2), pass_by("sven", 3)])
  expect (joined.stage, joined.fails, joined.due, joined.was_reopened)
    == (:open, 2, march(8), false)
}

test "a fail reopens a waiting action, with the same owner and a new date" {
  planned = [fail_by("tom", 1), by("sven", :assigned("tina")), by("sven", :rescheduled(march(31)))]
  reopened = after(planned + [fix_by("tina"), fail_by("tom", 3)])
  expect (reopened.stage, reopened.owner_id, reopened.due) == (:open, some("tina"), march(10))
  expect reopened.was_reopened
}

test "anyone's pass confirms a fix, but that of whoever reported the latest" {
  fixed_twice = [fail_by("tom", 1), fix_by("tom"), fail_by("tom", 2), fix_by("tina")]
  expect after(fixed_twice + [pass_by("tina", 3)]).stage == :waiting("tina")
  expect after(fixed_twice + [pass_by(each("tom", "sven"), 3)]).stage is :closed(_)
}

test "once a senior has failed it, only a senior's pass confirms a fix" {
  (first, second) = each(("sven", "tom"), ("tom", "sven"))
  fixed = [fail_by(first, 1), fix_by("tom"), fail_by(second, 2), fix_by("tom")]
  expect after(fixed + [pass_by("tina", 3)]).stage is :waiting(_)
  expect after(fixed + [pass_by("mia", 3)]).stage is :closed(_)
}

test "a waiting action takes no fix or change, and a closed one takes nothing" (
  entry: HistoryEntry,
) {
  fixed = [fail_by("tom", 1), fix_by("tom")]
  if entry.inspection() is none { expect step(after(fixed), entry) is none }
  expect step(after(fixed + [pass_by("tina", 1)]), entry) is none
}

fn is_tuesday(day: Date) -> Bool { day == march(2) }

test "a sealed opening or reopening hides what follows it, and a sealed joining doesn't" {
  (monday, tuesday) = (fail_by("tom", 1), fail_by("tom", 2))
  expect replay(none, [tuesday, fix_by("tom")], is_tuesday) == Story { current: none, entries: [] }

  entries = [monday, tuesday, fix_by("sven"), tuesday, by("mia", :assigned("tom")), fix_by("tom")]
  expect replay(none, entries + [pass_by("mia", 2)], is_tuesday)
    == replay(none, [monday, fix_by("sven")], _ => false)
}
