// These tests break each rule in `State.rules` on purpose. The mutations never do, so nothing else
// would notice if a rule were weakened or removed.
import ./action

const today = Date { year: 1970, month: 1, day: 1 }
const doors = Station { name: "Doors", line: "Trim", due_from: today }

const tidy = Wording {
  question_id: "tidy",
  text: "Tidy?",
  standard: "",
  written_at: Moment.epoch(),
}

const passes: List<Answer> = [Answer { wording_id: "tidy", verdict: :passed, note: "" }]

fn by(auditor_id: Str, level: levels.Level) -> Audit {
  Audit { auditor_id, level, submitted_at: Moment.epoch() }
}

fn add_audit(edit db: State, audit: Audit, day: Date = today, answers: List<Answer> = passes) {
  earlier = db.sheet("doors", day)
  db.answers.put(("doors", day, earlier.size), Private(audit.auditor_id, answers))
  db.sheets.put(("doors", day), earlier + [audit])
  if not db.days.has(day) { db.days.insert(day, :running) }
}

// Returns the rule that refuses this edit, or none if it's allowed. Tom has audited Doors today.
fn broken_rule(
  user_id: Str,
  role: Role,
  make_edit: fn(edit State),
  now: Moment = Moment.epoch(),
  status: DayStatus = :running,
  toms_audits: Int = 1,
  actions: Ledger = Ledger(),
) -> Text? {
  var before = State { ledger: copy actions }
  before.stations.insert("doors", doors)
  before.wordings.insert("tidy", tidy)
  before.checklist.push("tidy")
  for _ in 0..toms_audits { add_audit(edit before, by("tom", :team_leader)) }
  before.days.put(today, status)
  var after = copy before, tx = saved_state.fake_tx(user_id, now, role.rank())
  make_edit(edit after)
  saved_state.run_rules(before, after, edit tx)
  tx.broken_rule.map(rule => Text(rule.text()))
}

test "only an admin can set someone else's name" {
  expect broken_rule("ann", :team_leader, db => db.names.put("ann", "Ann")) is none
  expect broken_rule("bo", :admin, db => db.names.put("ann", "Ann")) is none
  expect broken_rule("bo", :manager, db => db.names.put("ann", "Ann"))
    == "only an admin can set someone else's name"
}

test "only a manager or an admin changes a station, and nobody deletes one" {
  expect broken_rule("mia", each(:manager, :admin), db => db.stations.put("new", doors)) is none
  expect broken_rule("bo", each(:team_leader, :supervisor), db => db.stations.put("new", doors))
    == "only a manager or an admin sets up the plant"
  expect broken_rule("mia", :admin, db => db.stations.remove("doors"))
    == "a station is never deleted"
}

test "only a manager or an admin changes the checklist, and nobody changes a wording" {
  refusal = "only a manager or an admin sets up the plant"
  expect broken_rule("mia", :manager, db => db.checklist.clear()) is none
  expect broken_rule("bo", :supervisor, db => db.checklist.clear()) == refusal
  expect broken_rule("bo", :supervisor, db => db.wordings.put("new", tidy)) == refusal

  edited = Wording { ..tidy, text: "Clean?" }
  expect broken_rule("mia", :admin, db => db.wordings.put("tidy", edited))
    == "a wording is never changed or deleted"
}

test "nobody changes or deletes a submitted audit, not even its auditor or an admin" {
  (role, refusal) =
    (each(Role.team_leader, Role.admin), "a submitted audit is never changed or deleted")
  failed = Private("tom", passes.map(answer => Answer { ..answer, verdict: :failed }))
  expect broken_rule("tom", role, db => db.answers.put(("doors", today, 0), failed)) == refusal
  expect broken_rule("tom", role, db => db.answers.remove(("doors", today, 0))) == refusal
  expect broken_rule("tom", role, db => db.sheets.remove(("doors", today))) == refusal

  rewritten: List<Audit> = [by("bo", :team_leader), by("tom", :team_leader)]
  expect broken_rule("tom", role, db => db.sheets.put(("doors", today), rewritten)) == refusal
}

test "nobody audits in another's name, at another level or at another time" {
  own = by("sven", :supervisor)
  expect broken_rule("sven", :supervisor, db => add_audit(edit db, own)) is none

  refusal = "an audit has its auditor's own name and level, and the true time"
  late = Audit { ..own, submitted_at: Moment.epoch() + 1h }
  forged = each(by("mia", :supervisor), by("sven", :team_leader), late)
  expect broken_rule("sven", :supervisor, db => add_audit(edit db, forged)) == refusal
  tomorrow = Date { ..today, day: 2 }
  expect broken_rule("sven", :supervisor, db => add_audit(edit db, own, day: tomorrow)) == refusal
}

test "nobody adds a senior audit to a sheet that has opened to them" {
  expect broken_rule("tom", :team_leader, db => add_audit(edit db, by("tom", :team_leader))) is none
  expect broken_rule("tom", :manager, db => add_audit(edit db, by("tom", :manager)))
    == "a senior audit is blind"
}

test "only a team leader adds an audit to a day that's closed" {
  routine = by("tina", :team_leader)
  expect broken_rule("tina", :team_leader, db => add_audit(edit db, routine), status: :closed)
    is none
  expect broken_rule(
    "mia",
    :manager,
    db => add_audit(edit db, by("mia", :manager)),
    status: :closed,
  ) == "a senior audit is blind"
}

test "nobody adds an audit to a sheet that has 25 of theirs" {
  (earlier, expected) =
    each((24, none), (25, some("nobody audits a station more often in a day than the limit")))

  routine = by("tom", :team_leader)
  expect broken_rule("tom", :team_leader, db => add_audit(edit db, routine), toms_audits: earlier)
    == expected
}

test "a day isn't closed early, reopened, forgotten or left out" {
  refusal = "a day is closed after its midnight, and for good"
  midnight = Moment.epoch() + 23h
  expect broken_rule("", :team_leader, db => db.days.put(today, :closed), now: midnight) is none
  expect broken_rule("", :admin, db => db.days.put(today, :closed), now: midnight - 1ms) == refusal
  expect broken_rule("", :admin, db => db.days.put(today, :running), status: :closed) == refusal
  expect broken_rule("", :admin, db => db.days.remove(today), status: each(DayStatus.all))
    == refusal

  tomorrow = Date { ..today, day: 2 }
  late = Audit { ..by("tom", :team_leader), submitted_at: midnight }
  expect broken_rule("tom", :team_leader, now: midnight, db => {
    add_audit(edit db, late, day: tomorrow)
    db.days.remove(tomorrow)
  }) == refusal
}

test "an audit answers the whole checklist" {
  answers =
    each(List<Answer>(), passes + passes, passes.map(it => Answer { ..it, wording_id: "old" }))
  expect broken_rule(
    "mia",
    :manager,
    db => add_audit(edit db, by("mia", :manager), answers: answers),
  ) == "an audit answers the whole checklist"
}

test "answers aren't saved without an audit, or for a station that doesn't exist" {
  refusal = "answers are only saved with their audit, at a station that's in use"
  stray = Private("tom", passes)
  expect broken_rule("tom", :team_leader, db => db.answers.put(("doors", today, 1), stray))
    == refusal
  expect broken_rule("tom", :team_leader, db => {
    db.sheets.put(("nowhere", today), [by("tom", :team_leader)])
    db.answers.put(("nowhere", today, 0), stray)
  }) == refusal
}

test "the checklist has no question twice, in an old wording or with no wording" {
  refusal = "the checklist asks each question once, in its latest wording"
  expect broken_rule("mia", :manager, db => db.checklist.push(each("tidy", "unknown"))) == refusal
  expect broken_rule("mia", :manager, db => db.wordings.put("tidy 2", tidy)) == refusal
  expect broken_rule("mia", :manager, db => {
    db.wordings.put("tidy 2", tidy)
    db.checklist[0] = "tidy 2"
  }) is none
}

// The action for Tidy at Doors, which someone at this level failed yesterday.
fn action_at(stage: action.Stage, failed_by: levels.Level = :team_leader) -> Ledger {
  var actions = Ledger()
  id = AuditId { station_id: "doors", day: Date { year: 1969, month: 12, day: 31 }, position: 0 }
  actions.add_answer(id, by("ann", failed_by), "tidy", :failed)
  ledger.force_stage(edit actions, stage)
  actions
}

const closed = action.Stage.closed(Moment.epoch())

test "nobody changes a closed action, removes any, or takes an entry out of a history" {
  refusal = "a closed action never changes, and nor does an entry in a history"
  expect broken_rule("mia", :admin, actions: action_at(closed), db => {
    ledger.force_stage(edit db.ledger, :open)
  }) == refusal

  actions = action_at(each(:open, closed))
  expect broken_rule("mia", :admin, db => ledger.force_removal(edit db.ledger), actions: actions)
    == refusal
  expect broken_rule("mia", :admin, db => ledger.erase_opening(edit db.ledger), actions: actions)
    == refusal
}

// Tina, a team leader, closes the action, and submits these answers with that.
fn closing(actions: Ledger, answers: List<Answer>?) -> Text? {
  broken_rule("tina", :team_leader, actions: actions, db => {
    if answers is some(given) { add_audit(edit db, by("tina", :team_leader), answers: given) }
    ledger.force_stage(edit db.ledger, closed)
  })
}

const failures: List<Answer> = [Answer { wording_id: "tidy", verdict: :failed, note: "" }]

test "an action isn't closed without a fix, a new pass, a second person or the right level" {
  refusal = "an action closes only on a pass by someone who didn't report its latest fix"
  expect closing(action_at(:waiting("tom")), passes) is none
  expect closing(action_at(:waiting("tom")), each(none, some(failures))) == refusal
  expect closing(action_at(each(:open, :waiting("tina"))), passes) == refusal
  expect closing(action_at(:waiting("tom"), failed_by: :supervisor), passes) == refusal

  // Otherwise Tina could put her fix in Tom's name, and confirm it herself.
  expect broken_rule(
    "tina",
    :team_leader,
    actions: action_at(each(:open, :waiting("tina"))),
    db => { ledger.force_stage(edit db.ledger, :waiting("tom")) },
  ) == refusal
}

test "a fail isn't left out of the actions, or entered twice" {
  refusal = "a new fail belongs to exactly one action"
  (times, expected) = each((0, some(refusal)), (1, none), (2, some(refusal)))
  expect broken_rule("tina", :team_leader, db => {
    audit = by("tina", :team_leader)
    add_audit(edit db, audit, answers: failures)
    id = AuditId { station_id: "doors", day: today, position: 1 }
    for _ in 0..times { db.ledger.add_answer(id, audit, "tidy", :failed) }
  }) == expected
}
