// These tests break each rule in `State.rules` on purpose. The mutations never do, so nothing else
// would notice if a rule were weakened or removed.

const today = Date { year: 1970, month: 1, day: 1 }
const doors = Station { name: "Doors", line: "Trim", due_from: today }

const tidy = Wording {
  question_id: "tidy",
  text: "Tidy?",
  standard: "",
  written_at: Moment.epoch(),
}

// Returns the rule that refuses this edit, or none if it's allowed.
fn broken_rule(user_id: Str, role: Role, make_edit: fn(edit State)) -> Text? {
  var before = State {}
  before.stations.insert("doors", doors)
  before.wordings.insert("tidy", tidy)
  before.checklist.push("tidy")
  var after = copy before, tx = saved_state.fake_tx(user_id, Moment.epoch(), role.rank())
  make_edit(edit after)
  saved_state.run_rules(before, after, edit tx)
  tx.broken_rule.map(rule => Text(rule.text()))
}

test "only an admin can set someone else's name" {
  expect broken_rule("ann", :team_leader, db => db.names.put("ann", "Ann")) is none
  expect broken_rule("bo", :admin, db => db.names.put("ann", "Ann")) is none
  expect broken_rule("bo", :manager, db => db.names.put("ann", "Ann"))
    == "only an admin can set someone else's name"
}

test "only a manager or an admin changes a station, and nobody deletes one" {
  expect broken_rule("mia", each(:manager, :admin), db => db.stations.put("new", doors)) is none
  expect broken_rule("bo", each(:team_leader, :supervisor), db => db.stations.put("new", doors))
    == "only a manager or an admin sets up the plant"
  expect broken_rule("mia", :admin, db => db.stations.remove("doors"))
    == "a station is never deleted"
}

test "only a manager or an admin changes the checklist, and nobody changes a wording" {
  refusal = "only a manager or an admin sets up the plant"
  expect broken_rule("mia", :manager, db => db.checklist.clear()) is none
  expect broken_rule("bo", :supervisor, db => db.checklist.clear()) == refusal
  expect broken_rule("bo", :supervisor, db => db.wordings.put("new", tidy)) == refusal

  edited = Wording { ..tidy, text: "Clean?" }
  expect broken_rule("mia", :admin, db => db.wordings.put("tidy", edited))
    == "a wording is never changed or deleted"
}
