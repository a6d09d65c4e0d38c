// Starting on the data of the last release before there were actions.
import time { Date }
import extra/data_table { Query }
import server/private_rows { Private }
import server/rules
import server/saved_state
import server/scenarios { start, wait }
import server/store
import ./action_lists
import ./helpers { invited, march }
import ./main
import ./plant { entries, submit_now }
import ./reminders { LastFail }
import ./reports
import ./sheet { Audit }
import ./state { Answer, Station, Wording, WordingIndexes }

type EarlierState {
  stations: store.Table<Text, Station> = store.Table(),
  wordings: store.Table<Text, Wording, store.InMemory, WordingIndexes> = store.Table(),
  checklist: List<Text> = [],
  sheets: store.Table<(Text, Date), List<Audit>> = store.Table(),
  answers: store.Table<(Text, Date, Int), Private<List<Answer>>> = store.Table(),
}

EarlierState is store.Tables

EarlierState is saved_state.Stored {
  fn rules(_before: EarlierState, _after: EarlierState, edit _tx: saved_state.Tx) {}
}

// Saves an audit of today that fails Torque, and stops.
fn earlier_release() {
  earlier = saved_state.Database<EarlierState>.new()
  with saved_state.Store = earlier.open() {
    earlier.change(rules.no_caller(), (db, tx) => {
      db.stations.insert("doors", Station { name: "Doors", line: "Trim", due_from: march(1) })
      db.wordings.insert("torque", Wording {
        question_id: "torque",
        text: "Torque?",
        standard: "",
        written_at: tx.now,
      })

      db.checklist.push("torque")
      db.sheets.insert(("doors", march(1)), [
        Audit { auditor_id: "ann", level: :team_leader, submitted_at: tx.now },
      ])
      failed: List<Answer> = [Answer { wording_id: "torque", verdict: :failed, note: "" }]
      db.answers.insert(("doors", march(1), 0), Private("ann", failed))
    })
  }
}

fn either_release() -> u8 {
  if Env.get("RELEASE") != "earlier" { return main.main() }
  earlier_release() catch _ { return 1 }
  0
}

test "a fail from before there were actions opens none, and isn't counted in a later one"
    with scenarios {
  scenarios.run(either_release, autostart: false, settings: main.test_settings(), () => {
    expect scenarios.run_command("RELEASE=earlier").exit_code == 0
    start([])
    (sven, _) = invited("sven", :supervisor)
    id = sven.send(submit_now("doors", entries(["torque"], "F")))
    report = sven.send(Server.reports.one("doors", id.day, id.position))
    line = report.lines?.first() else panic("it's open to its auditor")
    expect line.routine?.verdict == :failed and line.routine_action_id is none
    open = sven.send(Server.action_lists.with_status(:open, none, Query {})).page.rows
    expect open.map(it => (some(copy it.id), it.fails)) == [(line.action_id, 1)]
  })
}

test "a fail from before there were actions is recalled on the form" with scenarios {
  scenarios.run(either_release, autostart: false, settings: main.test_settings(), () => {
    expect scenarios.run_command("RELEASE=earlier").exit_code == 0
    start([])
    wait(24h)
    (sven, _) = invited("sven", :supervisor)
    expect sven.send(Server.reminders.at_station("doors")).fails.get("torque")
      == LastFail { day: march(1), who: "", note: "", wording_id: "torque" }
  })
}
