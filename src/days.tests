import system
import server/saved_state
import server/scenarios { start, stored_rows, wait }
import server/store
import ./main
import ./sheet { Audit }

// As much of the first release's data as matters here. It has no table of days.
type FirstState { sheets: store.Table<(Text, Date), List<Audit>> = store.Table() }

FirstState is store.Tables

FirstState is saved_state.Stored {
  fn rules(_before: FirstState, _after: FirstState, edit _tx: saved_state.Tx) {}
}

// Saves two sheets for yesterday and one for today, and stops.
fn first_release() {
  first = saved_state.Database<FirstState>.new()
  with saved_state.Store = first.open() {
    first.change(rules.no_caller(), (db, tx) => {
      for (station_id, submitted_at) in [("a", tx.now - 24h), ("b", tx.now - 24h), ("a", tx.now)] {
        audit = Audit { auditor_id: "tom", level: :team_leader, submitted_at }
        db.sheets.insert((station_id, plant_clock.day_of(submitted_at)), [audit])
      }
    })
  }
}

fn either_release() -> u8 {
  if Env.get("RELEASE") != "first" { return main.main() }
  first_release() catch _ { return 1 }
  0
}

test "the days of the first release's audits are closed too, each after its midnight"
    with scenarios {
  scenarios.run(either_release, autostart: false, () => {
    expect scenarios.run_command("RELEASE=first").exit_code == 0
    start([])
    wait(2s)
    expect stored_rows("days").map(row => row.value) == [`"closed"`, `"running"`]
    wait(14h)
    expect stored_rows("days").map(row => row.value) == [`"closed"`, `"closed"`]
  })
}
