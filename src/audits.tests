import tasks
import server/scenarios { anonymous, kill, start, stored_rows }
import ./main { play }
import ./plant { entries, small_plant }
import ./people
import ./stations
import ./checklist

with scenarios

test "an audit needs a verdict on every question, and on nothing else" {
  play(() => {
    plant = small_plant()
    full = entries(plant.questions, "PPF")
    blank = Entry { ..full[2], verdict: none }
    expect plant.tom.send(Server.audits.submit(plant.doors, full[..2] + [blank])) fails e
      and e.message == "Give every question a pass or a fail first."
    for wrong in [List<Entry>(), full + [full[0]], full[..2] + [full[0]]] {
      expect plant.tom.send(Server.audits.submit(plant.doors, wrong)) fails e
        and e.message.starts_with("The checklist has just changed.")
    }

    expect stored_rows("sheets").is_empty()
    expect plant.tom.send(Server.audits.submit(plant.doors, full.reversed())).position == 0
  })
}

test "a team leader may audit a station again that day, and a supervisor may not" {
  play(() => {
    plant = small_plant()
    _ = plant.audit(plant.tom, plant.doors, "PPF")
    _ = plant.audit(plant.sven, plant.doors, "PPF")
    expect plant.audit(plant.tom, plant.doors, "PPP").position == 2
    expect plant.audit(plant.sven, plant.doors, "PPP") fails e
      and e.message.starts_with("You've already audited this station today")
    scenarios.wait(24h)
    expect plant.audit(plant.sven, plant.doors, "PPP").position == 0
  })
}

test "a team leader who is promoted can't check their own audit" {
  play(() => {
    plant = small_plant()
    _ = plant.audit(plant.tom, plant.doors, "PPP")
    plant.admin.send(Server.people.set_role(plant.tom_id, :supervisor))
    expect plant.audit(plant.tom, plant.doors, "PPP") fails e
      and e.message.starts_with("You've already audited this station today")
  })
}

test "admins and visitors can't audit, and nobody can audit a station that isn't in use" {
  play(() => {
    plant = small_plant()
    expect plant.audit(plant.admin, plant.doors, "PPP") fails e
      and e.message.starts_with("Admins don't audit.")
    expect plant.audit(anonymous(), plant.doors, "PPP") fails e and e.kind is :signed_out
    expect plant.audit(plant.tom, "nowhere", "PPP") fails e and e.kind is :not_found
    plant.admin.send(Server.stations.set_retired(plant.doors, true))
    expect plant.audit(plant.tom, plant.doors, "PPP") fails e
      and e.message == "This station has been retired."
  })
}

test "there's nothing to audit while the checklist is empty" {
  play(() => {
    plant = small_plant()
    for id in plant.questions { plant.admin.send(Server.checklist.set_retired(id, true)) }
    expect plant.tom.send(Server.audits.submit(plant.doors, [])) fails e
      and e.message == "The checklist has no questions yet."
  })
}

test "an audit is saved once, even if it's sent again after the server is killed" {
  play(() => {
    plant = small_plant()
    same_call = plant.tom.with_header("idempotency-key", "k1")
    first = plant.audit(same_call, plant.doors, "PPF")
    kill()
    start([])
    expect plant.audit(same_call, plant.doors, "PPF") == first
    expect stored_rows("answers").size == 1
  })
}

test "of audits that are sent at once, each gets its own place, and a supervisor's only one" {
  play(() => {
    plant = small_plant()
    outcomes = tasks.map([plant.tom, plant.sven, plant.sven, plant.mia], auditor => {
      some(plant.audit(auditor, plant.doors, "PFP").position) catch _ { none }
    })

    expect outcomes.filter_map(it => it).sorted() == [0, 1, 2]
    expect (outcomes[1] is none) != (outcomes[2] is none)
  })
}
