import calls { Edit }
import extra/data_table { Query }
import server/access_test { Customer }
import server/request_search
import server/scenarios { Reply, TestClient, anonymous }
import server/two_worlds
import ../share/action_status { ActionStatus }
import ./action { ActionKey }
import ./action_lists
import ./actions { Plan }
import ./audits
import ./checklist
import ./helpers { go_to, invited, march, now, signed_in, wait_until }
import ./history
import ./main { play }
import ./people
import ./plant {
  Plant, assigned_plant, change_plan, entries, fix, id_at, small_plant, submit_now, unplanned,
}
import ./plant_clock
import ./reminders
import ./reports
import ./state { PlaceName }
import ./stations { Details }

// Everyone in the plant works on the same data, so this tests visitors, the roles, and people who
// have left. It finds each export by itself.
test "each route refuses those whom it isn't for" with scenarios {
  set_time_limit(5m)
  access_test.run(play_with_checklist, set_up_users, [:shared("/*")])
}

test "no request breaks a rule or panics" (seed: request_search.Seed) with scenarios {
  set_time_limit(5m)
  request_search.run(play_with_checklist, seed, set_up_users)
}

// These three play a scene twice, changing only a secret, and fail if any route then sends an
// outsider something different.
test "nobody can tell today's answers before submitting their own audit" with scenarios {
  set_time_limit(5m)
  moment =
    each("2027-03-02T00:05:00+01:00", "2027-03-02T10:00:00+01:00", "2027-03-02T23:55:00+01:00")
  two_worlds.run(
    play,
    worlds => {
      var plant = small_plant()
      outsiders = outsiders_at(moment, edit plant)
      (sara, _) = invited("sara", :supervisor)

      // The pair agrees on everything in one world, and has two disagreements in the other.
      _ = worlds.secretly_either(
        owner: plant.tom,
        outsiders: outsiders,
        () => audit_doors(plant, sara, "PPP", "PPP", note: ""),
        () => audit_doors(plant, sara, "FFP", "PFF", note: "Torn glove"),
      )

      for outsider in outsiders { pry(plant, outsider) }
    },
    except: ["POST /_calls/audits/submit"],  // That's meant to open the answers.
  )
}

test "nobody can tell today's answers from the actions, even their owner" with scenarios {
  set_time_limit(5m)
  two_worlds.run(
    play,
    worlds => {
      plant = assigned_plant()
      _ = plant.audit(signed_in("tom"), plant.doors, "FFF")
      tinas = Plan { ..unplanned, owner_id: plant.tina_id }
      go_to(2)
      change_plan("mia", plant.torque_action, unplanned, tinas)
      for id in [plant.torque_action, plant.tidy_action] { fix("tom", id) }
      (tom, sven) = (signed_in("tom"), signed_in("sven"))
      outsiders = ["tina", "mia", "admin"].map(name => signed_in(name))

      // In one world Tidy is reopened and fixed again, and Torque is closed and fails anew. In the
      // other, Gloves is joined, Torque is reopened and changed, and Tidy is closed.
      _ = worlds.secretly_either(
        owner: tom,
        outsiders: outsiders,
        () => {
          _ = plant.audit(sven, plant.doors, "PPF")
          _ = plant.audit(tom, plant.doors, "PFP")
          sven.post_call(Server.actions.report_fix(id_at(plant.tidy_action), "Swept"))
        },
        () => {
          _ = plant.audit(sven, plant.doors, "FFP")
          _ = plant.audit(tom, plant.doors, "FPP")
          change = Edit.of(Plan { ..tinas, due: march(9) }, unplanned)
          sven.post_call(Server.actions.replan(id_at(plant.torque_action), change))
        },
      )

      for outsider in outsiders { pry(plant, outsider) }
    },
    except: ["POST /_calls/audits/submit"],
  )
}

test "only an admin can tell what someone's email address is" with scenarios {
  set_time_limit(5m)
  two_worlds.run(play, worlds => {
    (admin, (mia, _)) = (signed_in("admin"), invited("mia", :manager))
    _ = worlds.secretly_either(
      owner: admin,
      outsiders: [mia, anonymous()],
      () => admin.post_call(Server.people.invite("Ann", "ann@example.com", :team_leader)),
      () => admin.post_call(Server.people.invite("Ann", "amy@example.com", :team_leader)),
    )

    for outsider in [mia, anonymous()] {
      _ = outsider.post_call(Server.checklist.start_with_usual())
      _ = outsider.post_call(Server.reports.one("", time.date(Moment.epoch()), 0))
    }
  })
}

// Waits for `moment`, which is tomorrow. Returns people who have come close to opening Doors by
// then: each auditor has audited it the day before and Wheels since, and two have then changed
// roles.
fn outsiders_at(moment: Str, edit plant: Plant) -> List<TestClient> {
  (_, promoted_id) = invited("paul")
  (_, demoted_id) = invited("dora", :supervisor)
  plant.assign_doors([plant.tina_id, promoted_id])

  names = ["tina", "paul", "dora", "sven", "mia"]
  for name in names { _ = plant.audit(signed_in(name), plant.doors, "PFP") }
  wait_until(moment)
  plant.sign_in_again()
  auditors = names.map(name => signed_in(name))
  for auditor in auditors { _ = plant.audit(auditor, plant.wheels, "PPP") }
  plant.admin.send(Server.people.set_role(promoted_id, :supervisor))
  plant.admin.send(Server.people.set_role(demoted_id, :team_leader))
  auditors + [plant.admin]
}

// Tom and then `senior` audit Doors, each with the note on their first answer.
fn audit_doors(plant: Plant, senior: TestClient, toms: Str, seniors: Str, note: Str) -> Reply {
  _ = plant.audit(plant.tom, plant.doors, toms, notes: [note])
  senior.post_call(submit_now(plant.doors, entries(plant.questions, seniors, notes: [note])))
}

// The calls that two_worlds wouldn't make up, or is told to leave out.
fn pry(plant: Plant, outsider: TestClient) {
  today = plant_clock.day_of(now())
  _ = outsider.send(Server.audits.briefing(plant.doors))
  _ = outsider.send(Server.reminders.at_station(plant.doors))
  for position in 0..2 {
    _ = outsider.send(Server.reports.one(plant.doors, today, position))
  }

  for finding in ["fails", "disagreements", "unpaired"] {
    _ = outsider.send(
      Server.history.of_month(none, Query {}.with_filter("findings", finding, true))
    )
  }

  _ = outsider.send(Server.history.of_month(none, Query { search: "torn" }))
  pry_into_actions(plant, outsider)
  _ = outsider.post_call(submit_now(plant.doors, entries(plant.questions[..2], "PP")))
  _ = outsider.post_call(submit_now(plant.wheels, entries(plant.questions, "PPP")))
  _ = outsider.post_call(Server.checklist.start_with_usual())
}

fn pry_into_actions(plant: Plant, outsider: TestClient) {
  _ = outsider.send(Server.action_lists.mine(Query {}))
  for status in ActionStatus.all {
    _ = outsider.send(Server.action_lists.with_status(status, "Trim", Query {}))
  }

  change = Edit.of(unplanned, Plan { ..unplanned, due: march(20) })
  for question_id in plant.questions {
    for number in 1..=2 {
      id = id_at(ActionKey { station_id: plant.doors, question_id, number })
      _ = outsider.post_call(Server.actions.one(id))
      _ = outsider.post_call(Server.actions.replan(id, change))
      _ = outsider.post_call(Server.actions.report_fix(id, "Done"))
    }
  }
}

const for_admins = "/_calls/people/*"
const for_managers = "/_calls/people/* /_calls/stations/* /_calls/checklist/*"

const for_members =
  "/_calls/* except /_calls/account/sign_in /_calls/reset/* /_calls/session /_calls/sign_out"

fn play_with_checklist(scene: fn()) {
  play(() => {
    signed_in("admin").send(Server.checklist.start_with_usual())
    scene()
  })
}

// This is called twice on one server.
fn set_up_users(name: Str) -> Customer {
  admin = signed_in("admin")
  (leader, leader_id) = invited("leader-{name}")
  (supervisor, _) = invited("supervisor-{name}", :supervisor)
  (manager, _) = invited("manager-{name}", :manager)
  (leaver, leaver_id) = invited("left-{name}", :manager)
  admin.send(Server.people.set_disabled(leaver_id, true))

  details = Details { name: PlaceName.of("Doors {name}") else panic("too long"), line: "Trim" }
  station_id = manager.send(Server.stations.add(details))
  questions = manager.send(Server.checklist.setup()).asked.map(question => question.id)
  for auditor in [leader, supervisor] {
    _ = auditor.send(submit_now(station_id, entries(questions, "F".repeat(questions.size))))
  }

  first = ActionKey { station_id, question_id: questions[0], number: 1 }
  _ = supervisor.send(
    Server.actions.replan(
      id_at(first),
      Edit.of(unplanned, Plan { owner_id: leader_id, due: march(9) }),
    )
  )

  leader.send(
    Server.actions.report_fix(id_at(ActionKey { ..first, question_id: questions[1] }), "Done")
  )

  Customer {
    people: [copy supervisor, copy leader],
    staff: [admin, copy manager],
    staff_only: [for_managers],
    refused: [
      (manager, for_admins),
      (supervisor, for_managers),
      (leader, "{for_managers} /_calls/actions/replan"),
      (leaver, for_members),
    ],
  }
}
