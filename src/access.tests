import server/access_test { Customer }
import server/request_search
import server/scenarios { anonymous }
import server/two_worlds
import ./account { signed_in }
import ./main { play }
import ./people { invited }
import ./plant { entries, small_plant }
import ./reports
import ./state { PlaceName }
import ./stations { Details }
import ./checklist
import ./audits

// Everyone in the plant works on the same data, so this tests visitors, the roles, and people who
// have left. It finds each export by itself.
test "each route refuses those whom it isn't for" with scenarios {
  set_time_limit(5m)
  access_test.run(play_with_checklist, set_up_users, [:shared("/*")])
}

test "no request breaks a rule or panics" (seed: request_search.Seed) with scenarios {
  set_time_limit(5m)
  request_search.run(play_with_checklist, seed, set_up_users)
}

// These two play a scene twice, changing only a secret, and fail if any route then sends an
// outsider something different.
test "nobody can tell today's answers before submitting their own audit" with scenarios {
  set_time_limit(5m)
  two_worlds.run(
    play,
    worlds => {
      plant = small_plant()
      _ = plant.audit(plant.mia, plant.wheels, "PPP")
      var noted = entries(plant.questions, "FFP")
      noted[0].note = "Torn glove"
      _ = worlds.secretly_either(
        owner: plant.tom,
        outsiders: [plant.mia, plant.admin],
        () => plant.tom.post_call(
          Server.audits.submit(plant.doors, entries(plant.questions, "PPP"))
        ),
        () => plant.tom.post_call(Server.audits.submit(plant.doors, noted)),
      )

      // The pair that this makes has two disagreements in one world, and none in the other.
      id = plant.audit(plant.sven, plant.doors, "PPP")
      for outsider in [plant.mia, plant.admin] {
        for position in 0..2 {
          _ = outsider.post_call(Server.reports.one(plant.doors, id.day, position))
        }

        _ = outsider.post_call(Server.checklist.start_with_usual())
      }
    },
    except: ["POST /_calls/audits/submit"],  // That's meant to open the answers.
  )
}

test "only an admin can tell what someone's email address is" with scenarios {
  set_time_limit(5m)
  two_worlds.run(play, worlds => {
    (admin, (mia, _)) = (signed_in("admin"), invited("mia", :manager))
    _ = worlds.secretly_either(
      owner: admin,
      outsiders: [mia, anonymous()],
      () => admin.post_call(Server.people.invite("Ann", "ann@example.com", :team_leader)),
      () => admin.post_call(Server.people.invite("Ann", "amy@example.com", :team_leader)),
    )

    for outsider in [mia, anonymous()] {
      _ = outsider.post_call(Server.checklist.start_with_usual())
      _ = outsider.post_call(Server.reports.one("", time.date(Moment.epoch()), 0))
    }
  })
}

const for_admins = "/_calls/people/*"
const for_managers = "/_calls/people/* /_calls/stations/* /_calls/checklist/*"

const for_members =
  "/_calls/* except /_calls/account/sign_in /_calls/reset/* /_calls/session /_calls/sign_out"

fn play_with_checklist(scene: fn()) {
  play(() => {
    signed_in("admin").send(Server.checklist.start_with_usual())
    scene()
  })
}

// This is called twice on one server.
fn set_up_users(name: Str) -> Customer {
  admin = signed_in("admin")
  (leader, _) = invited("leader-{name}")
  (supervisor, _) = invited("supervisor-{name}", :supervisor)
  (manager, _) = invited("manager-{name}", :manager)
  (leaver, leaver_id) = invited("left-{name}", :manager)
  admin.send(Server.people.set_disabled(leaver_id, true))

  details = Details { name: PlaceName.of("Doors {name}") else panic("too long"), line: "Trim" }
  station_id = manager.send(Server.stations.add(details))
  questions = manager.send(Server.checklist.setup()).asked.map(question => question.id)
  for auditor in [leader, supervisor] {
    _ = auditor.send(
      Server.audits.submit(station_id, entries(questions, "F".repeat(questions.size)))
    )
  }

  Customer {
    people: [copy supervisor, copy leader],
    staff: [admin, copy manager],
    staff_only: [for_managers],
    refused: [
      (manager, for_admins),
      (supervisor, for_managers),
      (leader, for_managers),
      (leaver, for_members),
    ],
  }
}
