// When the answers open. Each test asks every query that can show them.
import tasks
import extra/data_table { Query }
import server/scenarios { TestClient, kill, move_clock, power_loss, set_disk_fault, start, wait }
import ../share/scope { Scope }
import ./audits
import ./board
import ./coverage
import ./evidence
import ./helpers { signed_in, wait_until }
import ./history
import ./main { play }
import ./plant { Plant, small_plant }
import ./ranking
import ./reports
import ./state { AuditId }

with scenarios

const every_screen: List<Text> = ["report", "ranking", "question", "log", "calendar", "today"]

// Makes a pair at Doors that disagrees on the first question, and returns its senior audit.
fn disagree(plant: Plant) -> AuditId {
  _ = plant.audit(signed_in("tom"), plant.doors, "PPP")
  plant.audit(signed_in("sven"), plant.doors, "FPP")
}

// The screens on which the reader can see that disagreement.
fn screens_showing(plant: Plant, reader: TestClient, id: AuditId) -> List<Text> {
  report = reader.send(Server.reports.one(id.station_id, id.day, id.position))
  ranked = reader.send(Server.ranking.of_questions(Scope {}))
  question = reader.send(Server.evidence.about(plant.questions[0], Scope {}))
  log = reader.send(Server.history.of_month(id.day, Query {})).page.rows
  cells = reader.send(Server.coverage.of_month(id.day)).rows.flat_map(row => copy row.cells)
  standings = reader.send(Server.board.current()).rows.flat_map(row => copy row.standings)
  is_shown = [
    report.lines is not none,
    ranked.total.disagreements() > 0,
    question.tally.disagreements() > 0,
    log.any(audit => audit.has_disagreement()),
    cells.any(cell => cell.has_disagreement),
    standings.any(standing => standing.last?.has_disagreement() == true),
  ]

  var screens = List<Text>()
  for i, screen in every_screen {
    if is_shown[i] { screens.push(screen) }
  }

  screens
}

test "every screen opens the answers at midnight, even on a day of 23 or 25 hours" {
  (morning, just_before, just_after) = each(
    ("2027-03-02T00:00:01+01:00", "2027-03-02T23:59:58+01:00", "2027-03-03T00:00:02+01:00"),
    ("2027-03-28T00:00:01+01:00", "2027-03-28T23:59:58+02:00", "2027-03-29T00:00:02+02:00"),
    ("2027-10-31T00:00:01+02:00", "2027-10-31T23:59:58+01:00", "2027-11-01T00:00:02+01:00"),
  )

  play(() => {
    plant = small_plant()
    wait_until(morning)
    id = disagree(plant)
    outsiders = ["mia", "admin"]
    for name in outsiders {
      expect screens_showing(plant, signed_in(name), id).is_empty()
    }

    expect screens_showing(plant, signed_in("tom"), id) == every_screen

    wait_until(just_before)
    for name in outsiders {
      expect screens_showing(plant, signed_in(name), id).is_empty()
    }

    wait_until(just_after)
    for name in outsiders {
      expect screens_showing(plant, signed_in(name), id) == every_screen
    }
  })
}

const too_late = "Today's answers have already opened to everyone"

// Tom audits at 23:58, and Sven reads his answers at 00:01.
fn read_after_midnight(edit plant: Plant) -> AuditId {
  wait_until("2027-03-01T23:58:00+01:00")
  plant.sign_in_again()
  id = plant.audit(plant.tom, plant.doors, "PFP")
  wait(3m)
  expect plant.sven.send(Server.reports.one(id.station_id, id.day, 0)).lines?.size == 3
  id
}

// Until a restart, the store's time stands still through a step of up to a minute before its last
// change. So after a short step the audit is the next day's, and after a long one it's refused.
test "answers that opened at midnight aren't paired again if the clock is set back" {
  (step, is_restarted) = (each(90s, 2m, 10m), each(false, true))
  play(() => {
    var plant = small_plant()
    id = read_after_midnight(edit plant)
    if is_restarted { kill() }
    move_clock(-step)
    if is_restarted { start([]) }

    is_kept_out = (plant.audit(plant.sven, plant.doors, "PFP").day > id.day) catch refusal {
      refusal.message.starts_with(too_late)
    }

    expect is_kept_out
    expect plant.tom.send(Server.reports.one(id.station_id, id.day, 0)).same_day.size == 1
  })
}

test "a day that's over still takes a team leader's audit, and the next is like any other" {
  play(() => {
    var plant = small_plant()
    id = read_after_midnight(edit plant)
    move_clock(-10m)
    briefing = plant.sven.send(Server.audits.briefing(plant.doors))
    expect briefing.refusal?.starts_with(too_late) == true
    expect plant.audit(plant.tom, plant.doors, "PPP") == AuditId { ..id, position: 1 }
    expect plant.audit(plant.sven, plant.doors, "PFP") fails e and e.message.starts_with(too_late)

    wait(10m)
    next = disagree(plant)
    expect "{next.day}" == "2027-03-02" and screens_showing(plant, plant.mia, next).is_empty()
  })
}

test "once a clock that was a year ahead is put right, seniors can audit from the next day" {
  play(() => {
    var plant = small_plant()
    id = disagree(plant)
    move_clock(24h * 365)
    wait(5s)
    _ = disagree(plant)
    wait(24h)
    move_clock(-24h * 366)

    mia = signed_in("mia")
    expect plant.audit(mia, plant.doors, "PPP") fails e and e.message.starts_with(too_late)
    expect plant.audit(signed_in("tom"), plant.doors, "PPP").day == id.day
    expect screens_showing(plant, mia, id).is_empty()
    plant.come_back_after(24h)
    expect "{plant.audit(plant.mia, plant.doors, "PPP").day}" == "2027-03-02"
    expect plant.audit(plant.mia, plant.wheels, "PPP") succeeds
  })
}

test "answers open once the server is back, if it was down at midnight" {
  play(() => {
    var plant = small_plant()
    id = disagree(plant)
    kill()
    wait(48h)
    start([])
    plant.come_back_after(2s)
    expect screens_showing(plant, plant.mia, id) == every_screen
  })
}

test "answers stay sealed until the day's end has been saved" {
  play(() => {
    var plant = small_plant()
    id = disagree(plant)
    wait_until("2027-03-01T23:59:00+01:00")
    plant.sign_in_again()
    set_disk_fault(:full)
    wait(2m)
    expect screens_showing(plant, plant.mia, id).is_empty()
    set_disk_fault(:ok)
    wait(2m)
    expect screens_showing(plant, plant.mia, id) == every_screen
  })
}

test "whatever fails at midnight, answers that were read can't be paired afterward" {
  set_time_limit(2m)
  play(() => {
    var plant = small_plant()
    id = plant.audit(plant.tom, plant.doors, "PFP")
    wait_until("2027-03-01T23:59:00+01:00")
    plant.sign_in_again()
    wait_until("2027-03-01T23:59:59.990+01:00")
    var has_read = false
    simulate(() => {
      reads = tasks.map_index(2, i => {
        wait(10ms + 20ms * i)
        (plant.sven.send(Server.reports.one(id.station_id, id.day, 0)).lines is not none) catch _ {
          false
        }
      })

      has_read = reads.has(true)
    })

    power_loss()
    move_clock(-1h)
    start([])
    plant.sign_in_again()
    if has_read {
      expect plant.audit(plant.sven, plant.doors, "PFP") fails e and e.message.starts_with(too_late)
    }

    plant.come_back_after(1h + 1m)
    expect plant.mia.send(Server.reports.one(id.station_id, id.day, 0)).lines?.size == 3
  })
}
