// When the answers open. Each test asks every query that can show them.
import extra/data_table { Query }
import server/scenarios { TestClient }
import ../share/scope { Scope }
import ./account { signed_in }
import ./board
import ./coverage
import ./evidence
import ./history
import ./main { play }
import ./plant { Plant, small_plant, wait_until }
import ./ranking
import ./reports
import ./state { AuditId }

with scenarios

const every_screen: List<Text> = ["report", "ranking", "question", "log", "calendar", "today"]

// Makes a pair at Doors that disagrees on the first question, and returns its senior audit.
fn disagree(plant: Plant) -> AuditId {
  _ = plant.audit(signed_in("tom"), plant.doors, "PPP")
  plant.audit(signed_in("sven"), plant.doors, "FPP")
}

// The screens on which the reader can see that disagreement.
fn screens_showing(plant: Plant, reader: TestClient, id: AuditId) -> List<Text> {
  report = reader.send(Server.reports.one(id.station_id, id.day, id.position))
  ranked = reader.send(Server.ranking.of_questions(Scope {}))
  question = reader.send(Server.evidence.about(plant.questions[0], Scope {}))
  log = reader.send(Server.history.of_month(id.day, Query {})).page.rows
  cells = reader.send(Server.coverage.of_month(id.day)).rows.flat_map(row => copy row.cells)
  standings = reader.send(Server.board.current()).rows.flat_map(row => copy row.standings)
  is_shown = [
    report.lines is not none,
    ranked.total.disagreements() > 0,
    question.tally.disagreements() > 0,
    log.any(audit => audit.has_disagreement()),
    cells.any(cell => cell.has_disagreement),
    standings.any(standing => standing.last?.has_disagreement() == true),
  ]

  var screens = List<Text>()
  for i, screen in every_screen {
    if is_shown[i] { screens.push(screen) }
  }

  screens
}

test "every screen opens the answers at midnight, even on a day of 23 or 25 hours" {
  (morning, just_before, just_after) = each(
    ("2027-03-02T00:00:01+01:00", "2027-03-02T23:59:58+01:00", "2027-03-03T00:00:02+01:00"),
    ("2027-03-28T00:00:01+01:00", "2027-03-28T23:59:58+02:00", "2027-03-29T00:00:02+02:00"),
    ("2027-10-31T00:00:01+02:00", "2027-10-31T23:59:58+01:00", "2027-11-01T00:00:02+01:00"),
  )

  play(() => {
    plant = small_plant()
    wait_until(morning)
    id = disagree(plant)
    outsiders = [signed_in("mia"), signed_in("admin")]
    for reader in outsiders { expect screens_showing(plant, reader, id).is_empty() }
    expect screens_showing(plant, signed_in("tom"), id) == every_screen

    wait_until(just_before)
    for reader in outsiders { expect screens_showing(plant, reader, id).is_empty() }
    wait_until(just_after)
    for reader in outsiders { expect screens_showing(plant, reader, id) == every_screen }
  })
}
