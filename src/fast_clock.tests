// Audits can't be removed, so those that a fast clock has dated ahead stay when it's put right.
import server/scenarios { move_clock, wait }
import ../share/scope { Period, Scope }
import ./audits { Briefing }
import ./board { Board }
import ./evidence { Evidence }
import ./helpers { signed_in }
import ./history
import ./main { play }
import ./plant { Plant, audit_for_a_day, small_plant }
import ./ranking { Ranking }
import ./reminders { Reminders }
import ./summary { Summary }

type Who = tom | sven | mia
type DaysAhead = Int where 1 <= it <= 400

// All that someone is told about the present. The log and the calendar go by date instead.
data Present {
  board: Board,
  briefing: Briefing,
  reminders: Reminders,
  my_pairs: List<Summary>,
  rankings: List<Ranking>,
  evidence: List<Evidence>,
}

fn present_for(who: Who, plant: Plant) -> Present {
  (client, scopes) = (signed_in(who.name), Period.all.map(period => Scope { period }))
  Present {
    board: client.send(Server.board.current()),
    briefing: client.send(Server.audits.briefing(plant.doors)),
    reminders: client.send(Server.reminders.at_station(plant.doors)),
    my_pairs: client.send(Server.history.my_pairs()),
    rankings: scopes.map(scope => client.send(Server.ranking.of_questions(scope))),
    evidence: scopes.map(scope => client.send(Server.evidence.about(plant.questions[0], scope))),
  }
}

test "an audit that's dated after today changes nothing that's shown about the present" (
  ahead: DaysAhead,
  auditors: [Who; 3],
  reader: Who,
) with scenarios {
  set_time_limit(2m)
  play(() => {
    var plant = small_plant()
    audit_for_a_day(edit plant)
    before = present_for(reader, plant)

    move_clock(24h * ahead)
    for i, who in auditors {
      if not auditors[..i].has(who) { _ = plant.audit(signed_in(who.name), plant.doors, "FPF") }
    }

    move_clock(-24h * ahead)
    wait(3s)
    expect present_for(reader, plant) == before
  })
}
