// Plays generated histories on the real server, and compares the ranking with a plain model that
// shares none of its code.
import server/scenarios { wait }
import ../share/scope { Scope }
import ../share/tally { Tally }
import ./main { play }
import ./plant { small_plant }
import ./ranking

type Who = tom | sven | mia

data Step { who: Who, is_at_doors: Bool, passes: [Bool; 3], pause: Pause }
type Pause = Int where 0 <= it <= 5  // The day ends after a step that has 5.
data Done { step: Step, day: Int }

fn is_same_place(a: Done, b: Done) -> Bool {
  a.day == b.day and a.step.is_at_doors == b.step.is_at_doors
}

// What `reader` should be shown for one question.
fn expected(history: [Done], question: Int, reader: Who, today: Int) -> Tally {
  var counts = Tally {}
  for i, senior in history {
    if senior.step.who is :tom { continue }
    was_there = history.any(it => is_same_place(it, senior) and it.step.who == reader)
    if senior.day == today and not was_there { continue }
    routine =
      history[..i].last_where(it => is_same_place(it, senior) and it.step.who is :tom) else continue
    match (routine.step.passes[question], senior.step.passes[question]) {
      (true, true) => counts.both_passed += 1
      (true, false) => counts.senior_failed += 1
      (false, true) => counts.routine_failed += 1
      (false, false) => counts.both_failed += 1
    }
  }

  counts
}

test "the ranking matches a plain model" (steps: [Step; 16]) with scenarios {
  set_time_limit(3m)
  play(() => {
    plant = small_plant()
    clients = [plant.tom, plant.sven, plant.mia]
    var history = List<Done>(), day = 0
    for step in steps {
      done = Done { step, day }
      is_repeat = history.any(it => is_same_place(it, done) and it.step.who == step.who)
      station_id = if step.is_at_doors { plant.doors } else { plant.wheels }
      verdicts = step.passes.map(passes => Text(if passes { "P" } else { "F" })).join("")
      is_refused = plant.audit(clients[Int(step.who)], station_id, verdicts) fails _
      expect is_refused == (is_repeat and step.who is not :tom)
      if not is_refused { history.push(done) }
      if step.pause == 5 {
        wait(24h)
        day += 1
      }
    }

    for reader in Who.all {
      ranked = clients[Int(reader)].send(Server.ranking.of_questions(Scope {})).questions
      for i, id in plant.questions {
        shown = ranked.first_where(it => it.question_id == id)?.tally else Tally {}
        expect shown == expected(history, i, reader, day)
      }
    }
  })
}
