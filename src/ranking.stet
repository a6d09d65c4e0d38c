// The questions, ranked by how often the levels disagree on them.
import server/backend { Request, User }
import ../share/scope { Scope }
import ../share/tally { Tally }
import ./access
import ./pairs
import ./state { database, State }

pub data Ranked { key question_id: Text, text: Text, is_retired: Bool, tally: Tally }

pub data Ranking {
  questions: List<Ranked>,  // only those that have been compared
  total: Tally,
  paired: Int,
  unpaired: Int,
  sealed: Int,
  lines: List<Text>,  // all of the plant's, to choose from
}

export query of_questions(user: User, request: Request, scope: Scope) -> Ranking {
  viewer = access.viewer(user)
  database.read(request, db => {
    // A question's tally covers all of its wordings.
    question_ids = Map.of(db.wordings.all().to_list(), ((id, it)) => (id, it.question_id))
    var total = Tally {}, tallies = Map<Text, Tally>()
    counts = pairs.walk(db, viewer, scope, pair => {
      for it in pair.comparisons {
        question_id =
          question_ids.get(it.senior.wording_id) else panic("a wording is never deleted")
        it.add_to(edit tallies.get_or_insert(question_id, Tally {}))
        it.add_to(edit total)
      }
    })

    Ranking {
      questions: worst_first(tallies.map((id, tally) => ranked(db, id, tally))),
      total,
      paired: counts.paired,
      unpaired: counts.unpaired,
      sealed: counts.sealed,
      lines: db.lines(),
    }
  })
}

// A question is shown by its latest wording.
fn ranked(db: State, question_id: Str, tally: Tally) -> Ranked {
  (wording_id, wording) = access.latest_wording(db, question_id)
  Ranked { question_id, text: wording.text, is_retired: not db.checklist.has(wording_id), tally }
}

fn worst_first(questions: [Ranked]) -> List<Ranked> {
  claim is_permutation(result, questions)
  claim every i in 1..result.size { share(result[i - 1].tally) >= share(result[i].tally) }
  claim every i in 1..result.size {
    (above, below) = (result[i - 1].tally, result[i].tally)
    if share(above) == share(below) {
      above.disagreements() > below.disagreements()
        or (above.disagreements() == below.disagreements()
          and above.senior_failed >= below.senior_failed)
    }
  }

  questions.sorted_by(it => {
    (-share(it.tally), -it.tally.disagreements(), -it.tally.senior_failed, it.question_id[..])
  })
}

// The share of the comparisons that are disagreements, in billionths.
fn share(tally: Tally) -> i128 {
  spec differing = tally.senior_failed + tally.routine_failed
  spec all = differing + tally.both_passed + tally.both_failed
  claim if all > 0 { result == differing * 1_000_000_000 / all }

  if tally.compared() == 0 { return 0 }
  i128(tally.disagreements()) * 1_000_000_000 / tally.compared()
}
