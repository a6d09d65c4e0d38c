// The questions, ranked by how often the levels disagree on them.
import server/backend { Request, User }
import ../share/scope { Scope }
import ../share/tally { Tally }
import ./access
import ./comparison { Comparison }
import ./pairs { Pair }
import ./state { database, State }

pub data Ranked { key question_id: Text, text: Text, is_retired: Bool, tally: Tally }

pub data Ranking {
  questions: List<Ranked>,  // only those that have been compared
  total: Tally,
  paired: Int,
  unpaired: Int,
  sealed: Int,
  lines: List<Text>,  // all of the plant's, to choose from
}

export query of_questions(user: User, request: Request, scope: Scope) -> Ranking {
  viewer = access.viewer(user)
  database.read(request, db => {
    found = pairs.find(db, viewer, scope)
    comparisons = found.pairs.flat_map(pair => copy pair.comparisons)
    Ranking {
      questions: worst_first(by_question(db, comparisons)),
      total: comparison.tally_of(comparisons),
      paired: found.pairs.size,
      unpaired: found.unpaired,
      sealed: found.sealed,
      lines: db.lines(),
    }
  })
}

// Adds up all the wordings of each question, and shows it by its latest.
fn by_question(db: State, comparisons: [Comparison]) -> List<Ranked> {
  var groups = Map<Text, List<Comparison>>()
  for it in comparisons {
    groups.get_or_insert(db.wording(it.senior.wording_id).question_id, []).push(it)
  }

  groups.map((question_id, group) => {
    (wording_id, wording) = access.latest_wording(db, question_id)
    is_retired = not db.checklist.has(wording_id)
    Ranked { question_id, text: wording.text, is_retired, tally: comparison.tally_of(group) }
  })
}

fn worst_first(questions: [Ranked]) -> List<Ranked> {
  claim is_permutation(result, questions)
  claim every i in 1..result.size { share(result[i - 1].tally) >= share(result[i].tally) }
  claim every i in 1..result.size {
    (above, below) = (result[i - 1].tally, result[i].tally)
    if share(above) == share(below) {
      above.disagreements() > below.disagreements()
        or (above.disagreements() == below.disagreements()
          and above.senior_failed >= below.senior_failed)
    }
  }

  questions.sorted_by(it => {
    (-share(it.tally), -it.tally.disagreements(), -it.tally.senior_failed, it.question_id[..])
  })
}

// The share of the comparisons that are disagreements, in billionths.
fn share(tally: Tally) -> i128 {
  spec differing = tally.senior_failed + tally.routine_failed
  spec all = differing + tally.both_passed + tally.both_failed
  claim if all > 0 { result == differing * 1_000_000_000 / all }

  if tally.compared() == 0 { return 0 }
  i128(tally.disagreements()) * 1_000_000_000 / tally.compared()
}
