// The questions, ranked by how often the levels disagree on them.
import server/backend { Request, User }
import ../share/scope { Scope }
import ../share/tally { Tally }
import ./access { Viewer }
import ./comparison { Comparison }
import ./pairs { Counts, Pair }
import ./state { database, State }

pub data Ranked { key question_id: Text, text: Text, is_retired: Bool, tally: Tally }

pub data Ranking {
  questions: List<Ranked>,  // only those that have been compared
  total: Tally,
  paired: Int,
  unpaired: Int,
  sealed: Int,
  lines: List<Text>,  // all of the plant's, to choose from
}

export query of_questions(user: User, request: Request, scope: Scope) -> Ranking {
  viewer = access.viewer(user)
  database.read(request, db => {
    (tallies, counts) = add_up(db, viewer, scope)
    Ranking {
      questions: worst_first(tallies.by_question.map((id, tally) => ranked(db, id, tally))),
      total: tallies.total,
      paired: counts.paired,
      unpaired: counts.unpaired,
      sealed: counts.sealed,
      lines: db.lines(),
    }
  })
}

// A question's tally covers all of its wordings.
data Tallies {
  total: Tally = Tally {},
  by_question: Map<Text, Tally> = Map(),
  added: ProofOnly<List<Pair>> = proof_only([]),
}

// `question_ids` is by wording id.
fn Tallies.add(edit self, pair: Pair, question_ids: Map<Text, Text>) {
  claim @added == old @added + [pair]
  claim @total.compared() == (old @total).compared() + pair.comparisons.size
  claim @total.disagreements() == (old @total).disagreements() + differing_in(pair.comparisons)

  for done, it in pair.comparisons {
    invariant @total.compared() == (old @total).compared() + done
    invariant @total.disagreements()
      == (old @total).disagreements() + differing_in(pair.comparisons[..done])

    question_id = question_ids.get(it.senior.wording_id) else panic("a wording is never deleted")
    @count(it, question_id)
  }

  @added = proof_only(@added + [pair])
}

fn Tallies.count(edit self, it: Comparison, question_id: Str) {
  // A comparison goes in its own question's tally, and in no other.
  claim every id: Text {
    (before, after) = ((old @by_question).get(id) else Tally {}, @by_question.get(id) else Tally {})
    if id == question_id {
      after.compared() == before.compared() + 1
        and after.disagreements()
          == before.disagreements() + Int(it.routine.verdict != it.senior.verdict)
    } else {
      after == before
    }
  }

  it.add_to(edit @by_question.get_or_insert(question_id, Tally {}))
  it.add_to(edit @total)
}

spec fn differing_in(comparisons: [Comparison]) -> Int {
  comparisons.count(it => it.routine.verdict != it.senior.verdict)
}

fn add_up(db: State, viewer: Viewer, scope: Scope) -> (Tallies, Counts) {
  // The ranking counts only true pairs, and each of their comparisons once.
  claim result.0.added == result.1.pairs
  claim every pair in result.0.added { pairs.is_true_pair(db, pair) }
  claim result.0.total.compared() == result.0.added.sum(pair => pair.comparisons.size)
  claim result.0.total.disagreements() == result.0.added.sum(pair => differing_in(pair.comparisons))

  question_ids = Map.of(db.wordings.all().to_list(), ((id, it)) => (id, it.question_id))
  var tallies = Tallies {}
  counts = pairs.walk(db, viewer, scope, pair => tallies.add(pair, question_ids))
  (tallies, counts)
}

// A question is shown by its latest wording.
fn ranked(db: State, question_id: Str, tally: Tally) -> Ranked {
  (wording_id, wording) = access.latest_wording(db, question_id)
  Ranked { question_id, text: wording.text, is_retired: not db.checklist.has(wording_id), tally }
}

fn worst_first(questions: [Ranked]) -> List<Ranked> {
  claim is_permutation(result, questions)
  claim every i in 1..result.size { share(result[i - 1].tally) >= share(result[i].tally) }
  claim every i in 1..result.size {
    (above, below) = (result[i - 1].tally, result[i].tally)
    if share(above) == share(below) {
      above.disagreements() > below.disagreements()
        or (above.disagreements() == below.disagreements()
          and above.senior_failed >= below.senior_failed)
    }
  }

  questions.sorted_by(it => {
    (-share(it.tally), -it.tally.disagreements(), -it.tally.senior_failed, it.question_id[..])
  })
}

// The share of the comparisons that are disagreements, in billionths.
fn share(tally: Tally) -> i128 {
  spec differing = tally.senior_failed + tally.routine_failed
  spec all = differing + tally.both_passed + tally.both_failed
  claim if all > 0 { result == differing * 1_000_000_000 / all }

  if tally.compared() == 0 { return 0 }
  i128(tally.disagreements()) * 1_000_000_000 / tally.compared()
}
