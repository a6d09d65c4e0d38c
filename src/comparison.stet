// Comparing the answers of a senior audit with those of the team leader's that it's paired with.
import ../share/tally { Tally }
import ./state { Answer }

// Two answers to the same wording of a question.
pub data Comparison { routine: Answer, senior: Answer }

pub fn Comparison.is_disagreement(self) -> Bool { @routine.verdict != @senior.verdict }

// Leaves out a question that was added, retired or reworded between the two audits.
pub fn compare(routine: [Answer], senior: [Answer]) -> List<Comparison> {
  claim every it in result {
    it.routine.wording_id == it.senior.wording_id
      and routine.has(it.routine)
      and senior.has(it.senior)
  }

  claim every answer in senior {
    if (any other in routine { other.wording_id == answer.wording_id }) {
      any it in result { it.senior == answer }
    }
  }

  // No answer is counted twice.
  claim result.size == senior.count(answer => routine.any(it => it.wording_id == answer.wording_id))

  senior.filter_map(answer => {
    other = try routine.first_where(it => it.wording_id == answer.wording_id)
    Comparison { routine: other, senior: answer }
  })
}

pub fn Comparison.add_to(self, edit tally: Tally) {
  claim tally.compared() == (old tally).compared() + 1
  claim tally.disagreements()
    == (old tally).disagreements() + Int(@routine.verdict != @senior.verdict)
  claim tally.senior_failed
    == (old tally).senior_failed + Int(@routine.verdict == :passed and @senior.verdict == :failed)
  claim tally.both_failed
    == (old tally).both_failed + Int(@routine.verdict == :failed and @senior.verdict == :failed)

  match (@routine.verdict, @senior.verdict) {
    (:passed, :passed) => tally.both_passed += 1
    (:failed, :failed) => tally.both_failed += 1
    (:passed, :failed) => tally.senior_failed += 1
    (:failed, :passed) => tally.routine_failed += 1
  }
}
