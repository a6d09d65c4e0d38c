// How the comparisons of a question came out.
import fields

pub data Tally {
  both_passed: Size = 0,
  both_failed: Size = 0,
  senior_failed: Size = 0,   // The team leader passed it, and the senior failed it.
  routine_failed: Size = 0,  // The team leader failed it, and the senior passed it.
}

pub Tally is fields.Fields

pub fn Tally.disagreements(self) -> Int { @senior_failed + @routine_failed }
pub fn Tally.compared(self) -> Int { @both_passed + @both_failed + @disagreements() }

// The share of the comparisons that `count` is, to the nearest percent, or 0 if there are none.
pub fn Tally.percent(self, count: Int) -> Int {
  if @compared() == 0 { 0 } else { (200 * count + @compared()) / (2 * @compared()) }
}

expect Tally { both_passed: 2, senior_failed: 1 }.percent(1) == 33
expect Tally { both_passed: 2, senior_failed: 1 }.percent(2) == 67
expect Tally {}.percent(0) == 0
