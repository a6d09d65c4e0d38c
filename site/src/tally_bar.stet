// A bar whose whole length is a tally's comparisons, with the two kinds of disagreement colored.
import ../../share/tally { Tally }

pub view TallyBar(tally: Tally) {
  label = "Of {tally.compared()} comparisons, {tally.senior_failed} failed only by the senior, and {tally.routine_failed} only by the team leader"

  <span class="bar" role="img" aria-label={label} title={label}>
    <span class="senior" style.width="{tally.percent(tally.senior_failed)}%"></span>
    <span class="routine" style.width="{tally.percent(tally.routine_failed)}%"></span>
  </span>
}

// The bar's figures in writing, since its tooltip needs a mouse.
pub view TallyFigures(tally: Tally) {
  <small>
    if tally.disagreements() == 0 {
      "The levels always agreed"
    } else {
      "Failed only by the senior: {tally.senior_failed} · only by the team leader: {tally.routine_failed}"
    }
  </small>
}

pub view Legend() {
  <div class="legend">
    <span><i class="senior"></i>"Team leader passed, senior failed"</span>
    <span><i class="routine"></i>"Team leader failed, senior passed"</span>
    <span><i></i>"They agreed"</span>
  </div>
}
