// The small pieces by which every screen shows a level, a verdict or an audit.
import icons { Icon }
import ../../share/levels { Level }
import ../../src/state { AuditId, Verdict }
import ../../src/summary { Summary }

pub fn link_to(id: AuditId) -> Href { "/audits/{id.station_id}/{id.day}/{id.position}" }

pub view LevelMark(level: Level) {
  <span class="level-mark {level.name}" role="img" aria-label={level.title} title={level.title}>
    {level.initial}
  </span>
}

pub view VerdictMark(verdict: Verdict) {
  match verdict {
    :passed => <span class="badge success"><Icon name={icons.check}/>"Pass"</span>
    :failed => <span class="badge danger"><Icon name={icons.x}/>"Fail"</span>
  }
}

pub view FailsBadge(audit: Summary) {
  match audit.outcome?.failed {
    none => <span class="badge"><Icon name={icons.lock}/>"Sealed"</span>
    some(0) => <span class="badge success">"All passed"</span>
    some(failed) => <span class="badge danger">"{failed} failed"</span>
  }
}

// Draws nothing for a team leader's audit.
pub view PairBadge(audit: Summary) {
  if not audit.level.is_senior() { return }
  match (audit.partner, audit.outcome?.disagreements) {
    (none, _) => <span class="badge">"Unpaired"</span>
    (_, none) => <span class="badge">"Paired"</span>
    (_, some(0)) => <span class="badge primary">"No disagreements"</span>
    (_, some(count)) => <span class="badge warning">
      {count.with_noun("disagreement", "disagreements")}
    </span>
  }
}
