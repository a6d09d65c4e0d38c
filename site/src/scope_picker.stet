// Which senior audits are counted: the filters, and a notice of the pairs that are left out.
import icons { Icon }
import ../../share/levels { Level }
import ../../share/scope { Period, Scope }

// The screens keep these three in their addresses, where a blank means all.
pub fn scope_of(period: Period, line: Str, level: Str) -> Scope {
  Scope {
    period,
    line: if line.is_empty() { none } else { Text(line) },
    level: Level.from_name(level),
  }
}

pub view ScopePicker(edit period: Period, edit line: Text, edit level: Text, lines: [Text]) {
  <div class="row filters">
    <select aria-label="Period" value={edit @period}>
      for choice in Period.all { <option value={choice.name}>{choice.title}</option> }
    </select>
    <select aria-label="Line" value={edit @line}>
      <option value="">"All lines"</option>
      for choice in lines { <option value={choice}>{choice}</option> }
    </select>
    <select aria-label="Senior level" value={edit @level}>
      <option value="">"Supervisors and managers"</option>
      <option value="supervisor">"Supervisors only"</option>
      <option value="manager">"Managers only"</option>
    </select>
  </div>
}

pub view SealedNotice(count: Int) {
  if count == 0 { return }
  <p class="alert">
    <Icon name={icons.lock}/>
    "This leaves out {count.with_noun("pair", "pairs")} from today, whose answers are still sealed for you."
  </p>
}
