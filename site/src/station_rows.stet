// A list of stations on the first screen.
import locale
import time { Date }
import ../../share/levels { Level }
import ../../src/board { Board, BoardRow, Standing }
import ../../src/summary { Summary }
import ./audit_parts { link_to }

pub fn standing_at(level: Level, row: BoardRow) -> read Standing { row.standings[Int(level)] }

// Draws nothing if there are no rows.
pub view StationList(title: Str, rows: [BoardRow], board: Board, is_urgent: Bool = false, ...div) {
  if rows.is_empty() { return }
  <div ...>
    <h2>"{title} " <span class="badge">{rows.size}</span></h2>
    <ul class="card">
      for row in rows {
        <StationRow row={row} board={board} is_urgent={is_urgent}/>
      }
    </ul>
  </div>
}

view StationRow(row: BoardRow, board: Board, is_urgent: Bool) {
  live own = standing_at(board.level else :team_leader, row)
  live routine = standing_at(:team_leader, row)

  <li>
    <div class="about">
      <strong>{row.name}</strong>
      if @own.status is :overdue { <span class="badge danger">"Overdue"</span> }
      if @own.level.is_senior() and @own.status is not :done and @routine.status is :done {
        <span class="badge primary">"Ready to pair"</span>
      }
      <small>
        "{row.line}"
        if @own.last is some(last) {
          " · Last: " <a href={link_to(last.id)}>{describe(last, board.today)}</a>
        }
      </small>
    </div>
    <div class="marks">
      for standing in row.standings { <StandingMark standing={standing}/> }
    </div>
    if board.level is not none {
      <div class="action">
        if row.may_audit {
          verb = if @own.status is :done { "Audit again" } else { "Audit" }
          <a
            class="button"
            class.primary={is_urgent}
            href="/audit/{row.id}"
            aria-label="{verb}: {row.name}"
          >
            {verb}
          </a>
        }
      </div>
    }
  </li>
}

view StandingMark(standing: Standing) {
  label = "{standing.level.title}: {standing.status.name}"

  <span
    class="level-mark {standing.level.name} is-{standing.status.name}"
    role="img"
    aria-label={label}
    title={label}
  >
    {standing.level.initial}
  </span>
}

fn describe(audit: Summary, today: Date) -> Text {
  if audit.id.day == today { return "{audit.auditor}, today at {audit.time.text()}" }
  "{audit.auditor}, {locale.relative_date(audit.id.day, today)}"
}
