// The audit board that would hang on the wall: a row for each station, and a column for each day.
import locale
import time { Date }
import ../../share/levels { Level }
import ../../src/coverage { Cell, Coverage }
import ./audit_parts { LevelMark, link_to }
import ./layout { Shell }
import ./month_picker { MonthPicker }

view CoverageScreen(edit month: Date? = none) at "/calendar" in Shell {
  live covered = await Server.coverage.of_month(@month)

  <title>"Calendar"</title>
  <main class="flow">
    <header>
      <hgroup>
        <h1>"Calendar"</h1>
        <p>"The highest level that audited each station, day by day."</p>
      </hgroup>
      <MonthPicker
        shown={@month else @covered.today}
        today={@covered.today}
        on.pick={@month = value}
      />
    </header>
    if @covered.rows.is_empty() {
      <p class="empty">"There are no stations yet."</p>
    } else {
      <div class="stack"><Key/><Grid covered={@covered}/></div>
    }
  </main>
}

view Key() {
  <div class="key">
    for level in Level.all key level {
      <span><LevelMark level={level}/>{level.title}</span>
    }
    <span><span class="level-mark differs"></span>"The levels disagreed"</span>
    <span><span class="level-mark missed"></span>"No daily audit"</span>
  </div>
}

view Grid(covered: Coverage) {
  // A phone only has room for about a week.
  task show_today { Window.scroll_into_view("today") }

  <div class="card grid" role="region" aria-label="Audits by station and day" tabindex="0">
    <table>
      <thead>
        <tr>
          <th scope="col">"Station"</th>
          for day in covered.days key day.day {
            <th
              scope="col"
              id={if day == covered.today { "today" }}
              aria-current={if day == covered.today { "date" }}
            >
              <small>{locale.date(day, :short_weekday).chars.list()[0]}</small>
              {day.day}
            </th>
          }
        </tr>
      </thead>
      <tbody>
        for row in covered.rows {
          <tr>
            <th scope="row">{row.name}<small>{row.line}</small></th>
            for cell in row.cells {
              <td class.weekend={cell.day.weekday() > 5}>
                <Day cell={cell} station={row.name}/>
              </td>
            }
          </tr>
        }
      </tbody>
    </table>
  </div>
}

view Day(cell: Cell, station: Str) {
  label = "{station}, {locale.date(cell.day, :month_and_day)}: {describe(cell)}"

  if cell.opens is some(id) and cell.levels.last() is some(highest) {
    <a
      class="level-mark {highest.name}"
      class.differs={cell.has_disagreement}
      class.missed={cell.is_missed}
      href={link_to(id)}
      aria-label={label}
      title={label}
    >
      {highest.initial}
    </a>
  } else if cell.is_missed {
    <span class="level-mark missed" role="img" aria-label={label} title={label}></span>
  }
}

fn describe(cell: Cell) -> Text {
  var parts = cell.levels.map(level => level.title.lower_ascii())
  if cell.has_disagreement { parts.push("they disagreed") }
  if cell.is_missed { parts.push("no daily audit") }
  parts.join(", ")
}
