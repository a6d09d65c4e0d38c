// Every audit of a month, to search and filter.
import locale
import time { Date }
import extra/data_table { DataTable, FilterOption, Query }
import ../../share/levels { Level }
import ../../src/history
import ../../src/summary { Summary }
import ./audit_parts { FailsBadge, LevelMark, PairBadge, link_to }
import ./layout { Shell }
import ./month_picker { MonthPicker }

const findings: List<FilterOption> = [
  FilterOption { value: "fails", label: "Has fails" },
  FilterOption { value: "disagreements", label: "Has disagreements" },
  FilterOption { value: "unpaired", label: "Unpaired" },
]

view LogScreen(
  edit month: Date? = none,
  edit search: Text = "",
  edit filter: Text = "",
  edit sort: Text = "",
  edit page: Int = 1,
  edit page_size: Int = 25,
) at "/audits" in Shell {
  // An awaited query's arguments may only use the screen's parameters, so it can't be given
  // `query`.
  live log =
    await Server.history.of_month(@month, query_of(@search, @filter, @sort, @page, @page_size))
  live query = query_of(@search, @filter, @sort, @page, @page_size)
  live level_options =
    Level.all.map(level => FilterOption { value: level.name, label: level.title })
  live columns = [
    data_table.column("station", "Station", sortable: false),
    data_table.column("when", "When"),
    data_table.column("auditor", "Auditor", sortable: false),
    data_table.column("level", "Level", sortable: false, options: @level_options),
    data_table.column("findings", "Findings", sortable: false, options: findings),
  ]
  live table = data_table.table(
    @log.page.rows,
    audit => "{audit.id.station_id}/{audit.id.day}/{audit.id.position}",
    @columns,
    @query,
    default_sort: "-when",
    server_total: @log.page.total,
    is_loading: @log.page.query != @query,
    on.query: (@search, @filter, @sort, @page, @page_size) = value.parts(),
  )

  <title>"Audit log"</title>
  <main class="flow">
    <header>
      <hgroup><h1>"Audit log"</h1><p>"Every audit, as it was submitted."</p></hgroup>
      <MonthPicker
        shown={@month else @log.today}
        today={@log.today}
        on.pick={(@month, @page) = (value, 1)}
      />
    </header>
    <DataTable table={@table} label="Audits" empty="There are no audits in this month.">
      view cell(audit, field) { <LogCell audit={audit} field={field}/> }
    </DataTable>
  </main>
}

fn query_of(search: Str, filter: Str, sort: Str, page: Int, page_size: Int) -> Query {
  Query { search, filter, sort, page, page_size }
}

view LogCell(audit: Summary, field: Str) {
  match field {
    "station" => {
      <a class="row-link" href={link_to(audit.id)}>{audit.station}</a>
      " "
      <small class="muted">{audit.line}</small>
    }
    "when" => "{locale.date(audit.id.day, :month_and_day)}, {audit.time.text()}"
    "auditor" => "{audit.auditor}"
    "level" => { <LevelMark level={audit.level}/> " {audit.level.title}" }
    else => {
      <FailsBadge audit={audit}/> " " <PairBadge audit={audit}/>
    }
  }
}
