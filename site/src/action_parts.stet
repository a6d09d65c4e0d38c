// The pieces by which every screen shows actions.
import locale
import extra/data_table { Column, Query, ServerPage }
import ../../src/action_summary { ActionSummary }

pub fn link_to_action(id: Str) -> Href { "/actions/{id}" }

pub view ActionFlags(summary: ActionSummary) {
  if summary.is_overdue { " " <span class="badge danger">"Overdue"</span> }
  if summary.was_reopened { " " <span class="badge warning">"Reopened"</span> }
}

const columns: List<Column> = [
  data_table.column("question", "Question", sortable: false, cell_class: "wrap"),
  data_table.column("station", "Station", sortable: false, cell_class: "wrap"),
  data_table.column("owner", "Owner", sortable: false, cell_class: "wrap"),
  data_table.column("due", "Due", sortable: false, cell_class: "wrap"),
  data_table.column("fails", "Fails", sortable: false, numeric: true),
]

// `shown` is the page that the server last sent, and `page` the one that's wanted.
pub view ActionTable(
  label: Str,
  shown: ServerPage<ActionSummary>,
  edit page: Int,
  edit page_size: Int,
) {
  live query = Query { page: @page, page_size: @page_size }
  live table = data_table.table(
    shown.rows,
    it => it.id,
    columns,
    @query,
    server_total: shown.total,
    is_loading: shown.query != @query,
    on.query: (@page, @page_size) = (value.page, value.page_size),
  )

  <div class="stack">
    <data_table.Table table={@table} label={label} empty="There are no such actions.">
      view cell(summary, field) { <ActionCell summary={summary} field={field}/> }
    </data_table.Table>
    <data_table.Footer table={@table}/>
  </div>
}

view ActionCell(summary: ActionSummary, field: Str) {
  match field {
    "question" => <a class="row-link" href={link_to_action(summary.id)}>{summary.question}</a>
    "station" => {
      "{summary.station} " <small class="muted">{summary.line}</small>
    }
    "owner" => if summary.owner is some(name) {
      "{name}"
    } else {
      <span class="muted">"Nobody"</span>
    }
    "due" => {
      {locale.date(summary.due)} <ActionFlags summary={summary}/>
    }
    else => "{summary.fails}"
  }
}
