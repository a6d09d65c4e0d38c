// Lists of actions, a page at a time.
import extra/data_table { Query, ServerPage }
import server/backend { Request, User }
import ../share/action_status { ActionStatus }
import ./access { Viewer }
import ./action { Action, ActionKey }
import ./action_summary { ActionSummary }
import ./board
import ./ledger
import ./retirements { Retirements }
import ./roster { Roster }
import ./state { database, State }

pub data ActionList { lines: List<Text>, page: ServerPage<ActionSummary> }

// A line that's none stands for all of them. Only the page is taken from `query`.
export query with_status(
  user: User,
  request: Request,
  status: ActionStatus,
  line: Text?,
  query: Query,
) -> ActionList {
  (viewer, auditors) = (access.viewer(user), roster.current())
  database.read(request, db => {
    on_line = db.stations_by_line().filter(((_, station)) => line is none or line == station.line)
    station_ids = Set.of(on_line.map(((id, _)) => copy id))
    retirements = Retirements(db)
    page = if status is :closed {
      closed_page(db, viewer, station_ids, query)
    } else {
      var found = unclosed_with_status(db, viewer, retirements, status)
      found.retain(((key, _)) => station_ids.has(key.station_id))
      query.page_of(earliest_first(db, found))
    }

    ActionList { lines: db.lines(), page: summed_up(db, viewer, auditors, retirements, page) }
  })
}

// The open actions on the user's Today screen.
export query mine(user: User, request: Request, query: Query) -> ServerPage<ActionSummary> {
  (viewer, auditors) = (access.viewer(user), roster.current())
  level = auditors.get(viewer.id)
  database.read(request, db => {
    listed =
      db.stations_in_use().filter(((_, station)) => board.is_on_list(station, viewer.id, auditors))
    station_ids = Set.of(listed.map(((id, _)) => copy id))
    retirements = Retirements(db)
    var found = unclosed_with_status(db, viewer, retirements, :open)
    found.retain(((key, seen)) => {
      owner_id = action_summary.owner_of(seen, auditors)
      owner_id == viewer.id
        or (station_ids.has(key.station_id) and match level {
          some(:team_leader) => owner_id is none
          some(:supervisor) => action_summary.is_overdue(:open, seen, viewer.today)
          some(:manager) | none => false
        })
    })

    summed_up(db, viewer, auditors, retirements, query.page_of(earliest_first(db, found)))
  })
}

fn unclosed_with_status(
  db: State,
  viewer: Viewer,
  retirements: Retirements,
  status: ActionStatus,
) -> List<(ActionKey, Action)> {
  var found = ledger.seen_by(db, viewer).unclosed()
  found.retain(((key, seen)) => action_summary.status_of(seen, retirements.of(key)) == status)
  found
}

// An action, with the places of its station and its question. Looking those up for each comparison
// would slow the sort.
data Placed { key: ActionKey, seen: Action, station: Int, question: Int }

// Ties go by the order of the stations on other screens, and then by the checklist's.
fn earliest_first(db: State, take actions: List<(ActionKey, Action)>) -> List<(ActionKey, Action)> {
  var stations = Map<Text, Int>(), questions = Map<Text, Int>()
  for place, (id, _) in db.stations_by_line() { stations[id] = place }
  for place, id in db.checklist { questions[db.wording(id).question_id] = place }

  var placed = List<Placed>()
  for (key, seen) in take actions {
    station = stations.get(key.station_id) else panic("a station is never deleted")
    question = questions.get(key.question_id) else questions.size
    placed.push(Placed { key, seen, station, question })
  }

  // The key orders retired questions, so that what's sealed has no say in it.
  placed.sort_by(
    it => (it.seen.due, it.station, it.question, it.key.question_id[..], it.key.number)
  )
  placed.map(it => (copy it.key, copy it.seen))
}

// Like `Query.page_of`, this gives the last page if there's no such page as is asked for.
fn closed_page(
  db: State,
  viewer: Viewer,
  station_ids: Set<Text>,
  query: Query,
) -> ServerPage<(ActionKey, Action)> {
  actions = ledger.seen_by(db, viewer)
  total = actions.count_closed(station_ids)
  offset = min(query.offset(), max(total - 1, 0) / query.limit() * query.limit())
  rows = actions.closed(station_ids, offset, min(query.limit(), total - offset))
  ServerPage { rows, total, query }
}

fn summed_up(
  db: State,
  viewer: Viewer,
  auditors: Roster,
  retirements: Retirements,
  page: ServerPage<(ActionKey, Action)>,
) -> ServerPage<ActionSummary> {
  ServerPage {
    rows: page.rows.map(((key, seen)) => {
      action_summary.of_action(db, auditors, viewer, key, seen, retirements.of(key))
    }),
    total: page.total,
    query: page.query,
  }
}
