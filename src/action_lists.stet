// Lists of actions, a page at a time.
import time { Date }
import extra/data_table { Query, ServerPage }
import server/backend { Request, User }
import ../share/action_status { ActionStatus }
import ./access { Viewer }
import ./action { Action, ActionKey }
import ./action_summary { ActionSummary }
import ./board
import ./ledger
import ./roster { Roster }
import ./state { database, State }

pub data ActionList { lines: List<Text>, page: ServerPage<ActionSummary> }

// A line that's none stands for all of them. Only the page is taken from `query`.
export query with_status(
  user: User,
  request: Request,
  status: ActionStatus,
  line: Text?,
  query: Query,
) -> ActionList {
  (viewer, auditors) = (access.viewer(user), roster.current())
  database.read(request, db => {
    on_line = db.stations_by_line().filter(((_, station)) => line is none or line == station.line)
    station_ids = Set.of(on_line.map(((id, _)) => copy id))
    page = if status is :closed {
      closed_page(db, viewer, station_ids, query)
    } else {
      query.page_of(earliest_first(db, viewer, status, (key, _) => station_ids.has(key.station_id)))
    }

    ActionList { lines: db.lines(), page: summed_up(db, viewer, auditors, page) }
  })
}

// The open actions on the user's Today screen.
export query mine(user: User, request: Request, query: Query) -> ServerPage<ActionSummary> {
  (viewer, auditors) = (access.viewer(user), roster.current())
  level = auditors.get(viewer.id)
  database.read(request, db => {
    listed =
      db.stations_in_use().filter(((_, station)) => board.is_on_list(station, viewer.id, auditors))
    station_ids = Set.of(listed.map(((id, _)) => copy id))
    found = earliest_first(db, viewer, :open, (key, seen) => {
      owner_id = action_summary.owner_of(seen, auditors)
      owner_id == viewer.id
        or (station_ids.has(key.station_id) and match level {
          some(:team_leader) => owner_id is none
          some(:supervisor) => action_summary.is_overdue(:open, seen, viewer.today)
          some(:manager) | none => false
        })
    })

    summed_up(db, viewer, auditors, query.page_of(found))
  })
}

// Ties go by the order of the stations on other screens, and then by the checklist's.
fn earliest_first(
  db: State,
  viewer: Viewer,
  status: ActionStatus,
  is_wanted: fn(ActionKey, Action) -> Bool,
) -> List<(ActionKey, Action)> {
  var stations = Map<Text, (Int, Bool)>(), asked = Map<Text, Int>()
  for place, (id, station) in db.stations_by_line() { stations[id] = (place, station.is_retired) }
  for place, id in db.checklist { asked[db.wording(id).question_id] = place }

  var found = List<((Date, Int, Int), ActionKey, Action)>()
  for (key, seen) in take ledger.seen_by(db, viewer).unclosed() {
    (station_place, is_retired) =
      stations.get(key.station_id) else panic("a station is never deleted")
    question_place = asked.get(key.question_id)
    if action_summary.status(seen.stage, is_retired or question_place is none) == status
        and is_wanted(key, seen) {
      found.push(((seen.due, station_place, question_place else asked.size), key, seen))
    }
  }

  // The key orders retired questions, so that what's sealed has no say in it.
  found.sort_by(((order, key, _)) => (order, key.question_id[..], key.number))
  found.map(((_, key, seen)) => (copy key, copy seen))
}

// Like `Query.page_of`, this gives the last page if there's no such page as is asked for.
fn closed_page(
  db: State,
  viewer: Viewer,
  station_ids: Set<Text>,
  query: Query,
) -> ServerPage<(ActionKey, Action)> {
  actions = ledger.seen_by(db, viewer)
  total = actions.count_closed(station_ids)
  offset = min(query.offset(), max(total - 1, 0) / query.limit() * query.limit())
  rows = actions.closed(station_ids, offset, min(query.limit(), total - offset))
  ServerPage { rows, total, query }
}

fn summed_up(
  db: State,
  viewer: Viewer,
  auditors: Roster,
  page: ServerPage<(ActionKey, Action)>,
) -> ServerPage<ActionSummary> {
  ServerPage {
    rows: page.rows.map(((key, seen)) => action_summary.of_action(db, auditors, viewer, key, seen)),
    total: page.total,
    query: page.query,
  }
}
