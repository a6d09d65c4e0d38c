// Lists of the audits that have been submitted.
import calls
import text_search
import time { Date }
import extra/data_table { Query, ServerPage }
import server/backend { Request, User }
import ./access { Viewer }
import ./schedule
import ./sheet { Audit }
import ./state { AuditId, database, State }
import ./summary { Summary }

pub data Log { today: Date, page: ServerPage<Summary> }

// A search is run on each audit. This has room for the longest names of a station, line and person.
const max_search_bytes = 1_000

// `month` is any day in the month, or none for this one.
export query of_month(user: User, request: Request, month: Date?, query: Query) -> Log {
  if query.search.size > max_search_bytes or query.filter.size > max_search_bytes {
    fail calls.invalid("That search is too long.")
  }

  viewer = access.viewer(user)
  shown = (month else viewer.today).year_month()
  database.read(request, db => {
    sheets = sheets_between(db, shown.first_day(), shown.last_day())
    var audits = sheets.flat_map(((id, day)) => summary.of_sheet(db, viewer, id, day))
    audits.retain(audit => matches(audit, query))
    audits.sort_by(audit => audit.submitted_at)
    if query.order("-when").is_descending { audits.reverse() }
    Log { today: viewer.today, page: query.page_of(audits) }
  })
}

const recent_days = 14
const max_recent = 5

// The last few senior audits that are paired with one of the user's, or that are their own.
export query my_pairs(user: User, request: Request) -> List<Summary> {
  viewer = access.viewer(user)
  since = schedule.days_before(viewer.today, recent_days)
  database.read(request, db => {
    var found = List<(Moment, AuditId)>()
    for (station_id, day) in sheets_between(db, since, viewer.today) {
      audits = db.sheet(station_id, day)
      for position, audit in audits {
        if is_in_pair(audits, position, viewer.id) {
          found.push((audit.submitted_at, AuditId { station_id, day, position }))
        }
      }
    }

    found.sort_by(((submitted_at, _)) => submitted_at)
    found.reverse()
    found.truncate(max_recent)
    found.map(((_, id)) => summary.of_audit(db, viewer, id))
  })
}

fn is_in_pair(audits: [Audit], position: Size, person_id: Str) -> Bool {
  partner = sheet.partner(audits, position) else return false
  audits[partner].auditor_id == person_id or audits[position].auditor_id == person_id
}

// The station and the day of each sheet from `first` through `last`.
fn sheets_between(db: State, first: Date, last: Date) -> List<(Text, Date)> {
  db.stations.all()
    .keys()
    .flat_map(id => db.days_audited(id, first, last).map(day => (copy id, day)))
}

fn matches(audit: Summary, query: Query) -> Bool {
  (levels, findings) = (query.filter_values("level"), query.filter_values("findings"))
  names = "{audit.station} {audit.line} {audit.auditor}"
  query.search_words().all(word => text_search.contains(names, word))
    and (levels.is_empty() or levels.has(audit.level.name))
    and (findings.is_empty() or findings.any(finding => has_finding(audit, finding)))
}

// A sealed audit has no outcome here, so a filter can't give it away.
fn has_finding(audit: Summary, finding: Str) -> Bool {
  match finding {
    "fails" => (audit.outcome?.failed else 0) > 0
    "disagreements" => audit.has_disagreement()
    "unpaired" => audit.level.is_senior() and audit.partner is none
    else => false
  }
}
