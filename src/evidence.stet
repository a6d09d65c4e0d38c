// What lies behind one question's place in the ranking: where the levels disagree, what each of
// them wrote, and whether rewording the question has helped.
import fields
import time { Date }
import server/backend { Request, User }
import ../share/levels { Level }
import ../share/scope { Scope }
import ../share/tally { Tally }
import ./access
import ./account
import ./calendar
import ./checklist { Question }
import ./comparison { Comparison }
import ./pairs { Pair }
import ./reports { ShownAnswer }
import ./sheet { Audit }
import ./state { Answer, AuditId, database, State }

pub data AtStation { key id: Text, name: Text, line: Text, tally: Tally }
pub data UnderWording { key id: Text, text: Text, standard: Text, since: Date, tally: Tally }
pub data Side { auditor: Text, level: Level, answer: ShownAnswer }
pub data Disagreement { id: AuditId, station: Text, routine: Side, senior: Side }

pub AtStation is fields.Fields

pub data Evidence {
  question: Question,
  tally: Tally,
  stations: List<AtStation>,     // those with the most disagreements, most first
  wordings: List<UnderWording>,  // newest first
  latest: List<Disagreement>,    // newest first
  sealed: Int,                   // how many of today's pairs are left out
  lines: List<Text>,
}

const max_stations = 6
const max_latest = 20

// The question's comparison in one pair.
data Case { pair: Pair, comparison: Comparison }

export query about(user: User, request: Request, question_id: Text, scope: Scope) -> Evidence {
  viewer = access.viewer(user)
  database.read(request, db => {
    (_, newest) = access.latest_wording(db, question_id)
    wordings = db.wordings.all_with_key(it => it.question, question_id).to_map()
    found = pairs.find(db, viewer, scope)
    cases = found.pairs.filter_map(pair => {
      Case {
        pair,
        comparison: try pair.comparisons.first_where(it => wordings.has(it.senior.wording_id)),
      }
    })

    Evidence {
      question: checklist.question_of(newest),
      tally: tally_where(cases, _ => true),
      stations: by_station(db, cases),
      wordings: wordings
        .map((id, wording) => UnderWording {
          id,
          text: wording.text,
          standard: wording.standard,
          since: calendar.day_of(wording.written_at),
          tally: tally_where(cases, it => it.comparison.senior.wording_id == id),
        })
        .reversed(),
      latest: latest_disagreements(db, cases),
      sealed: found.sealed,
      lines: db.lines(),
    }
  })
}

fn tally_where(cases: [Case], is_counted: fn(Case) -> Bool) -> Tally {
  comparison.tally_of(cases.filter(is_counted).map(it => copy it.comparison))
}

fn by_station(db: State, cases: [Case]) -> List<AtStation> {
  var stations = db.stations_by_line().map(((id, station)) => AtStation {
    id,
    name: station.name,
    line: station.line,
    tally: tally_where(cases, it => it.pair.id.station_id == id),
  })

  stations.retain(it => it.tally.disagreements() > 0)
  stations.sort_by(it => (-it.tally.disagreements(), it.tally.compared()))
  stations.truncate(max_stations)
  stations
}

fn latest_disagreements(db: State, cases: [Case]) -> List<Disagreement> {
  var differing = cases.filter(it => it.comparison.is_disagreement())
  differing.sort_by(it => it.pair.senior.submitted_at)
  differing.reverse()
  differing.truncate(max_latest)
  differing.map(it => Disagreement {
    id: it.pair.id,
    station: access.station(db, it.pair.id.station_id).name,
    routine: side(db, it.pair.routine, it.comparison.routine),
    senior: side(db, it.pair.senior, it.comparison.senior),
  })
}

fn side(db: State, audit: Audit, answer: Answer) -> Side {
  Side {
    auditor: account.name_of(db, audit.auditor_id),
    level: audit.level,
    answer: reports.shown(answer),
  }
}
