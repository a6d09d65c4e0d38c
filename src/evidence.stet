// What lies behind one question's place in the ranking: where the levels disagree, what each of
// them wrote, and whether rewording the question has helped.
import fields
import time { Date }
import server/backend { Request, User }
import ../share/levels { Level }
import ../share/scope { Scope }
import ../share/tally { Tally }
import ./access { Viewer }
import ./account
import ./checklist { Question }
import ./comparison { Comparison }
import ./pairs { Counts, Pair }
import ./plant_clock
import ./reports { ShownAnswer }
import ./sheet { Audit }
import ./state { Answer, AuditId, database, State, Wording }

pub data AtStation { key id: Text, name: Text, line: Text, tally: Tally }
pub data UnderWording { key id: Text, text: Text, standard: Text, since: Date, tally: Tally }
pub data Side { auditor: Text, level: Level, answer: ShownAnswer }
pub data Disagreement { id: AuditId, station: Text, routine: Side, senior: Side }

pub AtStation is fields.Fields

pub data Evidence {
  question: Question,
  tally: Tally,
  stations: List<AtStation>,     // those with the most disagreements, most first
  wordings: List<UnderWording>,  // newest first
  latest: List<Disagreement>,    // newest first
  sealed: Int,                   // how many of today's pairs are left out
  lines: List<Text>,
}

const max_stations = 6
const max_latest = 20

// The question's comparison in one pair.
data Case { pair: Pair, comparison: Comparison }

// What's kept of the cases as they go by.
data Gathered {
  tally: Tally = Tally {},
  by_station: Map<Text, Tally> = Map(),
  by_wording: Map<Text, Tally> = Map(),
  latest: List<Case> = [],  // the disagreements, oldest first
  added: ProofOnly<List<Pair>> = proof_only([]),
}

fn Gathered.add(edit self, pair: Pair, wordings: Map<Text, Wording>) {
  claim @added == old @added + [pair]
  claim @tally.compared()
    == (old @tally).compared() + Int(pair.comparisons.any(it => wordings.has(it.senior.wording_id)))

  @added = proof_only(@added + [pair])
  comparison = pair.comparisons.first_where(it => wordings.has(it.senior.wording_id)) else return
  comparison.add_to(edit @tally)
  comparison.add_to(edit @by_station.get_or_insert(pair.id.station_id, Tally {}))
  comparison.add_to(edit @by_wording.get_or_insert(comparison.senior.wording_id, Tally {}))
  if not comparison.is_disagreement() { return }
  place = @latest.partition_point(it => it.pair.senior.submitted_at <= pair.senior.submitted_at)
  @latest.insert(place, Case { pair, comparison })
  if @latest.size > max_latest { _ = @latest.remove(0) }
}

fn gather(
  db: State,
  viewer: Viewer,
  scope: Scope,
  wordings: Map<Text, Wording>,
) -> (Gathered, Counts) {
  claim result.0.added == result.1.pairs
  claim every pair in result.0.added { pairs.is_true_pair(db, pair) }
  claim result.0.tally.compared()
    == result.0.added.count(pair => pair.comparisons.any(it => wordings.has(it.senior.wording_id)))

  var gathered = Gathered {}
  counts = pairs.walk(db, viewer, scope, pair => gathered.add(pair, wordings))
  (gathered, counts)
}

export query about(user: User, request: Request, question_id: Text, scope: Scope) -> Evidence {
  viewer = access.viewer(user)
  database.read(request, db => {
    (_, newest) = access.latest_wording(db, question_id)
    wordings = db.wordings.all_with_key(it => it.question, question_id).to_map()
    (gathered, counts) = gather(db, viewer, scope, wordings)
    Evidence {
      question: checklist.question_of(newest),
      tally: gathered.tally,
      stations: worst_stations(db, gathered.by_station),
      wordings: wordings
        .map((id, wording) => UnderWording {
          id,
          text: wording.text,
          standard: wording.standard,
          since: plant_clock.day_of(wording.written_at),
          tally: gathered.by_wording.get(id) else Tally {},
        })
        .reversed(),
      latest: gathered.latest.map(it => disagreement(db, it)).reversed(),
      sealed: counts.sealed,
      lines: db.lines(),
    }
  })
}

fn worst_stations(db: State, tallies: Map<Text, Tally>) -> List<AtStation> {
  var stations = tallies.map((id, tally) => {
    station = access.station(db, id)
    AtStation { id, name: station.name, line: station.line, tally }
  })

  stations.retain(it => it.tally.disagreements() > 0)
  stations.sort_by(it => (-it.tally.disagreements(), it.tally.compared()))
  stations.truncate(max_stations)
  stations
}

fn disagreement(db: State, it: Case) -> Disagreement {
  Disagreement {
    id: it.pair.id,
    station: access.station(db, it.pair.id.station_id).name,
    routine: side(db, it.pair.routine, it.comparison.routine),
    senior: side(db, it.pair.senior, it.comparison.senior),
  }
}

fn side(db: State, audit: Audit, answer: Answer) -> Side {
  Side {
    auditor: account.name_of(db, audit.auditor_id),
    level: audit.level,
    answer: reports.shown(answer),
  }
}
