// Finding the pairs of audits that the ranking counts.
import time { Date }
import ../share/levels { Level }
import ../share/scope { Scope }
import ./access { Viewer }
import ./comparison { Comparison }
import ./schedule
import ./sheet { Audit }
import ./state { AuditId, State }

// `id` is the senior audit's.
pub data Pair { id: AuditId, routine: Audit, senior: Audit, comparisons: List<Comparison> }

// Each senior audit in the scope is in one of these three. A pair that's sealed from the viewer is
// only counted, or they could work out its answers from how the ranking moved.
pub data Counts {
  paired: Int = 0,
  sealed: Int = 0,
  unpaired: Int = 0,
  pairs: ProofOnly<List<Pair>> = proof_only([]),  // Only claims see these, so they take no memory.
}

// Gives each pair to `visit`, and doesn't keep it. A few years of answers wouldn't fit in the
// memory that a request may use.
pub fn walk(db: State, viewer: Viewer, scope: Scope, visit: fn(Pair)) -> Counts {
  claim every pair in result.pairs { is_true_pair(db, pair) }
  claim result.paired == result.pairs.size

  since = match scope.period.days {
    some(days) => schedule.days_before(viewer.today, days - 1)
    none => time.date(Moment.epoch())
  }

  var counts = Counts {}
  for (station_id, station) in db.stations_by_line() {
    if scope.line is some(line) and station.line != line { continue }
    for day in db.days_audited(station_id, since, viewer.today) {
      found = on_sheet(db, viewer, station_id, day, scope.level)
      for pair in found.pairs {
        visit(pair)
        counts.pairs = proof_only(counts.pairs + [pair])
      }

      counts.paired += found.pairs.size
      counts.sealed += found.sealed
      counts.unpaired += found.unpaired
    }
  }

  counts
}

data Found { pairs: List<Pair> = [], sealed: Int = 0, unpaired: Int = 0 }

fn on_sheet(db: State, viewer: Viewer, station_id: Str, day: Date, only: Level?) -> Found {
  claim every pair in result.pairs { is_true_pair(db, pair) }

  // No senior audit is dropped or counted twice.
  spec on_it = db.sheet(station_id, day)
  claim result.pairs.size + result.sealed + result.unpaired
    == on_it.count(it => it.level != :team_leader and (only else it.level) == it.level)
  claim every i in 1..result.pairs.size {
    result.pairs[i - 1].id.position < result.pairs[i].id.position
  }

  audits = db.sheet(station_id, day)
  var found = Found {}
  for position, senior in audits {
    if not senior.level.is_senior() or (only is not none and only != senior.level) { continue }
    id = AuditId { station_id, day, position }
    match sheet.partner(audits, position) {
      none => found.unpaired += 1
      some(partner) => match compared(db, viewer, id, partner) {
        none => found.sealed += 1
        some(comparisons) =>
          found.pairs.push(Pair { id, routine: audits[partner], senior, comparisons })
      }
    }
  }

  found
}

fn compared(db: State, viewer: Viewer, id: AuditId, partner: Size) -> List<Comparison>? {
  routine = try access.partner_answers(db, viewer, id, partner)
  comparison.compare(routine, try access.answers(db, viewer, id))
}

// The pair is a senior audit and the last team leader's before it on the same sheet, and it
// compares what those two saved, on each wording that both answered.
pub spec fn is_true_pair(db: State, pair: Pair) -> Bool {
  (audits, position) = (db.sheet(pair.id.station_id, pair.id.day), pair.id.position)
  position < audits.size
    and audits[position] == pair.senior
    and sheet.partner(audits, position) is some(partner)
    and audits[partner] == pair.routine
    and db.saved_answers(AuditId { ..pair.id, position: partner }) is some(routine)
    and db.saved_answers(pair.id) is some(senior)
    and (every it in pair.comparisons {
      routine.has(it.routine)
        and senior.has(it.senior)
        and it.routine.wording_id == it.senior.wording_id
    })
    and pair.comparisons.size
      == senior.count(answer => routine.any(it => it.wording_id == answer.wording_id))
}
