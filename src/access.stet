// Who may see and do what. Queries and mutations ask these functions, and don't test the user
// themselves.

import calls
import time { Date }
import server/backend { User }
import server/private_rows
import ../share/levels { Level }
import ../share/roles
import ./plant_clock
import ./sheet
import ./state { Answer, AuditId, State, Station, Wording }

pub fn permit_setup(rank: Int) {
  claim succeeds == roles.sets_up_plant(rank)

  if not roles.sets_up_plant(rank) {
    fail calls.forbidden("Only a manager or an admin can set up stations and the checklist.")
  }
}

pub fn may_report_fix(rank: Int) -> Bool {
  claim result == (roles.with_rank(rank) is :team_leader | :supervisor | :manager)

  levels.of_rank(rank) is not none
}

// Whether someone of this rank may change an action's owner and due date.
pub fn may_plan(rank: Int) -> Bool {
  claim result == (roles.with_rank(rank) is :supervisor | :manager)

  levels.of_rank(rank)?.is_senior() == true
}

// Everyone who is signed in may see every station.
pub fn station(db: State, id: Str) -> Station {
  db.stations.get(id) else fail calls.not_found("There's no such station.")
}

// Returns a question's newest wording, and that wording's id.
pub fn latest_wording(db: State, question_id: Str) -> (Text, Wording) {
  newest = db.wordings.all_with_key(it => it.question, question_id).reversed().limit(1).to_list()
  newest.first() else fail calls.not_found("There's no such question.")
}

// Returns the level at which this person would audit the station today, or says why they can't.
pub fn level_to_audit(db: State, person_id: Str, rank: Int, station_id: Str, today: Date) -> Level {
  // The rules would all hold if every audit were refused, so this says exactly when one isn't.
  claim succeeds
    == (levels.of_rank(rank) is some(own)
      and db.stations.row(station_id) is some(saved)
      and not saved.is_retired
      and db.checklist.size > 0
      and sheet.may_add(db.sheet(station_id, today), db.is_closed(today), person_id, own)
      and db.sheet(station_id, today).count(it => it.auditor_id == person_id)
        < sheet.max_per_person)
  claim if succeeds { levels.of_rank(rank) == result }

  level = levels.of_rank(rank)
    else fail calls.forbidden("Admins don't audit. That's for the three levels.")
  if station(db, station_id).is_retired { fail calls.forbidden("This station has been retired.") }
  if db.checklist.is_empty() { fail calls.forbidden("The checklist has no questions yet.") }
  (audits, is_closed) = (db.sheet(station_id, today), db.is_closed(today))
  if not sheet.may_add(audits, is_closed, person_id, level) {
    fail calls.forbidden(if is_closed { day_is_closed } else { already_audited })
  }

  if audits.count(it => it.auditor_id == person_id) >= sheet.max_per_person {
    fail calls.forbidden(
      "You've audited this station {sheet.max_per_person} times today, which is the limit."
    )
  }

  level
}

const already_audited =
  "You've already audited this station today, so another audit wouldn't be blind."

const day_is_closed = "Today's answers have already opened to everyone, since the server's clock was set back after midnight. Audit this station once the next day has begun."

// The page asks this, so that it only offers an audit that the server would take.
pub fn audit_refusal(db: State, user: User, station_id: Str, today: Date) -> Text? {
  _ = level_to_audit(db, user.id, user.role, station_id, today) catch refusal {
    return refusal.message
  }

  none
}

// ## Answers

// Who is asking, and on which day. Only this module can make one, so a query can't ask as someone
// else, or as if it were tomorrow.
pub check Viewer { pub readonly id: Text, pub readonly today: Date }

// This reads the clock itself, so that a query has no time to get wrong.
pub fn viewer(user: User) -> Viewer {
  claim result.id == user.id
  claim any Clock.now returned now { result.today == plant_clock.day_of(now) }

  Viewer { id: user.id, today: plant_clock.day_of(Clock.now()) }
}

// Whether a station's answers of that day are sealed from the viewer.
pub fn is_sealed(db: State, viewer: Viewer, station_id: Str, day: Date) -> Bool {
  claim result or db.could_have_read(viewer.id, station_id, day)

  is_over = day < viewer.today and db.is_closed(day)
  not sheet.is_open_to(db.sheet(station_id, day), is_over, viewer.id)
}

// No answers from before this day are sealed from the viewer. It's today, unless an earlier day's
// end hasn't been saved yet.
pub fn first_day_with_seals(db: State, viewer: Viewer) -> Date {
  running = db.days.all_by(it => it.ends.index).limit(1).keys()
  if running.first() is some(day) and day < viewer.today { day } else { viewer.today }
}

// Returns none if the answers are sealed from the viewer, or if there's no such audit. main.stet
// claims that no query has another way to them.
pub fn answers(db: State, viewer: Viewer, id: AuditId) -> List<Answer>? {
  claim (result is not none)
    == (db.answers.row((id.station_id, id.day, id.position)) is not none
      and ((id.day < viewer.today and db.days.row(id.day) == :closed)
        or (any audit in db.sheet(id.station_id, id.day) { audit.auditor_id == viewer.id })))
  claim if result is not none {
    result == db.saved_answers(id) and db.could_have_read(viewer.id, id.station_id, id.day)
  }

  if is_sealed(db, viewer, id.station_id, id.day) { return none }
  stored = try db.answers.get((id.station_id, id.day, id.position))
  stored.read(private_rows.read_as(stored.owner))
}

// The answers at position `partner` on the same sheet as `id`.
pub fn partner_answers(db: State, viewer: Viewer, id: AuditId, partner: Size?) -> List<Answer>? {
  answers(db, viewer, AuditId { ..id, position: try partner })
}
