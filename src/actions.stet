// One action: reading it, reporting its fix, and changing its owner and due date.
import calls { Edit }
import time { Date }
import server/backend { Request, Tx, User }
import ../share/clock_time { ClockTime }
import ./access { Viewer }
import ./account
import ./action { Action, ActionKey, HistoryEntry, FixNote, Inspection }
import ./action_summary { ActionSummary }
import ./ledger { SeenAction }
import ./plant_clock
import ./retirements { Retired }
import ./roster { Roster }
import ./state { AuditId, database, State }
import ./stations { Auditor }

pub type Need =
  | fix(from: List<Text>)  // from any team leader, if it names nobody
  | pass(fixer: Text, needs_senior: Bool)
  | put_back(station: Bool, question: Bool)
  | nothing

// An audit's answer, with the wording that it answered.
pub data Finding { audit: AuditId, question: Text, standard: Text, note: Text }

pub type Happening =
  | failed(Finding)
  | passed(Finding)
  | fixed(note: Text)
  | assigned(owner: Text?)
  | rescheduled(due: Date)

pub data HistoryLine { who: Text, day: Date, time: ClockTime, what: Happening }

pub data Plan { owner_id: Text?, due: Date }
pub data Planning { plan: Plan, candidates: List<Auditor> }

pub data ActionPage {
  summary: ActionSummary,
  need: Need,
  may_fix: Bool,
  planning: Planning?,         // none unless the reader may change it now
  history: List<HistoryLine>,  // earliest first
}

export query one(user: User, request: Request, id: Text) -> ActionPage {
  (viewer, auditors) = (access.viewer(user), roster.current())
  database.read(request, db => {
    SeenAction { key, seen, history } = ledger.seen_by(db, viewer).find(id)
    retired = retirements.of_action(db, key)
    summary = action_summary.of_action(db, auditors, viewer, key, seen, retired)
    ActionPage {
      need: need_of(db, auditors, key, seen, retired),
      may_fix: summary.status is :open and access.may_report_fix(user.role),
      planning: if summary.status is :open and access.may_plan(user.role) {
        Planning { plan: plan_of(seen, auditors), candidates: stations.named(db, auditors) }
      } else {
        none
      },
      history: history.map(entry => history_line(db, viewer, key, entry)),
      summary,
    }
  })
}

export mutation report_fix(user: User, edit db: State, edit tx: Tx, id: Text, note: FixNote) {
  claim if succeeds { access.may_report_fix(old tx.role) }

  SeenAction { key, seen, .. } = ledger.seen_by(db, access.viewer(user)).find(id)
  if not access.may_report_fix(tx.role) { fail calls.forbidden("Admins only read actions.") }
  check_open(db, key, seen)
  db.ledger.add_to_open(key, entry_by(tx, :fixed(note)))
}

// Only what differs is checked and entered, so an overdue action can get a new owner and keep its
// date.
export mutation replan(
  user: User,
  edit db: State,
  edit tx: Tx,
  id: Text,
  change: Edit<Plan>,
) -> Plan {
  claim if succeeds { access.may_plan(old tx.role) }

  (viewer, auditors) = (access.viewer(user), roster.among(tx.members))
  SeenAction { key, seen, .. } = ledger.seen_by(db, viewer).find(id)
  if not access.may_plan(tx.role) {
    fail calls.forbidden("Only a supervisor or a manager can change an action.")
  }

  check_open(db, key, seen)
  saved = plan_of(seen, auditors)
  plan = change.over(saved)
  if plan.owner_id != saved.owner_id {
    if plan.owner_id is some(owner_id) and not auditors.has(owner_id) {
      fail calls.invalid("The owner has to be someone who can audit.", field: "owner_id")
    }

    db.ledger.add_to_open(key, entry_by(tx, :assigned(plan.owner_id)))
  }

  if plan.due != saved.due {
    if plan.due < viewer.today {
      fail calls.invalid("Choose today or a later date.", field: "due")
    }

    db.ledger.add_to_open(key, entry_by(tx, :rescheduled(plan.due)))
  }

  plan
}

fn plan_of(seen: Action, auditors: Roster) -> Plan {
  Plan { owner_id: action_summary.owner_of(seen, auditors), due: seen.due }
}

fn entry_by(tx: Tx, event: action.Event) -> HistoryEntry {
  HistoryEntry { person_id: tx.user_id, at: tx.now, event }
}

// This goes by what the caller sees, since a refusal mustn't tell of a sealed audit.
fn check_open(db: State, key: ActionKey, seen: Action) {
  match action_summary.status_of(seen, retirements.of_action(db, key)) {
    :open => {}
    :waiting => fail calls.invalid("A fix has already been reported, so this wasn't saved.")
    :set_aside =>
      fail calls.invalid("This action is set aside, since its station or question is retired.")
    :closed => fail calls.invalid("This action is closed.")
  }
}

fn need_of(db: State, auditors: Roster, key: ActionKey, seen: Action, retired: Retired) -> Need {
  if action_summary.status_of(seen, retired) is :set_aside {
    return :put_back(retired.station, retired.question)
  }

  station = access.station(db, key.station_id)
  match seen.stage {
    :open => {
      person_ids: List<Text> = match action_summary.owner_of(seen, auditors) {
        some(owner_id) => [owner_id]
        none => station.auditor_ids.filter(it => auditors.get(it) == :team_leader)
      }

      :fix(person_ids.map(it => account.name_of(db, it)))
    }
    :waiting(fixer_id) => :pass(account.name_of(db, fixer_id), seen.needs_senior)
    :closed(_) => :nothing
  }
}

fn history_line(db: State, viewer: Viewer, key: ActionKey, entry: HistoryEntry) -> HistoryLine {
  HistoryLine {
    who: account.name_of(db, entry.person_id),
    day: plant_clock.day_of(entry.at),
    time: plant_clock.time_of(entry.at),
    what: match entry.event {
      :failed(inspection) => :failed(finding(db, viewer, key, inspection))
      :passed(inspection) => :passed(finding(db, viewer, key, inspection))
      :fixed(note) => :fixed(note)
      :assigned(owner_id) => :assigned(owner_id.map(it => account.name_of(db, it)))
      :rescheduled(due) => :rescheduled(due)
    },
  }
}

fn finding(db: State, viewer: Viewer, key: ActionKey, inspection: Inspection) -> Finding {
  audit = AuditId { station_id: key.station_id, day: inspection.day, position: inspection.position }
  answers = access.answers(db, viewer, audit) else panic("a seen history has no sealed audit")
  answer = answers.first_where(it => db.wording(it.wording_id).question_id == key.question_id)
    else panic("the audit answered its action's question")
  wording = db.wording(answer.wording_id)
  Finding { audit, question: wording.text, standard: wording.standard, note: answer.note }
}
