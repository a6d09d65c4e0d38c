// Plays generated histories on the real server, and compares what each person sees of the actions,
// may do to them and is reminded of, with a plain model that follows the rules' words and shares
// none of the code.
import calls { Edit }
import time { Date }
import extra/data_table { Query }
import server/scenarios { TestClient, move_clock, wait }
import ../share/action_status { ActionStatus }
import ../share/roles { Role }
import ./action { ActionKey, FixNote }
import ./action_lists
import ./action_summary { ActionSummary }
import ./actions { Plan }
import ./checklist
import ./helpers { id_of, signed_in, skip }
import ./main { play }
import ./people
import ./plant { Plant, assigned_plant, entries, id_at, submit_now }
import ./reminders { Fix, LastFail }
import ./reports
import ./stations

type Who = tom | tina | sven | mia
type Place = wheels | doors  // in the order of their lines
type Topic = gloves | torque | tidy
type Gap = Int where 1 <= it <= 6
type DaysAhead = Int where -1 <= it <= 3

data Attempt { who: Who, passes: [Bool; 3] }
data Change { who: Who, topic: Topic, owner: Who?, due: DaysAhead }

// Most rounds stay on the same day, since that's where the seal matters.
type Event =
  | nothing
  | next_day
  | skip(Gap)
  | skip_a_month(Gap)
  | toggle_station
  | toggle(Topic)
  | give_role(Who, Role)

// These happen in order, at one station. `fixers` has one for each question.
data Round {
  place: Place,
  first: Attempt,
  change: Change,
  fixers: [Who?; 3],
  second: Attempt,
  event: Event,
}

// ## The model

type Deed = failed(is_senior: Bool) | passed | fixed | assigned(Who?) | rescheduled(Date)
data Logged { who: Who, deed: Deed, day: Date, audit_number: Int = 0 }
data Case { place: Place, topic: Topic, number: Int, log: List<Logged> }

fn Case.status(self) -> ActionStatus {
  match @log.last()?.deed {
    some(:passed) => :closed
    some(:fixed) => :waiting
    else => :open
  }
}

fn Case.fixes(self) -> Int { @log.count(it => it.deed is :fixed) }

fn Case.follows_fix(self, i: Int) -> Bool { i > 0 and @log[i - 1].deed is :fixed }

fn Case.due(self) -> Date {
  for i, it in reverse @log {
    if it.deed is :rescheduled(date) { return date }
    if it.deed is :failed(_) and (i == 0 or @follows_fix(i)) {
      return plus(it.day, [7, 7, 7, 7, 7, 6, 5][it.day.weekday() - 1])
    }
  }

  panic("a log begins with a fail")
}

fn plus(day: Date, count: Int) -> Date { day.plus_days(count) else panic("that's in range") }

data Model {
  cases: List<Case> = [],
  audits: List<(Who, Place, Date)> = [],
  today: Date = Date { year: 2027, month: 3, day: 1 },
  roles: [Role; 4] = [:team_leader, :team_leader, :supervisor, :manager],
  is_in_use: [Bool; 2] = [true, true],
  asked: List<Topic> = [:gloves, :torque, :tidy],
}

fn Model.is_senior(self, who: Who) -> Bool { @roles[Int(who)] is :supervisor | :manager }

// Counts an audit that the server has taken, and returns the number of each fail's action.
fn Model.audit(edit self, place: Place, attempt: Attempt) -> List<Int?> {
  (who, is_senior) = (attempt.who, @is_senior(attempt.who))
  @audits.push((who, place, @today))
  var numbers = List<Int?>()
  for topic in copy @asked {
    found = @cases.find_where(
      it => it.place == place and it.topic == topic and it.status() is not :closed
    )
    logged = Logged { who, deed: :passed, day: @today, audit_number: @audits.size }
    if attempt.passes[Int(topic)] {
      numbers.push(none)
      i = found else continue
      log = copy @cases[i].log
      is_confirmed = log.last() is some(last)
        and last.deed is :fixed
        and last.who != who
        and (is_senior or not log.any(it => it.deed is :failed(true)))
      if is_confirmed { @cases[i].log.push(logged) }
    } else {
      number = @cases.count(it => it.place == place and it.topic == topic) + 1
      if found is none { @cases.push(Case { place, topic, number, log: [] }) }
      edit case = @cases[found else @cases.size - 1]
      case.log.push(Logged { ..logged, deed: :failed(is_senior) })
      numbers.push(case.number)
    }
  }

  numbers
}

// Without today's audits, and without all that came after one opened or reopened it.
fn Model.seen_by(self, reader: Who, case: Case) -> Case? {
  if @audits.has((reader, case.place, @today)) { return case }
  var log = List<Logged>()
  for i, it in case.log {
    if it.day != @today or it.audit_number == 0 {
      log.push(it)
    } else if i == 0 or case.follows_fix(i) {
      break
    }
  }

  if log.is_empty() { none } else { Case { ..case, log } }
}

fn Model.status(self, case: Case) -> ActionStatus {
  is_active = @is_in_use[Int(case.place)] and @asked.has(case.topic)
  if is_active or case.status() is :closed { case.status() } else { :set_aside }
}

fn Model.owner(self, case: Case) -> Who? {
  :assigned(some(who)) =
    (try case.log.last_where(it => it.deed is :assigned(_))).deed else return none
  if @roles[Int(who)] is :admin and case.status() is not :closed { none } else { who }
}

// Doors is assigned to Tom and Sven, and Wheels to nobody.
fn Model.has_station(self, who: Who, place: Place) -> Bool {
  place is :wheels
    or who is :tom | :sven
    or [Who.tom, :sven].all(it => @roles[Int(it)] != @roles[Int(who)])
}

fn Model.is_on_today(self, who: Who, case: Case) -> Bool {
  (role, has_it) = (@roles[Int(who)], @has_station(who, case.place))
  @status(case) is :open
    and (@owner(case) == who
      or (role is :team_leader and has_it and @owner(case) is none)
      or (role is :supervisor and has_it and case.due() < @today))
}

fn Model.listed(self, reader: Who, status: ActionStatus) -> List<Case> {
  found = @cases.filter_map(it => @seen_by(reader, it)).filter(it => @status(it) == status)
  if status is :closed {
    return found.sorted_by(it => (-it.log[it.log.size - 1].audit_number, Int(it.topic)))
  }

  found.sorted_by(it => (it.due(), Int(it.place), @asked.find(it.topic) else 3, Int(it.topic)))
}

// Every fail is in a log here, and `audit_number` says which was submitted last.
fn Model.last_fail(self, reader: Who, place: Place, topic: Topic) -> Logged? {
  has_audited = @audits.has((reader, place, @today))
  @cases
    .filter(it => it.place == place and it.topic == topic)
    .flat_map(it => copy it.log)
    .filter(it => it.deed is :failed(_) and @today <= plus(it.day, 30))
    .filter(it => it.day != @today or has_audited)
    .max_by(it => it.audit_number)
}

// ## The real server

// The lists are in the order of Who.
data Real { plant: Plant, clients: List<TestClient>, person_ids: List<Text> }

fn Real.station_id(self, place: Place) -> Text {
  if place is :doors { @plant.doors } else { @plant.wheels }
}

fn Real.id(self, place: Place, topic: Topic, number: Int) -> Text {
  id_at(ActionKey {
    station_id: @station_id(place),
    question_id: @plant.questions[Int(topic)],
    number,
  })
}

fn Real.summary(self, model: Model, case: Case) -> ActionSummary {
  ActionSummary {
    id: @id(case.place, case.topic, case.number),
    station: ["Wheels", "Doors"][Int(case.place)],
    line: ["Chassis", "Trim"][Int(case.place)],
    question: ["Gloves?", "Torque?", "Tidy?"][Int(case.topic)],
    status: model.status(case),
    owner: model.owner(case).map(who => Text(who.name)),
    due: case.due(),
    fails: case.log.count(it => it.deed is :failed(_)),
    is_overdue: model.status(case) is :open and case.due() < model.today,
    was_reopened: List
      .filled_by(case.log.size, i => case.follows_fix(i) and case.log[i].deed is :failed(_))
      .has(true),
  }
}

// No two notes are alike, so a reminder can't quote the wrong one unnoticed.
fn audit_note(audit_number: Int, topic: Topic) -> Text { "Audit {audit_number}, {topic.name}" }

fn fix_note(case: Case, fix_number: Int) -> FixNote {
  FixNote.of("{case.place.name}, {case.topic.name} {case.number}, fix {fix_number}")
    else panic("that's short")
}

// model.tests covers which audits are taken.
fn Real.audit(self, edit model: Model, place: Place, attempt: Attempt) {
  wait(1s)
  client = @clients[Int(attempt.who)]
  verdicts = model.asked.map(it => if attempt.passes[Int(it)] { "P" } else { "F" }).join("")
  notes = model.asked.map(it => audit_note(model.audits.size + 1, it))
  given = entries(model.asked.map(it => copy @plant.questions[Int(it)]), verdicts, notes: notes)
  id = client.send(submit_now(@station_id(place), given)) catch refusal {
    expect refusal.kind is :forbidden
    return
  }

  lines = client.send(Server.reports.one(id.station_id, id.day, id.position)).lines else []
  numbers = model.audit(place, attempt)
  expect lines.map(line => copy line.action_id)
    == List.filled_by(numbers.size, i => numbers[i].map(it => @id(place, model.asked[i], it)))
}

// Tries a fix, or else the change, on the question's latest action.
fn Real.act(self, edit model: Model, who: Who, place: Place, topic: Topic, change: Change?) {
  i = model.cases.find_last_where(it => it.place == place and it.topic == topic) else return
  (case, client) = (copy model.cases[i], @clients[Int(who)])
  (id, seen) = (@id(place, topic, case.number), model.seen_by(who, case))
  var deeds: List<Deed> = [:fixed], is_valid = true
  var may = model.roles[Int(who)] is not :admin
  refusal: calls.CallErrorKind? = {
    if change is some(wanted) {
      (owner, due) = (model.owner(case), plus(model.today, wanted.due))
      deeds.clear()
      if wanted.owner != owner { deeds.push(:assigned(wanted.owner)) }
      if due != case.due() { deeds.push(:rescheduled(due)) }
      may = model.is_senior(who)
      is_valid = (wanted.due >= 0 or due == case.due())
        and wanted.owner.map(it => model.roles[Int(it)]) != :admin
      was = Plan { owner_id: owner.map(it => copy @person_ids[Int(it)]), due: case.due() }
      plan = Plan { owner_id: wanted.owner.map(it => copy @person_ids[Int(it)]), due }
      _ = client.send(Server.actions.replan(id, Edit.of(was, plan)))
    } else {
      client.send(Server.actions.report_fix(id, fix_note(case, case.fixes() + 1)))
    }

    none
  } catch e {
    some(e.kind)
  }

  expect refusal == match seen {
    none => some(:not_found)
    some(_) if not may => some(:forbidden)
    some(shown) if model.status(shown) is not :open or not is_valid => some(:invalid)
    some(_) => none
  }

  if refusal is none {
    for deed in deeds {
      model.cases[i].log.push(Logged { who, deed, day: model.today })
    }
  }
}

fn Real.apply(edit self, edit model: Model, place: Place, event: Event) {
  match event {
    :nothing => {}
    :next_day => @skip(edit model, 1)
    :skip(days) => @skip(edit model, days)
    :skip_a_month(days) => @skip(edit model, 26 + days)
    :toggle_station => {
      @plant.admin.send(
        Server.stations.set_retired(@station_id(place), model.is_in_use[Int(place)])
      )
      model.is_in_use[Int(place)] = not model.is_in_use[Int(place)]
    }
    :toggle(topic) => {
      is_asked = model.asked.has(topic)
      @plant.admin.send(Server.checklist.set_retired(@plant.questions[Int(topic)], is_asked))
      if is_asked { model.asked.retain(it => it != topic) } else { model.asked.push(topic) }
    }
    :give_role(who, role) => {
      @plant.admin.send(Server.people.set_role(@person_ids[Int(who)], role))
      model.roles[Int(who)] = role
    }
  }
}

fn Real.skip(edit self, edit model: Model, days: Int) {
  model.today = plus(model.today, days)
  move_clock(24h * days)
  wait(3s)
  @plant.admin = signed_in("admin")
  @clients = Who.all.map(who => signed_in(who.name))
}

// ## Comparing them

fn Real.compare(self, model: Model, reader: Who, place: Place) {
  (client, query) = (@clients[Int(reader)], Query { page_size: 100 })
  for status in ActionStatus.all {
    page = client.send(Server.action_lists.with_status(status, none, query)).page
    expect page.rows == model.listed(reader, status).map(it => @summary(model, it))
    expect page.total == page.rows.size
  }

  todays = model.listed(reader, :open).filter(it => model.is_on_today(reader, it))
  expect client.send(Server.action_lists.mine(query)).rows == todays.map(it => @summary(model, it))

  for case in model.cases {
    if case.place != place or case.log[case.log.size - 1].day != model.today { continue }
    call = Server.actions.one(@id(case.place, case.topic, case.number))
    seen = model.seen_by(reader, case) else {
      expect client.send(call) fails e and e.kind is :not_found
      continue
    }

    shown = client.send(call)
    expect shown.summary == @summary(model, seen)
    expect shown.history.map(it => (copy it.who, it.day))
      == seen.log.map(it => (Text(it.who.name), it.day))
  }
}

fn Real.compare_reminders(self, model: Model, reader: Who, place: Place) {
  shown = @clients[Int(reader)].send(Server.reminders.at_station(@station_id(place)))
  for topic in model.asked {
    question_id = @plant.questions[Int(topic)]
    expect shown.fails.get(question_id)
      == model.last_fail(reader, place, topic).map(it => LastFail {
        day: it.day,
        who: it.who.name,
        note: audit_note(it.audit_number, topic),
        wording_id: question_id,
      })

    waiting = model.cases
      .filter_map(it => model.seen_by(reader, it))
      .first_where(it => it.place == place and it.topic == topic and it.status() is :waiting)
    expect shown.fixes.get(question_id) == waiting.map(case => {
      fixed = case.log[case.log.size - 1]
      Fix { day: fixed.day, who: fixed.who.name, note: fix_note(case, case.fixes()) }
    })
  }
}

test "what each person sees of the actions, and may do to them, matches a plain model" (
  rounds: [Round; 10],
) with scenarios {
  set_time_limit(3m)
  play(() => {
    plant = assigned_plant()
    var model = Model {}
    var real = Real {
      plant,
      clients: Who.all.map(who => signed_in(who.name)),
      person_ids: Who.all.map(who => id_of(who.name)),
    }

    for round in rounds {
      place = round.place
      real.audit(edit model, place, round.first)
      real.act(edit model, round.change.who, place, round.change.topic, round.change)
      for topic in Topic.all {
        if round.fixers[Int(topic)] is some(who) { real.act(edit model, who, place, topic, none) }
      }

      real.audit(edit model, place, round.second)
      for reader in Who.all { real.compare(model, reader, place) }
      for reader in Who.all { real.compare_reminders(model, reader, place) }
      real.apply(edit model, place, round.event)
      for it in Place.all { real.compare_reminders(model, round.first.who, it) }
    }
  })
}
