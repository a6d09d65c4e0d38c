// Plays generated histories on the real server, and compares the ranking and each question's page
// with a plain model that shares none of their code.
import server/scenarios { TestClient, move_clock, wait }
import ../share/levels { Level }
import ../share/roles { Role }
import ../share/scope { Period, Scope }
import ../share/tally { Tally }
import ./audits { Entry }
import ./checklist { Phrasing }
import ./evidence
import ./helpers { id_of, signed_in, skip }
import ./main { play }
import ./people
import ./plant { phrasing_of, reword, small_plant, submit_now }
import ./ranking
import ./state { QuestionText }
import ./stations { Details }

type Who = tom | tina | sven | mia
type Topic = gloves | torque | tidy

table Place | line: Str {
  doors     | "Trim"
  seats     | "Trim"
  wheels    | "Chassis"
}

// These add up to the last day of each period, and to the day after it.
table Gap     | days: Int {
  night       | 1
  near_month  | 29
  two_months  | 60
  nine_months | 275
}

data Attempt { who: Who, place: Place, passes: [Bool; 3] }

type Event =
  | next_day
  | skip(Gap)
  | reword(Topic)
  | retire_or_restore(Topic)
  | close_or_reopen(Place)
  | give_role(Who, Role)

// The ranking is read with these filters after the attempts, and again after the event.
data Round { attempts: [Attempt; 4], event: Event, filters: Filters }
data Filters { period: Period, line_of: Place?, level: Level? }

// ## The model

// `wordings` counts each question's rewordings, and has none for one that wasn't asked.
data Done { attempt: Attempt, role: Role, day: Int, wordings: List<Int?> }

data Model {
  history: List<Done> = [],
  today: Int = 0,
  roles: [Role; 4] = [:team_leader, :team_leader, :supervisor, :manager],
  rewordings: [Int; 3] = [0, 0, 0],
  is_asked: [Bool; 3] = [true, true, true],
  is_in_use: [Bool; 3] = [true, true, true],
}

fn Model.text_of(self, topic: Topic) -> QuestionText {
  text = ["Gloves?", "Torque?", "Tidy?"][Int(topic)] + "?".repeat(@rewordings[Int(topic)])
  QuestionText.of(text) else panic("that's short enough")
}

fn Model.audits_today(self, who: Who, place: Place) -> Int {
  @history.count(it => it.day == @today and it.attempt.place == place and it.attempt.who == who)
}

// Returns whether the audit is accepted.
fn Model.audit(edit self, attempt: Attempt) -> Bool {
  role = @roles[Int(attempt.who)]
  if role is :admin or not @is_in_use[Int(attempt.place)] or not @is_asked.has(true) {
    return false
  }

  allowed = if role is :team_leader { 25 } else { 1 }
  if @audits_today(attempt.who, attempt.place) >= allowed { return false }
  wordings = List.filled_by(3, i => if @is_asked[i] { some(@rewordings[i]) } else { none })
  @history.push(Done { attempt, role, day: @today, wordings })
  true
}

fn Model.apply(edit self, event: Event) {
  match event {
    :next_day => @today += 1
    :skip(gap) => @today += gap.days
    :reword(topic) => @rewordings[Int(topic)] += 1
    :retire_or_restore(topic) => @is_asked[Int(topic)] = not @is_asked[Int(topic)]
    :close_or_reopen(place) => @is_in_use[Int(place)] = not @is_in_use[Int(place)]
    :give_role(who, role) => @roles[Int(who)] = role
  }
}

fn Model.is_counted(self, senior: Done, filters: Filters) -> Bool {
  age = @today - senior.day
  is_recent = match filters.period {
    :month => age < 30
    :quarter => age < 90
    :year => age < 365
    :ever => true
  }

  is_recent
    and senior.role is not :team_leader
    and (filters.level?.name else senior.role.name) == senior.role.name
    and (filters.line_of else senior.attempt.place).line == senior.attempt.place.line
}

data Expected { pairs: List<(Done, Done)> = [], unpaired: Int = 0, sealed: Int = 0 }

fn Model.shown_to(self, reader: Who, filters: Filters) -> Expected {
  var expected = Expected {}
  for i, senior in @history {
    if not @is_counted(senior, filters) { continue }
    place = senior.attempt.place
    routine = @history[..i].last_where(it => {
      it.role is :team_leader and it.day == senior.day and it.attempt.place == place
    })

    match routine {
      none => expected.unpaired += 1
      some(_) if senior.day == @today and @audits_today(reader, place) == 0 => expected.sealed += 1
      some(partner) => expected.pairs.push((partner, senior))
    }
  }

  expected
}

fn Expected.tally(self, topics: [Topic]) -> Tally {
  var counts = Tally {}
  for (routine, senior) in @pairs {
    for i in topics.map(topic => Int(topic)) {
      if senior.wordings[i] is none or senior.wordings[i] != routine.wordings[i] { continue }
      match (routine.attempt.passes[i], senior.attempt.passes[i]) {
        (true, true) => counts.both_passed += 1
        (true, false) => counts.senior_failed += 1
        (false, true) => counts.routine_failed += 1
        (false, false) => counts.both_failed += 1
      }
    }
  }

  counts
}

// Compares the shares by multiplying out, so nothing is rounded.
fn may_come_before(a: Tally, b: Tally) -> Bool {
  (a_differs, b_differs) = (a.senior_failed + a.routine_failed, b.senior_failed + b.routine_failed)
  (a_agrees, b_agrees) = (a.both_passed + a.both_failed, b.both_passed + b.both_failed)
  (a_differs * b_agrees, a_differs, a.senior_failed)
    >= (b_differs * a_agrees, b_differs, b.senior_failed)
}

// ## The real server

// The lists are in the order of Who, Place and Topic.
data Real {
  admin: TestClient,
  clients: List<TestClient>,
  person_ids: List<Text>,
  station_ids: List<Text>,
  question_ids: List<Text>,
}

fn set_up() -> Real {
  plant = small_plant()
  seats = plant.admin.send(Server.stations.add(Details { name: "Seats", line: "Trim" }))
  Real {
    admin: plant.admin,
    clients: Who.all.map(who => signed_in(who.name)),
    person_ids: Who.all.map(who => id_of(who.name)),
    station_ids: [plant.doors, seats, plant.wheels],
    question_ids: plant.questions,
  }
}

// Returns whether the audit is accepted. `model` says which questions to expect.
fn Real.audit(self, model: Model, attempt: Attempt) -> Bool {
  (client, station_id) = (@clients[Int(attempt.who)], @station_ids[Int(attempt.place)])
  entries = client.send(Server.audits.briefing(station_id)).questions.map(asked => {
    topic =
      Topic.all.first_where(it => model.text_of(it) == asked.text) else panic("an old wording")
    verdict = if attempt.passes[Int(topic)] { state.Verdict.passed } else { :failed }
    Entry { wording_id: asked.wording_id, verdict }
  })

  expect entries.size == model.is_asked.count(it => it)
  _ = client.send(submit_now(station_id, entries)) catch refusal {
    expect refusal.kind is :forbidden
    return false
  }

  true
}

fn Real.apply(edit self, event: Event, before: Model, after: Model) {
  match event {
    :next_day | :skip(_) => {
      move_clock(24h * (after.today - before.today))
      wait(3s)
      @admin = signed_in("admin")  // Their sessions may have ended.
      @clients = Who.all.map(who => signed_in(who.name))
    }
    :reword(topic) => {
      id = @question_ids[Int(topic)]
      expect phrasing_of(@admin, id) == Phrasing { text: before.text_of(topic) }
      reword(@admin, id, text: after.text_of(topic))
    }
    :retire_or_restore(topic) => @admin.send(
      Server.checklist.set_retired(@question_ids[Int(topic)], not after.is_asked[Int(topic)])
    )
    :close_or_reopen(place) => @admin.send(
      Server.stations.set_retired(@station_ids[Int(place)], not after.is_in_use[Int(place)])
    )
    :give_role(who, role) => @admin.send(Server.people.set_role(@person_ids[Int(who)], role))
  }
}

// ## Comparing them

fn Real.compare(self, model: Model, reader: Who, filters: Filters) {
  line = filters.line_of.map(place => Text(place.line))
  scope = Scope { period: filters.period, line, level: filters.level }
  (client, expected) = (@clients[Int(reader)], model.shown_to(reader, filters))
  shown = client.send(Server.ranking.of_questions(scope))
  expect (shown.paired, shown.unpaired, shown.sealed)
    == (expected.pairs.size, expected.unpaired, expected.sealed)
  expect shown.total == expected.tally(Topic.all)

  compared = Topic.all.filter(topic => expected.tally([topic]) != Tally {})
  expect shown.questions.size == compared.size
  for i in 1..shown.questions.size {
    expect may_come_before(shown.questions[i - 1].tally, shown.questions[i].tally)
  }

  for topic in compared {
    (question_id, tally) = (@question_ids[Int(topic)], expected.tally([topic]))
    is_retired = not model.is_asked[Int(topic)]
    expect shown.questions.has(ranking.Ranked {
      question_id,
      text: model.text_of(topic),
      is_retired,
      tally,
    })

    page = client.send(Server.evidence.about(question_id, scope))
    expect page.tally == tally and page.sealed == expected.sealed
    expect page.wordings.size == model.rewordings[Int(topic)] + 1
    for rewordings, wording in page.wordings.reversed() {
      pairs = expected.pairs.filter(((_, senior)) => senior.wordings[Int(topic)] == rewordings)
      expect wording.tally == Expected { pairs }.tally([topic])
    }
  }
}

const unfiltered = Filters { period: :quarter, line_of: none, level: none }

fn play_rounds(rounds: [Round]) {
  play(() => {
    var real = set_up(), model = Model {}
    for round in rounds {
      for attempt in round.attempts { expect real.audit(model, attempt) == model.audit(attempt) }
      for reader in Who.all { real.compare(model, reader, unfiltered) }
      real.compare(model, round.attempts[0].who, round.filters)

      before = copy model
      model.apply(round.event)
      real.apply(round.event, before, model)
      for period in Period.all {
        real.compare(model, round.attempts[0].who, Filters { ..round.filters, period })
      }
    }
  })
}

test "the ranking matches a plain model" (rounds: [Round; 8]) with scenarios {
  set_time_limit(3m)
  play_rounds(rounds)
}

test "the ranking matches the model on the last day of each period, and on the next"
    with scenarios {
  set_time_limit(3m)
  attempts = [
    Attempt { who: :tom, place: :doors, passes: [true, true, true] },
    Attempt { who: :sven, place: :doors, passes: [true, false, false] },
    Attempt { who: :tina, place: :doors, passes: [false, true, false] },
    Attempt { who: :mia, place: :doors, passes: [true, false, false] },
  ]

  // The first round's audits get to be 30, 90 and 365 days old, when the second's are a day
  // younger.
  gaps = [Gap.night, :near_month, :two_months, :nine_months]
  play_rounds(gaps.map(gap => Round { attempts, event: :skip(gap), filters: unfiltered }))
}
