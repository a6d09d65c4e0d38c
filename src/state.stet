// What the server saves. Rows are held in memory, and each change is synced to a log on disk before
// the reply is sent. rules.stet has the rules that every change has to follow.
part rules
part audit_rules
part blindness

import time { Date }
import unicode
import server/members
import server/private_rows { Private }
import server/saved_state
import server/store
import ../share/levels
import ../share/roles { Role }
import ../share/sessions
import ./ledger { Ledger }
import ./plant_clock
import ./sheet { Audit }

// A form shows the message that follows each `where`.
pub type UserName = Text
  where not it.is_blank() and it.char_count() <= 100, "Enter a name of up to 100 characters."

pub type PlaceName = Text
  where not it.is_blank() and it.char_count() <= 60, "Enter a name of up to 60 characters."

pub data Station {
  name: PlaceName,
  line: PlaceName,
  auditor_ids: List<Text> = [],  // the people, at any level, whose list it's on
  due_from: Date,                // the day that it was added, or put back in use
  is_retired: Bool = false,
}

pub type QuestionText = Text
  where not it.is_blank() and it.char_count() <= 200, "Enter a question of up to 200 characters."

pub type Standard = Text where it.char_count() <= 1_000, "Keep this to 1,000 characters."

// One version of a question. `standard` says what a pass looks like.
pub data Wording { question_id: Text, text: QuestionText, standard: Standard, written_at: Moment }

pub data WordingIndexes { question: store.Index<Text> }

pub WordingIndexes is store.Indexes<Text, Wording> {
  fn add_keys(edit self, _id: Text, wording: Wording) { @question.add(wording.question_id) }
}

pub type Verdict = passed | failed
pub type Note = Text where it.char_count() <= 500, "Keep the note to 500 characters."
pub data Answer { wording_id: Text, verdict: Verdict, note: Note }

// An audit goes by its sheet, and its position on that.
pub data AuditId { station_id: Text, day: Date, position: Size }

// days.stet says why a day's end is saved.
pub type DayStatus = running | closed
pub data DayIndexes { ends: store.Due }

pub DayIndexes is store.Indexes<Date, DayStatus> {
  fn add_keys(edit self, day: Date, status: DayStatus) {
    if status is :running { @ends.add(plant_clock.end_of(day)) }
  }
}

pub type State {
  // By user id. Show these to others, and not email addresses.
  pub names: store.Table<Text, UserName> = store.Table(),
  pub stations: store.Table<Text, Station> = store.Table(),  // by id

  // By id, which puts a question's earlier wordings first.
  pub wordings: store.Table<Text, Wording, store.InMemory, WordingIndexes> = store.Table(),
  pub checklist: List<Text> = [],  // the ids of the wordings that are asked now, in order

  // By station id and day. sheet.stet says what a sheet is.
  pub sheets: store.Table<(Text, Date), List<Audit>> = store.Table(),

  // By the parts of an AuditId. A query can only look inside these through access.stet.
  pub answers: store.Table<(Text, Date, Int), Private<List<Answer>>> = store.Table(),

  // Each day on which anyone has audited.
  pub days: store.Table<Date, DayStatus, store.InMemory, DayIndexes> = store.Table(),

  pub ledger: Ledger = Ledger(),  // the actions
}

pub State is store.Tables

// For an id that's taken from a saved row, and not from a caller.
pub fn State.wording(self, id: Str) -> Wording {
  @wordings.get(id) else panic("a wording is never deleted")
}

// By line, and then in the order that they were added.
pub fn State.stations_by_line(self) -> List<(Text, Station)> {
  @stations.all().to_list().sorted_by(((_, station)) => unicode.name_key(station.line))
}

pub fn State.stations_in_use(self) -> List<(Text, Station)> {
  @stations_by_line().filter(((_, station)) => not station.is_retired)
}

pub fn State.lines(self) -> List<Text> {
  var lines = List<Text>()
  for (_, station) in @stations_by_line() {
    if not lines.has(station.line) { lines.push(station.line) }
  }

  lines
}

pub fn State.sheet(self, station_id: Str, day: Date) -> List<Audit> {
  // The claims on pairing and sealing call this too, so they'd share a mistake in it.
  claim result == (@sheets.row((station_id, day)) else [])

  @sheets.get((station_id, day)) else []
}

// The days from `first` through `last` on which a station was audited. A range needs both ends,
// since a clock that was fast leaves sheets that are dated after today.
pub fn State.days_audited(self, station_id: Str, first: Date, last: Date) -> List<Date> {
  @sheets.all().from((station_id, first)).through((station_id, last)).map(row => row.key().1)
}

// Only a claim can call this, so it doesn't get round the seal.
pub spec fn State.saved_answers(self, id: AuditId) -> List<Answer>? {
  stored = try @answers.row((id.station_id, id.day, id.position))
  stored.read(private_rows.read_as(stored.owner))
}

pub fn State.is_closed(self, day: Date) -> Bool { @days.get(day) == :closed }

pub const database = saved_state.Database<State>.new()

// Users sign in with an email address that they've shown is theirs. Their session is in a cookie.
pub const store_options: saved_state.Options = saved_state.Options {
  members: members.Options {
    token_transport: :cookie,
    idle_timeout: sessions.max_idle,
    names: :confirmed_emails,
    top_role: Role.admin.rank(),  // so that an admin who leaves can be removed by another
  },
}
