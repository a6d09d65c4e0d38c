// Setting up the stations, and saying who audits each.
import calls { Edit }
import fields
import unicode
import server/backend { Request, Tx, User }
import ../share/levels { Level }
import ./access
import ./account
import ./plant_clock
import ./roster
import ./state { database, PlaceName, State, Station }

pub data Details { name: PlaceName, line: PlaceName, auditor_ids: List<Text> = [] }
pub data Listed { key id: Text, details: Details, is_retired: Bool }
pub data Auditor { key id: Text, name: Text, level: Level }
pub data Setup { stations: List<Listed>, auditors: List<Auditor> }

pub Details is fields.Fields
pub Listed is fields.Fields

fn details_of(station: Station) -> Details {
  Details { name: station.name, line: station.line, auditor_ids: station.auditor_ids }
}

pub fn named(db: State, auditors: roster.Roster) -> List<Auditor> {
  auditors.map((id, level) => Auditor { id, name: account.name_of(db, id), level })
}

export query setup(user: User, request: Request) -> Setup {
  access.permit_setup(user.role)
  auditors = roster.assignable()
  database.read(request, db => Setup {
    stations: db.stations_by_line().map(((id, station)) => Listed {
      id,
      details: details_of(station),
      is_retired: station.is_retired,
    }),
    auditors: named(db, auditors),
  })
}

export mutation add(edit db: State, edit tx: Tx, details: Details) -> Text {
  access.permit_setup(tx.role)
  id = tx.new_id()
  Details { name, line, auditor_ids } = tidied(db, id, details)
  db.stations.insert(id, Station { name, line, auditor_ids, due_from: plant_clock.day_of(tx.now) })
  id
}

export mutation update(edit db: State, edit tx: Tx, id: Text, change: Edit<Details>) -> Details {
  access.permit_setup(tx.role)
  saved = access.station(db, id)
  details = tidied(db, id, change.over(details_of(saved)))
  Details { name, line, auditor_ids } = details
  db.stations.put(id, Station { ..saved, name, line, auditor_ids })
  details
}

export mutation set_retired(edit db: State, edit tx: Tx, id: Text, is_retired: Bool) {
  access.permit_setup(tx.role)
  var station = access.station(db, id)
  if station.is_retired and not is_retired { station.due_from = plant_clock.day_of(tx.now) }
  station.is_retired = is_retired
  db.stations.put(id, station)
}

// Spells the line as its other stations do, and drops ids that are repeated or aren't anyone's.
// Fails if that line already has a station of this name.
fn tidied(db: State, id: Str, details: Details) -> Details {
  (name, typed_line) = (trimmed(details.name), trimmed(details.line))
  neighbors = db.stations.all().to_list().filter_map(((other_id, other)) => {
    if other_id != id and is_same_name(other.line, typed_line) { some(copy other) } else { none }
  })

  line = neighbors.first()?.line else typed_line
  if neighbors.any(other => is_same_name(other.name, name)) {
    fail calls.invalid("{line} already has a station with that name.", field: "name")
  }

  var auditor_ids = List<Text>()
  for person in details.auditor_ids {
    if db.names.has(person) and not auditor_ids.has(person) { auditor_ids.push(person) }
  }

  Details { name, line, auditor_ids }
}

fn trimmed(name: PlaceName) -> PlaceName {
  PlaceName.of(Text(unicode.trim(name))) else fail calls.invalid("A name can't be only spaces.")
}

fn is_same_name(a: Str, b: Str) -> Bool { unicode.name_key(a) == unicode.name_key(b) }
