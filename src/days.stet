// Closing each day at midnight. The clock can be set back, so it can't be trusted to keep a day
// over. A day's answers therefore only open to everyone once the store says that it's closed, and
// that same row refuses senior audits from then on.
import time { Date }
import server/backend { Tx }
import server/jobs
import server/rules
import ./plant_clock
import ./state { database, State }

// Has `day` closed at its midnight. If that has already happened, it stays closed.
pub fn begin(edit db: State, day: Date) {
  if not db.days.has(day) { db.days.insert(day, :running) }
}

// Runs until the server stops. It first catches up on any midnight that the server was down for.
pub fn close_at_midnight() {
  jobs.when_due(database, db => db.days.times(it => it.ends), close)
}

// If the clock has just been set back, this changes nothing, and is run again later.
fn close(edit db: State, edit tx: Tx, day: Date) {
  if day < plant_clock.day_of(tx.now) { db.days.put(day, :closed) }
}

// The first release didn't save days, so its audits would otherwise stay sealed for good.
pub fn add_missing() {
  if missing(database.state()).is_empty() { return }
  database.change(rules.no_caller(), (db, _) => {
    for day in missing(db) { begin(edit db, day) }
  })
}

fn missing(db: State) -> List<Date> {
  db.sheets.all().keys().map(((_, day)) => day).filter(day => not db.days.has(day))
}
