// The harm that the seal is there to prevent: that someone reads a station's answers, and then adds
// a senior audit to the same sheet. This says it afresh, with no clock and none of sheet.stet.
//
// `access.answers` claims that it only gives answers to someone who `could_have_read` them, and
// rules.stet has every change prove `keeps_readers_out`. So it holds over any run of changes.
part of state

pub spec fn State.could_have_read(self, person_id: Str, station_id: Str, day: Date) -> Bool {
  @days.row(day) == :closed
    or (any audit in @sheets.row((station_id, day)) else [] { audit.auditor_id == person_id })
}

// Whoever could have read a sheet still counts as such, and has added no senior audit to it.
spec fn keeps_readers_out(before: State, after: State) -> Bool {
  every person_id: Text, station_id: Text, day: Date {
    earlier = before.sheets.row((station_id, day)) else []
    audits = after.sheets.row((station_id, day)) else []
    if before.could_have_read(person_id, station_id, day) {
      after.could_have_read(person_id, station_id, day)
        and (every i in earlier.size..audits.size {
          audits[i].auditor_id != person_id or audits[i].level == :team_leader
        })
    }
  }
}
