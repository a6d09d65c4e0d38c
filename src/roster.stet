// The people who audit.
import ../share/levels { Level }
import ./state { database }

// Each one's level, by their id. It leaves out admins, and accounts that are disabled.
pub type Roster = Map<Text, Level>

// Those who can audit at present.
pub fn current() -> Roster { listed(with_invited: false) }

// A station can be given to someone who hasn't accepted their invitation yet.
pub fn assignable() -> Roster { listed(with_invited: true) }

fn listed(with_invited: Bool) -> Roster {
  var roster = Map<Text, Level>()
  for member in database.members().list().items {
    if member.disabled or (member.invited and not with_invited) { continue }
    if levels.of_rank(member.role) is some(level) { roster[member.id] = level }
  }

  roster
}
