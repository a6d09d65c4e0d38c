// The people who can audit at present.
import ../share/levels { Level }
import ./state { database }

// Each one's level, by their id. It leaves out admins, and accounts that are disabled.
pub type Roster = Map<Text, Level>

pub fn current() -> Roster {
  var roster = Map<Text, Level>()
  for member in database.members().list().items {
    if not member.disabled and levels.of_rank(member.role) is some(level) {
      roster[member.id] = level
    }
  }

  roster
}
