// The people who audit.
import server/members { Members }
import ../share/levels { Level }
import ./state { database }

// Each one's level, by their id. It leaves out admins, and accounts that are disabled.
pub type Roster = Map<Text, Level>

// Those who can audit at present.
pub fn current() -> Roster { among(database.members()) }

// The same, for a change, which has the accounts in its Tx.
pub fn among(accounts: Members) -> Roster { listed(accounts, with_invited: false) }

// A station can be given to someone who hasn't accepted their invitation yet.
pub fn assignable() -> Roster { listed(database.members(), with_invited: true) }

fn listed(accounts: Members, with_invited: Bool) -> Roster {
  var roster = Map<Text, Level>()
  for member in accounts.list().items {
    if member.disabled or (member.invited and not with_invited) { continue }
    if levels.of_rank(member.role) is some(level) { roster[member.id] = level }
  }

  roster
}
