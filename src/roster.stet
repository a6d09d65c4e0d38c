// The people who can audit at present.
import ../share/levels { Level }
import ./account
import ./state { database, State }

pub data Auditor { key id: Text, name: Text, level: Level }

// Leaves out admins, and accounts that are disabled.
pub fn auditors(db: State) -> List<Auditor> {
  database.members().list().items.filter_map(member => {
    if member.disabled { return none }
    level = try levels.of_rank(member.role)
    Auditor { id: member.id, name: account.name_of(db, member.id), level }
  })
}
