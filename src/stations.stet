// Setting up the stations that are audited.
import server/backend { Tx }
import ./access
import ./state { State, Station }

pub type PlaceName = state.PlaceName

export mutation add(edit db: State, edit tx: Tx, name: PlaceName, line: PlaceName) -> Text {
  access.permit_setup(tx.role)
  id = tx.new_id()
  db.stations.insert(id, Station { name, line })
  id
}
