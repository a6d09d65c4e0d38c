import server/scenarios
import ./main { play }
import ./people { invited }

with scenarios

test "a manager adds a station, and a supervisor can't" {
  play(() => {
    ((mia, _), (sven, _)) = (invited("mia", :manager), invited("sven", :supervisor))
    _ = mia.send(Server.stations.add("Doors", "Trim"))
    expect sven.send(Server.stations.add("Seats", "Trim")) fails e and e.kind is :forbidden
  })
}
