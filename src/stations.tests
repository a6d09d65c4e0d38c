import tasks
import test_tabs
import server/scenarios
import ./helpers { invited, rows, signed_in }
import ./main { play }

with scenarios

const doors = Details { name: "Doors", line: "Trim" }

test "a manager adds a station, assigns it, renames it and retires it" with test_tabs {
  play(() => {
    ((mia, _), _) = (invited("mia", :manager), invited("tom"))
    tab = mia.open_tab("/setup/stations")
    expect tab.is_visible("There are no stations yet.")
    tab.click("Add a station")
    tab.type("Station name", "Doors")
    tab.type("Line name", "Trim")
    tab.type("Audited by", "to")
    tab.click("tom (Team leader)")
    tab.click("Save")
    expect rows(tab) == [["Doors", "Trim", "tom", "Anyone", "Anyone", ""]]

    tab.click("Change Doors")
    tab.click("Edit")
    tab.type("Station name", "Front doors")
    tab.click("Save")
    tab.click("Change Front doors")
    tab.click("Retire")
    expect rows(tab) == [["Front doors Retired", "Trim", "tom", "Anyone", "Anyone", ""]]
  })
}

test "a line has one spelling, and no two stations with the same name" {
  play(() => {
    admin = signed_in("admin")
    _ = admin.send(Server.stations.add(doors))
    expect admin.send(Server.stations.add(Details { name: " doors", line: "TRIM" })) fails e
      and e.message == "Trim already has a station with that name."
    _ = admin.send(Server.stations.add(Details { name: "Seats", line: "trim " }))
    _ = admin.send(Server.stations.add(Details { name: "Doors", line: "Final" }))
    lines = admin.send(Server.stations.setup()).stations.map(it => Text(it.details.line))
    expect lines == ["Final", "Trim", "Trim"]
  })
}

test "a station can't be renamed or moved onto another's name, even a retired one's" {
  play(() => {
    admin = signed_in("admin")
    admin.send(Server.stations.set_retired(admin.send(Server.stations.add(doors)), true))
    for details in [Details { ..doors, name: "Seats" }, Details { ..doors, line: "Final" }] {
      id = admin.send(Server.stations.add(details))
      expect admin.send(Server.stations.update(id, Edit.of(details, doors))) fails e
        and e.message == "Trim already has a station with that name."
    }
  })
}

test "of two managers who add the same station at once, only one does" {
  play(() => {
    managers = [invited("mia", :manager).0, invited("max", :manager).0]
    ids = tasks.map(managers, it => some(it.send(Server.stations.add(doors))) catch _ { none })
    expect ids.count(id => id is not none) == 1
    expect managers[0].send(Server.stations.setup()).stations.size == 1
  })
}

test "an edit from a screen that's out of date doesn't undo someone else's" {
  play(() => {
    (admin, (mia, _)) = (signed_in("admin"), invited("mia", :manager))
    id = admin.send(Server.stations.add(doors))
    _ = admin.send(Server.stations.update(id, Edit.of(doors, Details { ..doors, line: "Final" })))
    renaming = Edit.of(doors, Details { ..doors, name: "Seats" })
    expect mia.send(Server.stations.update(id, renaming)) fails e and e.code == "changed_elsewhere"
  })
}

test "a supervisor is told that setting up isn't for them" with test_tabs {
  play(() => {
    (sven, _) = invited("sven", :supervisor)
    expect not sven.open_tab("/").is_visible("Setup")
    refusal = "Only a manager or an admin can set up stations and the checklist."
    expect sven.open_tab("/setup/stations").is_visible(refusal)
    expect sven.send(Server.stations.add(doors)) fails e and e.message == refusal
  })
}
