import calls { Edit }
import test_tabs { BrowserTab, css }
import server/scenarios { TestClient, becomes_true, move_clock, wait }
import ./account { UserName }
import ./helpers { go_to, invited, mailed_code, signed_in, wait_until }
import ./main { play }
import ./people
import ./plant { small_plant }
import ./reset
import ./stations { Details }

with scenarios, test_tabs

fn listed(tab: BrowserTab, list: Str) -> List<Text> { tab.texts(css("{list} li strong")) }

// Each station's status for team leaders, supervisors and managers.
fn statuses(reader: TestClient) -> List<Text> {
  reader.send(Server.board.current()).rows.map(row => {
    "{row.name}: {row.standings.map(it => it.status.name).join(" ")}"
  })
}

test "each level has its own stations due, and sees the others' audits arrive" {
  play(() => {
    plant = small_plant()
    (toms, svens) = (plant.tom.open_tab("/"), plant.sven.open_tab("/"))
    expect listed(toms, ".due") == ["Wheels", "Doors"]

    _ = plant.audit(plant.tom, plant.doors, "PPP")
    expect becomes_true(5s, () => listed(toms, ".done") == ["Doors"])
    expect becomes_true(5s, () => listed(svens, ".due") == ["Doors", "Wheels"])
    expect svens.texts(css(".about .badge")) == ["Ready to pair"]
    expect toms.is_visible("tom, today at 10:00") and toms.is_visible("Audit again: Doors")

    _ = plant.audit(plant.sven, plant.doors, "PPP")
    svens.reload()
    expect listed(svens, ".done") == ["Doors"] and not svens.is_visible("Audit again: Doors")
    svens.click("Audit: Wheels")
    expect svens.address() == "/audit/{plant.wheels}"
  })
}

test "stations fall due again, and become overdue, at each level's own pace" {
  play(() => {
    var plant = small_plant()
    for auditor in [plant.tom, plant.sven, plant.mia] {
      _ = plant.audit(auditor, plant.doors, "PPP")
    }

    plant.come_back_after(24h * 7)
    _ = plant.audit(plant.tom, plant.wheels, "PPP")

    tab = plant.admin.open_tab("/")
    expect tab.texts(css(".progress small"))
      == ["1 of 2 done today, 1 overdue", "0 of 2 done this week", "1 of 2 done this month"]
    expect tab.texts(css("li .is-overdue")) == ["T"] and tab.count(css(".action")) == 0
  })
}

test "an overdue station comes first, and then one that's ready to pair" {
  play(() => {
    plant = small_plant()
    _ = plant.mia.send(Server.stations.add(Details { name: "Seats", line: "Trim" }))
    go_to(8)
    for id in [plant.doors, plant.wheels] { _ = plant.audit(signed_in("sven"), id, "PPP") }
    go_to(15)
    _ = plant.audit(signed_in("tom"), plant.doors, "PPP")
    tab = signed_in("sven").open_tab("/")
    expect tab.texts(css(".due h2")) == ["Due this week 3"]
    expect tab.texts(css(".due .about > :is(strong, .badge)"))
      == ["Seats", "Overdue", "Doors", "Ready to pair", "Wheels"]
  })
}

test "a screen that's left open overnight shows the new day's stations" {
  play(() => {
    var plant = small_plant()
    _ = plant.audit(plant.tom, plant.doors, "PPP")
    plant.come_back_after(13h + 59m)
    tab = plant.tom.open_tab("/")
    expect listed(tab, ".due") == ["Wheels"]
    expect becomes_true(2m, () => listed(tab, ".due") == ["Wheels", "Doors"])
  })
}

test "a station is on its own team leader's list, and on everyone's once they've gone" {
  play(() => {
    plant = small_plant()
    plant.assign_doors([plant.tina_id])

    toms = plant.tom.open_tab("/")
    expect listed(toms, ".due") == ["Wheels"] and listed(toms, ".others") == ["Doors"]
    expect toms.is_visible("Audit: Doors")  // He may cover for her.
    expect listed(plant.tina.open_tab("/"), ".due") == ["Wheels", "Doors"]
    expect listed(plant.sven.open_tab("/"), ".due") == ["Wheels", "Doors"]

    plant.admin.send(Server.people.set_disabled(plant.tina_id, true))
    plant.admin.send(Server.stations.set_retired(plant.wheels, true))
    toms.reload()
    expect listed(toms, ".due") == ["Doors"] and listed(toms, ".others").is_empty()
  })
}

// Returns the id of someone who has been invited, and hasn't accepted.
fn only_invited(admin: TestClient, name: UserName) -> Text {
  admin.send(Server.people.invite(name, "{name}@example.com", :team_leader))
  admin.send(Server.people.list()).first_where(it => it.name == name)?.id else panic("not listed")
}

test "a station is on everyone's list until its own team leader accepts their invitation" {
  play(() => {
    (plant, since) = (small_plant(), scenarios.checkpoint())
    details = Details {
      name: "Seats",
      line: "Trim",
      auditor_ids: [only_invited(plant.admin, "ivy")],
    }

    _ = plant.mia.send(Server.stations.add(details))
    expect plant.mia.send(Server.stations.setup()).auditors.any(it => it.name == "ivy")
    toms = plant.tom.open_tab("/")
    expect listed(toms, ".due") == ["Wheels", "Doors", "Seats"]

    scenarios.anonymous().send(Server.reset.set_password(mailed_code("ivy", since), "a-password"))
    expect becomes_true(5s, () => listed(toms, ".others") == ["Seats"])
  })
}

type Fate = stays | never_joins | is_withdrawn | is_disabled | is_promoted | becomes_admin

test "whatever becomes of a station's team leaders, it's due for one who can sign in" {
  fates: List<(UserName, Fate)> = [("ann", each(Fate.all)), ("bo", each(Fate.all))]
  play(() => {
    plant = small_plant()
    var auditor_ids = List<Text>(), team_leaders: List<TestClient> = [plant.tom]
    for (name, fate) in fates {
      if fate is :never_joins | :is_withdrawn {
        auditor_ids.push(only_invited(plant.admin, name))
      } else {
        (client, id) = invited(name)
        auditor_ids.push(id)
        if fate is :stays { team_leaders.push(client) }
      }
    }

    seats =
      plant.mia.send(Server.stations.add(Details { name: "Seats", line: "Trim", auditor_ids }))
    for i, id in auditor_ids {
      match fates[i].1 {
        :stays | :never_joins => {}
        :is_withdrawn => plant.admin.send(Server.people.withdraw(id))
        :is_disabled => plant.admin.send(Server.people.set_disabled(id, true))
        :is_promoted => plant.admin.send(Server.people.set_role(id, :supervisor))
        :becomes_admin => plant.admin.send(Server.people.set_role(id, :admin))
      }
    }

    expect team_leaders.any(client => {
      client.send(Server.board.current()).rows.any(row => row.id == seats and row.is_mine)
    })
  })
}

test "a new plant tells each person what has to happen first" {
  play(() => {
    expect signed_in("admin").open_tab("/").is_visible("Add the stations")
    tab = invited("tom").0.open_tab("/")
    expect tab.is_visible("A manager still has to set up the stations and the checklist.")
  })
}

test "a manager's audit lasts the month, and a station that's put back in use starts afresh" {
  play(() => {
    var plant = small_plant()
    _ = plant.audit(plant.mia, plant.doors, "PPP")
    plant.admin.send(Server.stations.set_retired(plant.wheels, true))
    plant.come_back_after(24h * 25)
    plant.admin.send(Server.stations.set_retired(plant.wheels, false))
    expect statuses(plant.mia) == ["Wheels: due due due", "Doors: overdue overdue done"]
  })
}

test "one level's audit doesn't count for another" {
  play(() => {
    plant = small_plant()
    _ = plant.audit(plant.sven, plant.wheels, "PPP")
    _ = plant.audit(plant.mia, plant.doors, "PPP")
    expect statuses(plant.tom) == ["Wheels: due done due", "Doors: due due done"]
  })
}

test "a manager's audit on the first of a month holds off overdue until the next has ended" {
  play(() => {
    plant = small_plant()
    wait_until("2027-04-01T08:00:00+02:00")
    _ = plant.audit(signed_in("mia"), plant.doors, "PPP")
    wait_until("2027-05-31T23:00:00+02:00")
    expect statuses(signed_in("mia"))
      == ["Wheels: overdue overdue overdue", "Doors: overdue overdue due"]
    wait(2h)
    expect statuses(signed_in("mia"))[1] == "Doors: overdue overdue overdue"
  })
}

test "editing a station doesn't clear what's overdue, or put it back in use" {
  play(() => {
    var plant = small_plant()
    plant.come_back_after(24h * 2)
    plant.mia.send(Server.stations.set_retired(plant.wheels, true))
    plant.mia.send(Server.stations.set_retired(plant.doors, false))  // It's in use already.
    for (id, details) in [
      (plant.doors, Details { name: "Doors", line: "Trim" }),
      (plant.wheels, Details { name: "Wheels", line: "Chassis" }),
    ] {
      _ = plant.mia.send(Server.stations.update(id, Edit.of(details, Details {
        ..details,
        line: "Final",
      })))
    }

    expect statuses(plant.mia) == ["Doors: overdue due due"]
  })
}

test "an audit that was made while the clock was a year ahead doesn't last for a year" {
  play(() => {
    plant = small_plant()
    move_clock(24h * 365)
    for name in ["tom", "sven"] { _ = plant.audit(signed_in(name), plant.doors, "PPP") }
    move_clock(-24h * 365)
    wait(24h * 20)
    expect statuses(signed_in("tom"))
      == ["Wheels: overdue overdue due", "Doors: overdue overdue due"]
  })
}
