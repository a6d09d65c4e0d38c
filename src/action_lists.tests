import test_tabs { BrowserTab, css }
import server/scenarios { set_disk_fault, wait }
import ./actions { Plan }
import ./checklist
import ./helpers { go_to, id_of, march, rows, signed_in, wait_until }
import ./main { play }
import ./people
import ./plant { action_address, assigned_plant, change_plan, fix, small_plant, unplanned }
import ./stations { Details }

with scenarios, test_tabs

// Each row's question and station.
fn places(tab: BrowserTab) -> List<Text> { rows(tab).map(row => "{row[0]} {row[1]}") }

fn listed(name: Str, state: Str) -> List<List<Text>> {
  tab = signed_in(name).open_tab("/actions?state={state}")
  found = rows(tab).filter(row => row.size > 1)
  tab.close()
  found
}

test "the list starts on the open actions, earliest due first, and filters by state and line" {
  play(() => {
    plant = assigned_plant()
    admin = plant.admin
    tab = admin.open_tab("/")
    tab.click("Actions")
    expect tab.is_visible("There are no such actions.")
    tab.close()

    axles = admin.send(Server.stations.add(Details { name: "Axles", line: "Trim" }))
    admin.send(Server.checklist.move(plant.questions[2], plant.questions[0]))
    _ = plant.audit(plant.tom, axles, "FPP")
    _ = plant.audit(plant.tom, plant.doors, "FFF")
    _ = plant.audit(plant.tom, plant.wheels, "PFP")
    fix("tom", plant.torque_action)
    go_to(2)
    _ = plant.audit(signed_in("tom"), plant.doors, "FFP")
    gloves = ActionKey { station_id: axles, question_id: plant.questions[0], number: 1 }
    change_plan("sven", gloves, unplanned, Plan { owner_id: plant.tina_id, due: march(2) })
    go_to(3)

    toms = signed_in("tom").open_tab("/actions")
    expect rows(toms) == [
      ["Gloves?", "Axles Trim", "tina", "Mar 2, 2027 Overdue", "1"],
      ["Torque?", "Wheels Chassis", "Nobody", "Mar 8, 2027", "1"],
      ["Tidy?", "Doors Trim", "Nobody", "Mar 8, 2027", "1"],
      ["Gloves?", "Doors Trim", "Nobody", "Mar 8, 2027", "2"],
      ["Torque?", "Doors Trim", "Nobody", "Mar 9, 2027 Reopened", "2"],
    ]

    toms.type("Line", "Chassis")
    expect places(toms) == ["Torque? Wheels Chassis"]
    fix("tom", plant.tidy_action)
    signed_in("mia").send(Server.stations.set_retired(axles, true))
    toms.type("Line", "Trim")
    expect places(toms) == ["Gloves? Doors Trim", "Torque? Doors Trim"]
    toms.type("State", "set_aside")
    expect rows(toms) == [["Gloves?", "Axles Trim", "tina", "Mar 2, 2027", "1"]]
    toms.type("State", "waiting")
    expect places(toms) == ["Tidy? Doors Trim"]
    toms.click("Tidy?")
    expect toms.address() == action_address(plant.tidy_action)
  })
}

test "tied actions go as on the checklist, and then those of retired questions as they were added" {
  play(() => {
    plant = small_plant()
    _ = plant.audit(plant.tom, plant.doors, "FFF")
    for (is_retired, state, expected) in [
      (true, "set_aside", "Tidy? Gloves? Torque?"),
      (false, "open", "Tidy? Torque? Gloves?"),
    ] {
      for i in [1, 0] {
        plant.mia.send(Server.checklist.set_retired(plant.questions[i], is_retired))
      }

      plant.mia.send(Server.stations.set_retired(plant.doors, is_retired))
      expect listed("tom", state).map(row => copy row[0]).join(" ") == expected
    }
  })
}

test "closed actions go by latest closing, in pages that skip a sealed closing" {
  play(() => {
    plant = assigned_plant()
    for station_id in [plant.doors, plant.wheels] {
      _ = plant.audit(plant.tom, station_id, "FFF")
      for question_id in plant.questions {
        fix("tom", ActionKey { station_id, question_id, number: 1 })
      }
    }

    _ = plant.audit(signed_in("tina"), plant.wheels, "PPF")
    wait(1m)
    _ = plant.audit(signed_in("tina"), plant.doors, "FPF")
    go_to(2)
    fix("tom", plant.tidy_action)
    _ = plant.audit(signed_in("tina"), plant.doors, "PPP")

    tab = signed_in("mia").open_tab("/actions?state=closed&page_size=2")
    expect places(tab) == ["Torque? Doors Trim", "Gloves? Wheels Chassis"]
    expect tab.screen().contains("of 3")
    tab.visit("/actions?state=closed&page_size=2&page={each(2, 99)}")
    expect places(tab) == ["Torque? Wheels Chassis"]
    _ = plant.audit(signed_in("mia"), plant.doors, "PPP")
    tab.type("Line", "Trim")
    expect places(tab) == ["Tidy? Doors Trim", "Torque? Doors Trim"]
  })
}

test "the lists leave out yesterday's audits too, until that day's end has been saved" {
  play(() => {
    plant = assigned_plant()
    _ = plant.audit(signed_in("tom"), plant.doors, "PFP")
    wait_until("2027-03-01T23:59:00+01:00")
    tab = signed_in("mia").open_tab("/actions")
    set_disk_fault(:full)
    wait(2m)
    tab.reload()
    expect tab.is_visible("There are no such actions.")
    set_disk_fault(:ok)
    wait(2m)
    expect listed("mia", "open").size == 1
  })
}

// Those whose Today screen has an action.
fn who_sees_to_it(names: [Str] = ["tom", "tina", "sven", "mia", "admin"]) -> List<Text> {
  var found = List<Text>()
  for name in names {
    tab = signed_in(name).open_tab("/")
    if tab.count(css(".my-actions a")) > 0 { found.push(name) }
    tab.close()
  }

  found
}

test "an action is for the station's team leaders until it's fixed, and its supervisors once overdue" {
  play(() => {
    plant = assigned_plant()
    _ = plant.audit(signed_in("tom"), plant.doors, "PFP")
    go_to(2)
    expect who_sees_to_it() == ["tom"]
    go_to(8)
    expect who_sees_to_it() == ["tom"]
    go_to(9)
    expect who_sees_to_it() == ["tom", "sven"]
    signed_in("mia").send(Server.stations.set_retired(plant.doors, true))
    expect who_sees_to_it().is_empty()
    signed_in("mia").send(Server.stations.set_retired(plant.doors, false))
    expect rows(signed_in("sven").open_tab("/"))
      == [["Torque?", "Doors Trim", "Nobody", "Mar 8, 2027 Overdue", "1"]]
    fix("tom", plant.torque_action)
    expect who_sees_to_it().is_empty()
  })
}

test "an action is for its owner alone, for as long as they can audit" {
  play(() => {
    plant = assigned_plant()
    _ = plant.audit(signed_in("tom"), plant.doors, "PFP")
    go_to(2)
    tinas = Plan { owner_id: plant.tina_id, due: march(3) }
    change_plan("sven", plant.torque_action, unplanned, tinas)
    expect who_sees_to_it() == ["tina"]
    signed_in("admin").send(Server.people.set_disabled(plant.tina_id, true))
    expect who_sees_to_it(names: ["tom", "sven", "mia"]) == ["tom"]
    signed_in("admin").send(Server.people.set_disabled(plant.tina_id, false))
    go_to(4)
    expect who_sees_to_it() == ["tina", "sven"]
    change_plan("sven", plant.torque_action, tinas, Plan { owner_id: id_of("mia"), due: march(4) })
    expect who_sees_to_it() == ["mia"]
  })
}

test "a sealed fail puts nothing on a Today screen, even its owner's" {
  play(() => {
    plant = assigned_plant()
    _ = plant.audit(signed_in("sven"), plant.doors, "PFP")
    change_plan("sven", plant.torque_action, unplanned, Plan {
      ..unplanned,
      owner_id: plant.tina_id,
    })

    expect who_sees_to_it().is_empty()
    go_to(2)
    fix("tina", plant.torque_action)
    _ = plant.audit(signed_in("sven"), plant.doors, "PFP")
    expect who_sees_to_it().is_empty()
    _ = plant.audit(signed_in("tina"), plant.doors, "PPP")
    expect who_sees_to_it() == ["tina"]
  })
}

test "the Today screen has pages of actions, and a station with no team leader is everyone's" {
  play(() => {
    plant = assigned_plant()
    _ = plant.audit(plant.sven, plant.wheels, "FFF")
    go_to(2)
    expect who_sees_to_it() == ["tom", "tina"]
    tab = signed_in("tina").open_tab("/?page_size=2")
    expect tab.texts(css(".my-actions h2")) == ["Actions to see to 3"]
    tab.click("Next page")
    expect places(tab) == ["Tidy? Wheels Chassis"]
  })
}

test "a phone shows the number of actions and the first due station at once, and each action on a press" {
  play(() => {
    plant = assigned_plant()
    seats = plant.admin.send(Server.stations.add(Details { name: "Seats", line: "Trim" }))
    plant.admin.send(Server.stations.set_retired(plant.wheels, true))
    for station_id in [plant.doors, seats] { _ = plant.audit(plant.tom, station_id, "FFF") }
    go_to(2)
    tab = signed_in("tom").open_tab("/")
    expect places(tab).size == 5 and not tab.is_visible("Show actions")

    tab.resize(390, 900)
    bottom_bar = tab.bounding_box(css("header nav"))
    for target in [css("h2", text: "Actions to see to 6"), "Audit: Doors"] {
      box = tab.bounding_box(target)
      expect box.y > 0.0 and box.y + box.height < bottom_bar.y
    }

    tab.click("Show actions")
    first_page = places(tab)
    tab.click("Next page")
    expect first_page + places(tab) == ["Doors", "Seats"].flat_map(station => {
      ["Gloves?", "Torque?", "Tidy?"].map(question => "{question} {station} Trim")
    })

    tab.click("Tidy?")
    expect tab.texts(css("hgroup > *")) == ["Tidy?", "Action at Seats · Trim"]
    tab.back()
    expect places(tab) == ["Tidy? Seats Trim"]
    tab.click("Hide actions")
    expect not tab.is_visible("Tidy?")
  })
}
