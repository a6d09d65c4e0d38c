import test_tabs { css }
import server/scenarios
import ./audits
import ./helpers { rows, signed_in }
import ./main { play }
import ./plant { audit_for_a_day, reword, small_plant }

with scenarios, test_tabs

test "a question's screen says how, where and between whom the verdicts differ" {
  play(() => {
    var plant = small_plant()
    audit_for_a_day(edit plant)
    _ = plant.audit(plant.tom, plant.wheels, "PPP")
    _ = plant.audit(plant.sven, plant.wheels, "PFP", notes: ["", "Label out of date"])
    _ = plant.audit(plant.mia, plant.wheels, "PFP")

    tab = plant.tom.open_tab("/disagreements")
    tab.click("Torque?")
    expect tab.texts(css(".verdicts dd")) == ["1", "2", "1", "1"]
    expect tab.texts(css(".rates strong")) == ["60%", "40%"]
    expect rows(tab) == [
      ["Wheels Chassis", "Failed only by the senior: 2 · only by the team leader: 0", "2 of 3"],
      ["Doors Trim", "Failed only by the senior: 0 · only by the team leader: 1", "1 of 2"],
    ]
    expect tab.texts(css(".cases a")) == ["Wheels", "Wheels", "Doors"]
    expect tab.texts(css(".cases .badge")) == ["Pass", "Fail", "Pass", "Fail", "Fail", "Pass"]
    expect tab.has_text(css(".cases li:nth-child(2) .said:last-child"), "Label out of date")
    expect not tab.is_visible("Clarify the standard")

    // The admin hasn't audited Wheels today, so only gets yesterday's pairs.
    admins = plant.admin.open_tab(tab.address())
    expect admins.texts(css(".verdicts dd")) == ["1", "0", "1", "1"]
    expect admins.has_text(css(".alert"), "This leaves out 2 pairs from today")
    expect not admins.received_text().contains("Label out of date")
  })
}

test "a manager clarifies a standard, and sees each wording's disagreements" {
  play(() => {
    var plant = small_plant()
    audit_for_a_day(edit plant)
    tab = plant.mia.open_tab("/disagreements/{plant.questions[2]}")
    tab.click("Clarify the standard")
    tab.type("What a pass looks like", "Look under the rack too.")
    tab.click("Save")

    for auditor in [plant.tom, plant.mia] {
      _ = plant.audit(auditor, plant.doors, "PPF", is_reworded: true)
    }

    tab.reload()
    expect tab.texts(css(".result")) == [
      "Disagreed in 0 of 1 (0%) The levels always agreed",
      "Disagreed in 3 of 3 (100%) Failed only by the senior: 3 · only by the team leader: 0",
    ]
    tab.click("All questions")
    expect tab.texts(css(".share small"))[0] == "3 of 4"
  })
}

test "a question keeps its 20 latest disagreements, newest first, whichever station has them" {
  play(() => {
    var plant = small_plant()
    var made = List<AuditId>()
    for _ in 0..12 {
      for station_id in [plant.doors, plant.wheels] {
        _ = plant.audit(plant.tom, station_id, "PPP")
        made.push(plant.audit(plant.sven, station_id, "FPP"))
        plant.come_back_after(12h)
      }
    }

    latest = plant.tom.send(Server.evidence.about(plant.questions[0], Scope {})).latest
    expect latest.map(it => it.id) == made[4..].reversed()
  })
}

test "the figures of every bar are written out, and not only shown under a mouse" {
  play(() => {
    var plant = small_plant()
    audit_for_a_day(edit plant)
    reword(plant.mia, plant.questions[1], text: "Torque checked?")

    leader_failed = "Failed only by the senior: 0 · only by the team leader: 1"
    (address, expected) = each(
      (
        "/disagreements",
        [
          "Failed only by the senior: 3 · only by the team leader: 0",
          leader_failed,
          "The levels always agreed",
        ].join("; "),
      ),
      ("/disagreements/{plant.questions[1]}", "{leader_failed}; {leader_failed}"),
    )

    tab = plant.tom.open_tab(address)
    written =
      tab.texts(css("small")).filter(it => it.starts_with("Failed only") or it.ends_with("agreed"))
    expect written.size == tab.count(css(".bar")) and written.join("; ") == expected
  })
}

test "the ranking's filters carry over to a question" {
  play(() => {
    var plant = small_plant()
    audit_for_a_day(edit plant)
    tab = plant.sven.open_tab("/disagreements")
    tab.type("Line", "Trim")
    tab.click("Tidy?")
    expect tab.value("Line") == "Trim" and tab.is_visible("The verdicts in 2 pairs")
  })
}

test "of two team leaders, the later one is named before the senior audit and after it" {
  play(() => {
    plant = small_plant()
    _ = plant.audit(plant.tom, plant.doors, "FFF")
    _ = plant.audit(plant.tina, plant.doors, "PPP")
    expect plant.sven.send(Server.audits.briefing(plant.doors)).routine?.auditor == "tina"
    _ = plant.audit(plant.sven, plant.doors, "FPP")
    tab = plant.sven.open_tab("/disagreements/{plant.questions[0]}")
    expect tab.texts(css(".said")) == ["T tina Pass", "S sven Fail"]
  })
}

test "a disagreement names the last team leader, even if an earlier one answered alike" {
  play(() => {
    plant = small_plant()
    for (name, verdicts) in [("tom", "PPP"), ("tina", "PPP"), ("sven", "PFP")] {
      _ = plant.audit(signed_in(name), plant.doors, verdicts)
      scenarios.wait(1h)
    }

    tab = signed_in("sven").open_tab("/disagreements/{plant.questions[1]}")
    expect tab.texts(css(".said")) == ["T tina Pass", "S sven Fail"]
  })
}
