import test_tabs { css }
import server/scenarios { TestClient, wait }
import ./main { play }
import ./plant { address_of, reword, small_plant }

with scenarios

fn report_of(reader: TestClient, id: AuditId) -> Report {
  reader.send(Server.reports.one(id.station_id, id.day, id.position))
}

test "a senior audit is shown beside the team leader's last one before it" with test_tabs {
  play(() => {
    var plant = small_plant()
    _ = plant.audit(plant.tom, plant.doors, "FFF")
    wait(10m)
    _ = plant.audit(plant.tom, plant.doors, "PPF")
    _ = plant.audit(plant.tom, plant.wheels, "FFF")
    plant.come_back_after(10m)
    senior = plant.audit(plant.sven, plant.doors, "PFF")
    _ = plant.audit(plant.tom, plant.doors, "PPP")

    tab = plant.sven.open_tab(address_of(senior))
    expect tab.texts(css(".headline"))
      == ["1 of 3 checks passed. This audit disagrees with tom's on 1 question."]
    expect tab.texts(css(".heads .auditor > :last-child")) == ["tom 10:10", "sven 10:20"]
    expect tab.texts(css(".given")) == ["Pass", "Pass", "Pass", "Fail", "Fail", "Fail"]
    expect tab.texts(css(".differs > :first-child")) == ["Torque?"]
    expect tab.texts(css("aside .badge"))
      == ["3 failed", "1 failed", "2 failed", "1 disagreement", "All passed"]
  })
}

test "a senior audit just after midnight isn't paired with one from just before" with test_tabs {
  play(() => {
    var plant = small_plant()
    plant.come_back_after(13h + 55m)
    _ = plant.audit(plant.tom, plant.doors, "PPP")
    wait(10m)
    senior = plant.audit(plant.mia, plant.doors, "PFP")
    _ = plant.audit(plant.tom, plant.doors, "PPP")
    tab = plant.mia.open_tab(address_of(senior))
    expect tab.has_text(css(".headline"), "so this audit is unpaired")
    expect tab.texts(css(".given")) == ["Pass", "Fail", "Pass"]
  })
}

test "two audits with no wording in common aren't said to agree" with test_tabs {
  play(() => {
    plant = small_plant()
    _ = plant.audit(plant.tom, plant.doors, "PPP")
    for id in plant.questions { reword(plant.mia, id, standard: "Look closely.") }
    senior = plant.audit(plant.sven, plant.doors, "FFF", is_reworded: true)
    tab = plant.sven.open_tab(address_of(senior))
    expect tab.texts(css("aside .badge")) == ["All passed", "3 failed", "Paired"]
    expect tab.texts(css(".headline")) == [
      "0 of 3 checks passed. The whole checklist has changed since tom's audit, so nothing was compared.",
    ]
  })
}

test "answers are sealed from each person until they've audited, or until midnight" with test_tabs {
  play(() => {
    var plant = small_plant()
    routine = plant.audit(plant.tom, plant.doors, "PFP")
    _ = plant.audit(plant.sven, plant.wheels, "PPP")
    tab = plant.sven.open_tab(address_of(routine))
    expect tab.is_visible("These answers are sealed") and tab.count(css(".given")) == 0

    senior = plant.audit(plant.sven, plant.doors, "PPP")
    expect report_of(plant.sven, routine).lines?.size == 3
    plant.come_back_after(13h + 55m)
    for reader in [plant.mia, plant.admin] {
      for id in [routine, senior] {
        report = report_of(reader, id)
        expect report.lines is none and report.same_day.all(it => it.outcome is none)
      }
    }

    wait(10m)
    expect report_of(plant.mia, routine).lines?.size == 3
  })
}

test "an audit that doesn't exist isn't found" {
  play(() => {
    plant = small_plant()
    id = plant.audit(plant.tom, plant.doors, "PPP")
    expect report_of(plant.tom, AuditId { ..id, position: 1 }) fails e
      and e.message == "There's no such audit."
  })
}
