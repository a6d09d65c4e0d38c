// The ticket's cases, and others about one action. Every audit is at Doors.
import calls { Edit }
import test_tabs { BrowserTab, css }
import server/scenarios { TestClient, wait }
import ./account { signed_in }
import ./main { play }
import ./people { invited }
import ./plant { address_of, entries, now, small_plant, submit_now, wait_until }
import ./stations { Details }

with scenarios, test_tabs

// Tom and Tina are team leaders, Sven is a supervisor and Mia a manager. Tom and Sven have Doors.
pub data Shop { plant: plant.Plant, tina_id: Text, torque: ActionId, tidy: ActionId }

pub fn shop() -> Shop {
  (plant, (_, tina_id)) = (small_plant(), invited("tina"))
  doors = Details { name: "Doors", line: "Trim" }
  assigned = Details { ..doors, auditor_ids: [plant.tom_id, id_of("sven")] }
  _ = plant.admin.send(Server.stations.update(plant.doors, Edit.of(doors, assigned)))
  torque = ActionId { station_id: plant.doors, question_id: plant.questions[1], number: 1 }
  Shop { tina_id, tidy: ActionId { ..torque, question_id: plant.questions[2] }, torque, plant }
}

pub fn id_of(name: Str) -> Text { people.id_of(signed_in("admin"), name) }

// Waits until 10:00 on that day of March.
pub fn go_to(day: Int) { wait_until("2027-03-{day.zero_pad(2)}T10:00:00+01:00") }

pub fn Shop.audit(self, name: Str, verdicts: Str) -> AuditId {
  @plant.audit(signed_in(name), @plant.doors, verdicts)
}

pub fn action_address(id: ActionId) -> Text {
  "/actions/{id.station_id}/{id.question_id}/{id.number}"
}

data Shown { facts: List<Text>, need: Text, history: List<Text> }

fn shown_on(tab: BrowserTab) -> Shown {
  Shown {
    facts: tab.texts(css(".facts dd")),
    need: tab.texts(css(".next > p")).join(""),
    history: tab.texts(css(".history strong")),
  }
}

// What this person finds on the action's screen.
fn shown(name: Str, id: ActionId) -> Shown {
  tab = signed_in(name).open_tab(action_address(id))
  found = shown_on(tab)
  tab.close()
  found
}

test "a fail opens an action, later ones join it, and a pass leaves it open" {
  play(() => {
    shop = shop()
    tab = shop.plant.tom.open_tab(address_of(shop.audit("tom", "PFP")))
    tab.click("See its action")
    expect tab.texts(css("hgroup > *")) == ["Torque?", "Action at Doors · Trim"]
    expect shown_on(tab) == Shown {
      facts: ["Open", "Nobody", "Mar 8, 2027", "1"],
      need: "A fix, from tom.",
      history: ["tom failed it, which opened this action"],
    }

    tab.close()
    go_to(2)
    for name in ["tom", "sven"] { _ = shop.audit(name, "PFP") }
    go_to(3)
    _ = shop.audit("tina", "PPP")
    go_to(8)
    expect shown("mia", shop.torque).facts == ["Open", "Nobody", "Mar 8, 2027", "3"]
    expect shown("mia", shop.torque).history[1..] == ["tom failed it", "sven failed it"]
    expect shown("mia", ActionId { ..shop.torque, number: 2 }).facts.is_empty()
    go_to(9)
    expect shown("mia", shop.torque).facts[0] == "Open Overdue"
  })
}

test "a history has each fail's note and time, and a report links both auditors' fails" {
  play(() => {
    shop = shop()
    var noted = entries(shop.plant.questions, "PFP")
    noted[1].note = "Bolt 3 is loose"
    wait_until("2027-03-01T10:05:00+01:00")
    _ = shop.plant.tom.send(submit_now(shop.plant.doors, noted))
    tab = shop.plant.sven.open_tab(address_of(shop.audit("sven", "PPF")))
    expect tab.count(css(".to-action")) == 2
    expect tab.attribute(css("li:nth-child(3) .to-action"), "href") == action_address(shop.tidy)
    tab.click(css("li:nth-child(2) .to-action"))
    expect tab.texts(css(".history q")) == ["Bolt 3 is loose"]
    expect tab.texts(css(".history > li > small")) == ["Mar 1, 2027, 10:05"]
  })
}
