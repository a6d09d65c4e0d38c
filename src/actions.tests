// One action, from the fail that opens it to the pass that closes it. Every audit is at Doors.
import tasks
import test_tabs { BrowserTab, css }
import extra/data_table { Query }
import server/scenarios { kill, move_clock, power_loss, start, wait }
import ../share/scope { Scope }
import ./action_lists
import ./checklist
import ./helpers { go_to, id_of, march, signed_in, wait_until }
import ./main { play }
import ./people
import ./plant {
  action_address, address_of, assigned_plant, change_plan, fix, id_at, reword, small_plant,
  unplanned,
}
import ./ranking
import ./reports
import ./stations

with scenarios, test_tabs

data Shown { facts: List<Text>, need: Text, history: List<Text> }

fn shown_on(tab: BrowserTab) -> Shown {
  Shown {
    facts: tab.texts(css(".facts dd")),
    need: tab.texts(css(".next > p")).join(""),
    history: tab.texts(css(".history strong")),
  }
}

// What this person finds on the action's screen.
fn shown(name: Str, key: ActionKey) -> Shown {
  tab = signed_in(name).open_tab(action_address(key))
  found = shown_on(tab)
  tab.close()
  found
}

test "a fail opens an action, later ones join it, and a pass leaves it open" {
  play(() => {
    plant = assigned_plant()
    tab = plant.tom.open_tab(address_of(plant.audit(signed_in("tom"), plant.doors, "PFP")))
    tab.click("See its action")
    expect not tab.address().contains(plant.doors)
    expect not tab.address().contains(plant.questions[1])
    expect tab.texts(css("hgroup > *")) == ["Torque?", "Action at Doors · Trim"]
    expect shown_on(tab) == Shown {
      facts: ["Open", "Nobody", "Mar 8, 2027", "1"],
      need: "A fix, from tom.",
      history: ["tom failed it, which opened this action"],
    }

    tab.close()
    go_to(2)
    for name in ["tom", "sven"] { _ = plant.audit(signed_in(name), plant.doors, "PFP") }
    go_to(3)
    _ = plant.audit(signed_in("tina"), plant.doors, "PPP")
    go_to(8)
    expect shown("mia", plant.torque_action).facts == ["Open", "Nobody", "Mar 8, 2027", "3"]
    expect shown("mia", plant.torque_action).history[1..] == ["tom failed it", "sven failed it"]
    expect shown("mia", ActionKey { ..plant.torque_action, number: 2 }).facts.is_empty()
    go_to(9)
    expect shown("mia", plant.torque_action).facts[0] == "Open Overdue"
  })
}

test "a history has each fail's note and time, and a report links both auditors' fails" {
  play(() => {
    plant = assigned_plant()
    wait_until("2027-03-01T10:05:00+01:00")
    _ = plant.audit(plant.tom, plant.doors, "PFP", notes: ["", "Bolt 3 is loose"])
    tab = plant.sven.open_tab(address_of(plant.audit(signed_in("sven"), plant.doors, "PPF")))
    expect tab.count(css(".to-action")) == 2
    expect tab.attribute(css("li:nth-child(3) .to-action"), "href")
      == action_address(plant.tidy_action)
    tab.click(css("li:nth-child(2) .to-action"))
    expect tab.texts(css(".history q")) == ["Bolt 3 is loose"]
    expect tab.texts(css(".history > li > small")) == ["Mar 1, 2027, 10:05"]
  })
}

fn send_fix(tab: BrowserTab, note: Str) {
  tab.type("What was done", note)
  tab.click("Report as fixed")
}

test "a fix waits for someone else's pass, and a fail after that opens a second action" {
  play(() => {
    plant = assigned_plant()
    _ = plant.audit(signed_in("tom"), plant.doors, "PFP")
    tab = plant.tom.open_tab(action_address(plant.torque_action))
    send_fix(tab, each("   ", "x".repeat(501)))
    expect tab.is_visible("Say what was done, in up to 500 characters.")
    send_fix(tab, "Wrench replaced")
    expect tab.texts(css(".history q")) == ["Wrench replaced"] and tab.count(css("form")) == 0
    expect shown_on(tab).need
      == "A pass in a later audit, by anyone other than tom, who reported the fix."
    tab.close()

    go_to(2)
    _ = plant.audit(signed_in("tom"), plant.doors, "PPP")
    expect shown("tom", plant.torque_action).facts[0] == "Waiting"
    go_to(3)
    _ = plant.audit(signed_in("tina"), plant.doors, "PPP")
    closed = Shown {
      facts: ["Closed", "Nobody", "Mar 8, 2027", "1"],
      need: "Nothing. Its fix has been confirmed.",
      history: [
        "tom failed it, which opened this action",
        "tom reported a fix",
        "tina passed it, which closed this action",
      ],
    }

    expect shown("tina", plant.torque_action) == closed
    expect fix("tina", plant.torque_action) fails e and e.message == "This action is closed."
    go_to(6)
    _ = plant.audit(signed_in("tom"), plant.doors, "PFP")
    expect shown("tom", ActionKey { ..plant.torque_action, number: 2 }).facts
      == ["Open", "Nobody", "Mar 12, 2027", "1"]
    expect shown("tom", plant.torque_action) == closed
  })
}

test "what a senior has failed is only closed by a senior who didn't fix it" {
  play(() => {
    plant = assigned_plant()
    _ = plant.audit(signed_in("tom"), plant.doors, "PPP")
    _ = plant.audit(signed_in("sven"), plant.doors, "PFP")
    fix("tom", plant.torque_action)
    go_to(2)
    _ = plant.audit(signed_in("tina"), plant.doors, "PPP")
    expect shown("tina", plant.torque_action).need
      == "A pass in a later audit, by a supervisor or manager other than tom, who reported the fix."
    go_to(3)
    _ = plant.audit(signed_in("tom"), plant.doors, "PFP")
    expect shown("tom", plant.torque_action).facts
      == ["Open Reopened", "Nobody", "Mar 10, 2027", "2"]
    expect shown("tom", plant.torque_action).history[2]
      == "tom failed it, which reopened this action"
    go_to(4)
    fix("sven", plant.torque_action)
    _ = plant.audit(signed_in("sven"), plant.doors, "PPP")
    expect shown("sven", plant.torque_action).facts[0] == "Waiting Reopened"
    _ = plant.audit(signed_in("mia"), plant.doors, "PPP")
    expect shown("mia", plant.torque_action).facts[0] == "Closed Reopened"

    ranked = signed_in("mia").send(Server.ranking.of_questions(Scope {})).questions[0]
    expect (ranked.text, ranked.tally.disagreements(), ranked.tally.compared()) == ("Torque?", 1, 1)
  })
}

test "an action that a sealed fail opened is answered like one that doesn't exist" {
  play(() => {
    plant = assigned_plant()
    _ = plant.audit(signed_in("tom"), plant.doors, "PFP")
    wait_until("2027-03-01T10:30:00+01:00")
    fix("tom", plant.torque_action)
    for name in ["tina", "sven", "mia", "admin"] {
      for id in [plant.torque_action, plant.tidy_action] {
        tab = signed_in(name).open_tab(action_address(id))
        expect tab.texts(css("h1")) == ["There's no such action."]
        tab.close()
        expect fix(name, id) fails e
          and e.kind is :not_found
          and e.message == "There's no such action."
      }
    }

    wait_until("2027-03-01T11:00:00+01:00")
    _ = plant.audit(signed_in("sven"), plant.doors, "PPP")
    expect shown("sven", plant.torque_action).history[2]
      == "sven passed it, which closed this action"
    wait_until("2027-03-01T23:59:00+01:00")
    expect shown("mia", plant.torque_action).facts.is_empty()
    wait(2m)
    expect shown("mia", plant.torque_action) == shown("sven", plant.torque_action)
  })
}

test "a sealed reopening, the fix after it and a sealed closing don't show until the next day" {
  play(() => {
    plant = assigned_plant()
    _ = plant.audit(signed_in("tom"), plant.doors, "PFF")
    both = [plant.torque_action, plant.tidy_action]
    for id in both { fix("tom", id) }
    mondays = both.map(id => shown("tom", id))
    go_to(2)
    _ = plant.audit(signed_in("tina"), plant.doors, "PFP")
    expect fix("sven", plant.torque_action) fails e and e.message == already_fixed
    fix("tina", plant.torque_action)

    tinas = both.map(id => shown("tina", id))
    expect tinas[0].facts == ["Waiting Reopened", "Nobody", "Mar 9, 2027", "2"]
    expect tinas[0].history.count(it => it.ends_with("reported a fix")) == 2
    expect tinas[1].facts[0] == "Closed"
    for i, id in both {
      expect shown("sven", id) == mondays[i] and mondays[i].history.size == 2
      expect mondays[i].facts == ["Waiting", "Nobody", "Mar 8, 2027", "1"]
      expect fix("sven", id) fails e and e.message == already_fixed
    }

    go_to(3)
    expect both.map(id => shown("sven", id)) == tinas
  })
}

test "an action is set aside while it's retired, and goes on through a rewording" {
  is_station = each(true, false)
  play(() => {
    plant = assigned_plant()
    set_retired = [true, false].map(is_retired => if is_station {
      Server.stations.set_retired(plant.doors, is_retired)
    } else {
      Server.checklist.set_retired(plant.questions[1], is_retired)
    })

    _ = plant.audit(signed_in("tom"), plant.doors, "PFP")
    go_to(2)
    signed_in("mia").send(set_retired[0])
    expect fix("tom", plant.torque_action) fails e
      and e.message.starts_with("This action is set aside")
    go_to(10)
    expect shown("tom", plant.torque_action).facts[0] == "Set aside"
    expect shown("tom", plant.torque_action).need
      == "A manager or an admin has to put its retired {if is_station { "station" } else { "question" }} back."
    signed_in("mia").send(set_retired[1])
    expect shown("tom", plant.torque_action).facts == ["Open Overdue", "Nobody", "Mar 8, 2027", "1"]

    reword(signed_in("mia"), plant.questions[1], text: "Torque at 40 Nm?")
    fix("tom", plant.torque_action)
    sven = signed_in("sven")
    _ = plant.audit(sven, plant.doors, "PPP", is_reworded: true)
    tab = sven.open_tab(action_address(plant.torque_action))
    expect shown_on(tab).facts[0] == "Closed" and tab.texts(css("h1")) == ["Torque at 40 Nm?"]
    expect tab.texts(css(".history a")) == ["Torque?", "Torque at 40 Nm?"]
  })
}

test "an action that's set aside says what has to be put back" {
  play(() => {
    plant = small_plant()
    _ = plant.audit(plant.tom, plant.doors, "PFP")
    put_back = "A manager or an admin has to put its retired"
    for (is_station, is_question, state, need) in [
      (true, true, "Set aside", "{put_back} station and question back."),
      (false, true, "Set aside", "{put_back} question back."),
      (true, false, "Set aside", "{put_back} station back."),
      (false, false, "Open", "A fix, from any team leader."),
    ] {
      plant.mia.send(Server.stations.set_retired(plant.doors, is_station))
      plant.mia.send(Server.checklist.set_retired(plant.questions[1], is_question))
      found = shown("tom", plant.torque_action)
      expect found.facts == [state, "Nobody", "Mar 8, 2027", "1"] and found.need == need
    }
  })
}

test "an action with no owner needs a fix from those of its station's team leaders who are left" {
  play(() => {
    plant = small_plant()
    plant.assign_doors([plant.tom_id, plant.tina_id])
    _ = plant.audit(plant.tom, plant.doors, "PFP")
    go_to(2)
    expect shown("mia", plant.torque_action).need == "A fix, from tom or tina."
    signed_in("admin").send(Server.people.set_disabled(plant.tina_id, true))
    expect shown("mia", plant.torque_action).need == "A fix, from tom."
    signed_in("admin").send(Server.people.set_role(plant.tom_id, :supervisor))
    expect shown("mia", plant.torque_action).need == "A fix, from any team leader."
  })
}

const already_fixed = "A fix has already been reported, so this wasn't saved."

test "a fix is saved once after a lost reply, and a second person is told of it" {
  play(() => {
    plant = assigned_plant()
    _ = plant.audit(signed_in("tom"), plant.doors, "PFP")
    go_to(2)
    _ = plant.audit(signed_in("tom"), plant.doors, "PFP")
    toms = signed_in("tom").open_tab(action_address(plant.torque_action))
    wait(5m)
    svens = signed_in("sven").open_tab(action_address(plant.torque_action))
    expect shown_on(svens).facts == ["Open", "Nobody", "Mar 8, 2027", "1"]
    svens.set_network(:lost_reply(1), only: "/_calls/actions/report_fix")
    send_fix(svens, "Wrench replaced")
    wait(10s)
    expect shown_on(svens).history[1..] == ["sven reported a fix"]
    expect not svens.screen().contains(already_fixed)

    send_fix(toms, "Bolt replaced")
    expect toms.screen().contains(already_fixed)
    waiting = shown_on(toms)
    expect waiting.facts == ["Waiting", "Nobody", "Mar 8, 2027", "2"]
    expect waiting.history[1..] == ["tom failed it", "sven reported a fix"]
    kill()
    start([])
    expect shown("tom", plant.torque_action) == waiting
  })
}

test "fails that arrive together share one action, and only one of several fixes is saved" {
  play(() => {
    plant = assigned_plant()
    auditors = ["tom", "tina", "sven", "mia"].map(name => signed_in(name))
    _ = tasks.map_index(4, i => plant.audit(auditors[i], plant.doors, "PFP"))
    id = id_at(plant.torque_action)
    saved = tasks.map_index(4, i => {
      auditors[i].send(Server.actions.report_fix(id, "Done")) catch refusal {
        expect refusal.message == already_fixed
        return false
      }

      true
    })

    expect saved.count(it => it) == 1
    found = shown("tom", plant.torque_action)
    expect found.facts == ["Waiting", "Nobody", "Mar 8, 2027", "4"] and found.history.size == 5
  })
}

test "a supervisor changes the owner and the date, even before auditing" {
  play(() => {
    plant = assigned_plant()
    _ = plant.audit(signed_in("tom"), plant.doors, "PFP")
    go_to(2)
    tab = signed_in("sven").open_tab(action_address(plant.torque_action))
    tab.click("Change owner or date")
    tab.type("Owner", "a")
    expect tab.texts(css("[role=option]")).sorted()
      == ["mia (Manager)", "tina (Team leader)", "tom (Team leader)"]
    tab.click("tina (Team leader)")
    tab.type("Due date", "2027-03-01")
    tab.click("Save")
    expect tab.is_visible("Choose today or a later date.")
    tab.type("Due date", "2027-03-03")
    tab.click("Save")
    expect shown_on(tab) == Shown {
      facts: ["Open", "tina", "Mar 3, 2027", "1"],
      need: "A fix, from tina.",
      history: [
        "tom failed it, which opened this action",
        "sven made tina the owner",
        "sven made it due on Mar 3, 2027",
      ],
    }

    tab.click("Change owner or date")
    tab.type("Owner", "")
    tab.type("Due date", "2027-03-02")
    tab.click("Save")
    expect shown_on(tab).facts == ["Open", "Nobody", "Mar 2, 2027", "1"]
    expect shown_on(tab).history[3] == "sven left it with no owner"
  })
}

test "only a senior changes an action, only an open one, and only to an owner who can audit" {
  play(() => {
    plant = assigned_plant()
    _ = plant.audit(signed_in("tom"), plant.doors, "PFP")
    go_to(2)
    admin = signed_in("admin")
    admin.send(Server.people.invite("ivy", "ivy@example.com", :team_leader))
    admin.send(Server.people.set_disabled(plant.tina_id, true))
    for owner_id in [id_of("admin"), id_of("ivy"), plant.tina_id, "nobody's id"] {
      expect change_plan("sven", plant.torque_action, unplanned, Plan {
        ..unplanned,
        owner_id,
      }) fails e and e.message == "The owner has to be someone who can audit."
    }

    later = Plan { ..unplanned, due: march(9) }
    for name in ["tom", "admin"] {
      expect change_plan(name, plant.torque_action, unplanned, later) fails e
        and e.kind is :forbidden
    }

    expect fix("admin", plant.torque_action) fails e and e.kind is :forbidden
    expect admin.open_tab(action_address(plant.torque_action)).count(css("main button")) == 0
    admin.send(Server.stations.set_retired(plant.doors, true))
    expect change_plan("mia", plant.torque_action, unplanned, later) fails e
      and e.message.contains("set aside")
    admin.send(Server.stations.set_retired(plant.doors, false))
    expect shown("mia", plant.torque_action).history.size == 1

    change_plan("mia", plant.torque_action, unplanned, later)
    expect change_plan("sven", plant.torque_action, unplanned, Plan {
      ..unplanned,
      due: march(10),
    }) fails _

    fix("tom", plant.torque_action)
    expect change_plan("mia", plant.torque_action, later, unplanned) fails e
      and e.message == already_fixed
    expect shown("mia", plant.torque_action).facts == ["Waiting", "Nobody", "Mar 9, 2027", "1"]
  })
}

test "an overdue action gets a new owner and keeps its date" {
  play(() => {
    plant = assigned_plant()
    _ = plant.audit(signed_in("tom"), plant.doors, "PFP")
    go_to(9)
    change_plan("mia", plant.torque_action, unplanned, Plan {
      ..unplanned,
      owner_id: plant.tina_id,
    })

    expect shown("mia", plant.torque_action).facts == ["Open Overdue", "tina", "Mar 8, 2027", "1"]
    signed_in("admin").send(Server.people.set_role(plant.tina_id, :admin))
    expect shown("mia", plant.torque_action).facts[1] == "Nobody"
    expect shown("mia", plant.torque_action).need == "A fix, from tom."
  })
}

test "whatever fails while an audit is submitted, its fail and its closing are saved with it or not at all" {
  set_time_limit(2m)
  play(() => {
    plant = assigned_plant()
    _ = plant.audit(signed_in("tom"), plant.doors, "PFP")
    fix("tom", plant.torque_action)
    tina = signed_in("tina")
    simulate(() => {
      _ = plant.audit(tina, plant.doors, "PPF") catch _ { return }
    })

    power_loss()
    start([])

    tom = signed_in("tom")
    is_saved = tom.send(Server.reports.one(plant.doors, march(1), 0)).same_day.size == 2
    expect tom.send(Server.actions.one(id_at(plant.torque_action))).summary.status
      == if is_saved { :closed } else { :waiting }
    expect tom.post_call(Server.actions.one(id_at(plant.tidy_action))).status()
      == if is_saved { 200 } else { 404 }
  })
}

test "a fail that a fast clock dated ahead stays sealed, and a later one is followed as usual" {
  play(() => {
    plant = assigned_plant()
    move_clock(24h * 100)
    _ = plant.audit(signed_in("tom"), plant.doors, "PFP")
    fix("tom", plant.torque_action)
    move_clock(-24h * 100)
    go_to(2)
    expect shown("tina", plant.torque_action).facts.is_empty()
    _ = plant.audit(signed_in("tina"), plant.doors, "PFP")
    expect shown("tina", plant.torque_action) == Shown {
      facts: ["Open", "Nobody", "Mar 9, 2027", "1"],
      need: "A fix, from tom.",
      history: ["tina failed it, which opened this action"],
    }

    fix("tina", plant.torque_action)
    _ = plant.audit(signed_in("sven"), plant.doors, "PPP")
    closed = signed_in("sven").send(Server.action_lists.with_status(:closed, none, Query {})).page
    expect closed.rows.map(it => (it.fails, it.due)) == [(1, march(9))]
  })
}

test "a closed action keeps its owner after they've left" {
  play(() => {
    plant = assigned_plant()
    _ = plant.audit(signed_in("sven"), plant.doors, "PFP")
    change_plan("sven", plant.torque_action, unplanned, Plan {
      ..unplanned,
      owner_id: plant.tina_id,
    })

    fix("sven", plant.torque_action)
    _ = plant.audit(signed_in("mia"), plant.doors, "PPP")
    closed = shown("mia", plant.torque_action)
    signed_in("admin").send(Server.people.set_disabled(plant.tina_id, true))
    expect closed.facts[..2] == ["Closed", "tina"] and shown("mia", plant.torque_action) == closed
  })
}
