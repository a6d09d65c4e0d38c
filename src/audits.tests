// Which audits the server takes, and making one on the page. The form's other rules are in
// unfinished_audit.tests, two_hours.tests and changed_checklist.tests.
import tasks
import test_tabs { css }
import server/scenarios { anonymous, kill, start, stored_rows }
import ./checklist
import ./helpers { choose, signed_in, submit_form, wait_until }
import ./main { play }
import ./people
import ./plant { entries, small_plant, submit_now }
import ./stations

with scenarios

test "an audit needs a verdict on every question" {
  play(() => {
    plant = small_plant()
    full = entries(plant.questions, "PPF")
    blank = Entry { ..full[2], verdict: none }
    expect plant.tom.send(submit_now(plant.doors, full[..2] + [blank])) fails e
      and e.message == "Give every question a pass or a fail first."
    for wrong in [List<Entry>(), full[..2] + [full[0]]] {
      expect plant.tom.send(submit_now(plant.doors, wrong)) fails e
        and e.message.starts_with("The checklist has just changed.")
    }

    expect stored_rows("sheets").is_empty()
    expect plant.tom.send(submit_now(plant.doors, full.reversed())).position == 0
  })
}

test "a team leader may audit a station again that day, and a supervisor may not" {
  play(() => {
    var plant = small_plant()
    _ = plant.audit(plant.tom, plant.doors, "PPF")
    _ = plant.audit(plant.sven, plant.doors, "PPF")
    expect plant.audit(plant.tom, plant.doors, "PPP").position == 2
    expect plant.audit(plant.sven, plant.doors, "PPP") fails e
      and e.message.starts_with("You've already audited this station today")
    plant.come_back_after(24h)
    expect plant.audit(plant.sven, plant.doors, "PPP").position == 0
  })
}

test "a team leader can audit a station every hour of the longest day, but not without end" {
  play(() => {
    plant = small_plant()
    wait_until("2027-10-31T00:00:01+02:00")
    for hour in 0..25 {
      if hour > 0 { scenarios.wait(1h) }
      expect plant.audit(signed_in("tom"), plant.doors, "PPP").position == hour
    }

    tom = signed_in("tom")
    expect plant.audit(tom, plant.doors, "PPP") fails e
      and e.message == "You've audited this station 25 times today, which is the limit."

    // That keeps nobody else out, and doesn't keep him from another station or another day.
    for name in ["tina", "sven"] {
      expect plant.audit(signed_in(name), plant.doors, "PPP") succeeds
    }

    expect plant.audit(tom, plant.wheels, "PPP") succeeds
    scenarios.wait(1h)
    expect plant.audit(signed_in("tom"), plant.doors, "PPP").position == 0
  })
}

test "a team leader who is promoted can't check their own audit" {
  play(() => {
    plant = small_plant()
    _ = plant.audit(plant.tom, plant.doors, "PPP")
    plant.admin.send(Server.people.set_role(plant.tom_id, :supervisor))
    expect plant.audit(plant.tom, plant.doors, "PPP") fails e
      and e.message.starts_with("You've already audited this station today")
  })
}

test "admins and visitors can't audit, and nobody can audit a station that isn't in use" {
  play(() => {
    plant = small_plant()
    expect plant.audit(plant.admin, plant.doors, "PPP") fails e
      and e.message.starts_with("Admins don't audit.")
    expect plant.audit(anonymous(), plant.doors, "PPP") fails e and e.kind is :signed_out
    expect plant.audit(plant.tom, "nowhere", "PPP") fails e and e.kind is :not_found
    plant.admin.send(Server.stations.set_retired(plant.doors, true))
    expect plant.audit(plant.tom, plant.doors, "PPP") fails e
      and e.message == "This station has been retired."
  })
}

test "there's nothing to audit while the checklist is empty" {
  play(() => {
    plant = small_plant()
    for id in plant.questions { plant.admin.send(Server.checklist.set_retired(id, true)) }
    expect plant.tom.send(submit_now(plant.doors, [])) fails e
      and e.message == "The checklist has no questions yet."
  })
}

test "an audit is saved once, even if it's sent again after the server is killed" {
  play(() => {
    plant = small_plant()
    same_call = plant.tom.with_header("idempotency-key", "k1")
    audit = submit_now(plant.doors, entries(plant.questions, "PPF"))
    first = same_call.send(audit)
    kill()
    start([])
    expect same_call.send(audit) == first
    expect stored_rows("answers").size == 1
  })
}

test "of audits that are sent at once, each gets its own place, and a supervisor's only one" {
  play(() => {
    plant = small_plant()
    outcomes = tasks.map([plant.tom, plant.sven, plant.sven, plant.mia], auditor => {
      some(plant.audit(auditor, plant.doors, "PFP").position) catch _ { none }
    })

    expect outcomes.filter_map(it => it).sorted() == [0, 1, 2]
    expect (outcomes[1] is none) != (outcomes[2] is none)
  })
}

// ## Through the page

test "a supervisor answers blind, and then sees how the answers compare" with test_tabs {
  play(() => {
    plant = small_plant()
    tab = plant.sven.open_tab("/audit/{plant.doors}")
    expect tab.has_text(css(".alert"), "No team leader has audited this station yet today.")

    toms = plant.tom.open_tab("/audit/{plant.doors}")
    choose(toms, ["Pass: Gloves?", "Pass: Torque?", "Pass: Tidy?", "Add a note: Tidy?"])
    toms.type("Note: Tidy?", "Swept at six")
    submit_form(toms)
    expect scenarios.becomes_true(5s, () => tab.has_text(css(".alert"), "tom audited this station"))

    choose(tab, ["Pass: Gloves?", "Fail: Tidy?"])
    tab.type("Note: Tidy?", "Bolts under the rack")
    expect tab.is_visible("2 of 3 answered") and tab.is_disabled("Submit audit")
    choose(tab, ["Pass: Torque?", "Submit audit"])
    expect tab.is_visible("2 passed and 1 failed. It can't be changed afterward.")
    tab.click("Go back")
    expect not tab.received_text().contains("Swept at six")

    submit_form(tab)
    expect tab.texts(css(".differs q")) == ["Swept at six", "Bolts under the rack"]
    tab.visit("/audit/{plant.doors}")
    expect tab.has_text(css(".empty"), "You've already audited this station today")
  })
}

test "an audit is saved once, even if the reply is lost" with test_tabs {
  play(() => {
    plant = small_plant()
    tab = plant.tom.open_tab("/audit/{plant.doors}")
    choose(tab, ["Pass: Gloves?", "Pass: Torque?", "Pass: Tidy?", "Submit audit"])
    tab.set_network(:lost_reply(1), only: "/_calls/audits/submit")
    tab.click("Submit")
    expect scenarios.becomes_true(30s, () => tab.is_visible("3 of 3 checks passed."))
    expect stored_rows("answers").size == 1
  })
}

test "a manager changes their mind, and is warned that the audit will be unpaired" with test_tabs {
  play(() => {
    plant = small_plant()
    tab = plant.mia.open_tab("/audit/{plant.doors}")
    choose(tab, ["Pass: Gloves?", "Pass: Torque?", "Pass: Tidy?", "Fail: Gloves?", "Submit audit"])
    expect not tab.is_checked("Pass: Gloves?")
    expect tab.is_visible(
      "2 passed and 1 failed. It can't be changed afterward, and it will stay unpaired."
    )
    tab.click("Submit")
    expect tab.texts(css(".given")) == ["Fail", "Pass", "Pass"]
  })
}
