import tasks
import test_tabs { css }
import server/scenarios { anonymous, kill, start, stored_rows }
import ./checklist
import ./helpers { choose, now, signed_in, submit_form, wait_until }
import ./main { play }
import ./people
import ./plant { entries, reword, small_plant, submit_now }
import ./reports
import ./stations

with scenarios

test "an audit needs a verdict on every question" {
  play(() => {
    plant = small_plant()
    full = entries(plant.questions, "PPF")
    blank = Entry { ..full[2], verdict: none }
    expect plant.tom.send(submit_now(plant.doors, full[..2] + [blank])) fails e
      and e.message == "Give every question a pass or a fail first."
    for wrong in [List<Entry>(), full[..2] + [full[0]]] {
      expect plant.tom.send(submit_now(plant.doors, wrong)) fails e
        and e.message.starts_with("The checklist has just changed.")
    }

    expect stored_rows("sheets").is_empty()
    expect plant.tom.send(submit_now(plant.doors, full.reversed())).position == 0
  })
}

test "the server refuses answers that are over two hours old, or of no known age" {
  play(() => {
    plant = small_plant()
    timeless = Submission { begun_at: none, entries: entries(plant.questions, "PPF") }
    expect plant.tom.send(Server.audits.submit(plant.doors, timeless)) fails e
      and e.kind is :invalid
    for begun_at in [now() - 2h - 1s, Moment.epoch()] {
      late = Submission { ..timeless, begun_at }
      expect plant.tom.send(Server.audits.submit(plant.doors, late)) fails e
        and e.message == "These answers are over two hours old. Please check the station again."
    }

    in_time = Submission { ..timeless, begun_at: now() - 2h + 1s }
    expect plant.tom.send(Server.audits.submit(plant.doors, in_time)).position == 0
  })
}

test "an answer to a question that has just been retired is dropped" {
  play(() => {
    plant = small_plant()
    plant.admin.send(Server.checklist.set_retired(plant.questions[0], true))
    id = plant.audit(plant.tom, plant.doors, "FPP")
    outcome = plant.tom.send(Server.reports.one(id.station_id, id.day, id.position)).audit.outcome
    expect outcome?.asked == 2 and outcome?.failed == 0
  })
}

test "a team leader may audit a station again that day, and a supervisor may not" {
  play(() => {
    var plant = small_plant()
    _ = plant.audit(plant.tom, plant.doors, "PPF")
    _ = plant.audit(plant.sven, plant.doors, "PPF")
    expect plant.audit(plant.tom, plant.doors, "PPP").position == 2
    expect plant.audit(plant.sven, plant.doors, "PPP") fails e
      and e.message.starts_with("You've already audited this station today")
    plant.come_back_after(24h)
    expect plant.audit(plant.sven, plant.doors, "PPP").position == 0
  })
}

test "a team leader can audit a station every hour of the longest day, but not without end" {
  play(() => {
    plant = small_plant()
    wait_until("2027-10-31T00:00:01+02:00")
    for hour in 0..25 {
      if hour > 0 { scenarios.wait(1h) }
      expect plant.audit(signed_in("tom"), plant.doors, "PPP").position == hour
    }

    tom = signed_in("tom")
    expect plant.audit(tom, plant.doors, "PPP") fails e
      and e.message == "You've audited this station 25 times today, which is the limit."

    // That keeps nobody else out, and doesn't keep him from another station or another day.
    for name in ["tina", "sven"] {
      expect plant.audit(signed_in(name), plant.doors, "PPP") succeeds
    }

    expect plant.audit(tom, plant.wheels, "PPP") succeeds
    scenarios.wait(1h)
    expect plant.audit(signed_in("tom"), plant.doors, "PPP").position == 0
  })
}

test "a team leader who is promoted can't check their own audit" {
  play(() => {
    plant = small_plant()
    _ = plant.audit(plant.tom, plant.doors, "PPP")
    plant.admin.send(Server.people.set_role(plant.tom_id, :supervisor))
    expect plant.audit(plant.tom, plant.doors, "PPP") fails e
      and e.message.starts_with("You've already audited this station today")
  })
}

test "admins and visitors can't audit, and nobody can audit a station that isn't in use" {
  play(() => {
    plant = small_plant()
    expect plant.audit(plant.admin, plant.doors, "PPP") fails e
      and e.message.starts_with("Admins don't audit.")
    expect plant.audit(anonymous(), plant.doors, "PPP") fails e and e.kind is :signed_out
    expect plant.audit(plant.tom, "nowhere", "PPP") fails e and e.kind is :not_found
    plant.admin.send(Server.stations.set_retired(plant.doors, true))
    expect plant.audit(plant.tom, plant.doors, "PPP") fails e
      and e.message == "This station has been retired."
  })
}

test "there's nothing to audit while the checklist is empty" {
  play(() => {
    plant = small_plant()
    for id in plant.questions { plant.admin.send(Server.checklist.set_retired(id, true)) }
    expect plant.tom.send(submit_now(plant.doors, [])) fails e
      and e.message == "The checklist has no questions yet."
  })
}

test "an audit is saved once, even if it's sent again after the server is killed" {
  play(() => {
    plant = small_plant()
    same_call = plant.tom.with_header("idempotency-key", "k1")
    audit = submit_now(plant.doors, entries(plant.questions, "PPF"))
    first = same_call.send(audit)
    kill()
    start([])
    expect same_call.send(audit) == first
    expect stored_rows("answers").size == 1
  })
}

test "of audits that are sent at once, each gets its own place, and a supervisor's only one" {
  play(() => {
    plant = small_plant()
    outcomes = tasks.map([plant.tom, plant.sven, plant.sven, plant.mia], auditor => {
      some(plant.audit(auditor, plant.doors, "PFP").position) catch _ { none }
    })

    expect outcomes.filter_map(it => it).sorted() == [0, 1, 2]
    expect (outcomes[1] is none) != (outcomes[2] is none)
  })
}

// ## Through the page

test "a supervisor answers blind, and then sees how the answers compare" with test_tabs {
  play(() => {
    plant = small_plant()
    tab = plant.sven.open_tab("/audit/{plant.doors}")
    expect tab.has_text(css(".alert"), "No team leader has audited this station yet today.")

    toms = plant.tom.open_tab("/audit/{plant.doors}")
    choose(toms, ["Pass: Gloves?", "Pass: Torque?", "Pass: Tidy?", "Add a note: Tidy?"])
    toms.type("Note: Tidy?", "Swept at six")
    submit_form(toms)
    expect scenarios.becomes_true(5s, () => tab.has_text(css(".alert"), "tom audited this station"))

    choose(tab, ["Pass: Gloves?", "Fail: Tidy?"])
    tab.type("Note: Tidy?", "Bolts under the rack")
    expect tab.is_visible("2 of 3 answered") and tab.is_disabled("Submit audit")
    choose(tab, ["Pass: Torque?", "Submit audit"])
    expect tab.is_visible("2 passed and 1 failed. It can't be changed afterward.")
    tab.click("Go back")
    expect not tab.received_text().contains("Swept at six")

    submit_form(tab)
    expect tab.texts(css(".differs q")) == ["Swept at six", "Bolts under the rack"]
    tab.visit("/audit/{plant.doors}")
    expect tab.has_text(css(".empty"), "You've already audited this station today")
  })
}

test "answers last through a reload, but not into the next audit or the next day" with test_tabs {
  play(() => {
    var plant = small_plant()
    tab = plant.tom.open_tab("/audit/{plant.doors}")
    choose(tab, ["Pass: Gloves?", "Fail: Torque?"])
    tab.reload()
    expect tab.is_checked("Pass: Gloves?") and tab.is_checked("Fail: Torque?")
    tab.click("Pass: Tidy?")
    submit_form(tab)

    tab.visit("/audit/{plant.doors}")
    expect tab.is_visible("0 of 3 answered")
    tab.click("Pass: Gloves?")
    tab.close()
    plant.come_back_after(24h)
    next_day = plant.tom.open_tab("/audit/{plant.doors}")
    next_day.click("Start again")
    expect next_day.is_visible("0 of 3 answered")
  })
}

test "an audit that runs past midnight keeps its answers, and is for the new day" with test_tabs {
  play(() => {
    var plant = small_plant()
    plant.come_back_after(13h + 55m)
    tab = plant.tom.open_tab("/audit/{plant.doors}")
    choose(tab, ["Pass: Gloves?", "Fail: Torque?"])
    scenarios.wait(10m)
    _ = plant.audit(plant.mia, plant.wheels, "PPP")
    scenarios.wait(5s)
    tab.click("Pass: Tidy?")
    submit_form(tab)
    expect tab.address() == "/audits/{plant.doors}/2027-03-02/0"
  })
}

test "today's answers last through a reload, even if the form was opened yesterday" with test_tabs {
  play(() => {
    var plant = small_plant()
    wait_until("2027-03-01T23:59:00+01:00")
    plant.sign_in_again()
    tab = plant.tom.open_tab("/audit/{plant.doors}")
    scenarios.wait(2m)
    choose(tab, ["Pass: Gloves?", "Fail: Torque?"])
    tab.reload()
    expect tab.is_checked("Pass: Gloves?") and tab.is_checked("Fail: Torque?")
  })
}

test "an audit is saved once, even if the reply is lost" with test_tabs {
  play(() => {
    plant = small_plant()
    tab = plant.tom.open_tab("/audit/{plant.doors}")
    choose(tab, ["Pass: Gloves?", "Pass: Torque?", "Pass: Tidy?", "Submit audit"])
    tab.set_network(:lost_reply(1), only: "/_calls/audits/submit")
    tab.click("Submit")
    expect scenarios.becomes_true(30s, () => tab.is_visible("3 of 3 checks passed."))
    expect stored_rows("answers").size == 1
  })
}

test "if the checklist changes during an audit, only what's new has to be answered" with test_tabs {
  play(() => {
    plant = small_plant()
    _ = plant.audit(plant.tom, plant.doors, "PPP")
    tab = plant.sven.open_tab("/audit/{plant.doors}")
    choose(tab, ["Pass: Gloves?", "Fail: Torque?", "Fail: Tidy?"])

    reword(plant.admin, plant.questions[2], text: "Spotless?")
    plant.admin.send(Server.checklist.set_retired(plant.questions[1], true))
    expect scenarios.becomes_true(5s, () => tab.is_visible("1 of 2 answered"))
    tab.click("Fail: Spotless?")
    submit_form(tab)

    // Tom answered the old wording, so that question isn't compared, and his audit still shows it.
    expect tab.is_visible("Not asked in these words") and tab.is_visible("No disagreements")
    tab.click(css("aside a:first-of-type"))
    expect tab.texts(css("li strong")) == ["Gloves?", "Torque?", "Tidy?"]
  })
}

test "a note that's too long doesn't hold up an audit once its question is retired" with test_tabs {
  play(() => {
    plant = small_plant()
    tab = plant.tom.open_tab("/audit/{plant.doors}")
    choose(tab, ["Pass: Gloves?", "Fail: Torque?", "Pass: Tidy?"])
    tab.type("Note: Torque?", "x".repeat(501))
    submit_form(tab)
    expect tab.is_visible("Keep the note to 500 characters.")

    plant.admin.send(Server.checklist.set_retired(plant.questions[1], true))
    scenarios.wait(5s)
    submit_form(tab)
    expect tab.is_visible("2 of 2 checks passed.")
  })
}

test "a manager changes their mind, and is warned that the audit will be unpaired" with test_tabs {
  play(() => {
    plant = small_plant()
    tab = plant.mia.open_tab("/audit/{plant.doors}")
    choose(tab, ["Pass: Gloves?", "Pass: Torque?", "Pass: Tidy?", "Fail: Gloves?", "Submit audit"])
    expect not tab.is_checked("Pass: Gloves?")
    expect tab.is_visible(
      "2 passed and 1 failed. It can't be changed afterward, and it will stay unpaired."
    )
    tab.click("Submit")
    expect tab.texts(css(".given")) == ["Fail", "Pass", "Pass"]
  })
}
