// An audit has to be submitted within two hours of its first answer. What a change to the checklist
// does to that time is in changed_checklist.tests.
import test_tabs { css, open_tab }
import server/scenarios { becomes_true, move_clock, stored_rows, wait }
import ./audits { Submission }
import ./helpers {
  choose, come_back, expect_too_old, now, pass_all, signed_in, submit_form, too_old, wait_until,
}
import ./main { play }
import ./plant { entries, small_plant }

with scenarios, test_tabs

test "the server refuses answers that are over two hours old, or of no known age" {
  play(() => {
    plant = small_plant()
    timeless = Submission { begun_at: none, entries: entries(plant.questions, "PPF") }
    expect plant.tom.send(Server.audits.submit(plant.doors, timeless)) fails e
      and e.kind is :invalid
    for begun_at in [now() - 2h - 1s, Moment.epoch()] {
      late = Submission { ..timeless, begun_at }
      expect plant.tom.send(Server.audits.submit(plant.doors, late)) fails e
        and e.message == "These answers are over two hours old. Please check the station again."
    }

    in_time = Submission { ..timeless, begun_at: now() - 2h + 1s }
    expect plant.tom.send(Server.audits.submit(plant.doors, in_time)).position == 0
  })
}

test "answers that are over two hours old aren't submitted, and starting again gives a blank form" {
  play(() => {
    plant = small_plant()
    tab = plant.sven.open_tab("/audit/{plant.doors}")
    choose(tab, ["Pass: Gloves?", "Fail: Torque?", "Pass: Tidy?"])
    move_clock(24h)
    _ = plant.audit(signed_in("tom"), plant.doors, "PPP")
    come_back(tab, "sven", after: 1m)
    expect_too_old(tab)
    expect stored_rows("answers").size == 1

    tab.click("Start again")
    expect tab.is_visible("0 of 3 answered") and not tab.is_visible(too_old)
    pass_all(tab)
    submit_form(tab)
    expect tab.address() == "/audits/{plant.doors}/2027-03-02/1"
    expect tab.texts(css(".heads .auditor > :last-child")) == ["tom 10:00", "sven 10:01"]
    expect tab.is_visible("No disagreements")
  })
}

test "the two hours run from the first answer, through a reload and a change of mind" {
  is_in_time = each(true, false)
  play(() => {
    move_clock(-4h)  // It's 06:00.
    plant = small_plant()
    tab = plant.tom.open_tab("/audit/{plant.doors}")
    come_back(tab, "tom", after: 3h)
    tab.click("Pass: Gloves?")
    come_back(tab, "tom", after: 1h)
    tab.reload()
    choose(tab, ["Pass: Torque?", "Pass: Tidy?"])
    come_back(tab, "tom", after: 30m)
    tab.click("Fail: Gloves?")
    come_back(tab, "tom", after: if is_in_time { 28m } else { 32m })
    if is_in_time {
      submit_form(tab)
      expect tab.texts(css(".heads .auditor > :last-child")) == ["tom 10:58"]
      expect tab.texts(css(".given")) == ["Fail", "Pass", "Pass"]
    } else {
      expect_too_old(tab)
      expect stored_rows("answers").is_empty()
    }
  })
}

test "each station's unfinished audit has its own two hours, even in one tab" {
  play(() => {
    plant = small_plant()
    tab = plant.tom.open_tab("/")
    choose(tab, ["Audit: Doors", "Fail: Torque?", "Today"])
    come_back(tab, "tom", after: 1h)
    tab.click("Audit: Wheels")
    expect tab.is_visible("0 of 3 answered")
    choose(tab, ["Pass: Gloves?", "Pass: Torque?", "Fail: Tidy?", "Today"])

    come_back(tab, "tom", after: 1h + 5m)
    tab.click("Audit: Doors")
    expect_too_old(tab)
    choose(tab, ["Start again", "Today", "Audit: Wheels"])
    expect tab.is_visible("3 of 3 answered")
    submit_form(tab)
    expect tab.address() == "/audits/{plant.wheels}/2027-03-01/0"
    expect tab.texts(css(".given")) == ["Pass", "Pass", "Fail"]
    expect tab.texts(css(".heads .auditor > :last-child")) == ["tom 12:05"]
  })
}

// ## Past midnight

test "an audit that runs past midnight on an open form keeps its answers, and is for the new day" {
  play(() => {
    var plant = small_plant()
    plant.come_back_after(13h + 55m)
    tab = plant.tom.open_tab("/audit/{plant.doors}")
    choose(tab, ["Pass: Gloves?", "Fail: Torque?"])
    wait(10m)
    _ = plant.audit(plant.mia, plant.wheels, "PPP")
    wait(5s)
    tab.click("Pass: Tidy?")
    submit_form(tab)
    expect tab.address() == "/audits/{plant.doors}/2027-03-02/0"
  })
}

test "an audit may run past midnight while its device sleeps, even with a reload" {
  play(() => {
    plant = small_plant()
    tab = plant.tom.open_tab("/audit/{plant.doors}")
    come_back(tab, "tom", after: 13h + 55m)
    choose(tab, ["Pass: Gloves?", "Fail: Torque?"])
    come_back(tab, "tom", after: 8m)
    if each(false, true) { tab.reload() }
    tab.click("Pass: Tidy?")
    come_back(tab, "tom", after: 2m)
    submit_form(tab)
    expect tab.address() == "/audits/{plant.doors}/2027-03-02/0"
    expect tab.texts(css(".heads .auditor > :last-child")) == ["tom 00:05"]
  })
}

test "answers last through a reload, even if the form was opened before midnight" {
  play(() => {
    var plant = small_plant()
    wait_until("2027-03-01T23:59:00+01:00")
    plant.sign_in_again()
    tab = plant.tom.open_tab("/audit/{plant.doors}")
    wait(2m)
    choose(tab, ["Pass: Gloves?", "Fail: Torque?"])
    tab.reload()
    expect tab.is_checked("Pass: Gloves?") and tab.is_checked("Fail: Torque?")
  })
}

// ## Whatever happens in between

type Meanwhile = nothing | reload | link | new_tab | changed_answers

test "at every level, an audit can be submitted for two hours and no longer" {
  set_time_limit(2m)
  (name, meanwhile, is_in_time) =
    (each("tom", "sven", "mia"), each(Meanwhile.all), each(true, false))
  play(() => {
    plant = small_plant()
    var tab = signed_in(name).open_tab("/audit/{plant.doors}")
    come_back(tab, name, after: 3h)
    tab.click("Fail: Gloves?")
    come_back(tab, name, after: 1h)
    choose(tab, ["Fail: Torque?", "Fail: Tidy?"])
    for pause in [30m, if is_in_time { 29m } else { 31m }] {
      come_back(tab, name, after: pause)
      match meanwhile {
        :nothing => {}
        :reload => tab.reload()
        :link => choose(tab, ["Today", "Audit: Doors"])
        :new_tab => {
          tab.close()
          tab = open_tab("/audit/{plant.doors}", browser: name)
        }
        :changed_answers => if tab.is_visible("Submit audit") { pass_all(tab) }
      }
    }

    if is_in_time { submit_form(tab) } else { expect_too_old(tab) }
    expect stored_rows("answers").size == Int(is_in_time)
  })
}

test "a note starts the two hours unless it's taken back, and starting again gives two more" {
  play(() => {
    plant = small_plant()
    tab = plant.tom.open_tab("/audit/{plant.doors}")
    tab.click("Add a note: Tidy?")
    tab.type("Note: Tidy?", "Swept")
    is_taken_back = each(false, true)
    if is_taken_back { tab.type("Note: Tidy?", "") }
    come_back(tab, "tom", after: 2h + 1m)
    if not is_taken_back { tab.click("Start again") }
    expect not tab.screen().contains("Swept")

    pass_all(tab)
    come_back(tab, "tom", after: 1h + 59m)
    tab.reload()
    submit_form(tab)
    expect tab.texts(css(".given")) == ["Pass", "Pass", "Pass"]
  })
}

type Delay = at_the_last_warning | offline | lost_reply

test "an audit that's sent at the last moment is saved once if it arrives in time, or else never" {
  delay = each(Delay.all)
  play(() => {
    plant = small_plant()
    tab = plant.tom.open_tab("/audit/{plant.doors}")
    pass_all(tab)
    come_back(tab, "tom", after: 2h - 8s)
    tab.click("Submit audit")
    if delay is :offline { tab.set_network(:offline) }
    if delay is :lost_reply {
      tab.set_network(:lost_reply(1_000), only: "/_calls/audits/submit")
    }

    if delay is :at_the_last_warning { wait(15s) }
    tab.click("Submit")
    wait(15s)
    tab.set_network(:ok)

    outcome = if delay is :lost_reply { "3 of 3 checks passed." } else { "Start again" }
    expect becomes_true(30s, () => tab.is_visible(outcome))
    wait(30s)
    expect stored_rows("answers").size == Int(delay is :lost_reply)
  })
}
