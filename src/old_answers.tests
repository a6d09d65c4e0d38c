// An audit has to be submitted within two hours of its first answer.
import test_tabs { BrowserTab, css, open_tab }
import server/scenarios { move_clock, stored_rows, wait }
import ./account { sign_in_if_asked, signed_in }
import ./audits { choose, submit_form }
import ./main { play }
import ./plant { small_plant }

with scenarios, test_tabs

const too_old = "These answers are over two hours old. Please check the station again."

// The device sleeps meanwhile.
fn come_back(tab: BrowserTab, name: Str, after: Duration) {
  tab.hide()
  move_clock(after - 3s)
  tab.show()
  wait(3s)
  sign_in_if_asked(tab, name)
}

fn pass_all(tab: BrowserTab) {
  choose(tab, ["Pass: Gloves?", "Pass: Torque?", "Pass: Tidy?"])
}

fn expect_refusal(tab: BrowserTab) {
  expect tab.is_visible(too_old) and not tab.is_visible("Submit audit")
  expect tab.texts(css(".check")).is_empty()
}

test "Monday's answers aren't compared with Tuesday's" {
  play(() => {
    plant = small_plant()
    tab = plant.sven.open_tab("/audit/{plant.doors}")
    choose(tab, ["Pass: Gloves?", "Fail: Torque?", "Pass: Tidy?"])
    move_clock(24h)
    _ = plant.audit(signed_in("tom"), plant.doors, "PPP")
    come_back(tab, "sven", after: 1m)
    expect_refusal(tab)
    expect stored_rows("answers").size == 1

    tab.click("Start again")
    expect tab.is_visible("0 of 3 answered") and not tab.is_visible(too_old)
    pass_all(tab)
    submit_form(tab)
    expect tab.address() == "/audits/{plant.doors}/2027-03-02/1"
    expect tab.texts(css(".heads .auditor > :last-child")) == ["tom 10:00", "sven 10:01"]
    expect tab.is_visible("No disagreements")
  })
}

test "the two hours run from the first answer, through a reload and a change of mind" {
  is_in_time = each(true, false)
  play(() => {
    move_clock(-4h)  // It's 06:00.
    plant = small_plant()
    tab = plant.tom.open_tab("/audit/{plant.doors}")
    come_back(tab, "tom", after: 3h)
    tab.click("Pass: Gloves?")
    come_back(tab, "tom", after: 1h)
    tab.reload()
    choose(tab, ["Pass: Torque?", "Pass: Tidy?"])
    come_back(tab, "tom", after: 30m)
    tab.click("Fail: Gloves?")
    come_back(tab, "tom", after: if is_in_time { 28m } else { 32m })
    if is_in_time {
      submit_form(tab)
      expect tab.texts(css(".heads .auditor > :last-child")) == ["tom 10:58"]
      expect tab.texts(css(".given")) == ["Fail", "Pass", "Pass"]
    } else {
      expect_refusal(tab)
      expect stored_rows("answers").is_empty()
    }
  })
}

test "an audit may run past midnight, even with a reload" {
  play(() => {
    plant = small_plant()
    tab = plant.tom.open_tab("/audit/{plant.doors}")
    come_back(tab, "tom", after: 13h + 55m)
    choose(tab, ["Pass: Gloves?", "Fail: Torque?"])
    come_back(tab, "tom", after: 8m)
    if each(false, true) { tab.reload() }
    tab.click("Pass: Tidy?")
    come_back(tab, "tom", after: 2m)
    submit_form(tab)
    expect tab.address() == "/audits/{plant.doors}/2027-03-02/0"
    expect tab.texts(css(".heads .auditor > :last-child")) == ["tom 00:05"]
  })
}
