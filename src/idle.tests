// A session lasts while its device is used, and the screen hides itself once that's put down.
import test_tabs { BrowserTab, css }
import server/scenarios { wait }
import ./account { sign_in_by_form }
import ./audits { choose, submit_form }
import ./main { play }
import ./people { invited }
import ./plant { small_plant }

with scenarios, test_tabs

const note = "Loose bolt"

test "a report that's left on a tablet hides itself, while others go on auditing" {
  set_time_limit(2m)
  play(() => {
    (plant, (tina, _)) = (small_plant(), invited("tina"))
    tab = plant.tom.open_tab("/audit/{plant.doors}")
    choose(tab, ["Pass: Gloves?", "Fail: Torque?", "Pass: Tidy?"])
    tab.type("Note: Torque?", note)
    submit_form(tab)
    for minutes in [5, 10, 15, 20] {
      wait(5m)
      _ = plant.audit(tina, plant.doors, "PPP")
      if minutes == 10 {
        expect tab.texts(css(".given")) == ["Pass", "Fail {note}", "Pass"]
      }
    }

    for is_reloaded in [false, true] {
      if is_reloaded { tab.reload() }
      expect tab.is_visible("Sign in")
      expect tab.texts(css(".given")).is_empty() and not tab.screen().contains(note)
    }

    sign_in_by_form(tab, "sven", "a-password")
    expect tab.is_visible("These answers are sealed") and tab.count(css(".given")) == 0
  })
}

test "a slow audit isn't interrupted" {
  set_time_limit(3m)
  play(() => {
    plant = small_plant()
    tab = plant.tom.open_tab("/audit/{plant.doors}")
    for answer in ["Pass: Gloves?", "Fail: Torque?", "Pass: Tidy?"] {
      wait(10m)
      tab.click(answer)
    }

    wait(10m)
    tab.type("Note: Torque?", note)
    wait(10m)
    submit_form(tab)
    expect tab.texts(css(".heads .auditor > :last-child")) == ["tom 10:50"]
  })
}

test "an auditor who is called away gets their answers back, and nobody else does" {
  set_time_limit(2m)
  name = each("tom", "sven")
  play(() => {
    plant = small_plant()
    tab = plant.tom.open_tab("/audit/{plant.doors}")
    choose(tab, ["Pass: Gloves?", "Fail: Torque?"])
    wait(30m)
    sign_in_by_form(tab, name, "a-password")
    if name == "sven" {
      expect tab.is_visible("0 of 3 answered") and not tab.is_checked("Fail: Torque?")
    } else {
      expect tab.is_visible("2 of 3 answered")
      tab.click("Pass: Tidy?")
      submit_form(tab)
      expect tab.texts(css(".given")) == ["Pass", "Fail", "Pass"]
    }
  })
}
