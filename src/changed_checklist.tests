// A change to the checklist costs an auditor only their answers to the questions that changed.
import test_tabs { css }
import server/scenarios { wait }
import ./audits { choose, submit_form }
import ./main { play }
import ./old_answers { come_back, expect_refusal, pass_all }
import ./open_form { Interruption, apply, interrupt }
import ./plant { small_plant }

with scenarios, test_tabs

test "an edited standard leaves the other answers, however the form was left" {
  interruption = each(Interruption.all)
  play(() => {
    plant = small_plant()
    var tab = plant.tom.open_tab("/audit/{plant.doors}")
    choose(tab, ["Fail: Gloves?", "Pass: Torque?", "Pass: Tidy?"])
    tab.type("Note: Gloves?", "Torn")
    tab = interrupt(tab, interruption, "tom", () => apply(plant, :reword(:torque)))

    expect tab.is_checked("Fail: Gloves?") and tab.value("Note: Gloves?") == "Torn"
    expect not tab.is_checked("Pass: Torque?") and not tab.is_checked("Fail: Torque?")
    expect tab.is_checked("Pass: Tidy?") and tab.is_visible("2 of 3 answered")
    expect not tab.screen().contains("be put back")
    tab.click("Pass: Torque?")
    submit_form(tab)
    expect tab.texts(css(".given")) == ["Fail Torn", "Pass", "Pass"]
  })
}

test "after a question is retired and the form is reloaded, the first Submit saves the rest" {
  play(() => {
    plant = small_plant()
    tab = plant.tom.open_tab("/audit/{plant.doors}")
    pass_all(tab)
    apply(plant, :retire(:gloves))
    wait(3s)
    tab.reload()
    expect tab.is_visible("2 of 2 answered")
    submit_form(tab)
    expect tab.texts(css(".answers li strong")) == ["Torque?", "Tidy?"]
  })
}

test "the two hours run from a dropped answer, unless it was the only one" {
  has_passed_tidy = each(true, false)
  play(() => {
    plant = small_plant()
    tab = plant.tom.open_tab("/audit/{plant.doors}")
    tab.click("Fail: Torque?")
    if has_passed_tidy { tab.click("Pass: Tidy?") }
    tab.click("Today")
    apply(plant, :reword(:torque))
    come_back(tab, "tom", after: 1h + 55m)
    tab.click("Audit: Doors")
    expect tab.is_visible("{Int(has_passed_tidy)} of 3 answered")
    if not has_passed_tidy { pass_all(tab) }
    come_back(tab, "tom", after: 10m)
    if has_passed_tidy {
      expect_refusal(tab)
    } else {
      submit_form(tab)
      expect tab.texts(css(".heads .auditor > :last-child")) == ["tom 12:05"]
    }
  })
}
