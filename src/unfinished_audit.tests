// An unfinished audit is kept on the device, and put back. tablet.tests has who else may find it.
import test_tabs { open_tab }
import server/scenarios { move_clock, wait }
import ./helpers { Interruption, choose, interrupt, sign_in_if_asked, submit_form }
import ./main { play }
import ./plant { small_plant }

with scenarios, test_tabs

test "answers last through a reload, but not into the next audit or past their two hours" {
  play(() => {
    var plant = small_plant()
    tab = plant.tom.open_tab("/audit/{plant.doors}")
    choose(tab, ["Pass: Gloves?", "Fail: Torque?"])
    tab.reload()
    expect tab.is_checked("Pass: Gloves?") and tab.is_checked("Fail: Torque?")
    tab.click("Pass: Tidy?")
    submit_form(tab)

    tab.visit("/audit/{plant.doors}")
    expect tab.is_visible("0 of 3 answered")
    tab.click("Pass: Gloves?")
    tab.close()
    plant.come_back_after(24h)
    next_day = plant.tom.open_tab("/audit/{plant.doors}")
    next_day.click("Start again")
    expect next_day.is_visible("0 of 3 answered")
  })
}

test "answers are put back, however long the form stood blank and however it's left" {
  (nights, is_asleep, interruption) = (each(0, 1, 3), each(false, true), each(Interruption.all))
  play(() => {
    plant = small_plant()
    var tab = plant.sven.open_tab("/audit/{plant.doors}")
    if is_asleep { tab.hide() }
    move_clock(24h * nights)
    tab.show()
    wait(5s)
    sign_in_if_asked(tab, "sven")
    choose(tab, ["Pass: Gloves?", "Fail: Torque?"])
    tab.type("Note: Torque?", "Loose")
    tab = interrupt(tab, interruption, "sven", () => {})
    expect tab.is_checked("Pass: Gloves?") and tab.is_checked("Fail: Torque?")
    expect tab.value("Note: Torque?") == "Loose"
  })
}

test "a stored draft has the names that earlier releases gave it, so it outlasts an upgrade" {
  play(() => {
    plant = small_plant()
    tab = plant.tom.open_tab("/audit/{plant.doors}")
    tab.click("Fail: Torque?")
    tab.type("Note: Torque?", "Loose")
    wait(3s)
    stored = tab.stored_keys(:unsent).filter_map(key => tab.stored(:unsent, key)).join("")
    place = "/audit/{plant.doors}#audit"
    for name in [place, "begun_at", "entries", "./src/audits.Entry", "verdict", "note"] {
      expect stored.replace("\\", "").contains("\"{name}\"")
    }
  })
}
