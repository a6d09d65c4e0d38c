// A team leader and then a supervisor use one tablet. The seal can't help here, since what the
// first has typed or been shown is already on the device.
import test_tabs { BrowserTab, TabStorageArea, css, open_tab }
import server/scenarios { becomes_true, stored_rows, wait }
import ./helpers { choose, hand_over, sign_in, sign_out }
import ./main { play }
import ./people
import ./plant { Plant, address_of, small_plant }

with scenarios, test_tabs

const toms_note = "Bolts under the rack"

fn open_as_tom(address: Str) -> BrowserTab {
  tab = open_tab(address, browser: "tablet")
  sign_in(tab, "tom")
  tab
}

// Tom answers two of the three questions at Doors.
fn toms_unfinished_audit(plant: Plant) -> BrowserTab {
  tab = open_as_tom("/audit/{plant.doors}")
  tab.click("Pass: Gloves?")
  tab.click("Fail: Tidy?")
  tab.type("Note: Tidy?", toms_note)
  wait(2s)
  expect tab.is_visible("2 of 3 answered")
  tab
}

// A browser's tools show every account's storage, but a test only sees that of whoever is signed
// in. So to learn what was there for Sven to find, hand the tablet back to Tom and then ask this.
fn has_stored_note(tab: BrowserTab) -> Bool {
  TabStorageArea.all.any(area => {
    tab.stored_keys(area).any(key => tab.stored(area, key)?.contains(toms_note) == true)
  })
}

// Sven is taken to Today in place of any screen of Tom's.
fn open_doors_from_today(tab: BrowserTab) {
  expect tab.is_visible("Hello, sven") and not tab.screen().contains(toms_note)
  tab.click("Audit: Doors")
}

// A draft that can't be put back is quoted instead, so this looks at the whole screen too.
fn expect_svens_blank_form(tab: BrowserTab) {
  expect tab.has_text(css("hgroup"), "Supervisor's weekly audit")
  expect tab.is_visible("0 of 3 answered") and tab.count(css("textarea")) == 0
  expect not tab.is_checked("Pass: Gloves?") and not tab.is_checked("Fail: Tidy?")
  expect not tab.screen().contains(toms_note)
}

test "a supervisor doesn't get the team leader's unfinished answers, nor they the supervisor's" {
  play(() => {
    plant = small_plant()
    tab = toms_unfinished_audit(plant)
    hand_over(tab, "sven")
    tab.click("Audit: Doors")
    expect_svens_blank_form(tab)
    tab.reload()
    expect_svens_blank_form(tab)
    tab.click("Fail: Torque?")

    hand_over(tab, "tom")
    tab.click("Audit: Doors")
    expect tab.is_visible("0 of 3 answered") and not tab.is_checked("Fail: Torque?")
  })
}

test "signing out asks first if that would erase an unfinished audit, and only then" {
  play(() => {
    plant = small_plant()
    tab = toms_unfinished_audit(plant)
    if each(false, true) { tab.click("Today") }
    tab.click("Sign out")
    expect tab.is_visible("You have an unfinished audit, which will be erased from this device.")
    tab.click("Cancel")

    tab.visit("/audit/{plant.doors}")
    expect tab.is_checked("Pass: Gloves?") and tab.is_checked("Fail: Tidy?")
    expect tab.value("Note: Tidy?") == toms_note
    choose(tab, ["Pass: Torque?", "Submit audit", "Submit", "Sign out"])
    expect tab.is_visible("Sign in")
  })
}

test "the answers of an audit whose reply was lost don't stay on the tablet" {
  play(() => {
    plant = small_plant()
    tab = toms_unfinished_audit(plant)
    tab.click("Pass: Torque?")
    tab.click("Submit audit")
    tab.set_network(:lost_reply(1_000), only: "/_calls/audits/submit")
    tab.click("Submit")
    wait(1m)
    expect stored_rows("answers").size == 1

    // The replies go on being lost, or Tom's page would learn that it's saved, and erase it then.
    hand_over(tab, "sven")
    hand_over(tab, "tom")
    expect not has_stored_note(tab)
  })
}

type LeftOff = on_the_form | on_another_screen | in_a_closed_tab | sent_offline | submitted

test "wherever the team leader left off, nothing of theirs stays for the next person" {
  (left_off, signs_out) = (each(LeftOff.all), each(true, false))
  play(() => {
    plant = small_plant()
    var tab = toms_unfinished_audit(plant)
    expect has_stored_note(tab)
    match left_off {
      :on_the_form => {}
      :on_another_screen => tab.click("Today")
      :in_a_closed_tab => {
        tab.close()
        tab = open_tab("/", browser: "tablet")
      }
      :sent_offline | :submitted => {
        if left_off is :sent_offline { tab.set_network(:offline) }
        choose(tab, ["Pass: Torque?", "Submit audit", "Submit"])
        wait(1m)
        tab.set_network(:ok)
      }
    }

    if signs_out {
      sign_out(tab)
    } else {
      for is_disabled in [true, false] {
        plant.admin.send(Server.people.set_disabled(plant.tom_id, is_disabled))
      }

      tab.visit("/")
    }

    sign_in(tab, "sven")
    hand_over(tab, "tom")
    expect not has_stored_note(tab)
  })
}

test "a supervisor doesn't get them by going back" {
  play(() => {
    plant = small_plant()
    tab = toms_unfinished_audit(plant)
    tab.click("Today")
    hand_over(tab, "sven")
    tab.back()
    open_doors_from_today(tab)
    expect_svens_blank_form(tab)
  })
}

test "a supervisor doesn't get them from a tab that was left open" {
  play(() => {
    plant = small_plant()
    left_open = toms_unfinished_audit(plant)
    hand_over(open_tab("/", browser: "tablet"), "sven")
    wait(5s)
    expect not left_open.is_visible("2 of 3 answered")
      and not left_open.screen().contains(toms_note)
    left_open.reload()
    open_doors_from_today(left_open)
    expect_svens_blank_form(left_open)
  })
}

test "a supervisor doesn't get them by signing in over the form, once the session has ended" {
  play(() => {
    plant = small_plant()
    tab = toms_unfinished_audit(plant)
    plant.admin.send(Server.people.set_disabled(plant.tom_id, true))
    expect becomes_true(1m, () => tab.is_visible("Your session has ended."))
    expect not tab.is_visible("2 of 3 answered")
    sign_in(tab, "sven")
    open_doors_from_today(tab)
    expect_svens_blank_form(tab)
  })
}

test "the team leader's submitted audit isn't gone back to, and shows the supervisor the seal" {
  play(() => {
    plant = small_plant()
    report = address_of(plant.audit(plant.tom, plant.doors, "PPF"))
    tab = open_as_tom(report)
    expect tab.count(css(".given")) == 3
    tab.click("Today")
    hand_over(tab, "sven")
    tab.back()
    expect tab.is_visible("Hello, sven")
    tab.visit(report)
    expect tab.is_visible("These answers are sealed") and tab.count(css(".given")) == 0
  })
}

test "a reminder of the team leader's own fail goes with their session" {
  play(() => {
    plant = small_plant()
    tab = toms_unfinished_audit(plant)
    choose(tab, ["Pass: Torque?", "Submit audit", "Submit", "Today", "Audit again: Doors"])

    expect tab.screen().contains(toms_note) and not has_stored_note(tab)
    wait(20m)
    expect not tab.screen().contains(toms_note)
    sign_in(tab, "sven")
    open_doors_from_today(tab)
    expect_svens_blank_form(tab)
  })
}
