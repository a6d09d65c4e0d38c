// The reminders on the audit form. Audits and forms are at Doors unless a test says otherwise.
// Passes get a note too, so that it would show if one were taken for a fail.
import test_tabs { BrowserTab, css }
import server/scenarios { move_clock, set_disk_fault, wait }
import ./action { ActionKey, FixNote }
import ./checklist
import ./helpers { choose, go_to, pass_all, sign_in_if_asked, signed_in, submit_form, wait_until }
import ./main { play }
import ./plant { Plant, assigned_plant, fix, reword }

with scenarios, test_tabs

fn open_form(plant: Plant, name: Str) -> BrowserTab {
  signed_in(name).open_tab("/audit/{plant.doors}")
}

// The lines of the reminders under that question.
fn under(tab: BrowserTab, question: Str) -> List<Text> {
  tab.texts(css(".check[aria-label='{question}'] .reminder > *"))
}

// The lines of all the reminders on this person's form.
fn recalled(plant: Plant, name: Str) -> List<Text> {
  tab = open_form(plant, name)
  expect tab.is_visible("0 of 3 answered")
  found = tab.texts(css(".reminder > *"))
  tab.close()
  found
}

const toms_fail = "Last failed on Mar 1, 2027, by tom"

test "every level's form recalls a fail under its own question and station, and stays blank" {
  play(() => {
    plant = assigned_plant()
    _ = plant.audit(signed_in("tom"), plant.doors, "PFP", notes: ["Label expired"; 3])
    go_to(2)
    for name in ["tom", "tina", "sven", "mia"] {
      tab = open_form(plant, name)
      expect under(tab, "Torque?") == [toms_fail, "Label expired"]
      expect tab.count(css(".reminder")) == 1 and tab.count(css("form a")) == 0
      expect tab.is_visible("0 of 3 answered") and tab.count(css("textarea")) == 0
      tab.visit("/audit/{plant.wheels}")
      expect tab.is_visible("0 of 3 answered") and tab.count(css(".reminder")) == 0
      tab.close()
    }

    svens = open_form(plant, "sven")
    choose(svens, ["Pass: Gloves?", "Fail: Torque?", "Pass: Tidy?"])
    expect svens.value("Note: Torque?") == ""
    submit_form(svens)
    expect svens.texts(css(".given")) == ["Pass", "Fail", "Pass"]
  })
}

test "the last fail is the latest one submitted, even with no note and a pass since" {
  play(() => {
    plant = assigned_plant()
    _ = plant.audit(signed_in("tom"), plant.doors, "PFP", notes: ["Label expired"; 3])
    _ = plant.audit(signed_in("sven"), plant.doors, "PFP", notes: [each("", " \n"); 3])
    go_to(2)
    _ = plant.audit(signed_in("tom"), plant.doors, "PPP", notes: ["Fine now"; 3])
    go_to(3)
    tab = open_form(plant, "mia")
    expect under(tab, "Torque?") == ["Last failed on Mar 1, 2027, by sven"]
    expect tab.count(css(".reminder q")) == 0
  })
}

test "a team leader who audits again gets a blank form that recalls their own fail" {
  play(() => {
    plant = assigned_plant()
    tab = open_form(plant, "tom")
    choose(tab, ["Pass: Gloves?", "Pass: Torque?", "Fail: Tidy?"])
    tab.type("Note: Tidy?", "Bolts on the floor")
    submit_form(tab)
    wait(10m)
    choose(tab, ["Today", "Audit again: Doors"])
    expect tab.is_visible("0 of 3 answered") and tab.count(css("textarea")) == 0
    expect under(tab, "Tidy?") == [toms_fail, "Bolts on the floor"]
  })
}

test "a fail of an earlier wording says so, and one of a question that was put back doesn't" {
  play(() => {
    plant = assigned_plant()
    _ = plant.audit(signed_in("tom"), plant.doors, "PFF")
    go_to(2)
    (mia, left_open) = (signed_in("mia"), open_form(plant, "tina"))
    reword(mia, plant.questions[1], text: "Torque at 40 Nm?")
    for is_retired in [true, false] {
      mia.send(Server.checklist.set_retired(plant.questions[2], is_retired))
    }

    wait(3s)
    for tab in [open_form(plant, "sven"), left_open] {
      expect under(tab, "Torque at 40 Nm?") == ["{toms_fail}, in an earlier wording"]
      expect under(tab, "Tidy?") == [toms_fail]
    }
  })
}

test "today's fail is recalled only for those who have audited, and hides no earlier one" {
  play(() => {
    plant = assigned_plant()
    _ = plant.audit(signed_in("tom"), plant.doors, "PFP", notes: ["Label expired"; 3])
    go_to(2)
    svens = open_form(plant, "sven")
    _ = plant.audit(signed_in("tina"), plant.doors, "FFP", notes: ["Sealed words"; 3])
    wait(5s)
    expect svens.texts(css(".reminder > *")) == [toms_fail, "Label expired"]
    expect not svens.received_text().contains("Sealed words")
    for name in ["tom", "mia"] { expect recalled(plant, name) == [toms_fail, "Label expired"] }

    _ = plant.audit(signed_in("tom"), plant.doors, "PPP")
    expect under(open_form(plant, "tom"), "Torque?")
      == ["Last failed on Mar 2, 2027, by tina", "Sealed words"]
  })
}

test "an open form gets the day's fails once midnight has been saved" {
  play(() => {
    plant = assigned_plant()
    _ = plant.audit(signed_in("tom"), plant.doors, "PFP")
    wait_until("2027-03-01T23:59:00+01:00")
    tab = open_form(plant, "mia")
    set_disk_fault(:full)
    wait(2m)
    expect tab.is_visible("0 of 3 answered") and under(tab, "Torque?").is_empty()
    set_disk_fault(:ok)
    wait(2m)
    expect under(tab, "Torque?") == [toms_fail]
  })
}

test "a fail leaves an open form at the end of the 30th day after its own, and a fix stays" {
  play(() => {
    plant = assigned_plant()
    _ = plant.audit(signed_in("tom"), plant.doors, "PFF")
    fix("tom", plant.tidy_action, note: "Swept")
    fixed: List<Text> = ["Fix reported on Mar 1, 2027, by tom", "Swept"]
    wait_until("2027-03-31T23:30:00+02:00")
    expect recalled(plant, "mia") == [toms_fail, toms_fail, fixed[0], fixed[1]]

    wait_until("2027-03-31T23:59:00+02:00")
    tab = open_form(plant, "mia")
    wait(50s)
    expect under(tab, "Torque?") == [toms_fail]
    wait(15s)
    expect under(tab, "Torque?").is_empty() and under(tab, "Tidy?") == fixed
    tab.close()

    for moment in ["2027-04-01T00:30:00+02:00", "2030-04-01T00:30:00+02:00"] {
      wait_until(moment)
      expect recalled(plant, "mia") == fixed
    }
  })
}

test "a reminder doesn't start the two hours, or count as an unfinished audit" {
  play(() => {
    plant = assigned_plant()
    _ = plant.audit(signed_in("tom"), plant.doors, "PFP", notes: ["Label expired"; 3])
    go_to(2)
    tab = open_form(plant, "sven")
    expect under(tab, "Torque?") == [toms_fail, "Label expired"]
    if each(false, true) {
      tab.click("Sign out")
      expect tab.is_visible("Sign in")
    } else {
      move_clock(3h)
      wait(5s)
      sign_in_if_asked(tab, "sven")
      pass_all(tab)
      submit_form(tab)
      expect tab.texts(css(".given")) == ["Pass", "Pass", "Pass"]
    }
  })
}

test "a fix is recalled until its action is closed or reopened, by an audit that isn't sealed" {
  (verdicts, last_fail) = each(("PPP", toms_fail), ("PFP", "Last failed on Mar 3, 2027, by tina"))
  play(() => {
    plant = assigned_plant()
    _ = plant.audit(signed_in("tom"), plant.doors, "PFP")
    go_to(2)
    fix("tom", plant.torque_action, note: "Wrench replaced")
    go_to(3)
    both: List<Text> = [toms_fail, "Fix reported on Mar 2, 2027, by tom", "Wrench replaced"]
    tab = open_form(plant, "tina")
    expect under(tab, "Torque?") == both and tab.count(css(".reminder")) == 2
    expect tab.count(css("form a")) == 0
    tab.visit("/audit/{plant.wheels}")
    expect tab.is_visible("0 of 3 answered") and tab.count(css(".reminder")) == 0
    tab.close()

    _ = plant.audit(signed_in("tina"), plant.doors, verdicts)
    expect recalled(plant, "tina") == [last_fail] and recalled(plant, "sven") == both
    go_to(4)
    expect recalled(plant, "sven") == [last_fail]
  })
}

test "a fix that follows a sealed fail is sealed with it, and the earlier fix stays" {
  is_closed_first = each(false, true)
  play(() => {
    plant = assigned_plant()
    _ = plant.audit(signed_in("tom"), plant.doors, "PFP")
    fix("tom", plant.torque_action, note: "First")
    go_to(2)
    if is_closed_first { _ = plant.audit(signed_in("tina"), plant.doors, "PPP") }
    _ = plant.audit(signed_in("tina"), plant.doors, "PFF")
    number = if is_closed_first { 2 } else { 1 }
    fix("tina", ActionKey { ..plant.torque_action, number }, note: "Second")
    fix("tina", plant.tidy_action, note: "Swept")
    expect recalled(plant, "sven") == [toms_fail, "Fix reported on Mar 1, 2027, by tom", "First"]

    go_to(3)
    (failed, fixed) =
      ("Last failed on Mar 2, 2027, by tina", "Fix reported on Mar 2, 2027, by tina")
    expect recalled(plant, "sven") == [failed, fixed, "Second", failed, fixed, "Swept"]
  })
}

test "a long fix appears whole on an open form, on a phone too, and leaves its answers alone" {
  long = FixNote.of(each("Wrench 42\n".repeat(49) + "That's all", "é".repeat(500)))
    else panic("that's 500 characters")
  play(() => {
    plant = assigned_plant()
    _ = plant.audit(signed_in("tom"), plant.doors, "PFP")
    go_to(2)
    tab = open_form(plant, "sven")
    tab.resize(390, 900)
    choose(tab, ["Pass: Gloves?", "Add a note: Torque?"])
    tab.type("Note: Torque?", "Checking the label")
    fix("tom", plant.torque_action, note: long)
    wait(3s)
    expect under(tab, "Torque?")
      == [toms_fail, "Fix reported on Mar 2, 2027, by tom", long.replace("\n", " ")]
    expect tab.is_checked("Pass: Gloves?") and tab.is_visible("1 of 3 answered")
    expect tab.value("Note: Torque?") == "Checking the label" and tab.is_focused("Note: Torque?")

    // It's neither cut off at the side nor at the bottom.
    expect not tab.overflows_horizontally(css("html, .check, .reminder, .reminder q"))
    note = tab.bounding_box(css(".fix q"))
    expect note.height > 150.0 and note.y + note.height < tab.bounding_box("Pass: Torque?").y
  })
}
