// A change to the checklist costs an auditor only their answers to the questions that changed.
import test_tabs { BrowserTab, css }
import server/scenarios { becomes_true, stored_rows, wait }
import ./audits { Asked }
import ./checklist { Phrasing }
import ./helpers {
  Interruption, choose, come_back, expect_too_old, interrupt, pass_all, signed_in, submit_form,
}
import ./main { play }
import ./plant { Plant, phrasing_of, reword, small_plant }
import ./reports
import ./state { QuestionText, Verdict }

with scenarios, test_tabs

type Topic = gloves | torque | tidy
type Upset = retire(Topic) | put_back(Topic) | reword(Topic) | move_to_end(Topic) | add

fn apply(plant: Plant, upset: Upset) {
  (admin, ids) = (plant.admin, plant.questions)
  listed = admin.send(Server.checklist.setup())
  match upset {
    :retire(topic) => if listed.asked.size > 1 {
      admin.send(Server.checklist.set_retired(ids[Int(topic)], true))
    }
    :put_back(topic) => admin.send(Server.checklist.set_retired(ids[Int(topic)], false))
    :reword(topic) => {
      id = ids[Int(topic)]
      reword(admin, id, standard: "{phrasing_of(admin, id).standard}!")
    }
    :move_to_end(topic) => if listed.asked.any(it => it.id == ids[Int(topic)]) {
      admin.send(Server.checklist.move(ids[Int(topic)], none))
    }
    :add => {
      text =
        QuestionText.of("New {(listed.asked + listed.retired).size}?") else panic("that's short")
      _ = admin.send(Server.checklist.add(Phrasing { text }))
    }
  }
}

test "the server drops an answer to a question that has just been retired" {
  play(() => {
    plant = small_plant()
    plant.admin.send(Server.checklist.set_retired(plant.questions[0], true))
    id = plant.audit(plant.tom, plant.doors, "FPP")
    outcome = plant.tom.send(Server.reports.one(id.station_id, id.day, id.position)).audit.outcome
    expect outcome?.asked == 2 and outcome?.failed == 0
  })
}

test "if the checklist changes during an audit, only what's new has to be answered" {
  play(() => {
    plant = small_plant()
    _ = plant.audit(plant.tom, plant.doors, "PPP")
    tab = plant.sven.open_tab("/audit/{plant.doors}")
    choose(tab, ["Pass: Gloves?", "Fail: Torque?", "Fail: Tidy?"])

    reword(plant.admin, plant.questions[2], text: "Spotless?")
    plant.admin.send(Server.checklist.set_retired(plant.questions[1], true))
    expect becomes_true(5s, () => tab.is_visible("1 of 2 answered"))
    tab.click("Fail: Spotless?")
    submit_form(tab)

    // Tom answered the old wording, so that question isn't compared, and his audit still shows it.
    expect tab.is_visible("Not asked in these words") and tab.is_visible("No disagreements")
    tab.click(css("aside a:first-of-type"))
    expect tab.texts(css("li strong")) == ["Gloves?", "Torque?", "Tidy?"]
  })
}

test "an edited standard leaves the other answers, however the form was left" {
  interruption = each(Interruption.all)
  play(() => {
    plant = small_plant()
    var tab = plant.tom.open_tab("/audit/{plant.doors}")
    choose(tab, ["Fail: Gloves?", "Pass: Torque?", "Pass: Tidy?"])
    tab.type("Note: Gloves?", "Torn")
    tab = interrupt(tab, interruption, "tom", () => apply(plant, :reword(:torque)))

    expect tab.is_checked("Fail: Gloves?") and tab.value("Note: Gloves?") == "Torn"
    expect not tab.is_checked("Pass: Torque?") and not tab.is_checked("Fail: Torque?")
    expect tab.is_checked("Pass: Tidy?") and tab.is_visible("2 of 3 answered")
    expect not tab.screen().contains("be put back")
    tab.click("Pass: Torque?")
    submit_form(tab)
    expect tab.texts(css(".given")) == ["Fail Torn", "Pass", "Pass"]
  })
}

test "after a question is retired and the form is reloaded, the first Submit saves the rest" {
  play(() => {
    plant = small_plant()
    tab = plant.tom.open_tab("/audit/{plant.doors}")
    pass_all(tab)
    apply(plant, :retire(:gloves))
    wait(3s)
    tab.reload()
    expect tab.is_visible("2 of 2 answered")
    submit_form(tab)
    expect tab.texts(css(".answers li strong")) == ["Torque?", "Tidy?"]
  })
}

test "a note that's too long doesn't hold up an audit once its question is retired" {
  play(() => {
    plant = small_plant()
    tab = plant.tom.open_tab("/audit/{plant.doors}")
    choose(tab, ["Pass: Gloves?", "Fail: Torque?", "Pass: Tidy?"])
    tab.type("Note: Torque?", "x".repeat(501))
    submit_form(tab)
    expect tab.is_visible("Keep the note to 500 characters.")

    plant.admin.send(Server.checklist.set_retired(plant.questions[1], true))
    wait(5s)
    submit_form(tab)
    expect tab.is_visible("2 of 2 checks passed.")
  })
}

test "a question that's put back has its verdict again, and its note unless Submit audit was pressed" {
  is_pressed = each(false, true)
  play(() => {
    plant = small_plant()
    tab = plant.tom.open_tab("/audit/{plant.doors}")
    choose(tab, ["Pass: Gloves?", "Fail: Torque?", "Pass: Tidy?"])
    tab.type("Note: Torque?", "Loose")
    apply(plant, :retire(:torque))
    wait(3s)
    if is_pressed { choose(tab, ["Submit audit", "Go back"]) }
    apply(plant, :put_back(:torque))
    wait(3s)
    expect tab.is_checked("Fail: Torque?")
    expect tab.value("Note: Torque?") == if is_pressed { "" } else { "Loose" }
  })
}

// ## The two hours

test "at every level, the two hours run from the first answer even once its question is retired" {
  set_time_limit(2m)
  (name, is_in_time) = (each("tom", "sven", "mia"), each(true, false))
  play(() => {
    plant = small_plant()
    tab = signed_in(name).open_tab("/audit/{plant.doors}")
    come_back(tab, name, after: 3h)
    tab.click("Fail: Gloves?")
    come_back(tab, name, after: 1h)
    choose(tab, ["Fail: Torque?", "Fail: Tidy?"])
    for pause in [30m, if is_in_time { 29m } else { 31m }] {
      come_back(tab, name, after: pause)
      signed_in("admin").send(Server.checklist.set_retired(plant.questions[0], true))
      wait(3s)
      tab.reload()
    }

    if is_in_time { submit_form(tab) } else { expect_too_old(tab) }
    expect stored_rows("answers").size == Int(is_in_time)
  })
}

test "the two hours run from a dropped answer, unless it was the only one" {
  has_passed_tidy = each(true, false)
  play(() => {
    plant = small_plant()
    tab = plant.tom.open_tab("/audit/{plant.doors}")
    tab.click("Fail: Torque?")
    if has_passed_tidy { tab.click("Pass: Tidy?") }
    tab.click("Today")
    apply(plant, :reword(:torque))
    come_back(tab, "tom", after: 1h + 55m)
    tab.click("Audit: Doors")
    expect tab.is_visible("{Int(has_passed_tidy)} of 3 answered")
    if not has_passed_tidy { pass_all(tab) }
    come_back(tab, "tom", after: 10m)
    if has_passed_tidy {
      expect_too_old(tab)
    } else {
      submit_form(tab)
      expect tab.texts(css(".heads .auditor > :last-child")) == ["tom 12:05"]
    }
  })
}

test "a form whose only answer was dropped leaves nothing unfinished, even if it's asked again" {
  interruption = each(Interruption.all)
  play(() => {
    plant = small_plant()
    var tab = plant.tom.open_tab("/audit/{plant.doors}")
    tab.click("Fail: Torque?")
    tab = interrupt(tab, interruption, "tom", () => apply(plant, :retire(:torque)))
    expect tab.is_visible("0 of 2 answered") and not tab.is_visible("Discard")
    apply(plant, :put_back(:torque))
    wait(3s)
    expect tab.is_visible("0 of 3 answered")
    tab.click("Sign out")
    expect tab.is_visible("Sign in")
  })
}

// ## Any answers, changes and interruptions

test "however the checklist changes, a form that looks right is saved as it looks" (
  upsets: [Upset; 3],
  too_long: Topic,
) {
  set_time_limit(2m)
  play(() => {
    plant = small_plant()
    tab = plant.tom.open_tab("/audit/{plant.doors}")
    for i, text in ["Gloves?", "Torque?", "Tidy?"] {
      tab.click("Fail: {text}")
      tab.type("Note: {text}", if i == Int(too_long) { "x".repeat(501) } else { "About {text}" })
    }

    for upset in upsets {
      apply(plant, upset)
      wait(3s)
    }

    // Tom passes what's unanswered, and shortens what he can see is too long.
    asked = tab.texts(css(".wording strong"))
    var shown = List<Text>()
    for text in asked {
      if tab.is_checked("Fail: {text}") {
        if tab.value("Note: {text}").size > 500 { tab.type("Note: {text}", "About {text}") }
        shown.push("Fail About {text}")
      } else {
        tab.click("Pass: {text}")
        shown.push("Pass")
      }
    }

    submit_form(tab)
    expect tab.texts(css(".answers li strong")) == asked and tab.texts(css(".given")) == shown
  })
}

type Mark = pass | fail_with_a_note | only_a_note

// Tom marks some of the first three questions, is interrupted by a change, and pauses for 50
// minutes.
data Round { marks: [Mark?; 3], upset: Upset, interruption: Interruption }

data Given { verdict: Verdict? = none, note: Text = "" }

fn give(tab: BrowserTab, text: Str, mark: Mark, edit given: Given) {
  match mark {
    :pass => {
      tab.click("Pass: {text}")
      given.verdict = :passed
      return
    }
    :fail_with_a_note => {
      tab.click("Fail: {text}")
      given.verdict = :failed
    }
    :only_a_note => if tab.is_visible("Add a note: {text}") { tab.click("Add a note: {text}") }
  }

  given.note = "About {text}"
  tab.type("Note: {text}", given.note)
}

fn shown(tab: BrowserTab, text: Str) -> Given {
  var given = Given {}
  if tab.is_checked("Pass: {text}") { given.verdict = :passed }
  if tab.is_checked("Fail: {text}") { given.verdict = :failed }
  if not tab.is_visible("Add a note: {text}") { given.note = tab.value("Note: {text}") }
  given
}

test "the form has each answer whose wording is still asked, and the first Submit saves them" (
  rounds: [Round; 3],
) {
  set_time_limit(3m)
  play(() => {
    var plant = small_plant()
    var tab = plant.tom.open_tab("/audit/{plant.doors}")
    var asked: List<Asked> = plant.admin.send(Server.audits.briefing(plant.doors)).questions
    var answers = Map<Text, Given>()  // by wording
    var age = 0m
    for round in rounds {
      for i, question in asked {
        if i >= 3 { break }
        mark = round.marks[i] else continue
        give(tab, question.text, mark, edit answers.get_or_insert(question.wording_id, Given {}))
      }

      tab = interrupt(tab, round.interruption, "tom", () => apply(plant, round.upset))
      asked = plant.admin.send(Server.audits.briefing(plant.doors)).questions
      if not asked.any(it => answers.has(it.wording_id)) { answers.clear() }
      for it in asked {
        expect shown(tab, it.text) == (answers.get(it.wording_id) else Given {})
      }

      expect not tab.screen().contains("be put back")

      come_back(tab, "tom", after: 50m)
      plant.sign_in_again()
      age = if answers.is_empty() { 0m } else { age + 50m }
    }

    if age > 2h {
      expect_too_old(tab)
      tab.click("Start again")
      answers.clear()
    }

    var saved = List<Text>()
    for it in asked {
      given = answers.get(it.wording_id) else Given {}
      if given.verdict is none { tab.click("Pass: {it.text}") }
      saved.push("{if given.verdict == :failed { "Fail" } else { "Pass" }} {given.note}".trim())
    }

    submit_form(tab)
    expect tab.texts(css(".given")) == saved
  })
}
