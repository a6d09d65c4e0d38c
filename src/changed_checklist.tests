// A change to the checklist costs an auditor only their answers to the questions that changed.
import test_tabs { BrowserTab, css }
import server/scenarios { wait }
import ./audits { Asked }
import ./helpers {
  Interruption, choose, come_back, expect_too_old, interrupt, pass_all, submit_form,
}
import ./main { play }
import ./open_form { Upset, apply }
import ./plant { small_plant }
import ./state { Verdict }

with scenarios, test_tabs

test "an edited standard leaves the other answers, however the form was left" {
  interruption = each(Interruption.all)
  play(() => {
    plant = small_plant()
    var tab = plant.tom.open_tab("/audit/{plant.doors}")
    choose(tab, ["Fail: Gloves?", "Pass: Torque?", "Pass: Tidy?"])
    tab.type("Note: Gloves?", "Torn")
    tab = interrupt(tab, interruption, "tom", () => apply(plant, :reword(:torque)))

    expect tab.is_checked("Fail: Gloves?") and tab.value("Note: Gloves?") == "Torn"
    expect not tab.is_checked("Pass: Torque?") and not tab.is_checked("Fail: Torque?")
    expect tab.is_checked("Pass: Tidy?") and tab.is_visible("2 of 3 answered")
    expect not tab.screen().contains("be put back")
    tab.click("Pass: Torque?")
    submit_form(tab)
    expect tab.texts(css(".given")) == ["Fail Torn", "Pass", "Pass"]
  })
}

test "after a question is retired and the form is reloaded, the first Submit saves the rest" {
  play(() => {
    plant = small_plant()
    tab = plant.tom.open_tab("/audit/{plant.doors}")
    pass_all(tab)
    apply(plant, :retire(:gloves))
    wait(3s)
    tab.reload()
    expect tab.is_visible("2 of 2 answered")
    submit_form(tab)
    expect tab.texts(css(".answers li strong")) == ["Torque?", "Tidy?"]
  })
}

test "the two hours run from a dropped answer, unless it was the only one" {
  has_passed_tidy = each(true, false)
  play(() => {
    plant = small_plant()
    tab = plant.tom.open_tab("/audit/{plant.doors}")
    tab.click("Fail: Torque?")
    if has_passed_tidy { tab.click("Pass: Tidy?") }
    tab.click("Today")
    apply(plant, :reword(:torque))
    come_back(tab, "tom", after: 1h + 55m)
    tab.click("Audit: Doors")
    expect tab.is_visible("{Int(has_passed_tidy)} of 3 answered")
    if not has_passed_tidy { pass_all(tab) }
    come_back(tab, "tom", after: 10m)
    if has_passed_tidy {
      expect_too_old(tab)
    } else {
      submit_form(tab)
      expect tab.texts(css(".heads .auditor > :last-child")) == ["tom 12:05"]
    }
  })
}

test "a form whose only answer was dropped leaves nothing unfinished, even if it's asked again" {
  interruption = each(Interruption.all)
  play(() => {
    plant = small_plant()
    var tab = plant.tom.open_tab("/audit/{plant.doors}")
    tab.click("Fail: Torque?")
    tab = interrupt(tab, interruption, "tom", () => apply(plant, :retire(:torque)))
    expect tab.is_visible("0 of 2 answered") and not tab.is_visible("Discard")
    apply(plant, :put_back(:torque))
    wait(3s)
    expect tab.is_visible("0 of 3 answered")
    tab.click("Sign out")
    expect tab.is_visible("Sign in")
  })
}

// ## Any answers, changes and interruptions

type Mark = pass | fail_with_a_note | only_a_note

// Tom marks some of the first three questions, is interrupted by a change, and pauses for 50
// minutes.
data Round { marks: [Mark?; 3], upset: Upset, interruption: Interruption }

data Given { verdict: Verdict? = none, note: Text = "" }

fn give(tab: BrowserTab, text: Str, mark: Mark, edit given: Given) {
  match mark {
    :pass => {
      tab.click("Pass: {text}")
      given.verdict = :passed
      return
    }
    :fail_with_a_note => {
      tab.click("Fail: {text}")
      given.verdict = :failed
    }
    :only_a_note => if tab.is_visible("Add a note: {text}") { tab.click("Add a note: {text}") }
  }

  given.note = "About {text}"
  tab.type("Note: {text}", given.note)
}

fn shown(tab: BrowserTab, text: Str) -> Given {
  var given = Given {}
  if tab.is_checked("Pass: {text}") { given.verdict = :passed }
  if tab.is_checked("Fail: {text}") { given.verdict = :failed }
  if not tab.is_visible("Add a note: {text}") { given.note = tab.value("Note: {text}") }
  given
}

test "the form has each answer whose wording is still asked, and the first Submit saves them" (
  rounds: [Round; 3],
) {
  set_time_limit(3m)
  play(() => {
    var plant = small_plant()
    var tab = plant.tom.open_tab("/audit/{plant.doors}")
    var asked: List<Asked> = plant.admin.send(Server.audits.briefing(plant.doors)).questions
    var answers = Map<Text, Given>()  // by wording
    var age = 0m
    for round in rounds {
      for i, question in asked {
        if i >= 3 { break }
        mark = round.marks[i] else continue
        give(tab, question.text, mark, edit answers.get_or_insert(question.wording_id, Given {}))
      }

      tab = interrupt(tab, round.interruption, "tom", () => apply(plant, round.upset))
      asked = plant.admin.send(Server.audits.briefing(plant.doors)).questions
      if not asked.any(it => answers.has(it.wording_id)) { answers.clear() }
      for it in asked {
        expect shown(tab, it.text) == (answers.get(it.wording_id) else Given {})
      }

      expect not tab.screen().contains("be put back")

      come_back(tab, "tom", after: 50m)
      plant.sign_in_again()
      age = if answers.is_empty() { 0m } else { age + 50m }
    }

    if age > 2h {
      expect_too_old(tab)
      tab.click("Start again")
      answers.clear()
    }

    var saved = List<Text>()
    for it in asked {
      given = answers.get(it.wording_id) else Given {}
      if given.verdict is none { tab.click("Pass: {it.text}") }
      saved.push("{if given.verdict == :failed { "Fail" } else { "Pass" }} {given.note}".trim())
    }

    submit_form(tab)
    expect tab.texts(css(".given")) == saved
  })
}
