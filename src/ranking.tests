import test_tabs { css }
import server/scenarios { TestClient, wait }
import ./checklist
import ./helpers { signed_in }
import ./main { play }
import ./plant { audit_for_a_day, small_plant }
import ./stations

with scenarios

fn disagreements(reader: TestClient, scope: Scope = Scope {}) -> List<Text> {
  reader.send(Server.ranking.of_questions(scope)).questions
    .map(it => { "{it.text} {it.tally.disagreements()}/{it.tally.compared()}" })
}

test "questions are ranked by their disagreements, within a line, a level and a period" {
  play(() => {
    var plant = small_plant()
    audit_for_a_day(edit plant)
    expect disagreements(plant.tom) == ["Tidy? 3/3", "Torque? 1/3", "Gloves? 0/3"]
    expect disagreements(plant.tom, Scope { line: "Trim" })
      == ["Tidy? 2/2", "Torque? 1/2", "Gloves? 0/2"]
    expect disagreements(plant.tom, Scope { level: :manager })
      == ["Tidy? 1/1", "Gloves? 0/1", "Torque? 0/1"]
  })
}

test "the last 30 days include today" {
  play(() => {
    var plant = small_plant()
    audit_for_a_day(edit plant)
    wait(24h * 28)
    expect disagreements(signed_in("tom"), Scope { period: :month }).size == 3
    wait(24h)
    tom = signed_in("tom")
    expect disagreements(tom, Scope { period: :month }).is_empty()
    expect disagreements(tom, Scope { period: each(:quarter, :ever) }).size == 3
  })
}

test "today's pair only counts for those who have audited its station" {
  play(() => {
    plant = small_plant()
    _ = plant.audit(plant.tom, plant.doors, "PPP")
    _ = plant.audit(plant.sven, plant.doors, "PFP")
    expect disagreements(each(plant.tom, plant.sven))[0] == "Torque? 1/1"

    before = plant.mia.send(Server.ranking.of_questions(Scope {}))
    expect before.questions.is_empty() and before.total == Tally {} and before.sealed == 1
    _ = plant.audit(plant.mia, plant.doors, "PPP")
    expect disagreements(plant.mia)[0] == "Torque? 1/2"
  })
}

test "the audits of a retired station or question still count" {
  play(() => {
    var plant = small_plant()
    audit_for_a_day(edit plant)
    plant.admin.send(Server.stations.set_retired(plant.doors, true))
    plant.admin.send(Server.checklist.set_retired(plant.questions[2], true))
    first = copy plant.tom.send(Server.ranking.of_questions(Scope {})).questions[0]
    expect first.is_retired and first.tally == Tally { senior_failed: 3 }
  })
}

test "every question of a long checklist is counted" {
  play(() => {
    var plant = small_plant()
    for number in 4..=30 {
      text = state.QuestionText.of("Check {number}?") else panic("that's short")
      plant.questions.push(plant.admin.send(Server.checklist.add(checklist.Phrasing { text })))
    }

    _ = plant.audit(plant.tom, plant.doors, "P".repeat(30))
    _ = plant.audit(plant.sven, plant.doors, "P".repeat(29) + "F")
    expect plant.sven.send(Server.ranking.of_questions(Scope {})).total
      == Tally { both_passed: 29, senior_failed: 1 }
    expect disagreements(plant.sven)[0] == "Check 30? 1/1"
  })
}

test "a larger share comes first, then more disagreements, then more fails by seniors" {
  tallies = [
    ("d", Tally { both_passed: 7, senior_failed: 3 }),
    ("c", Tally { both_failed: 1, senior_failed: 1 }),
    ("b", Tally { both_passed: 2, routine_failed: 2 }),
    ("a", Tally { both_passed: 2, senior_failed: 2 }),
  ]

  questions =
    tallies.map(((text, tally)) => Ranked { question_id: "", text, is_retired: false, tally })
  expect worst_first(questions).map(it => it.text) == ["a", "b", "c", "d"]
}

test "the screen shows the totals, the shares and the bars, and follows its filters"
    with test_tabs {
  play(() => {
    var plant = small_plant()
    var tab = plant.admin.open_tab("/disagreements")
    expect tab.is_visible("Nothing to compare yet")
    tab.close()
    audit_for_a_day(edit plant)
    _ = plant.audit(plant.tom, plant.doors, "PPP")
    _ = plant.audit(plant.sven, plant.doors, "FFF")

    tab = plant.admin.open_tab("/disagreements")
    expect tab.has_text(css(".alert"), "This leaves out 1 pair from today")
    expect tab.texts(css(".stats dd:first-of-type")) == ["3", "44%", "3", "1"]
    expect tab.is_visible("1 more unpaired") and tab.is_visible("4 of 9 compared")
    expect tab.texts(css(".ranking a")) == ["Tidy?", "Torque?", "Gloves?"]
    expect tab.texts(css(".share > *")) == ["100%", "3 of 3", "33%", "1 of 3", "0%", "0 of 3"]
    expect tab.is_visible("Failed only by the senior: 0 · only by the team leader: 1")
    expect tab.attribute(css("li:nth-child(1) .senior"), "style")?.contains("100%") == true
    expect tab.attribute(css("li:nth-child(2) .routine"), "style")?.contains("33%") == true
    expect tab.attribute(css("li:nth-child(2) .senior"), "style")?.contains(" 0%") == true

    tab.type("Line", "Chassis")
    expect tab.texts(css(".share small")) == ["1 of 1", "0 of 1", "0 of 1"]
    tab.type("Senior level", "manager")
    expect tab.is_visible("Nothing to compare yet") and tab.is_visible("1 more unpaired")
  })
}

test "a question is marked until it has had five comparisons" with test_tabs {
  (last_day, share, marks) = each((4, "25%", 3), (5, "20%", 0))
  play(() => {
    plant = small_plant()
    for day in 1..=last_day { plant.pair_on(day) }
    tab = signed_in("sven").open_tab("/disagreements")
    expect tab.texts(css(".ranking a")) == ["Torque?", "Gloves?", "Tidy?"]
    expect tab.texts(css("li:nth-child(1) .share > *")) == [share, "1 of {last_day}"]
    expect tab.count(css(".badge", text: "Few comparisons")) == marks
  })
}
