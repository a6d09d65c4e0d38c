// What may happen to an audit's form while it's open.
import test_tabs { css, open_tab }
import server/scenarios { move_clock, wait }
import ./checklist { Phrasing }
import ./helpers { Interruption, choose, interrupt, sign_in_if_asked, submit_form }
import ./main { play }
import ./plant { Plant, phrasing_of, reword, small_plant }
import ./state { QuestionText }

with scenarios, test_tabs

test "answers that were given today are put back, however old the form and however it's left" {
  (nights, is_asleep, interruption) = (each(0, 1, 3), each(false, true), each(Interruption.all))
  play(() => {
    plant = small_plant()
    var tab = plant.sven.open_tab("/audit/{plant.doors}")
    if is_asleep { tab.hide() }
    move_clock(24h * nights)
    tab.show()
    wait(5s)
    sign_in_if_asked(tab, "sven")
    choose(tab, ["Pass: Gloves?", "Fail: Torque?"])
    tab.type("Note: Torque?", "Loose")
    tab = interrupt(tab, interruption, "sven", () => {})
    expect tab.is_checked("Pass: Gloves?") and tab.is_checked("Fail: Torque?")
    expect tab.value("Note: Torque?") == "Loose"
  })
}

pub type Topic = gloves | torque | tidy
pub type Upset = retire(Topic) | put_back(Topic) | reword(Topic) | move_to_end(Topic) | add

pub fn apply(plant: Plant, upset: Upset) {
  (admin, ids) = (plant.admin, plant.questions)
  listed = admin.send(Server.checklist.setup())
  match upset {
    :retire(topic) => if listed.asked.size > 1 {
      admin.send(Server.checklist.set_retired(ids[Int(topic)], true))
    }
    :put_back(topic) => admin.send(Server.checklist.set_retired(ids[Int(topic)], false))
    :reword(topic) => {
      id = ids[Int(topic)]
      reword(admin, id, standard: "{phrasing_of(admin, id).standard}!")
    }
    :move_to_end(topic) => if listed.asked.any(it => it.id == ids[Int(topic)]) {
      admin.send(Server.checklist.move(ids[Int(topic)], none))
    }
    :add => {
      text =
        QuestionText.of("New {(listed.asked + listed.retired).size}?") else panic("that's short")
      _ = admin.send(Server.checklist.add(Phrasing { text }))
    }
  }
}

test "however the checklist changes, a form that looks right is saved as it looks" (
  upsets: [Upset; 3],
  too_long: Topic,
) {
  set_time_limit(2m)
  play(() => {
    plant = small_plant()
    tab = plant.tom.open_tab("/audit/{plant.doors}")
    for i, text in ["Gloves?", "Torque?", "Tidy?"] {
      tab.click("Fail: {text}")
      tab.type("Note: {text}", if i == Int(too_long) { "x".repeat(501) } else { "About {text}" })
    }

    for upset in upsets {
      apply(plant, upset)
      wait(3s)
    }

    // Tom passes what's unanswered, and shortens what he can see is too long.
    asked = tab.texts(css(".wording strong"))
    var shown = List<Text>()
    for text in asked {
      if tab.is_checked("Fail: {text}") {
        if tab.value("Note: {text}").size > 500 { tab.type("Note: {text}", "About {text}") }
        shown.push("Fail About {text}")
      } else {
        tab.click("Pass: {text}")
        shown.push("Pass")
      }
    }

    submit_form(tab)
    expect tab.texts(css(".answers li strong")) == asked and tab.texts(css(".given")) == shown
  })
}
