import test_tabs { css }
import server/scenarios { TestClient }
import ./helpers { invited, signed_in }
import ./main { play }

with scenarios

fn asked(client: TestClient) -> List<Text> {
  client.send(Server.checklist.setup()).asked.map(it => Text(it.phrasing.text))
}

fn add_all(client: TestClient, texts: [QuestionText]) -> List<Text> {
  texts.map(text => client.send(Server.checklist.add(Phrasing { text })))
}

test "a manager adds, rewords, retires and puts back a question" with test_tabs {
  play(() => {
    tab = invited("mia", :manager).0.open_tab("/setup/checklist")
    for text in ["Tidy?", "Gloves?"] {
      tab.click("Add a question")
      tab.type("Question", text)
      tab.click("Save")
    }

    tab.click("Reword Tidy?")
    tab.type("Question", "Clean?")
    tab.type("What a pass looks like", "No loose bolts.")
    tab.click("Save")
    expect tab.texts(css(".asked strong")) == ["Clean?", "Gloves?"]
    expect tab.is_visible("No loose bolts.")

    tab.click("Retire Clean?")
    expect tab.texts(css(".asked strong")) == ["Gloves?"]
    expect tab.texts(css(".retired strong")) == ["Clean?"]
    tab.click("Put back Clean?")
    expect tab.texts(css(".asked strong")) == ["Gloves?", "Clean?"]
  })
}

test "a question moves before another, or to the end, unless it has been retired" {
  play(() => {
    admin = signed_in("admin")
    ids = add_all(admin, ["A", "B", "C"])
    admin.send(Server.checklist.move(ids[2], ids[0]))
    expect asked(admin) == ["C", "A", "B"]
    admin.send(Server.checklist.move(ids[0], none))
    expect asked(admin) == ["C", "B", "A"]
    admin.send(Server.checklist.set_retired(ids[1], true))
    expect admin.send(Server.checklist.move(ids[1], none)) fails e
      and e.message == "That question has just been retired."
  })
}

test "a question is moved by the keys" with test_tabs {
  play(() => {
    admin = signed_in("admin")
    _ = add_all(admin, ["A", "B", "C"])
    tab = admin.open_tab("/setup/checklist")
    tab.focus(css(".asked > li:first-child > button"))
    for key in ["space", "down", "space"] { tab.press(key) }
    expect tab.texts(css(".asked strong")) == ["B", "A", "C"]
    expect asked(admin) == ["B", "A", "C"]
  })
}

test "the usual questions are only added to a checklist that has none" with test_tabs {
  play(() => {
    admin = signed_in("admin")
    admin.open_tab("/setup/checklist").click("Start with the usual questions")
    expect admin.send(Server.checklist.start_with_usual()) fails e
      and e.message == "Someone has already started the checklist."
    expect asked(admin).size == 8
  })
}
