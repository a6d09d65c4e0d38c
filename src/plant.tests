// A small plant for the scenes, and the calls that they make in it.
import calls { Edit, ExportCall }
import time { Date }
import server/scenarios { TestClient, stored_rows, wait }
import ./action { ActionKey, FixNote }
import ./actions { Plan }
import ./audits { Entry, Submission }
import ./checklist { Phrasing }
import ./helpers { go_to, id_of, invited, now, signed_in }
import ./state { AuditId, Note, QuestionText, Standard }
import ./stations { Details }

pub data Plant {
  admin: TestClient,
  tom: TestClient,   // a team leader
  tina: TestClient,  // another
  sven: TestClient,  // a supervisor
  mia: TestClient,   // a manager
  tom_id: Text,
  tina_id: Text,
  doors: Text,            // a station on the line Trim
  wheels: Text,           // a station on the line Chassis
  questions: List<Text>,  // Gloves?, Torque? and Tidy?

  // The first actions that fails of those two questions would open at Doors.
  torque_action: ActionKey,
  tidy_action: ActionKey,
}

// Nobody is assigned to a station.
pub fn small_plant() -> Plant {
  (admin, (tom, tom_id), (tina, tina_id)) = (signed_in("admin"), invited("tom"), invited("tina"))
  doors = admin.send(Server.stations.add(Details { name: "Doors", line: "Trim" }))
  texts: List<QuestionText> = ["Gloves?", "Torque?", "Tidy?"]
  questions = texts.map(text => admin.send(Server.checklist.add(Phrasing { text })))
  Plant {
    admin,
    tom,
    tina,
    sven: invited("sven", :supervisor).0,
    mia: invited("mia", :manager).0,
    tom_id,
    tina_id,
    doors,
    wheels: admin.send(Server.stations.add(Details { name: "Wheels", line: "Chassis" })),
    questions,
    torque_action: ActionKey { station_id: doors, question_id: questions[1], number: 1 },
    tidy_action: ActionKey { station_id: doors, question_id: questions[2], number: 1 },
  }
}

// The same plant, with Doors assigned to Tom and Sven.
pub fn assigned_plant() -> Plant {
  plant = small_plant()
  plant.assign_doors([plant.tom_id, id_of("sven")])
  plant
}

pub fn Plant.assign_doors(self, auditor_ids: List<Text>) {
  was = Details { name: "Doors", line: "Trim" }
  _ = @mia.send(Server.stations.update(@doors, Edit.of(was, Details { ..was, auditor_ids })))
}

// For a scene that has let enough time pass to end a session.
pub fn Plant.sign_in_again(edit self) {
  @admin = signed_in("admin")
  @tom = signed_in("tom")
  @tina = signed_in("tina")
  @sven = signed_in("sven")
  @mia = signed_in("mia")
}

pub fn Plant.come_back_after(edit self, absence: Duration) {
  wait(absence)
  @sign_in_again()
}

// ## The checklist

pub fn phrasing_of(editor: TestClient, question_id: Str) -> Phrasing {
  listed = editor.send(Server.checklist.setup())
  found = (listed.asked + listed.retired).first_where(it => it.id == question_id)
  found?.phrasing else panic("there's no such question")
}

// Changes a question's text, its standard or both.
pub fn reword(editor: TestClient, question_id: Str, text: Str? = none, standard: Str? = none) {
  was = phrasing_of(editor, question_id)
  phrasing = Phrasing {
    text: QuestionText.of(text else was.text) else panic("that fits"),
    standard: Standard.of(standard else was.standard) else panic("that fits"),
  }

  _ = editor.send(Server.checklist.reword(question_id, Edit.of(was, phrasing)))
}

// ## Audits

// `verdicts` has a P or an F for each question, and `notes` has the first few questions' notes.
pub fn entries(wording_ids: [Text], verdicts: Str, notes: [Text] = []) -> List<Entry> {
  List.filled_by(wording_ids.size, i => Entry {
    wording_id: wording_ids[i],
    verdict: if verdicts[i] == 'P' { some(:passed) } else { some(:failed) },
    note: Note.of(notes.get(i) else "") else panic("that fits"),
  })
}

// The call that submits answers which have only just been given.
pub fn submit_now(station_id: Str, given: [Entry]) -> ExportCall<AuditId> {
  Server.audits.submit(station_id, Submission { begun_at: now(), entries: given })
}

// This answers the first wordings, unless `is_reworded` has it read the checklist first.
pub fn Plant.audit(
  self,
  auditor: TestClient,
  station_id: Str,
  verdicts: Str,
  notes: [Text] = [],
  is_reworded: Bool = false,
) -> AuditId {
  wording_ids: List<Text> = if is_reworded {
    auditor.send(Server.audits.briefing(station_id)).questions.map(it => it.wording_id)
  } else {
    @questions
  }

  auditor.send(submit_now(station_id, entries(wording_ids, verdicts, notes: notes)))
}

pub fn address_of(id: AuditId) -> Text { "/audits/{id.station_id}/{id.day}/{id.position}" }

// Makes three pairs and an unpaired audit, and then waits for them to open to everyone.
pub fn audit_for_a_day(edit plant: Plant) {
  _ = plant.audit(plant.mia, plant.wheels, "FFF")  // This is unpaired, since it came first.
  _ = plant.audit(plant.tom, plant.wheels, "FPP")
  _ = plant.audit(plant.sven, plant.wheels, "FPF")
  _ = plant.audit(plant.tom, plant.doors, "FFF")  // Tom's next audit takes this one's place.
  _ = plant.audit(plant.tom, plant.doors, "PFP")
  _ = plant.audit(plant.sven, plant.doors, "PPF")
  _ = plant.audit(plant.mia, plant.doors, "PFF")
  plant.come_back_after(24h)
}

// On that day of March, Tom and then Sven audit Doors. The only fail is Sven's, of Torque on the
// 1st.
pub fn Plant.pair_on(self, day: Int) {
  if day > 1 { go_to(day) }
  _ = @audit(signed_in("tom"), @doors, "PPP")
  _ = @audit(signed_in("sven"), @doors, if day == 1 { "PFP" } else { "PPP" })
}

// ## Actions

// Takes an action's id from the disk, as only a test can. If there's no such action, it makes one
// up.
pub fn id_at(key: ActionKey) -> Text {
  wanted = "\"{key.station_id}\", \"{key.question_id}\", {key.number}"
  row = stored_rows("ledger.ids").first_where(it => it.key == wanted) else return "0".repeat(32)
  row.value.replace("\"", "")
}

pub fn action_address(key: ActionKey) -> Text { "/actions/{id_at(key)}" }

pub fn fix(name: Str, key: ActionKey, note: FixNote = "Done") {
  signed_in(name).send(Server.actions.report_fix(id_at(key), note))
}

// The plan of an action that was opened on the first day.
pub const unplanned = Plan { owner_id: none, due: Date { year: 2027, month: 3, day: 8 } }

pub fn change_plan(name: Str, key: ActionKey, was: Plan, plan: Plan) {
  _ = signed_in(name).send(Server.actions.replan(id_at(key), Edit.of(was, plan)))
}
