// A small plant for the scenes. They begin on Monday 2027-03-01, just after 10:00 in Germany.
import calls { ExportCall }
import time
import server/scenarios { TestClient, checkpoint, wait }
import ./account { signed_in }
import ./audits { Entry, Submission }
import ./checklist { Phrasing }
import ./people { invited }
import ./state { AuditId, QuestionText }
import ./stations { Details }

pub data Plant {
  admin: TestClient,
  tom: TestClient,   // a team leader
  sven: TestClient,  // a supervisor
  mia: TestClient,   // a manager
  tom_id: Text,
  doors: Text,            // a station on the line Trim
  wheels: Text,           // a station on the line Chassis
  questions: List<Text>,  // Gloves?, Torque? and Tidy?
}

pub fn small_plant() -> Plant {
  (admin, (tom, tom_id)) = (signed_in("admin"), invited("tom"))
  texts: List<QuestionText> = ["Gloves?", "Torque?", "Tidy?"]
  Plant {
    admin,
    tom,
    sven: invited("sven", :supervisor).0,
    mia: invited("mia", :manager).0,
    tom_id,
    doors: admin.send(Server.stations.add(Details { name: "Doors", line: "Trim" })),
    wheels: admin.send(Server.stations.add(Details { name: "Wheels", line: "Chassis" })),
    questions: texts.map(text => admin.send(Server.checklist.add(Phrasing { text }))),
  }
}

// For a scene that has let enough time pass to end a session.
pub fn Plant.sign_in_again(edit self) {
  @admin = signed_in("admin")
  @tom = signed_in("tom")
  @sven = signed_in("sven")
  @mia = signed_in("mia")
}

pub fn Plant.come_back_after(edit self, absence: Duration) {
  wait(absence)
  @sign_in_again()
}

// `verdicts` has a P or an F for each question.
pub fn entries(wording_ids: [Text], verdicts: Str) -> List<Entry> {
  List.filled_by(wording_ids.size, i => Entry {
    wording_id: wording_ids[i],
    verdict: if verdicts[i] == 'P' { some(:passed) } else { some(:failed) },
  })
}

pub fn now() -> Moment { Moment.epoch() + Duration.from_ms(checkpoint().at) }

// The call that submits answers which have only just been given.
pub fn submit_now(station_id: Str, given: [Entry]) -> ExportCall<AuditId> {
  Server.audits.submit(station_id, Submission { begun_at: now(), entries: given })
}

pub fn Plant.audit(self, auditor: TestClient, station_id: Str, verdicts: Str) -> AuditId {
  auditor.send(submit_now(station_id, entries(@questions, verdicts)))
}

// Lets time pass until a moment that's written as in "2027-03-01T23:58:00+01:00".
pub fn wait_until(text: Str) {
  moment = time.parse(text) else panic("that isn't a time")
  wait(Duration.from_ms(moment.ms() - checkpoint().at))
}

pub fn address_of(id: AuditId) -> Text { "/audits/{id.station_id}/{id.day}/{id.position}" }
