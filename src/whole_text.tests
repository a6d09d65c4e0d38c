// Wherever a note or a standard is shown, it's whole, with its lines as they were typed.
import calls { Edit }
import test_tabs { BrowserTab, css }
import server/scenarios
import ./checklist { Phrasing }
import ./main { play }
import ./plant { Plant, address_of, entries, small_plant, submit_now }
import ./state { AuditId, Note, Standard }
import ./audits

with scenarios, test_tabs

fn set_torques_standard(plant: Plant, text: Str) {
  standard = Standard.of(text) else panic("that fits")
  was = copy plant.mia.send(Server.checklist.setup()).asked[1].phrasing
  change = Edit.of(was, Phrasing { ..was, standard })
  _ = plant.mia.send(Server.checklist.reword(plant.questions[1], change))
}

// Tom passes everything, and Sven fails Torque. This returns Sven's audit.
fn disagree_on_torque(plant: Plant, note: Str) -> AuditId {
  asked = plant.tom.send(Server.audits.briefing(plant.doors)).questions.map(it => it.wording_id)
  _ = plant.tom.send(submit_now(plant.doors, entries(asked, "PPP")))
  var given = entries(asked, "PFP")
  given[1].note = Note.of(note) else panic("that fits")
  plant.sven.send(submit_now(plant.doors, given))
}

// The innermost elements that show this word.
fn showing(word: Str) -> Text { css("main :not(:has(*))", showing: word) }

// How many lines each of them takes. At any of the page's sizes, a line is about 21 pixels high.
fn line_counts(tab: BrowserTab, word: Str) -> List<Int> {
  tab.bounding_boxes(showing(word)).map(it => (it.height / 21.0).round().to_int_clamped(0, 999))
}

test "a note and a standard keep their lines" {
  width = each(390, 1280)
  play(() => {
    plant = small_plant()
    set_torques_standard(plant, "Label in date\nSet to 12 Nm\n5 bolts marked")
    report = disagree_on_torque(plant, "Loose: bolt 1\n2 and 3 are fine")
    tab = plant.sven.open_tab(address_of(report))
    tab.resize(width, 900)
    expect line_counts(tab, "Loose") == [2] and line_counts(tab, "Label") == [3]
    tab.visit("/disagreements/{plant.questions[1]}")
    expect line_counts(tab, "Loose") == [2] and line_counts(tab, "Label") == [3, 3]

    setup = plant.mia.open_tab("/setup/checklist")
    setup.resize(width, 900)
    expect line_counts(setup, "Label") == [3]
  })
}

// Each character takes at least 5 by 15 pixels, so a text that's cut short has too small a box.
fn expect_whole(tab: BrowserTab, word: Str, texts: [Text]) {
  expect tab.texts(showing(word)) == texts.map(text => text.words().list().join(" "))
  expect not tab.overflows_horizontally(showing(word))
  expect not tab.overflows_horizontally(css("html"))
  for i, box in tab.bounding_boxes(showing(word)) {
    expect box.width * box.height >= F64(texts[i].replace("\n", "").size * 5 * 15)
  }
}

test "standards that end differently are shown to their last word" {
  width = each(390, 1280)
  start = "The wrench has a calibration label that is in date, its setting matches the work instruction at the station, and the last five bolts"
  (first, second) = ("{start} are tight.", "{start} measure 12 Nm, and carry a paint mark.")
  third = "The wrench is right.".repeat(50)
  play(() => {
    plant = small_plant()
    for standard in [first, second, third] { set_torques_standard(plant, standard) }
    tab = plant.mia.open_tab("/disagreements/{plant.questions[1]}")
    tab.resize(width, 900)
    expect_whole(tab, "wrench", [third, third, second, first])
    plant.mia.send(Server.checklist.set_retired(plant.questions[1], true))
    tab.visit("/setup/checklist")
    expect_whole(tab, "wrench", [third])
  })
}
