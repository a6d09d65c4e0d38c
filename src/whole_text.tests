// Wherever a note or a standard is shown, it's whole, with its lines as they were typed.
import test_tabs { BrowserTab, css }
import server/scenarios { TestClient }
import ./action { FixNote }
import ./checklist
import ./main { play }
import ./plant { Plant, action_address, address_of, assigned_plant, fix, reword, small_plant }
import ./state { AuditId }

with scenarios, test_tabs

// Tom passes everything, and Sven fails Torque. This returns Sven's audit.
fn disagree_on_torque(plant: Plant, note: Str) -> AuditId {
  _ = plant.audit(plant.tom, plant.doors, "PPP", is_reworded: true)
  plant.audit(plant.sven, plant.doors, "PFP", notes: ["", note], is_reworded: true)
}

// The innermost elements that show this word. One may have a link in it too.
fn showing(word: Str) -> Text { css("main :not(:has(:not(a)))", showing: word) }

// How many lines each of them takes. At any of the page's sizes, a line is about 21 pixels high.
fn line_counts(tab: BrowserTab, word: Str) -> List<Int> {
  tab.bounding_boxes(showing(word)).map(it => (it.height / 21.0).round().to_int_clamped(0, 999))
}

test "a note and a standard keep their lines" {
  width = each(390, 1280)
  play(() => {
    plant = small_plant()
    reword(plant.mia, plant.questions[1], standard: "Label in date\nSet to 12 Nm\n5 bolts marked")
    report = disagree_on_torque(plant, "Loose: bolt 1\n2 and 3 are fine")
    tab = plant.sven.open_tab(address_of(report))
    tab.resize(width, 900)
    expect line_counts(tab, "Loose") == [2] and line_counts(tab, "Label") == [3]
    tab.visit("/disagreements/{plant.questions[1]}")
    expect line_counts(tab, "Loose") == [2] and line_counts(tab, "Label") == [3, 3]

    setup = plant.mia.open_tab("/setup/checklist")
    setup.resize(width, 900)
    expect line_counts(setup, "Label") == [3]
  })
}

// A line is at least 16 pixels high and a character 5 wide, so a text that's run together or cut
// short has too small a box.
fn expect_whole(tab: BrowserTab, word: Str, texts: [Text]) {
  shown = tab.texts(showing(word))
  expect shown.size == texts.size
  expect not tab.overflows_horizontally(showing(word))
  expect not tab.overflows_horizontally(css("html"))
  for i, box in tab.bounding_boxes(showing(word)) {
    expect shown[i].ends_with(texts[i].words().list().join(" "))
    rows = texts[i].lines().sum(line => max(1.0, (F64(line.size * 5) / box.width).ceil()))
    expect box.height >= rows * 16.0
  }
}

test "standards that end differently are shown to their last word" {
  width = each(390, 1280)
  start = "The wrench has a calibration label that is in date, its setting matches the work instruction at the station, and the last five bolts"
  (first, second) = ("{start} are tight.", "{start} measure 12 Nm, and carry a paint mark.")
  third = "The wrench is right.".repeat(50)
  play(() => {
    plant = small_plant()
    for standard in [first, second, third] {
      reword(plant.mia, plant.questions[1], standard: standard)
    }

    tab = plant.mia.open_tab("/disagreements/{plant.questions[1]}")
    tab.resize(width, 900)
    expect_whole(tab, "wrench", [third, third, second, first])
    plant.mia.send(Server.checklist.set_retired(plant.questions[1], true))
    tab.visit("/setup/checklist")
    expect_whole(tab, "wrench", [third])
  })
}

test "a history shows the whole standard, on a phone too" {
  standard = each("The check label is in date.\n".repeat(35), "W".repeat(1_000))
  play(() => {
    plant = assigned_plant()
    reword(plant.mia, plant.questions[1], standard: standard)
    _ = plant.audit(plant.tom, plant.doors, "PFP", is_reworded: true)
    tab = plant.tom.open_tab(action_address(plant.torque_action))
    wording = css(".history div > small")
    expect tab.texts(wording) == ["Torque? {standard.replace("\n", " ").trim()}"]
    for width in [1280, 390] {
      tab.resize(width, 900)
      expect not tab.overflows_horizontally(wording) and not tab.overflows_horizontally(css("html"))
      expect tab.bounding_box(wording).height > 150.0
    }
  })
}

// ## Any text, on every screen

type Line = short | blank | sentence | one_long_word

// It's within a note's 500 characters.
fn written(first_word: Str, lines: [Line]) -> Text {
  middle: List<Text> = lines.map(line => match line {
    :short => "- 12 Nm"
    :blank => ""
    :sentence => "It has a paint mark. ".repeat(3)
    :one_long_word => "W".repeat(75)
  })

  "{first_word}\n{middle.join("\n")}\nEnd"
}

test "every screen shows all the lines of any note and any standard" {
  set_time_limit(2m)
  (odd, even) = (each(Line.all), each(Line.all))
  lines = [odd, even, odd, even, odd, even]
  (standard, note, fix_note) =
    (written("Label", lines), written("Loose", lines), written("Tightened", lines))
  play(() => {
    plant = small_plant()
    reword(plant.mia, plant.questions[1], standard: standard)
    report = address_of(disagree_on_torque(plant, note))
    key = plant.torque_action
    fix("sven", key, note: FixNote.of(fix_note) else panic("that fits"))

    // Each screen, with who opens it, and how often it shows the standard, the note and the fix.
    screens: List<(TestClient, Text, [Size; 3])> = [
      (plant.tom, "/audit/{plant.doors}", [1, 1, 1]),
      (plant.tom, report, [1, 1, 0]),
      (plant.tom, "/disagreements/{key.question_id}", [2, 1, 0]),
      (plant.tom, action_address(key), [1, 1, 1]),
      (plant.mia, "/setup/checklist", [1, 0, 0]),
    ]

    for is_retired in [false, true] {
      plant.mia.send(Server.checklist.set_retired(key.question_id, is_retired))
      for (reader, address, counts) in if is_retired { screens[4..] } else { screens[..] } {
        tab = reader.open_tab(address)
        for width in [1280, 390] {
          tab.resize(width, 900)
          for i, text in [standard, note, fix_note] {
            if counts[i] > 0 {
              expect_whole(tab, text.lines()[0], List.filled(counts[i], text))
            }
          }
        }

        tab.close()
      }
    }
  })
}

test "a standard that someone else has just saved is shown whole, in the form that clashes with it" {
  standard = written("Label", [:short, :sentence, :sentence, :sentence, :one_long_word])
  play(() => {
    plant = small_plant()
    tab = plant.mia.open_tab("/setup/checklist")
    tab.resize(390, 900)
    tab.click("Reword Torque?")
    tab.type("What a pass looks like", "Tight")
    reword(plant.mia, plant.questions[1], standard: standard)
    tab.click("Save")
    expect tab.is_visible("Use theirs")
    theirs = css("dialog p", showing: "Label")
    expect tab.texts(theirs) == [standard.words().list().join(" ")]
    expect not tab.overflows_horizontally(css("dialog"))
    expect tab.bounding_box(theirs).height > 11.0 * 16.0
  })
}
