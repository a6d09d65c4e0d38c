// What a printout has. Paper can't be scrolled, so whatever is too wide for it is lost.
import test_tabs { BrowserTab, css }
import server/scenarios
import ./action { ActionKey }
import ./helpers { wait_until }
import ./main { play }
import ./plant { action_address, address_of, small_plant }
import ./state { PlaceName }
import ./stations { Details }

with scenarios, test_tabs

// A4's width in pixels, less margins of 15 mm.
table Paper | width: Int {
  portrait  | 680
  landscape | 1009
}

fn print_on(tab: BrowserTab, paper: Paper) {
  tab.resize(paper.width, 900)
  tab.set_printing(true)
}

// Each match is on the paper, beside the one before it, and large enough to read.
fn expect_in_a_row(tab: BrowserTab, paper: Paper, target: Str) {
  var edge = 0.0
  for box in tab.bounding_boxes(target) {
    expect box.x >= edge - 0.5 and box.width >= 13.0 and box.height >= 13.0
    edge = box.x + box.width
  }

  expect edge <= F64(paper.width)
}

test "a printed calendar has all 31 days and all 60 stations" {
  set_time_limit(2m)
  play(() => {
    var plant = small_plant()
    for i in 3..=60 {
      name = PlaceName.of("Station {i}") else panic("that's short")
      _ = plant.admin.send(Server.stations.add(Details { name, line: "Welding" }))
    }

    _ = plant.audit(plant.tom, plant.doors, "PPP")
    wait_until("2027-03-31T10:00:00+02:00")
    plant.sign_in_again()
    _ = plant.audit(plant.tom, plant.doors, "PPP")
    _ = plant.audit(plant.sven, plant.doors, "PFP")
    plant.come_back_after(24h)
    tab = plant.mia.open_tab("/calendar")
    tab.click("Previous month")

    doors = "tbody tr:nth-child(2)"
    for paper in Paper.all {
      print_on(tab, paper)
      expect tab.is_visible("March 2027") and tab.count(css("tbody th")) == 60
      expect tab.texts(css("thead th")).size == 1 + 31
      expect_in_a_row(tab, paper, css("thead th"))
      expect_in_a_row(tab, paper, css("{doors} .level-mark"))
      expect tab.texts(css("{doors} td:nth-of-type(1) .team_leader")) == ["T"]
      expect tab.texts(css("{doors} td:nth-of-type(31) .supervisor.differs")) == ["S"]
      expect tab.count(css("{doors} .missed")) == 21
    }
  })
}

test "no screen is too wide for the paper, even with the longest names" {
  set_time_limit(2m)
  name = PlaceName.of(each("Doors at the front left ".repeat(3)[..60], "W".repeat(60)))
    else panic("that fits")
  play(() => {
    var plant = small_plant()
    station_id = plant.admin.send(Server.stations.add(Details { name, line: name }))
    _ = plant.audit(plant.tom, station_id, "PPP")
    report = address_of(plant.audit(plant.mia, station_id, "PFP"))
    plant.come_back_after(24h * 3)
    addresses: List<Text> = [
      "/calendar",
      "/calendar?month=2027-02-01",
      "/",
      "/audit/{station_id}",
      "/audits",
      report,
      "/actions",
      action_address(ActionKey { station_id, question_id: plant.questions[1], number: 1 }),
      "/disagreements",
      "/disagreements/{plant.questions[1]}",
      "/setup/stations",
      "/setup/checklist",
    ]

    var too_wide = List<Text>()
    for address in addresses {
      tab = plant.mia.open_tab(address)
      for paper in Paper.all {
        print_on(tab, paper)
        boxes = tab.bounding_boxes(css("main :is(h1, p, li, th, td)"))
        if tab.overflows_horizontally(css("html"))
            or boxes.any(it => it.x + it.width > F64(paper.width + 1)) {
          too_wide.push("{address} in {paper.name}")
        }
      }

      tab.close()
    }

    expect too_wide == []
  })
}
