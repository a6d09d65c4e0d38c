import test_tabs { BrowserTab, css }
import server/scenarios { wait }
import ./helpers { go_to, march, rows, signed_in, wait_until }
import ./main { play }
import ./plant { Plant, small_plant }
import ./state { PlaceName }
import ./stations { Details }

with scenarios, test_tabs

// Makes three audits yesterday and two today, a few minutes apart.
fn audit_for_two_days(edit plant: Plant) {
  for (name, station_id, verdicts, pause) in [
    ("tom", plant.doors, "PPP", 5m),
    ("mia", plant.wheels, "FFP", 5m),
    ("sven", plant.doors, "PFP", 24h),
    ("tom", plant.wheels, "PPP", 5m),
    ("sven", plant.wheels, "FPF", 5m),
  ] {
    _ = plant.audit(signed_in(name), station_id, verdicts)
    wait(pause)
  }

  plant.sign_in_again()
}

fn column(tab: BrowserTab, index: Int) -> List<Text> { rows(tab).map(row => copy row[index]) }

test "the log lists a month's audits, newest first, without what's sealed" {
  play(() => {
    var plant = small_plant()
    audit_for_two_days(edit plant)
    tab = plant.mia.open_tab("/audits")
    expect rows(tab)[3]
      == ["Wheels Chassis", "Mar 1, 10:05", "mia", "M Manager", "2 failed Unpaired"]
    expect column(tab, 4)
      == ["Sealed Paired", "Sealed", "1 failed 1 disagreement", "2 failed Unpaired", "All passed"]
    tab.click("When")
    expect column(tab, 2) == ["tom", "mia", "sven", "tom", "sven"]
    tab.click("Previous month")
    expect tab.is_visible("There are no audits in this month.")
  })
}

test "a search or a filter narrows the log, and never finds a sealed result" {
  play(() => {
    var plant = small_plant()
    audit_for_two_days(edit plant)
    (query, mias, svens) = each(
      (Query { search: "trim sven" }, 1, 1),
      (
        Query {}.with_filter("level", "team_leader", true).with_filter("level", "manager", true),
        3,
        3,
      ),
      (Query {}.with_filter("findings", "fails", true), 2, 3),
      (Query {}.with_filter("findings", "disagreements", true), 1, 2),
      (Query {}.with_filter("findings", "unpaired", true), 1, 1),
    )

    expect plant.mia.send(Server.history.of_month(none, query)).page.total == mias
    expect plant.sven.send(Server.history.of_month(none, query)).page.total == svens
  })
}

test "a search can be as long as the longest names, but no longer than 1,000 bytes" {
  play(() => {
    plant = small_plant()
    name = PlaceName.of("𠮷".repeat(60)) else panic("that fits")
    id = plant.audit(
      plant.tom,
      plant.mia.send(Server.stations.add(Details { name, line: name })),
      "PPP",
    )
    longest = Query { search: "{name} ".repeat(4) + " ".repeat(36) }
    expect plant.tom.send(Server.history.of_month(none, longest)).page.rows.map(it => it.id) == [id]
    expect plant.tom.send(Server.history.of_month(none, Query {
      search: "{longest.search} ",
    })) fails e and e.message == "That search is too long."
  })
}

test "the first screen shows a team leader how seniors judged the same stations" {
  play(() => {
    var plant = small_plant()
    audit_for_two_days(edit plant)
    tab = plant.tom.open_tab("/")
    expect tab.texts(css(".tile strong")) == ["Wheels", "Doors"]
    expect tab.texts(css(".tile .badge")) == ["2 disagreements", "1 disagreement"]
    expect plant.mia.open_tab("/").count(css(".tile")) == 0
  })
}

test "the first screen has the last five comparisons, for 14 days after each" {
  play(() => {
    plant = small_plant()
    for day in 1..=6 { plant.pair_on(day) }
    for (day, count) in [(6, 5), (16, 5), (17, 4), (20, 1), (21, 0)] {
      if day > 6 { go_to(day) }
      tab = signed_in("tom").open_tab("/")
      expect tab.is_visible("Your latest comparisons") == (count > 0)
      expect tab.texts(css(".tile .badge")) == List.filled(count, Text("No disagreements"))
      for i in 0..count {
        expect tab.attribute(css(".tile:nth-of-type({i + 1})"), "href")
          == "/audits/{plant.doors}/{march(6 - i)}/1"
      }

      tab.close()
    }
  })
}

test "a month's log runs through its last day, and no further" {
  play(() => {
    plant = small_plant()
    wait(24h * 30)
    last = plant.audit(signed_in("tom"), plant.doors, "PPP")
    wait(24h)
    tom = signed_in("tom")
    first = plant.audit(tom, plant.doors, "PPP")
    expect tom.send(Server.history.of_month(last.day, Query {})).page.rows.map(it => it.id)
      == [last]
    expect tom.send(Server.history.of_month(none, Query {})).page.rows.map(it => it.id) == [first]
  })
}

test "the log keeps its order through the hour that's repeated when summer time ends" {
  play(() => {
    plant = small_plant()
    wait_until("2027-10-31T02:50:00+02:00")
    _ = plant.audit(signed_in("tom"), plant.doors, "PPP")
    wait(20m)
    _ = plant.audit(signed_in("sven"), plant.doors, "PPP")
    tab = signed_in("mia").open_tab("/audits")
    expect column(tab, 2) == ["sven", "tom"]
    expect column(tab, 1) == ["Oct 31, 02:10", "Oct 31, 02:50"]
  })
}
