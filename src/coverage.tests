import test_tabs { css }
import server/scenarios { TestClient }
import ./main { play }
import ./plant { address_of, small_plant }
import ./stations

with scenarios, test_tabs

test "the calendar marks each day's highest level, its disagreements and the days missed" {
  play(() => {
    var plant = small_plant()
    _ = plant.audit(plant.tom, plant.doors, "PPP")
    mondays = plant.audit(plant.mia, plant.doors, "PPF")
    _ = plant.audit(plant.sven, plant.doors, "PPP")
    plant.come_back_after(24h)
    _ = plant.audit(plant.tom, plant.doors, "PPP")
    _ = plant.audit(plant.sven, plant.wheels, "PPP")
    plant.come_back_after(24h * 6)
    _ = plant.audit(plant.tom, plant.doors, "PPP")
    _ = plant.audit(plant.sven, plant.doors, "FFF")

    // Today's disagreement is sealed from Mia, and neither the weekend nor today has been missed.
    tab = plant.mia.open_tab("/calendar")
    expect tab.texts(css("tbody tr:nth-child(2) a")) == ["M", "T", "S"]
    expect tab.texts(css("tbody .differs")) == ["M"]
    expect tab.count(css("tbody tr:nth-child(1) .missed")) == 4
    expect tab.count(css("tbody tr:nth-child(2) .missed")) == 3
    expect tab.is_visible("Wheels, Mar 2: supervisor, no daily audit")
    expect plant.sven.open_tab("/calendar").texts(css("tbody .differs")) == ["M", "S"]

    expect tab.count(css("thead th")) == 1 + 31 and tab.is_disabled("Next month")
    tab.click("Previous month")
    expect tab.count(css("thead th")) == 1 + 28 and tab.count(css("tbody .level-mark")) == 0
    tab.click("Next month")
    tab.click("Doors, Mar 1: team leader, supervisor, manager, they disagreed")
    expect tab.address() == address_of(mondays)
  })
}

fn missed_days(reader: TestClient) -> List<Text> {
  reader.send(Server.coverage.of_month(none)).rows.map(row => {
    "{row.name}:{row.cells.filter(it => it.is_missed).map(it => " {it.day.day}").join("")}"
  })
}

test "a retired station keeps its audits, and misses no days until it's put back" {
  play(() => {
    var plant = small_plant()
    _ = plant.audit(plant.tom, plant.doors, "PPP")
    for id in [plant.doors, plant.wheels] { plant.mia.send(Server.stations.set_retired(id, true)) }
    plant.come_back_after(24h * 2)
    expect missed_days(plant.mia) == ["Doors:"]

    plant.mia.send(Server.stations.set_retired(plant.wheels, false))
    plant.come_back_after(24h * 6)
    expect missed_days(plant.mia) == ["Wheels: 4 5 8", "Doors:"]
  })
}

test "the first and the last month that a date can name can be asked for" {
  play(() => {
    day = each(Date { year: 0, month: 1, day: 1 }, Date { year: 9999, month: 12, day: 31 })
    expect small_plant().tom.send(Server.coverage.of_month(day)).days.size == 31
  })
}
