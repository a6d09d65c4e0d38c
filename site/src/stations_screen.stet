// The stations, as a manager or an admin sets them up.
import icons { Icon }
import extra/data_table { DataTable }
import widgets/menus
import ../../share/levels { Level }
import ../../src/stations { Auditor, Listed }
import ./setup_layout { SetupLayout }
import ./station_dialogs { EditStationDialog, NewStationDialog }

view StationsScreen() at "/setup/stations" in SetupLayout {
  live setup = await Server.stations.setup()
  live columns = [
    data_table.column("details.name", "Station"),
    data_table.column("details.line", "Line", filter: true),
    data_table.column("team_leader", "Team leaders", cell_class: "wrap", has_data: false),
    data_table.column("supervisor", "Supervisors", cell_class: "wrap", has_data: false),
    data_table.column("manager", "Managers", cell_class: "wrap", has_data: false),
    data_table.actions_column("Actions"),
  ]
  live table = data_table.table(@setup.stations, station => station.id, @columns)
  var is_adding = false
  var edited_id: Text? = none

  <title>"Stations"</title>
  <header>
    <hgroup>
      <h1>"Stations"</h1>
      <p>"If a station has nobody at a level, it's on the list of everyone at that level."</p>
    </hgroup>
    <button class="primary" on.click={@is_adding = true}>
      <Icon name={icons.plus}/>
      "Add a station"
    </button>
  </header>
  <DataTable table={@table} label="Stations" empty="There are no stations yet.">
    view cell(station, field) {
      if Level.from_name(field) is some(level) {
        <Assigned station={station} level={level} auditors={@setup.auditors}/>
      } else if field == "actions" {
        <StationMenu station={station} on.edit={@edited_id = station.id}/>
      } else {
        "{@table.cell_text(station, field)} "
        if field == "details.name" and station.is_retired { <span class="badge">"Retired"</span> }
      }
    }
  </DataTable>
  if @is_adding {
    <NewStationDialog setup={@setup} on.close={@is_adding = false}/>
  }
  if @setup.stations.first_where(station => station.id == @edited_id) is some(station) {
    <EditStationDialog station={station} setup={@setup} on.close={@edited_id = none}/>
  }
}

view Assigned(station: Listed, level: Level, auditors: [Auditor]) {
  assigned = auditors.filter(it => it.level == level and station.details.auditor_ids.has(it.id))

  if assigned.is_empty() {
    <span class="muted">"Anyone"</span>
  } else {
    "{assigned.map(it => it.name).join(", ")}"
  }
}

view StationMenu(station: Listed, on.edit) {
  <menus.Menu class="ghost icon small" aria-label="Change {station.details.name}">
    view label() { <Icon name={icons.ellipsis}/> }
    <menus.MenuItem on.click={on.edit()}>"Edit"</menus.MenuItem>
    <menus.MenuItem
      on.click={await Server.stations.set_retired(station.id, not station.is_retired)}
    >
      if station.is_retired { "Put back in use" } else { "Retire" }
    </menus.MenuItem>
  </menus.Menu>
}
