// The forms that add a station and edit one.
import editing { Draft }
import text_search
import widgets/combobox { MultiSelect }
import widgets/dialog
import ../../src/stations { Auditor, Details, Listed, Setup }
import ./layout { Field }

pub view NewStationDialog(setup: Setup, on.close) {
  var draft = Draft<Details>.blank()

  <dialog.Dialog aria-label="New station" on.close={on.close()}>
    <form
      edits={edit @draft}
      key={1}
      on.submit={
        _ = await Server.stations.add(form)
        await on.close()
      }
    >
      <h2>"New station"</h2>
      <StationFields details={edit @draft} setup={setup} on.cancel={on.close()}/>
    </form>
  </dialog.Dialog>
}

pub view EditStationDialog(station: Listed, setup: Setup, on.close) {
  var draft = Draft.of(station.details)

  <dialog.Dialog aria-label="Edit station" on.close={on.close()}>
    <form
      edits={edit @draft}
      key={station.id}
      on.submit={
        await Server.stations.update(station.id, form)
        await on.close()
      }
    >
      <h2>"Edit station"</h2>
      <StationFields details={edit @draft} setup={setup} on.cancel={on.close()}/>
    </form>
  </dialog.Dialog>
}

view StationFields(edit details: Draft<Details>, setup: Setup, on.cancel) {
  var search = ""
  live lines = Set.of(setup.stations.map(station => station.details.line))
  live chosen_ids = @details.auditor_ids.value() else []
  live chosen = setup.auditors.filter(it => @chosen_ids.has(it.id)).map(option_for)
  live offered =
    setup.auditors.map(option_for).filter(it => text_search.contains(it.label, @search))

  <Field label="Station name" value={edit @details.name} required autofocus/>
  <Field label="Line name" value={edit @details.line} list="lines" required/>
  <datalist id="lines">
    for line in @lines { <option value={line}></option> }
  </datalist>
  <div>
    <label for="auditors">"Audited by"</label>
    <MultiSelect
      id="auditors"
      chosen={@chosen}
      options={@offered}
      no_options="Nobody has that name."
      on.search={@search = value}
      on.change={@details.auditor_ids.set(value.map(option => option.value))}
    />
  </div>
  <footer>
    <button type="button" on.click={on.cancel()}>"Cancel"</button>
    <button class="primary">"Save"</button>
  </footer>
}

pub fn option_for(auditor: Auditor) -> combobox.Option {
  combobox.Option { value: auditor.id, label: "{auditor.name} ({auditor.level.title})" }
}
