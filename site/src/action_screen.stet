// One action: what it needs next, and all that has happened to it.
import editing { Draft }
import locale
import text_search
import widgets/combobox { SelectField }
import widgets/dialog
import ../../src/action_summary { ActionSummary }
import ../../src/actions { Finding, HistoryLine, Need, Planning }
import ./action_parts { ActionFlags }
import ./audit_parts { link_to }
import ./layout { Field, Shell }
import ./station_dialogs { option_for }

view ActionScreen(id: Text) at "/actions/{id}" in Shell {
  live found = await Server.actions.one(id)
  live summary = @found.summary
  var is_planning = false

  <title>"Action at {@summary.station}"</title>
  <main class="flow">
    <header>
      <hgroup>
        <h1>{@summary.question}</h1>
        <p>"Action at {@summary.station} · {@summary.line}"</p>
      </hgroup>
      if @found.planning is not none {
        <button on.click={@is_planning = true}>"Change owner or date"</button>
      }
    </header>
    <Facts summary={@summary}/>
    <div class="card stack next">
      <h2>"What it needs next"</h2>
      <p>{describe(@found.need)}</p>
      if @found.may_fix { <FixForm id={id}/> }
    </div>
    <section>
      <h2>"History"</h2>
      <ol class="list history">
        for i, line in @found.history key i {
          <HistoryRow line={line} previous={@found.history.get(i - 1)}/>
        }
      </ol>
    </section>
    if @is_planning and @found.planning is some(planning) {
      <PlanDialog id={id} planning={planning} on.close={@is_planning = false}/>
    }
  </main>
}

view Facts(summary: ActionSummary) {
  <dl class="facts">
    <div><dt>"State"</dt><dd>{summary.status.title} <ActionFlags summary={summary}/></dd></div>
    <div><dt>"Owner"</dt><dd>{summary.owner else "Nobody"}</dd></div>
    <div><dt>"Due"</dt><dd>{locale.date(summary.due)}</dd></div>
    <div><dt>"Fails"</dt><dd>{summary.fails}</dd></div>
  </dl>
}

fn describe(need: Need) -> Text {
  match need {
    :fix(names) if names.is_empty() => "A fix, from any team leader."
    :fix(names) => "A fix, from {names.join(" or ")}."
    :pass(fixer, needs_senior) => {
      who = if needs_senior { "a supervisor or manager" } else { "anyone" }
      "A pass in a later audit, by {who} other than {fixer}, who reported the fix."
    }
    :put_back(true, true) =>
      "A manager or an admin has to put its retired station and question back."
    :put_back(true, false) => "A manager or an admin has to put its retired station back."
    :put_back(false, _) => "A manager or an admin has to put its retired question back."
    :nothing => "Nothing. Its fix has been confirmed."
  }
}

view FixForm(id: Str) {
  <form on.submit={await Server.actions.report_fix(id, form)}>
    <div><label>"What was done" <textarea name="note" rows="3" required></textarea></label></div>
    <footer><button class="primary">"Report as fixed"</button></footer>
  </form>
}

view PlanDialog(id: Str, planning: Planning, on.close) {
  var draft = Draft.of(planning.plan)
  var search = ""
  live everyone = planning.candidates.map(option_for)

  <dialog.Dialog aria-label="Owner and due date" on.close={on.close()}>
    <form
      edits={edit @draft}
      key={id}
      on.submit={
        await Server.actions.replan(id, form)
        await on.close()
      }
    >
      <h2>"Owner and due date"</h2>
      <div class="owner">
        <label for="owner">"Owner"</label>
        <SelectField
          id="owner"
          value={edit @draft.owner_id}
          options={@everyone.filter(it => text_search.contains(it.label, @search))}
          saved={@everyone.first_where(it => it.value == planning.plan.owner_id)}
          placeholder="Nobody"
          no_options="Nobody who audits has that name."
          on.search={@search = value}
        />
        <small class="muted">"Leave this empty for the station's team leaders."</small>
      </div>
      <Field label="Due date" type="date" value={edit @draft.due} required/>
      <footer>
        <button type="button" on.click={on.close()}>"Cancel"</button>
        <button class="primary">"Save"</button>
      </footer>
    </form>
  </dialog.Dialog>
}

view HistoryRow(line: HistoryLine, previous: HistoryLine?) {
  <li>
    <div>
      match line.what {
        :failed(finding) => {
          effect = match previous?.what {
            none => ", which opened this action"
            some(:fixed(_)) => ", which reopened this action"
            else => ""
          }

          <strong>"{line.who} failed it{effect}"</strong>
          <Found finding={finding}/>
        }
        :passed(finding) => {
          <strong>"{line.who} passed it, which closed this action"</strong>
          <Found finding={finding}/>
        }
        :fixed(note) => {
          <strong>"{line.who} reported a fix"</strong>
          <q>{note}</q>
        }
        :assigned(some(owner)) => <strong>"{line.who} made {owner} the owner"</strong>
        :assigned(none) => <strong>"{line.who} left it with no owner"</strong>
        :rescheduled(due) => <strong>"{line.who} made it due on {locale.date(due)}"</strong>
      }
    </div>
    <small>"{locale.date(line.day)}, {line.time.text()}"</small>
  </li>
}

view Found(finding: Finding) {
  if not finding.note.is_blank() { <q>{finding.note}</q> }
  <small class="standard">
    <a href={link_to(finding.audit)}>{finding.question}</a> " {finding.standard}"
  </small>
}
