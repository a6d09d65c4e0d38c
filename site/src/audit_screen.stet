// The form on which an auditor answers the checklist at a station.
import drafts
import editing { Draft }
import icons { Icon }
import locale
import router
import widgets/dialog
import ../../share/freshness
import ../../src/audits { Asked, Briefing, Entry }
import ../../src/reminders { Reminders }
import ../../src/state { Verdict }
import ./audit_draft
import ./audit_parts { link_to }
import ./layout { Shell }
import ./two_hours { two_hours }

view AuditScreen(station_id: Text) at "/audit/{station_id}" in Shell {
  live briefing = await Server.audits.briefing(station_id)
  live reminders = await Server.reminders.at_station(station_id)
  live server_time = await Server.audits.server_time()

  // A team leader's audit may arrive meanwhile, or the checklist or a reminder may change.
  task live {
    run while not Server.session_ended

    await Server.follow_changes()
  }

  <title>"Audit {@briefing.station}"</title>
  <main class="flow audit">
    <header>
      <hgroup>
        <h1>{@briefing.station}</h1>
        <p>
          {@briefing.line}
          if @briefing.level is some(level) { " · {level.title}'s {level.rhythm} audit" }
        </p>
      </hgroup>
    </header>
    if @briefing.refusal is some(reason) {
      <div class="empty"><p>{reason}</p><a class="button" href="/">"Back to today"</a></div>
    } else {
      if @briefing.level?.is_senior() == true { <PairingNotice briefing={@briefing}/> }
      <AuditForm
        station_id={station_id}
        briefing={@briefing}
        reminders={@reminders}
        server_time={@server_time}
      />
    }
    <drafts.UnsavedDrafts/>
  </main>
}

view PairingNotice(briefing: Briefing) {
  if briefing.routine is some(routine) {
    <p class="alert primary">
      <Icon name={icons.lock}/>
      "{routine.auditor} audited this station at {routine.time.text()}. You'll see how your answers compare once you've submitted."
    </p>
  } else {
    <p class="alert warning">
      <Icon name={icons.unlink}/>
      "No team leader has audited this station yet today. If you submit before one does, your audit counts but stays unpaired."
    </p>
  }
}

view AuditForm(station_id: Text, briefing: Briefing, reminders: Reminders, server_time: Moment) {
  // allow(unchecked-edit): this is a blank form that follows the checklist, and not a saved audit.
  var draft = Draft.of(audit_draft.blank(briefing))
  live asked_ids = Set.of(briefing.questions.map(it => it.wording_id))
  live progress = audit_draft.progress_of(@draft, @asked_ids)
  live hours = two_hours(
    @draft.begun_at.value(),
    @progress.is_blank,
    server_time,
    on.begin: @draft.begun_at.set(value),
    on.blank: audit_draft.erase_time_and_answers(edit @draft),
  )

  <form
    edits={edit @draft}
    key={station_id}
    on.submit={
      audit_draft.erase_hidden_notes(edit @draft, @asked_ids)
      detail = last_warning(briefing, @progress.verdicts)
      if await dialog.confirm("Submit this audit?", detail, accept: "Submit", decline: "Go back") {
        if @hours.are_over { return }  // The question may have stood open for a while.
        id = await Server.audits.submit(station_id, form)
        router.replace(link_to(id))
      }
    }
  >
    <drafts.Autosave name="audit"/>
    if @hours.are_over {
      <div class="empty">
        <p role="alert">{freshness.too_old}</p>
        <button type="button" class="primary" on.click={form.reset()}>"Start again"</button>
      </div>
    }
    // If these were removed, the page would quote their notes as unsaved typing.
    <div class="checks" hidden={@hours.are_over}>
      for asked in briefing.questions key asked.wording_id {
        i = @draft.entries.find_where(entry => entry.wording_id.value() == asked.wording_id)
          else continue
        <Check asked={asked} reminders={reminders} entry={edit @draft.entries[i]}/>
      }
      <SubmitBar answered={@progress.verdicts.size} asked={briefing.questions.size}/>
    </div>
  </form>
}

view SubmitBar(answered: Int, asked: Int) {
  <div class="submit-bar">
    <div>
      <span role="status">"{answered} of {asked} answered"</span>
      <progress aria-label="Answered" value={answered} max={asked}></progress>
    </div>
    <button class="primary" disabled={answered < asked}>"Submit audit"</button>
  </div>
}

fn last_warning(briefing: Briefing, verdicts: [Verdict]) -> Text {
  failed = verdicts.count(verdict => verdict is :failed)
  warning = "{verdicts.size - failed} passed and {failed} failed. It can't be changed afterward"
  is_unpaired = briefing.level?.is_senior() == true and briefing.routine is none
  if is_unpaired { "{warning}, and it will stay unpaired." } else { "{warning}." }
}

view Check(asked: Asked, reminders: Reminders, edit entry: Draft<Entry>) {
  var wants_note = false
  live verdict = @entry.verdict.value()

  <div class="card check" role="group" aria-label={asked.text}>
    <div class="wording">
      <strong>{asked.text}</strong>
      <p class="standard">{asked.standard}</p>
      <Recalled asked={asked} reminders={reminders}/>
    </div>
    <div class="verdicts">
      <label class="pass">
        <input
          type="radio"
          aria-label="Pass: {asked.text}"
          value="passed"
          checked={edit @entry.verdict}
        />
        <Icon name={icons.check}/>
        "Pass"
      </label>
      <label class="fail">
        <input
          type="radio"
          aria-label="Fail: {asked.text}"
          value="failed"
          checked={edit @entry.verdict}
        />
        <Icon name={icons.x}/>
        "Fail"
      </label>
    </div>
    if @wants_note or @verdict == :failed or not @entry.note.text().is_empty() {
      <div class="note">
        <textarea
          rows="1"
          aria-label="Note: {asked.text}"
          placeholder="What did you see? (optional)"
          value={edit @entry.note}
          autofocus={@wants_note}
          on.input={@wants_note = true}
        ></textarea>
      </div>
    } else {
      <button
        type="button"
        class="link"
        aria-label="Add a note: {asked.text}"
        on.click={@wants_note = true}
      >
        "Add a note"
      </button>
    }
  </div>
}

// These aren't links, so that a stray touch can't leave the form.
view Recalled(asked: Asked, reminders: Reminders) {
  if reminders.fails.get(asked.question_id) is some(last) {
    <div class="reminder last-fail">
      <span>
        "Last failed on {locale.date(last.day)}, by {last.who}"
        if last.wording_id != asked.wording_id { ", in an earlier wording" }
      </span>
      if not last.note.is_blank() { <q>{last.note}</q> }
    </div>
  }
  if reminders.fixes.get(asked.question_id) is some(fix) {
    <div class="reminder fix">
      <span>"Fix reported on {locale.date(fix.day)}, by {fix.who}"</span>
      <q>{fix.note}</q>
    </div>
  }
}
