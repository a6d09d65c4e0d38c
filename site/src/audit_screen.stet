// The form on which an auditor answers the checklist at a station.
import drafts
import editing { Draft }
import icons { Icon }
import locale
import router
import widgets/dialog
import ../../share/freshness
import ../../src/audits { Asked, Briefing, Entry, Submission }
import ../../src/reminders { Reminders }
import ../../src/state { Verdict }
import ./audit_parts { link_to }
import ./layout { Shell }

view AuditScreen(station_id: Text) at "/audit/{station_id}" in Shell {
  live briefing = await Server.audits.briefing(station_id)
  live reminders = await Server.reminders.at_station(station_id)
  live server_time = await Server.audits.server_time()

  // A team leader's audit may arrive meanwhile, or the checklist or a reminder may change.
  task live {
    run while not Server.session_ended

    await Server.follow_changes()
  }

  <title>"Audit {@briefing.station}"</title>
  <main class="flow audit">
    <header>
      <hgroup>
        <h1>{@briefing.station}</h1>
        <p>
          {@briefing.line}
          if @briefing.level is some(level) { " · {level.title}'s {level.rhythm} audit" }
        </p>
      </hgroup>
    </header>
    if @briefing.refusal is some(reason) {
      <div class="empty"><p>{reason}</p><a class="button" href="/">"Back to today"</a></div>
    } else {
      if @briefing.level?.is_senior() == true { <PairingNotice briefing={@briefing}/> }
      <AuditForm
        station_id={station_id}
        briefing={@briefing}
        reminders={@reminders}
        server_time={@server_time}
      />
    }
    <drafts.UnsavedDrafts/>
  </main>
}

view PairingNotice(briefing: Briefing) {
  if briefing.routine is some(routine) {
    <p class="alert primary">
      <Icon name={icons.lock}/>
      "{routine.auditor} audited this station at {routine.time.text()}. You'll see how your answers compare once you've submitted."
    </p>
  } else {
    <p class="alert warning">
      <Icon name={icons.unlink}/>
      "No team leader has audited this station yet today. If you submit before one does, your audit counts but stays unpaired."
    </p>
  }
}

view AuditForm(station_id: Text, briefing: Briefing, reminders: Reminders, server_time: Moment) {
  // A stored draft is only put back if all of its rows are still there. So there's a row for every
  // wording, and none goes when the checklist changes.
  // allow(unchecked-edit): this is a blank form that follows the checklist, and not a saved audit.
  var draft = Draft.of(Submission {
    begun_at: none,
    entries: briefing.wording_ids.map(wording_id => Entry { wording_id }),
  })

  var clock_lag = 0s  // how far this device's clock is behind the server's

  // An answer to a wording that has left the checklist doesn't count.
  live asked_ids = Set.of(briefing.questions.map(it => it.wording_id))
  live asked_entries = @draft.entries.filter(it => @asked_ids.has(it.wording_id.text()))
  live verdicts = @asked_entries.filter_map(it => it.verdict.value())
  live unanswered = briefing.questions.size - @verdicts.size
  live is_blank = @verdicts.is_empty() and @asked_entries.all(it => it.note.text().is_empty())
  live is_too_old =
    @draft.begun_at.value() is some(begun) and freshness.is_too_old(begun, server_time)

  task follow_the_clock {
    restart on server_time

    @clock_lag = server_time - Clock.now()
  }

  // The time is part of the draft, so it comes back whenever the answers do.
  task time_the_first_answer {
    restart on @is_blank, @draft.begun_at.value()

    has_begun = @draft.begun_at.value() is not none
    if not @is_blank and not has_begun { @draft.begun_at.set(Clock.now() + @clock_lag) }
    if @is_blank and has_begun {
      @draft.begun_at.set(none)

      // A hidden answer goes with its time, or putting its question back would make it look new.
      for edit entry in @draft.entries {
        entry.verdict.set(none)
        entry.note.set("")
      }
    }
  }

  // A note that's too long would hold up the audit, even when it has no field to be shortened in.
  fn drop_hidden_notes() {
    for edit entry in @draft.entries {
      if not @asked_ids.has(entry.wording_id.text()) { entry.note.set("") }
    }
  }

  <form
    edits={edit @draft}
    key={station_id}
    on.submit={
      drop_hidden_notes()
      detail = last_warning(briefing, @verdicts)
      if await dialog.confirm("Submit this audit?", detail, accept: "Submit", decline: "Go back") {
        if @is_too_old { return }  // The question may have stood open for a while.
        id = await Server.audits.submit(station_id, form)
        router.replace(link_to(id))
      }
    }
  >
    <drafts.Autosave name="audit"/>
    if @is_too_old {
      <div class="empty">
        <p role="alert">{freshness.too_old}</p>
        <button type="button" class="primary" on.click={form.reset()}>"Start again"</button>
      </div>
    }
    // If these were removed, the page would quote their notes as unsaved typing.
    <div class="checks" hidden={@is_too_old}>
      for asked in briefing.questions key asked.wording_id {
        i = @draft.entries.find_where(entry => entry.wording_id.value() == asked.wording_id)
          else continue
        <Check asked={asked} reminders={reminders} entry={edit @draft.entries[i]}/>
      }
      <div class="submit-bar">
        <div>
          <span role="status">"{@verdicts.size} of {briefing.questions.size} answered"</span>
          <progress
            aria-label="Answered"
            value={@verdicts.size}
            max={briefing.questions.size}
          ></progress>
        </div>
        <button class="primary" disabled={@unanswered > 0}>"Submit audit"</button>
      </div>
    </div>
  </form>
}

fn last_warning(briefing: Briefing, verdicts: [Verdict]) -> Text {
  failed = verdicts.count(verdict => verdict is :failed)
  warning = "{verdicts.size - failed} passed and {failed} failed. It can't be changed afterward"
  is_unpaired = briefing.level?.is_senior() == true and briefing.routine is none
  if is_unpaired { "{warning}, and it will stay unpaired." } else { "{warning}." }
}

view Check(asked: Asked, reminders: Reminders, edit entry: Draft<Entry>) {
  var wants_note = false
  live verdict = @entry.verdict.value()

  <div class="card check" role="group" aria-label={asked.text}>
    <div class="wording">
      <strong>{asked.text}</strong>
      <p class="standard">{asked.standard}</p>
      <Recalled asked={asked} reminders={reminders}/>
    </div>
    <div class="verdicts">
      <label class="pass">
        <input
          type="radio"
          aria-label="Pass: {asked.text}"
          value="passed"
          checked={edit @entry.verdict}
        />
        <Icon name={icons.check}/>
        "Pass"
      </label>
      <label class="fail">
        <input
          type="radio"
          aria-label="Fail: {asked.text}"
          value="failed"
          checked={edit @entry.verdict}
        />
        <Icon name={icons.x}/>
        "Fail"
      </label>
    </div>
    if @wants_note or @verdict == :failed or not @entry.note.text().is_empty() {
      <div class="note">
        <textarea
          rows="1"
          aria-label="Note: {asked.text}"
          placeholder="What did you see? (optional)"
          value={edit @entry.note}
          autofocus={@wants_note}
          on.input={@wants_note = true}
        ></textarea>
      </div>
    } else {
      <button
        type="button"
        class="link"
        aria-label="Add a note: {asked.text}"
        on.click={@wants_note = true}
      >
        "Add a note"
      </button>
    }
  </div>
}

// These aren't links, so that a stray touch can't leave the form.
view Recalled(asked: Asked, reminders: Reminders) {
  if reminders.fails.get(asked.question_id) is some(last) {
    <div class="reminder last-fail">
      <span>
        "Last failed on {locale.date(last.day)}, by {last.who}"
        if last.wording_id != asked.wording_id { ", in an earlier wording" }
      </span>
      if not last.note.is_blank() { <q>{last.note}</q> }
    </div>
  }
  if reminders.fixes.get(asked.question_id) is some(fix) {
    <div class="reminder fix">
      <span>"Fix reported on {locale.date(fix.day)}, by {fix.who}"</span>
      <q>{fix.note}</q>
    </div>
  }
}
