// One question, and the evidence that the levels understand it differently.
import icons { Icon }
import locale
import router
import extra/data_table
import ../../share/scope { Period }
import ../../share/tally { Tally }
import ../../src/account
import ../../src/evidence { AtStation, Disagreement, Side, UnderWording }
import ./audit_parts { LevelMark, VerdictMark, link_to }
import ./layout { Shell }
import ./question_dialogs { RewordDialog }
import ./scope_picker { ScopePicker, SealedNotice, scope_of }
import ./tally_bar { TallyBar, TallyFigures }

view QuestionScreen(
  id: Text,
  edit period: Period = :quarter,
  edit line: Text = "",
  edit level: Text = "",
) at "/disagreements/{id}" in Shell {
  live found = await Server.evidence.about(id, scope_of(@period, @line, @level))
  live me = await Server.account.me()
  live phrasing = @found.question.phrasing
  var is_rewording = false

  <title>{@phrasing.text}</title>
  <main class="flow">
    <a class="back" href={router.with_current_query("/disagreements")}>
      <Icon name={icons.arrow_left}/>
      "All questions"
    </a>
    <header>
      <hgroup><h1>{@phrasing.text}</h1><p class="standard">{@phrasing.standard}</p></hgroup>
      if @me.sets_up_plant {
        <button class="primary" on.click={@is_rewording = true}>"Clarify the standard"</button>
      }
    </header>
    <ScopePicker period={edit @period} line={edit @line} level={edit @level} lines={@found.lines}/>
    <SealedNotice count={@found.sealed}/>
    if @found.tally.compared() == 0 {
      <p class="empty">"No pair of audits has answered this question, within these filters."</p>
    } else {
      <div class="columns">
        <Verdicts tally={@found.tally}/>
        if not @found.stations.is_empty() { <Stations stations={@found.stations}/> }
      </div>
    }
    if @found.wordings.size > 1 { <Wordings wordings={@found.wordings}/> }
    if not @found.latest.is_empty() { <Latest disagreements={@found.latest}/> }
    if @is_rewording {
      <RewordDialog key={id} question={@found.question} on.close={@is_rewording = false}/>
    }
  </main>
}

view Verdicts(tally: Tally) {
  <section>
    <h2>"The verdicts in {tally.compared().with_noun("pair", "pairs")}"</h2>
    <dl class="verdicts">
      <div><dt>"Both passed"</dt><dd>{tally.both_passed}</dd></div>
      <div class="senior">
        <dt>"Team leader passed, senior failed"</dt><dd>{tally.senior_failed}</dd>
      </div>
      <div class="routine">
        <dt>"Team leader failed, senior passed"</dt><dd>{tally.routine_failed}</dd>
      </div>
      <div><dt>"Both failed"</dt><dd>{tally.both_failed}</dd></div>
    </dl>
    <p class="rates">
      "In these pairs, team leaders passed it "
      <strong>"{tally.percent(tally.both_passed + tally.senior_failed)}%"</strong>
      " of the time, and seniors "
      <strong>"{tally.percent(tally.both_passed + tally.routine_failed)}%"</strong>
      "."
    </p>
  </section>
}

view Stations(stations: List<AtStation>) {
  live columns = [
    data_table.column("name", "Station", cell_class: "wrap"),
    data_table.column("bar", "Share", cell_class: "wrap", has_data: false),
    data_table.column("count", "Disagreed", numeric: true, has_data: false),
  ]
  live table = data_table.table(stations, station => station.id, @columns)

  <section class="stations">
    <h2>"Where they disagree most"</h2>
    <data_table.Table table={@table} label="Stations" cards={false}>
      view cell(station, field) {
        match field {
          "name" => {
            "{station.name} " <small class="muted">{station.line}</small>
          }
          "bar" => {
            <TallyBar tally={station.tally}/>
            <TallyFigures tally={station.tally}/>
          }
          else => "{station.tally.disagreements()} of {station.tally.compared()}"
        }
      }
    </data_table.Table>
  </section>
}

view Wordings(wordings: [UnderWording]) {
  <section>
    <h2>"Has rewording helped?"</h2>
    <ul class="list wordings">
      for wording in wordings {
        tally = wording.tally
        <li>
          <div>
            <small>"From {locale.date(wording.since)}"</small>
            <strong>{wording.text}</strong>
            <small class="standard">{wording.standard}</small>
          </div>
          <span class="result">
            if tally.compared() == 0 {
              <span class="muted">"No comparisons"</span>
            } else {
              <TallyBar tally={tally}/>
              "Disagreed in {tally.disagreements()} of {tally.compared()} ({tally.percent(tally.disagreements())}%)"
              <TallyFigures tally={tally}/>
            }
          </span>
        </li>
      }
    </ul>
  </section>
}

view Latest(disagreements: [Disagreement]) {
  <section>
    <h2>"The latest disagreements"</h2>
    <ul class="list cases">
      for i, it in disagreements key i {
        <li>
          <div>
            <a href={link_to(it.id)}>{it.station}</a><small>{locale.date(it.id.day)}</small>
          </div>
          <Said side={it.routine}/>
          <Said side={it.senior}/>
        </li>
      }
    </ul>
  </section>
}

view Said(side: Side) {
  <div class="said">
    <span>
      <LevelMark level={side.level}/> "{side.auditor} " <VerdictMark verdict={side.answer.verdict}/>
    </span>
    if not side.answer.note.is_blank() { <q>{side.answer.note}</q> }
  </div>
}
