// A submitted audit, beside the one that it's paired with.
import icons { Icon }
import locale
import time { Date }
import ../../src/reports { Report, ReportLine, ShownAnswer }
import ../../src/summary { Summary }
import ./action_parts { link_to_action }
import ./audit_parts { FailsBadge, LevelMark, PairBadge, VerdictMark, link_to }
import ./layout { Shell }

view ReportScreen(
  station_id: Text,
  day: Date,
  position: Size,
) at "/audits/{station_id}/{day}/{position}" in Shell {
  live report = await Server.reports.one(station_id, day, position)
  live audit = @report.audit

  <title>"Audit of {@audit.station}"</title>
  <main class="flow">
    <header>
      <hgroup>
        <h1>{@audit.station}</h1>
        <p>"{@audit.line} · {locale.date(day, :full)} · {@audit.level.title}'s audit"</p>
      </hgroup>
      <a class="button" href="/">"Back to today"</a>
    </header>
    <div class="with-aside">
      <div class="stack">
        if @report.lines is some(lines) {
          <Headline report={@report}/>
          <Answers report={@report} lines={lines}/>
        } else {
          <Sealed/>
        }
      </div>
      <SameDay audits={@report.same_day} shown={position}/>
    </div>
  </main>
}

view Sealed() {
  <div class="empty">
    <Icon name={icons.lock}/>
    <h2>"These answers are sealed"</h2>
    <p>"They open at midnight, or as soon as you've submitted your own audit of this station."</p>
  </div>
}

view Headline(report: Report) {
  outcome = report.audit.outcome else return

  <p class="headline">
    <strong>"{outcome.asked - outcome.failed} of {outcome.asked} checks passed. "</strong>
    match (report.partner, outcome.disagreements) {
      (some(partner), some(0)) => "There's no disagreement with {partner.auditor}."
      (
        some(partner),
        some(count),
      ) => "This audit disagrees with {partner.auditor}'s on {count.with_noun("question", "questions")}."
      (
        some(partner),
        none,
      ) => "The whole checklist has changed since {partner.auditor}'s audit, so nothing was compared."
      else => if report.audit.level.is_senior() {
        "No team leader had audited this station earlier that day, so this audit is unpaired."
      }
    }
  </p>
}

view Answers(report: Report, lines: [ReportLine]) {
  <div class="card answers" class.paired={report.partner is not none}>
    <div class="heads">
      <span></span>
      if report.partner is some(partner) { <Auditor audit={partner}/> }
      <Auditor audit={report.audit}/>
    </div>
    <ol>
      for line in lines {
        <AnswerRow line={line} is_paired={report.partner is not none}/>
      }
    </ol>
  </div>
}

view AnswerRow(line: ReportLine, is_paired: Bool) {
  differs = line.routine is some(other) and other.verdict != line.answer.verdict

  <li class.differs={differs}>
    <div>
      <strong>{line.question}</strong>
      if differs { <small class="muted standard">{line.standard}</small> }
    </div>
    if line.routine is some(routine) {
      <Given answer={routine} action_id={line.routine_action_id}/>
    } else if is_paired {
      <small class="muted">"Not asked in these words"</small>
    }
    <Given answer={line.answer} action_id={line.action_id}/>
  </li>
}

view Auditor(audit: Summary) {
  <div class="auditor">
    <LevelMark level={audit.level}/>
    <span>{audit.auditor} <small>" {audit.time.text()}"</small></span>
  </div>
}

view Given(answer: ShownAnswer, action_id: Text?) {
  <div>
    <div class="given">
      <VerdictMark verdict={answer.verdict}/>
      if not answer.note.is_blank() { <q>{answer.note}</q> }
    </div>
    if action_id is some(id) {
      <a class="to-action" href={link_to_action(id)}>"See its action"</a>
    }
  </div>
}

view SameDay(audits: [Summary], shown: Size) {
  <aside>
    <h2>"At this station that day"</h2>
    for audit in audits key audit.id.position {
      <a
        class="tile"
        href={link_to(audit.id)}
        aria-current={if audit.id.position == shown { "page" }}
      >
        <Auditor audit={audit}/>
        <span class="badges"><FailsBadge audit={audit}/> <PairBadge audit={audit}/></span>
      </a>
    }
  </aside>
}
