// The questions on which the levels disagree, worst first.
import icons { Icon }
import router
import ../../share/scope { Period }
import ../../src/ranking { Ranked, Ranking }
import ./layout { Shell }
import ./scope_picker { ScopePicker, SealedNotice, scope_of }
import ./tally_bar { Legend, TallyBar, TallyFigures }

// With fewer comparisons than this, one disagreement moves a share by more than a fifth.
const enough_comparisons = 5

view RankingScreen(
  edit period: Period = :quarter,
  edit line: Text = "",
  edit level: Text = "",
) at "/disagreements" in Shell {
  live ranking = await Server.ranking.of_questions(scope_of(@period, @line, @level))

  <title>"Disagreements"</title>
  <main class="flow">
    <header>
      <hgroup>
        <h1>"Where the levels disagree"</h1>
        <p>
          "Each senior audit is compared with the team leader's last one at that station, earlier that day."
        </p>
      </hgroup>
    </header>
    <ScopePicker
      period={edit @period}
      line={edit @line}
      level={edit @level}
      lines={@ranking.lines}
    />
    <Totals ranking={@ranking}/>
    <SealedNotice count={@ranking.sealed}/>
    if @ranking.questions.is_empty() {
      <div class="empty">
        <Icon name={icons.scale}/>
        <h2>"Nothing to compare yet"</h2>
        <p>
          "Questions are ranked once a supervisor or a manager has audited a station after its team leader, on the same day."
        </p>
      </div>
    } else {
      <div class="stack">
        <Legend/>
        <ol class="card ranking">
          for i, question in @ranking.questions key question.question_id {
            <RankedRow place={i + 1} question={question}/>
          }
        </ol>
      </div>
    }
  </main>
}

view Totals(ranking: Ranking) {
  total = ranking.total

  <dl class="stats">
    <div>
      <dt>"Paired senior audits"</dt>
      <dd>{ranking.paired}</dd>
      <dd>"{ranking.unpaired} more unpaired"</dd>
    </div>
    <div>
      <dt>"Answers that differ"</dt>
      <dd>
        if total.compared() == 0 { "–" } else { "{total.percent(total.disagreements())}%" }
      </dd>
      <dd>"{total.disagreements()} of {total.compared()} compared"</dd>
    </div>
    <div class="wide-only">
      <dt>"Failed only by the senior"</dt>
      <dd>{total.senior_failed}</dd>
      <dd>"The daily audit passed these"</dd>
    </div>
    <div class="wide-only">
      <dt>"Failed only by the team leader"</dt>
      <dd>{total.routine_failed}</dd>
      <dd>"Judged harder, or fixed since"</dd>
    </div>
  </dl>
}

view RankedRow(place: Int, question: Ranked) {
  tally = question.tally

  <li class.agreed={tally.disagreements() == 0}>
    <span class="place">{place}</span>
    <div class="question">
      <a href={router.with_current_query("/disagreements/{question.question_id}")}>
        {question.text}
      </a>
      if question.is_retired { <span class="badge">"Retired"</span> }
      if tally.compared() < enough_comparisons { <span class="badge">"Few comparisons"</span> }
      <TallyFigures tally={tally}/>
    </div>
    <div class="chart"><TallyBar tally={tally}/></div>
    <div class="share">
      <strong>"{tally.percent(tally.disagreements())}%"</strong>
      <small>"{tally.disagreements()} of {tally.compared()}"</small>
    </div>
  </li>
}
