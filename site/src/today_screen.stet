// The first screen, which shows each person the actions and the stations that are due for them.
import icons { Icon }
import locale
import time { Date }
import extra/data_table { Query }
import ../../share/levels { Level }
import ../../src/account
import ../../src/action_lists
import ../../src/board { Board, BoardRow }
import ../../src/history
import ../../src/summary { Summary }
import ./action_parts { ActionTable }
import ./audit_parts { LevelMark, PairBadge, link_to }
import ./layout { Shell }
import ./station_rows { StationList, standing_at }

// The parameters are about the actions. On a phone they'd push the due stations out of sight, so
// there they start folded.
view TodayScreen(
  edit page: Int = 1,
  edit page_size: Int = 5,
  edit unfolded: Bool = false,
) at "/" in Shell {
  live board = await Server.board.current()
  live my_actions = await Server.action_lists.mine(Query { page: @page, page_size: @page_size })
  live my_pairs = await Server.history.my_pairs()
  live me = await Server.account.me()

  // Shows other people's audits as they arrive, and the new day's list after midnight.
  task live {
    run while not Server.session_ended

    await Server.follow_changes()
  }

  <title>"Today"</title>
  <main class="flow">
    <header>
      <hgroup>
        <h1>"Hello, {@me.name}"</h1>
        <p>{locale.date(@board.today, :full)}</p>
      </hgroup>
    </header>
    if @board.rows.is_empty() or not @board.has_questions {
      <NotSetUp board={@board} may_set_up={@me.sets_up_plant}/>
    } else {
      <div class="with-aside">
        <div class="lists">
          if @my_actions.total > 0 {
            <div class="my-actions">
              <div class="row">
                <h2>"Actions to see to " <span class="badge">{@my_actions.total}</span></h2>
                <button
                  class="narrow-only end"
                  aria-expanded={@unfolded}
                  on.click={@unfolded = not @unfolded}
                >
                  if @unfolded { "Hide actions" } else { "Show actions" }
                </button>
              </div>
              <div class.wide-only={not @unfolded}>
                <ActionTable
                  label="Actions to see to"
                  shown={@my_actions}
                  page={edit @page}
                  page_size={edit @page_size}
                />
              </div>
            </div>
          }
          if @board.level is some(level) {
            <OwnStations board={@board} level={level}/>
          } else {
            <StationList title="All stations" rows={@board.rows} board={@board}/>
          }
        </div>
        <aside>
          <h2>"Across the plant"</h2>
          for level in Level.all key level { <Progress level={level} rows={@board.rows}/> }
          <MarkKey/>
          if not @my_pairs.is_empty() { <h2 class="second">"Your latest comparisons"</h2> }
          for i, audit in @my_pairs key i { <PairTile audit={audit} today={@board.today}/> }
        </aside>
      </div>
    }
  </main>
}

view OwnStations(board: Board, level: Level) {
  live mine = board.rows.filter(row => row.is_mine)
  live done = @mine.filter(row => standing_at(level, row).status is :done)
  live due = @mine
    .filter(row => standing_at(level, row).status is not :done)
    .sorted_by(row => place_in_due_list(level, row))

  if @due.is_empty() {
    <div class="empty">
      <Icon name={icons.circle_check}/>
      <p>"Nothing is due for you {level.period}."</p>
    </div>
  }
  <StationList class="due" title="Due {level.period}" rows={@due} board={board} is_urgent/>
  <StationList class="done" title="Done {level.period}" rows={@done} board={board}/>
  <StationList
    class="others"
    title="Other stations"
    rows={board.rows.filter(row => not row.is_mine)}
    board={board}
  />
}

// The overdue stations come first, and either kind starts with those at which a senior audit would
// be paired.
fn place_in_due_list(level: Level, row: BoardRow) -> (Bool, Bool) {
  is_overdue = standing_at(level, row).status is :overdue
  would_be_paired = standing_at(:team_leader, row).status is :done
  (not is_overdue, not would_be_paired)
}

view Progress(level: Level, rows: [BoardRow]) {
  done = rows.count(row => standing_at(level, row).status is :done)
  overdue = rows.count(row => standing_at(level, row).status is :overdue)

  <div class="progress">
    <LevelMark level={level}/>
    <strong>"{level.title}s"</strong>
    <progress aria-label="{level.title}s" value={done} max={rows.size}></progress>
    <small>
      "{done} of {rows.size} done {level.period}"
      if overdue > 0 { ", " <span class="danger">"{overdue} overdue"</span> }
    </small>
  </div>
}

view MarkKey() {
  <div class="mark-key">
    <span><span class="level-mark supervisor"></span>"Done"</span>
    <span><span class="level-mark is-due"></span>"Due"</span>
    <span><span class="level-mark is-overdue"></span>"Overdue"</span>
  </div>
}

view PairTile(audit: Summary, today: Date) {
  <a class="tile" href={link_to(audit.id)}>
    <span>
      <strong>{audit.station}</strong>
      <small>"{audit.auditor}, {locale.relative_date(audit.id.day, today)}"</small>
    </span>
    <span class="badges"><PairBadge audit={audit}/></span>
  </a>
}

view NotSetUp(board: Board, may_set_up: Bool) {
  <div class="empty">
    <Icon name={icons.factory}/>
    <h2>"There's nothing to audit yet"</h2>
    if may_set_up {
      <p>"Audits can begin once the plant has a station and a checklist."</p>
      <div class="row">
        if board.rows.is_empty() {
          <a class="button primary" href="/setup/stations">"Add the stations"</a>
        }
        if not board.has_questions {
          <a class="button" href="/setup/checklist">"Write the checklist"</a>
        }
      </div>
    } else {
      <p>"A manager still has to set up the stations and the checklist."</p>
    }
  </div>
}
