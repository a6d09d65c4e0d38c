// The plant's actions, by state and line.
import extra/data_table { Query }
import ../../share/action_status { ActionStatus }
import ../../src/action_lists
import ./action_parts { ActionTable }
import ./layout { Shell }

view ActionsScreen(
  edit state: ActionStatus = :open,
  edit line: Text = "",
  edit page: Int = 1,
  edit page_size: Int = 25,
) at "/actions" in Shell {
  live list = await Server.action_lists.with_status(
    @state,
    if @line.is_empty() { none } else { @line },
    Query { page: @page, page_size: @page_size },
  )

  <title>"Actions"</title>
  <main class="flow">
    <header>
      <hgroup>
        <h1>"Actions"</h1>
        <p>
          "Each fail is followed until its fix is confirmed. A station's audits of today show here once you've audited it, or at midnight."
        </p>
      </hgroup>
    </header>
    <div class="row filters">
      <select aria-label="State" value={edit @state} on.change={@page = 1}>
        for choice in ActionStatus.all { <option value={choice.name}>{choice.title}</option> }
      </select>
      <select aria-label="Line" value={edit @line} on.change={@page = 1}>
        <option value="">"All lines"</option>
        for choice in @list.lines { <option value={choice}>{choice}</option> }
      </select>
    </div>
    <ActionTable label="Actions" shown={@list.page} page={edit @page} page_size={edit @page_size}/>
  </main>
}
