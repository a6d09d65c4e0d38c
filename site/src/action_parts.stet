// The small pieces by which every screen shows an action.
import ../../src/action { ActionId }
import ../../src/action_summary { ActionSummary }

pub fn link_to_action(id: ActionId) -> Href {
  "/actions/{id.station_id}/{id.question_id}/{id.number}"
}

pub view ActionFlags(summary: ActionSummary) {
  if summary.is_overdue { " " <span class="badge danger">"Overdue"</span> }
  if summary.was_reopened { " " <span class="badge warning">"Reopened"</span> }
}
