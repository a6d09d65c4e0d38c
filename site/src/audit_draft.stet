// What the audit form's draft holds. It has a row for every wording there has been, since a stored
// draft is only put back if all of its rows are still there.
//
// A row whose wording has left the checklist is *hidden*. Its answer is kept in case the question
// is put back, but `progress_of` doesn't count it, and the server drops it. Only the last two
// functions here take anything from it.
import editing { Draft }
import ../../src/audits { Briefing, Entry, Submission }
import ../../src/state { Verdict }

pub fn blank(briefing: Briefing) -> Submission {
  Submission {
    begun_at: none,
    entries: briefing.wording_ids.map(wording_id => Entry { wording_id }),
  }
}

// How far the auditor has got with the questions that are asked now.
pub data Progress { verdicts: List<Verdict>, is_blank: Bool }

pub fn progress_of(draft: Draft<Submission>, asked_ids: Set<Text>) -> Progress {
  shown = draft.entries.filter(it => not is_hidden(it, asked_ids))
  verdicts = shown.filter_map(it => it.verdict.value())
  Progress {
    is_blank: verdicts.is_empty() and shown.all(it => it.note.text().is_empty()),
    verdicts,
  }
}

fn is_hidden(entry: Draft<Entry>, asked_ids: Set<Text>) -> Bool {
  not asked_ids.has(entry.wording_id.text())
}

// For a form that's about to be sent. A note that's too long would hold it up, even when there's no
// field to shorten it in.
pub fn erase_hidden_notes(edit draft: Draft<Submission>, asked_ids: Set<Text>) {
  for edit entry in draft.entries {
    if is_hidden(entry, asked_ids) { entry.note.set("") }
  }
}

// For a form that looks blank again, whose two hours haven't begun. The hidden answers go with
// their time, or putting a question back would make its answer look new.
pub fn erase_time_and_answers(edit draft: Draft<Submission>) {
  draft.begun_at.set(none)
  for edit entry in draft.entries {
    entry.verdict.set(none)
    entry.note.set("")
  }
}
