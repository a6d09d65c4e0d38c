// The one checklist that all three levels answer.
import calls { Edit }
import server/backend { Tx, User }
import ./access
import ./state { QuestionText, Standard, State, Wording }
import ./usual_questions { usual_questions }

pub data Phrasing { text: QuestionText, standard: Standard = "" }
pub data Question { key id: Text, phrasing: Phrasing }
pub data Checklist { asked: List<Question>, retired: List<Question> }

pub fn question_of(wording: Wording) -> Question {
  Question {
    id: wording.question_id,
    phrasing: Phrasing { text: wording.text, standard: wording.standard },
  }
}

// The questions that are asked now, in order, and then those that have been retired.
pub fn whole(db: State) -> Checklist {
  asked = db.checklist.map(id => question_of(db.wording(id)))
  var retired = Map<Text, Question>()
  for wording in db.wordings.all().values() {
    // A later wording replaces an earlier one here.
    if asked.all(it => it.id != wording.question_id) {
      retired[wording.question_id] = question_of(wording)
    }
  }

  Checklist { asked, retired: retired.values() }
}

export query setup(user: User, db: State) -> Checklist {
  access.permit_setup(user.role)
  whole(db)
}

export mutation add(edit db: State, edit tx: Tx, phrasing: Phrasing) -> Text {
  access.permit_setup(tx.role)
  add_question(edit db, edit tx, phrasing)
}

export mutation start_with_usual(edit db: State, edit tx: Tx) {
  access.permit_setup(tx.role)
  if db.wordings.size() > 0 {
    fail calls.invalid("Someone has already started the checklist.")
  }

  for phrasing in usual_questions { _ = add_question(edit db, edit tx, phrasing) }
}

// The earlier wording stays, for the audits that answered it.
export mutation reword(edit db: State, edit tx: Tx, id: Text, change: Edit<Phrasing>) -> Phrasing {
  access.permit_setup(tx.role)
  (old_id, saved) = access.latest_wording(db, id)
  phrasing = change.over(question_of(saved).phrasing)
  if phrasing == question_of(saved).phrasing { return phrasing }

  new_id = tx.new_id()
  db.wordings.insert(new_id, new_wording(id, phrasing, tx.now))
  if db.checklist.find(old_id) is some(position) { db.checklist[position] = new_id }
  phrasing
}

// A question that's put back goes at the end.
export mutation set_retired(edit db: State, edit tx: Tx, id: Text, is_retired: Bool) {
  access.permit_setup(tx.role)
  (wording_id, _) = access.latest_wording(db, id)
  if is_retired {
    db.checklist.retain(other => other != wording_id)
  } else if not db.checklist.has(wording_id) {
    db.checklist.push(wording_id)
  }
}

// Puts a question before the question `before_id`, or at the end if that one isn't asked.
export mutation move(edit db: State, edit tx: Tx, id: Text, before_id: Text?) {
  access.permit_setup(tx.role)
  from = position_of(db, id) else fail calls.invalid("That question has just been retired.")
  wording_id = db.checklist.remove(from)
  to = position_of(db, before_id else "") else db.checklist.size
  db.checklist.insert(to, wording_id)
}

// It's none for a question that's retired.
fn position_of(db: State, question_id: Str) -> Size? {
  db.checklist.find_where(id => db.wording(id).question_id == question_id)
}

// A question goes by the id of its first wording.
fn add_question(edit db: State, edit tx: Tx, phrasing: Phrasing) -> Text {
  id = tx.new_id()
  db.wordings.insert(id, new_wording(id, phrasing, tx.now))
  db.checklist.push(id)
  id
}

fn new_wording(question_id: Str, phrasing: Phrasing, now: Moment) -> Wording {
  Wording { question_id, text: phrasing.text, standard: phrasing.standard, written_at: now }
}
