// The checklist, as a manager or an admin sets it up.
import icons { Icon }
import extra/sortable { Sortable }
import ../../src/checklist { Question }
import ./question_dialogs { NewQuestionDialog, RewordDialog }
import ./setup_layout { SetupLayout }

view ChecklistScreen() at "/setup/checklist" in SetupLayout {
  live saved = await Server.checklist.setup()
  live asked = {
    var questions = copy @saved.asked
    for call in Server.checklist.move.pending {
      move_before(edit questions, call.args.id, call.args.before_id)
    }

    questions
  }

  var is_adding = false
  var edited_id: Text? = none

  <title>"Checklist"</title>
  <header>
    <hgroup>
      <h1>"Checklist"</h1>
      <p>"All three levels answer these questions, in this order, at every station."</p>
    </hgroup>
    <button class="primary" on.click={@is_adding = true}>
      <Icon name={icons.plus}/>
      "Add a question"
    </button>
  </header>
  if @asked.is_empty() and @saved.retired.is_empty() {
    <div class="empty">
      <p>"There are no questions yet. Write your own, or begin with ours and adapt them."</p>
      <button on.click={await Server.checklist.start_with_usual()}>
        "Start with the usual questions"
      </button>
    </div>
  }
  <Sortable
    class="asked"
    items={@asked}
    id={question => question.id}
    name={question => Text(question.phrasing.text)}
    label="Questions"
    on.move={Server.checklist.move(value.id, value.before)}
  >
    view row(question) {
      <QuestionRow question={question} is_retired={false} on.reword={@edited_id = question.id}/>
    }
  </Sortable>
  if not @saved.retired.is_empty() {
    <section>
      <h2>"Retired"</h2>
      <ul class="list retired">
        for question in @saved.retired {
          <li>
            <QuestionRow
              question={question}
              is_retired={true}
              on.reword={@edited_id = question.id}
            />
          </li>
        }
      </ul>
    </section>
  }
  if @is_adding { <NewQuestionDialog on.close={@is_adding = false}/> }
  if (@asked + @saved.retired).first_where(it => it.id == @edited_id) is some(question) {
    <RewordDialog key={question.id} question={question} on.close={@edited_id = none}/>
  }
}

// Shows a move at once, while it's still being saved.
fn move_before(edit questions: List<Question>, id: Str, before_id: Text?) {
  from = questions.find_where(it => it.id == id) else return
  moved = questions.remove(from)
  questions.insert(questions.find_where(it => it.id == before_id) else questions.size, moved)
}

view QuestionRow(question: Question, is_retired: Bool, on.reword) {
  text = question.phrasing.text
  verb = if is_retired { "Put back" } else { "Retire" }

  <div class="question">
    <div><strong>{text}</strong><small class="standard">{question.phrasing.standard}</small></div>
    <button class="ghost small" aria-label="Reword {text}" on.click={on.reword()}>"Reword"</button>
    <button
      class="ghost small"
      aria-label="{verb} {text}"
      on.click={await Server.checklist.set_retired(question.id, not is_retired)}
    >
      {verb}
    </button>
  </div>
}
