// The forms that add a question and reword one.
import editing { Draft }
import widgets/dialog
import ../../src/checklist { Phrasing, Question }
import ./layout { Field }

pub view NewQuestionDialog(on.close) {
  var draft = Draft<Phrasing>.blank()

  <dialog.Dialog aria-label="New question" on.close={on.close()}>
    <form
      edits={edit @draft}
      key={1}
      on.submit={
        _ = await Server.checklist.add(form)
        await on.close()
      }
    >
      <h2>"New question"</h2>
      <p class="muted">"Word it so that “yes” is a pass."</p>
      <PhrasingFields phrasing={edit @draft} on.cancel={on.close()}/>
    </form>
  </dialog.Dialog>
}

pub view RewordDialog(question: Question, on.close) {
  var draft = Draft.of(question.phrasing)
  var first_standard = question.phrasing.standard
  live saved = question.phrasing.standard

  <dialog.Dialog aria-label="Reword the question" on.close={on.close()}>
    <form
      edits={edit @draft}
      key={question.id}
      on.submit={
        await Server.checklist.reword(question.id, form)
        await on.close()
      }
    >
      <h2>"Reword the question"</h2>
      <p class="muted">
        "Earlier audits keep the wording that they answered. To ask something different, add a question instead."
      </p>

      // Stet's message about a clash only quotes the start of the other text.
      if @saved != @first_standard and @saved != @draft.standard.text() {
        <div>
          <strong>"Someone else has just saved this standard"</strong>
          <p class="standard">{@saved}</p>
        </div>
      }
      <PhrasingFields phrasing={edit @draft} on.cancel={on.close()}/>
    </form>
  </dialog.Dialog>
}

view PhrasingFields(edit phrasing: Draft<Phrasing>, on.cancel) {
  <Field label="Question" value={edit @phrasing.text} required autofocus/>
  <div>
    <label>
      "What a pass looks like" <textarea rows="3" value={edit @phrasing.standard}></textarea>
    </label>
  </div>
  <footer>
    <button type="button" on.click={on.cancel()}>"Cancel"</button>
    <button class="primary">"Save"</button>
  </footer>
}
