// Editing and deleting a question.
import calls
import drafts
import editing { Draft }
import icons { Icon }
import router
import widgets/dialog
import widgets/menus
import ../../src/questions { Outline, Wording }
import ../../src/threads { Thread }
import ./question_fields { QuestionFields }

pub view QuestionMenu(thread: Thread) {
  live decision = calls.deciding_on(thread.outline)
  var is_editing = false

  fn delete() {
    detail = "Its replies, bookmarks and history will go too. This can't be undone."
    if await dialog.confirm(
      "Delete this question?",
      detail: detail,
      accept: "Delete",
      is_destructive: true,
    ) {
      await Server.questions.delete(@decision.seen)
      router.replace("/")
    }
  }

  <menus.Menu aria-label="Question menu" class="ghost icon">
    view label() { <Icon name={icons.ellipsis}/> }
    <menus.MenuItem on.click={@is_editing = true}>"Edit question"</menus.MenuItem>
    if thread.may_delete {
      <menus.MenuItem on.click={await delete()}>"Delete question"</menus.MenuItem>
    }
  </menus.Menu>
  if @is_editing {
    <QuestionEditor
      id={thread.outline.id}
      wording={thread.outline.wording}
      may_reword={thread.may_reword}
      on.close={@is_editing = false}
    />
  }
}

view QuestionEditor(id: Str, wording: Wording, may_reword: Bool, on.close) {
  var draft = Draft.of(wording)

  <dialog.Dialog aria-label="Edit the question" class="wide-dialog" on.close={on.close()}>
    <form
      edits={edit @draft}
      key={id}
      on.submit={
        await Server.questions.update(id, form)
        on.close()
      }
    >
      <h2>"Edit the question"</h2>
      if not may_reword {
        <p class="muted">"Now that someone else has replied, you can only change the topics."</p>
      }
      <QuestionFields wording={edit @draft}/>
      <drafts.Autosave name="edited question"/>
      <footer>
        <button class="primary">"Save"</button>
        <button
          type="button"
          on.click={
            form.reset()
            on.close()
          }
        >
          "Cancel"
        </button>
      </footer>
    </form>
  </dialog.Dialog>
}
