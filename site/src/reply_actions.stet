// Accepting, editing and deleting a reply.
import calls
import editing { Draft }
import icons { Icon }
import widgets/dialog
import widgets/toasts
import ../../src/answers { Choice }
import ../../src/replies { Post }

pub view AcceptButton(author: Str, choice: Choice) {
  live decision = calls.deciding_on(choice)
  live label = if choice.replaces is none { "Accept as the answer" } else { "Accept instead" }

  fn accept() {
    if choice.replaces is not none {
      detail = "{author}'s reply will take its place, and start again at one month."
      if not await dialog.confirm("Replace the answer?", detail: detail, accept: "Replace") {
        return
      }
    }

    await Server.answers.accept(@decision.seen)
    toasts.show("Accepted. It's fresh for 1 month.", kind: :success)
  }

  <button class="small" aria-label="{@label}: {author}'s reply" on.click={await accept()}>
    <Icon name={icons.check}/>{@label}
  </button>
}

pub view ReplyEditor(post: Post, on.close) {
  var draft = Draft.of(post.text)

  <form
    edits={edit @draft}
    key={post.id}
    on.submit={
      await Server.replies.update(post.question_id, post.id, form)
      on.close()
    }
  >
    <div><textarea aria-label="Reply" value={edit @draft} required autofocus></textarea></div>
    <footer>
      <button class="primary">"Save"</button>
      <button type="button" on.click={on.close()}>"Cancel"</button>
    </footer>
  </form>
}

pub view DeleteButton(author: Str, post: Post) {
  live decision = calls.deciding_on(post)

  fn delete() {
    if await dialog.confirm("Delete {author}'s reply?", accept: "Delete", is_destructive: true) {
      await Server.replies.delete(@decision.seen)
    }
  }

  <button class="small ghost" aria-label="Delete {author}'s reply" on.click={await delete()}>
    "Delete"
  </button>
}
