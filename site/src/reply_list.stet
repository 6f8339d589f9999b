// A question's replies, and the form for another.
import avatar { Avatar }
import calls
import icons { Icon }
import widgets/dialog
import widgets/relative_time { RelativeTime }
import widgets/toasts
import ../../src/answers { Choice, Version }
import ../../src/replies
import ../../src/threads { ListedReply, Thread }

pub view ReplyList(thread: Thread) {
  live count = thread.replies.size

  if @count > 0 {
    <h2>
      if thread.answer is none {
        {@count.with_noun("reply", "replies")}
      } else {
        {@count.with_noun("other reply", "other replies")}
      }
    </h2>
  }
  for reply in thread.replies key reply.post.id {
    <ReplyRow reply={reply} answer={thread.answer?.version}/>
  }
}

view ReplyRow(reply: ListedReply, answer: Version?) {
  <article class="reply">
    <Avatar name={reply.author}/>
    <div class="stack">
      <div class="row">
        <strong>{reply.author}</strong>
        <RelativeTime class="muted" at={reply.posted_at} is_past={true}/>
        if reply.was_accepted { <span class="badge">"Former answer"</span> }
      </div>
      <p class="writing">{reply.post.text}</p>
      if reply.may_accept {
        <div>
          <AcceptButton
            author={reply.author}
            choice={Choice { post: reply.post, replaces: answer }}
          />
        </div>
      }
    </div>
  </article>
}

view AcceptButton(author: Str, choice: Choice) {
  live decision = calls.deciding_on(choice)
  live label = if choice.replaces is none { "Accept as the answer" } else { "Accept instead" }

  fn accept() {
    if choice.replaces is not none {
      detail = "{author}'s reply will take its place, and start again at one month."
      if not await dialog.confirm("Replace the answer?", detail: detail, accept: "Replace") {
        return
      }
    }

    await Server.answers.accept(@decision.seen)
    toasts.show("Accepted. It's fresh for 1 month.", kind: :success)
  }

  <button class="small" aria-label="{@label}: {author}'s reply" on.click={await accept()}>
    <Icon name={icons.check}/>{@label}
  </button>
}

pub view ReplyForm(question_id: Str) {
  <form
    on.submit={
      await Server.replies.post(question_id, form)
      form.reset()
    }
  >
    <div><label>"Your reply" <textarea name="text" required></textarea></label></div>
    <footer><button>"Post reply"</button></footer>
  </form>
}
