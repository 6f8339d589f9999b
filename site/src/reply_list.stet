// A question's replies, and the form for another.
import avatar { Avatar }
import widgets/relative_time { RelativeTime }
import ../../src/answers { Asked, Choice }
import ../../src/replies
import ../../src/threads { ListedReply, Thread }
import ./rendering { Rendering, Written, renderings_of }
import ./reply_actions { AcceptButton, DeleteButton, ReplyEditor }
import ./writing { Writing, formatting_hint }

pub view ReplyList(thread: Thread) {
  live count = thread.replies.size
  live wording = thread.outline.wording
  live asked = Asked { title: @wording.title, details: @wording.details }
  live renderings = renderings_of(thread.replies.map(it => Written {
    allowance: :person(it.author),
    text: it.post.text,
  }))

  if @count > 0 {
    <h2>
      if thread.answer is none {
        {@count.with_noun("reply", "replies")}
      } else {
        {@count.with_noun("other reply", "other replies")}
      }
    </h2>
  }
  for i, reply in thread.replies key reply.post.id {
    choice = Choice { asked: @asked, post: reply.post, replaces: thread.answer?.version }
    <ReplyRow reply={reply} rendering={@renderings[i]} choice={choice}/>
  }
}

view ReplyRow(reply: ListedReply, rendering: Rendering, choice: Choice) {
  var is_editing = false

  <article class="reply" tabindex="-1">
    <Avatar name={reply.author}/>
    <div class="stack">
      <div class="row">
        <strong>{reply.author}</strong>
        <RelativeTime class="muted" at={reply.posted_at} is_past={true}/>
        if reply.was_accepted { <span class="badge">"Former answer"</span> }
      </div>
      if @is_editing {
        <ReplyEditor post={reply.post} on.close={@is_editing = false}/>
      } else {
        <Writing text={reply.post.text} rendering={rendering}/>
        <ReplyButtons reply={reply} choice={choice} on.open_editor={@is_editing = true}/>
      }
    </div>
  </article>
}

view ReplyButtons(reply: ListedReply, choice: Choice, on.open_editor) {
  <div class="row">
    if reply.may_accept { <AcceptButton author={reply.author} choice={choice}/> }
    if reply.may_edit {
      <button class="small ghost" aria-label="Edit your reply" on.click={on.open_editor()}>
        "Edit"
      </button>
    }
    if reply.may_delete { <DeleteButton author={reply.author} post={reply.post}/> }
  </div>
}

pub view ReplyForm(question_id: Str) {
  <form
    on.submit={
      await Server.replies.post(question_id, form)
      form.reset()
    }
  >
    <div>
      <label>
        "Your reply" <textarea name="text" placeholder={formatting_hint} required></textarea>
      </label>
    </div>
    <footer><button>"Post reply"</button></footer>
  </form>
}
