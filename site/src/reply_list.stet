// A question's replies, and the form for another.
import avatar { Avatar }
import widgets/relative_time { RelativeTime }
import ../../src/replies
import ../../src/threads { ListedReply, Thread }

pub view ReplyList(thread: Thread) {
  <h2>{thread.replies.size.with_noun("reply", "replies")}</h2>
  for reply in thread.replies key reply.post.id { <ReplyRow reply={reply}/> }
}

view ReplyRow(reply: ListedReply) {
  <article class="reply">
    <Avatar name={reply.author}/>
    <div class="stack">
      <div class="row">
        <strong>{reply.author}</strong>
        <RelativeTime class="muted" at={reply.posted_at} is_past={true}/>
      </div>
      <p class="writing">{reply.post.text}</p>
    </div>
  </article>
}

pub view ReplyForm(question_id: Str) {
  <form
    on.submit={
      await Server.replies.post(question_id, form)
      form.reset()
    }
  >
    <div><label>"Your reply" <textarea name="text" required></textarea></label></div>
    <footer><button>"Post reply"</button></footer>
  </form>
}
