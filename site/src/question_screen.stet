// One question, with its answer, its replies and its history.
import widgets/relative_time { RelativeTime }
import ../../src/threads
import ./layout { Shell }
import ./reply_list { ReplyForm, ReplyList }

view QuestionScreen(id: Text) at "/questions/{id}" in Shell {
  live thread = await Server.threads.get(id)
  live wording = @thread.wording

  <title>"{@wording.title} · Shelf Life"</title>
  <header>
    <hgroup>
      <h1>{@wording.title}</h1>
      <p>"{@thread.asker} asked " <RelativeTime at={@thread.asked_at} is_past={true}/></p>
    </hgroup>
  </header>
  <div class="with-aside">
    <div class="stack">
      if not @wording.details.is_blank() { <p class="writing">{@wording.details}</p> }
      <ReplyList thread={@thread}/>
      <ReplyForm question_id={id}/>
    </div>
  </div>
}
