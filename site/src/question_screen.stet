// One question, with its answer, its replies and its history.
import widgets/relative_time { RelativeTime }
import ../../src/threads { Thread }
import ./answer_card { AnswerCard, ShelfLifePanel }
import ./bookmark_button { BookmarkButton }
import ./history_list { HistoryList }
import ./layout { Shell }
import ./question_actions { QuestionMenu }
import ./reply_list { ReplyForm, ReplyList }
import ./topics { TopicLinks }
import ./writing { Writing }

view QuestionScreen(id: Text) at "/questions/{id}" in Shell {
  live thread = await Server.threads.get(id)
  live wording = @thread.outline.wording

  <title>"{@wording.title} · Shelf Life"</title>
  <QuestionHeader thread={@thread}/>
  <div class="with-aside">
    <div class="stack">
      if not @wording.details.is_blank() { <Writing text={@wording.details}/> }
      if @thread.answer is some(answer) { <AnswerCard answer={answer}/> }
      <ReplyList thread={@thread}/>
      <ReplyForm question_id={id}/>
    </div>
    <aside class="stack">
      if @thread.answer is some(answer) {
        <ShelfLifePanel answer={answer}/>
      } else {
        <h2>"No answer yet"</h2>
        <p class="muted">
          "Once {@thread.asker} accepts the reply that worked, it's fresh for a month."
        </p>
      }
      if not @thread.history.is_empty() {
        <HistoryList events={@thread.history} title={@wording.title}/>
      }
    </aside>
  </div>
}

view QuestionHeader(thread: Thread) {
  <header>
    <hgroup>
      <h1>{thread.outline.wording.title}</h1>
      <p>
        "{thread.asker} asked "
        <RelativeTime at={thread.asked_at} is_past={true}/>
        <TopicLinks topics={thread.outline.wording.topics}/>
      </p>
    </hgroup>
    <div class="row">
      <BookmarkButton
        question_id={thread.outline.id}
        count={thread.bookmark_count}
        is_saved={thread.is_bookmarked}
        aria-label="Bookmark"
      />
      if thread.may_edit { <QuestionMenu thread={thread}/> }
    </div>
  </header>
}
