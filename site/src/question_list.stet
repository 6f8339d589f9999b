// A list of questions, each with its answer and how fresh that is.
import widgets/relative_time { RelativeTime }
import ../../src/summaries { Summary }
import ./bookmark_button { BookmarkButton }
import ./freshness { StatusBadge, TimeLeft, UncheckedBadge, stamp }
import ./topics { TopicLinks }

pub view QuestionList(summaries: List<Summary>) {
  <ul class="questions">
    for summary in summaries { <QuestionRow summary={summary}/> }
  </ul>
}

view QuestionRow(summary: Summary) {
  <li class="is-{summary.status.name}">
    <div class="gist">
      <h3><a href="/questions/{summary.id}">{summary.title}</a></h3>
      if summary.answer is some(answer) { <p class="excerpt">{answer.excerpt}</p> }
      if summary.answer?.is_unchecked == true { <div><UncheckedBadge/></div> }
      <small class="muted">
        "{summary.asker} asked " <RelativeTime at={summary.asked_at} is_past={true}/>
        " · {summary.reply_count.with_noun("reply", "replies")}"
        <TopicLinks topics={summary.topics}/>
      </small>
    </div>
    <div class="freshness">
      <div><StatusBadge status={summary.status}/></div>
      if summary.answer is some(answer) {
        if summary.status is :fresh {
          <TimeLeft days_left={answer.days_left} lifespan={answer.life.lifespan}/>
        }
        <small class="muted">
          {stamp(summary.status, answer.life, answer.end_date, answer.challenged_at)}
        </small>
      }
    </div>
    <div class="keep">
      <BookmarkButton
        question_id={summary.id}
        count={summary.bookmark_count}
        is_saved={summary.is_bookmarked}
        aria-label="Bookmark {summary.title}"
      />
    </div>
  </li>
}
