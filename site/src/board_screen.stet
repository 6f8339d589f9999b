// The first screen, which lists the questions.
import icons { Icon }
import widgets/relative_time { RelativeTime }
import ../../src/board
import ./layout { Shell }

view BoardScreen() at "/" in Shell {
  live summaries = await Server.board.list()

  <title>"Questions · Shelf Life"</title>
  <header>
    <h1>"Questions"</h1>
    <a class="button primary" href="/ask"><Icon name={icons.plus}/>"Ask a question"</a>
  </header>
  <ul class="list">
    for summary in @summaries {
      <li>
        <div>
          <h3><a href="/questions/{summary.id}">{summary.title}</a></h3>
          <small>
            "{summary.asker} asked " <RelativeTime at={summary.asked_at} is_past={true}/>
          </small>
        </div>
      </li>
    }
  </ul>
}
