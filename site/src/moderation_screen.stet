// The challenges and the ended answers that wait for a moderator, and the stale answers that most
// people rely on.
import fields
import icons { Icon }
import locale
import time
import extra/data_table
import widgets/relative_time { RelativeTime }
import ../../src/moderation { EndedAnswer, OpenChallenge, StaleAnswer }
import ./layout { Shell }
import ./rendering { Rendering, Written, renderings_of }
import ./writing { Writing }

view ModerationScreen() at "/moderation" in Shell {
  live desk = await Server.moderation.desk()
  live renderings = renderings_of(@desk.challenges.map(it => Written {
    allowance: :person(it.challenge.challenger),
    text: it.challenge.what_changed,
  }))

  <title>"Moderation · Shelf Life"</title>
  <h1>"Moderation"</h1>
  <dl class="stats">
    <div><dt>"Challenged"</dt><dd>{@desk.challenges.size}</dd></div>
    <div><dt>"Ended"</dt><dd>{@desk.ended.size}</dd></div>
    <div><dt>"Stale"</dt><dd>{@desk.stale.size}</dd></div>
    <div><dt>"Fresh"</dt><dd>{@desk.fresh_count}</dd></div>
  </dl>
  <section>
    <header>
      <hgroup>
        <h2>"Challenges to settle"</h2><p>"The one that has waited longest is first."</p>
      </hgroup>
    </header>
    if @desk.challenges.is_empty() { <p class="empty">"No challenges are waiting."</p> }
    for i, waiting in @desk.challenges {
      <ChallengeRow waiting={waiting} rendering={@renderings[i]}/>
    }
  </section>
  <section class="ended-answers">
    <header>
      <hgroup>
        <h2>"Ended answers"</h2>
        <p>"Replace or retire each, or change its date. The earliest is first."</p>
      </hgroup>
    </header>
    if @desk.ended.is_empty() {
      <p class="empty">"No ended answers are waiting."</p>
    } else {
      <AnswerTable
        label="Ended answers"
        answers={@desk.ended}
        columns={ended_columns}
        default_sort="end_date"
      />
    }
  </section>
  <section>
    <header>
      <hgroup>
        <h2>"Stale answers"</h2><p>"Ranked by how many people have bookmarked them."</p>
      </hgroup>
    </header>
    if @desk.stale.is_empty() {
      <p class="empty">"Nothing has gone stale."</p>
    } else {
      <AnswerTable
        label="Stale answers"
        answers={@desk.stale}
        columns={stale_columns}
        default_sort="rank"
      />
    }
  </section>
}

view ChallengeRow(waiting: OpenChallenge, rendering: Rendering) {
  live challenge = waiting.challenge

  <article class="callout is-reopened open-challenge">
    <div class="stack">
      <h3>{waiting.title}</h3>
      <Writing text={@challenge.what_changed} rendering={rendering}/>
      <small class="muted">
        "{@challenge.challenger}, " <RelativeTime at={@challenge.made_at} is_past={true}/>
      </small>
    </div>
    <a class="button" href="/questions/{waiting.question_id}" aria-label="Settle {waiting.title}">
      "Settle"<Icon name={icons.arrow_right}/>
    </a>
  </article>
}

const ended_columns = [
  data_table.column("title", "Question", cell_class: "wrap card-top"),
  data_table.column("end_date", "End date"),
  data_table.column("author", "Answered by"),
]

const stale_columns = [
  data_table.column("rank", "Rank", width: 80, cell_class: "wide-only"),
  data_table.column("title", "Question", cell_class: "wrap card-top"),
  data_table.column("bookmark_count", "Bookmarks"),
  data_table.column("stale_since", "Stale since"),
  data_table.column("author", "Answered by"),
]

// Everyone reads a day the same, but a moment's date goes by their time zone.
type ListedDate = day(time.Date) | moment(Moment)

// What a row of either table has. Its id is its question's.
trait ListedAnswer {
  id(self) -> Text uses nothing
  link_text(self) -> Text uses nothing
  date(self) -> ListedDate uses nothing
}

EndedAnswer is ListedAnswer {
  fn id(self) -> Text { @question_id }
  fn link_text(self) -> Text { @title }
  fn date(self) -> ListedDate { :day(@end_date) }
}

StaleAnswer is ListedAnswer {
  fn id(self) -> Text { @question_id }
  fn link_text(self) -> Text { @title }
  fn date(self) -> ListedDate { :moment(@stale_since) }
}

view AnswerTable<T: ListedAnswer + fields.Fields + Owned + Copy>(
  label: Str,
  answers: List<T>,
  columns: [data_table.Column],
  default_sort: Str,
) {
  live table = data_table.table(answers, answer => answer.id(), columns, default_sort: default_sort)

  <data_table.Table table={@table} label={label}>
    view cell(answer, field) {
      match field {
        "title" => <a class="row-link" href="/questions/{answer.id()}">{answer.link_text()}</a>
        "end_date" | "stale_since" => match answer.date() {
          :day(day) => "{locale.date(day)}"
          :moment(moment) => "{locale.moment_date(moment)}"
        }
        else => "{@table.cell_text(answer, field)}"
      }
    }
  </data_table.Table>
  if answers.size > 10 { <data_table.Footer table={@table}/> }
}
