// The first screen, which lists the questions.
import icons { Icon }
import extra/data_table/pagination { Pagination }
import widgets/tabs
import ../../share/status { Filter }
import ../../src/board { Listing, Request }
import ./layout { Shell }
import ./question_list { QuestionList }
import ./topics { TopicPicker }
import ./welcome { HowItWorks }

view BoardScreen(
  edit filter: Filter = :everything,
  edit search: Text = "",
  edit topic: Text = "",
  edit page: Int = 1,
) at "/" in Shell {
  live listing = await Server.board.list(Request {
    filter: @filter,
    search: @search,
    topic: @topic,
    page: @page,
  })

  live all_topics = await Server.board.topics()

  <title>"Questions · Shelf Life"</title>
  <BoardHeader topic={@topic}/>
  <div class="with-aside">
    <div class="stack">
      <input
        type="search"
        aria-label="Search"
        placeholder="Search questions and answers"
        value={edit @search}
        on.input={@page = 1}
      />
      <Results
        listing={@listing}
        filter={@filter}
        is_narrowed={not @search.is_blank() or @topic != ""}
        on.filter={(@filter, @page) = (value, 1)}
        on.turn_page={@page = value}
      />
    </div>
    <aside class="stack">
      if not @all_topics.is_empty() {
        <h2>"Topics"</h2>
        <TopicPicker topics={@all_topics} chosen={@topic} on.choose={(@topic, @page) = (value, 1)}/>
      }
      <h2>"How it works"</h2>
      <HowItWorks/>
    </aside>
  </div>
}

view BoardHeader(topic: Str) {
  <header id="board-top">
    <hgroup>
      if topic == "" {
        <h1>"Questions"</h1>
        <p>"Answers that keep proving right need checking less often."</p>
      } else {
        <h1>"Questions about #{topic}"</h1>
        <p><a href="/">"Show every topic"</a></p>
      }
    </hgroup>
    <a class="button primary" href="/ask"><Icon name={icons.plus}/>"Ask a question"</a>
  </header>
}

view Results(
  listing: Listing,
  filter: Filter,
  is_narrowed: Bool,
  on.filter: Filter,
  on.turn_page: Int,
) {
  <div>
    <tabs.Tabs
      id="filters"
      aria-label="Status"
      items={Filter.all}
      selected={filter}
      on.select={on.filter(value)}
    >
      view label(tab) {
        "{tab.label} " <span class="muted">{listing.counts[Int(tab)]}</span>
      }
    </tabs.Tabs>
    <tabs.Panel id="filters">
      if listing.summaries.is_empty() {
        <p class="empty">{why_empty(filter, is_narrowed)}</p>
      } else {
        <QuestionList summaries={listing.summaries}/>
      }
    </tabs.Panel>
  </div>
  if listing.page_count > 1 {
    <Pagination
      page={listing.page}
      page_count={listing.page_count}
      on.change={
        on.turn_page(value)
        Window.scroll_to("board-top")
      }
    />
  }
}

table why_empty(filter: Filter, is_narrowed: Bool) -> Str {
  _           | true => "Nothing matches. Try fewer words, or ask it yourself."
  :everything | _    => "Nobody has asked anything yet. What do you keep having to look up?"
  :open       | _    => "No question is waiting for an answer."
  :fresh      | _    => "No answer is fresh right now."
  :stale      | _    => "Nothing has gone stale."
}
