// The list of questions, to filter and search.
import server/backend { Now, User }
import ../share/status { Filter }
import ./access
import ./freshness_spec { true_status }
import ./search { Search }
import ./state { Question, State }
import ./summaries { Summary, summarize }

pub data Request {
  filter: Filter = :everything,
  search: Text = "",
  topic: Text = "",
  page: Int = 1,
}

pub data Listing {
  summaries: List<Summary>,
  page: Size,
  page_count: Size,
  counts: List<Int>,  // How many questions the same search finds under each of `Filter.all`.
}

const page_size = 20
const max_suggestions = 4

// Gives the newest questions first, except that a search begins with those whose titles match.
export query list(user: User, db: State, now: Now, request: Request) -> Listing {
  claim if succeeds {
    every it in result.summaries { it.is_true(db, now) }
  }

  claim if succeeds {
    every it in result.summaries { request.filter.includes(it.status) }
  }

  claim if succeeds {
    every filter: Filter {
      result.counts.get(Int(filter))
        == matching_ids(db, user, request).count(id => filter.includes(true_status(db, id, now)))
    }
  }

  Selection { ids, page, page_count, counts } = select(db, user, now, request)
  Listing { summaries: summarize(db, user, now, ids), page, page_count, counts }
}

// A Listing whose questions haven't been summarized yet.
data Selection { ids: List<Text>, page: Size, page_count: Size, counts: List<Int> }

fn select(db: State, user: User, now: Moment, request: Request) -> Selection {
  found = matching_ids(db, user, request).map(id => (copy id, db.status_of(id, now)))
  shown = found.filter(((_, status)) => request.filter.includes(status))
  page_count = max(1, shown.size.ceil_div(page_size))
  page = request.page.clamp(1, page_count)
  on_page = shown[(page - 1) * page_size..min(page * page_size, shown.size)]
  Selection {
    ids: on_page.map(((id, _)) => copy id),
    page,
    page_count,
    counts: Filter.all.map(filter => found.count(((_, status)) => filter.includes(status))),
  }
}

fn matching_ids(db: State, user: User, request: Request) -> List<Text> {
  wanted = Search(request.search)
  var by_title = List<Text>(), by_text = List<Text>()
  for row in access.newest_questions(db, user) {
    (id, question) = (row.key(), row.value())
    if request.topic != "" and not question.topics.has(request.topic) { continue }
    if wanted.matches(question.title) {
      by_title.push(id)
    } else if wanted.matches(searched_text(db, id, question)) {
      by_text.push(id)
    }
  }

  by_title + by_text
}

// This leaves out the other replies, since nobody vouches for those. Each part starts a line, so
// that what's typed in the search box can't match across two.
fn searched_text(db: State, id: Str, question: Question) -> Text {
  answer_text = db.answers.get(id).map(answer => db.reply_of(id, answer).text) else ""
  "{question.title}\n{question.details}\n{question.topics.join("\n")}\n{answer_text}"
}

// Gives the few questions whose titles share the most keywords with this one.
export query similar(user: User, db: State, now: Now, title: Text) -> List<Summary> {
  claim if succeeds {
    every it in result { it.is_true(db, now) }
  }

  summarize(db, user, now, similar_ids(db, user, title))
}

fn similar_ids(db: State, user: User, title: Str) -> List<Text> {
  wanted = search.keywords(title)
  if wanted.is_empty() { return [] }

  var found = List<(Text, Int)>()
  for row in access.newest_questions(db, user) {
    (id, question) = (row.key(), row.value())
    shared = search.keywords(question.title).count(word => wanted.has(word))
    if shared > 0 { found.push((id, shared)) }
  }

  found.sort_by(((_, shared)) => -shared)
  found.truncate(max_suggestions)
  found.map(((id, _)) => copy id)
}

pub data TopicCount { key name: Text, question_count: Int }

// Gives the most used topics first.
export query topics(user: User, db: State) -> List<TopicCount> {
  var counts = Map<Text, Int>()
  for row in access.newest_questions(db, user) {
    for topic in row.value().topics { counts.get_or_insert(topic, 0) += 1 }
  }

  counts
    .map((name, question_count) => TopicCount { name, question_count })
    .sorted_by(it => (-it.question_count, it.name[..]))
}
