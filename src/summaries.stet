// A question as a list shows it.
import unicode
import server/backend { User }
import ../share/formatting { without_formatting }
import ../share/shelf_life { EndDate, ShelfLife }
import ../share/status { Status }
import ./access
import ./account { name_of }
import ./freshness_spec { is_truly_unchecked, true_days_left, true_status }
import ./state { Answer, State, Tally }

pub data Summary {
  key id: Text,
  title: Text,
  topics: List<Text>,
  asker: Text,
  asked_at: Moment,
  status: Status,
  answer: AnswerSummary?,
  reply_count: Int,
  bookmark_count: Int,
  is_bookmarked: Bool,
}

pub data AnswerSummary {
  excerpt: Text,
  life: ShelfLife,
  end_date: EndDate?,
  days_left: Int,
  challenged_at: Moment?,
  is_unchecked: Bool,
}

pub spec fn Summary.is_true(self, db: State, now: Moment) -> Bool {
  @has_true_freshness(db, now) and @bookmark_count == db.true_bookmark_count(@id)
}

spec fn Summary.has_true_freshness(self, db: State, now: Moment) -> Bool {
  @status == true_status(db, @id, now)
    and @answer?.life == db.answers.row(@id)?.life
    and @answer?.end_date == db.answers.row(@id)?.ending?.date
    and @answer?.challenged_at == db.answers.row(@id)?.challenge?.made_at
    and (@answer?.is_unchecked == true) == is_truly_unchecked(db, @id)
    and (if db.answers.row(@id) is some(saved) {
      @answer is some(answer) and answer.days_left == true_days_left(saved, now)
    })
}

// This reads the bookmarks first, so that privacy.stet's proofs needn't look inside the rest.
pub fn summarize(db: State, user: User, now: Moment, ids: [Text]) -> List<Summary> {
  claim if succeeds {
    every it in result { it.is_true(db, now) }
  }

  claim if succeeds {
    result.size == ids.size and every i in 0..ids.size { result[i].id == ids[i] }
  }

  tallies = ids.map(id => db.tally_bookmarks(user, id))
  summarize_all(db, user, now, tallies)
}

fn summarize_all(db: State, user: User, now: Moment, tallies: [Tally]) -> List<Summary> {
  tallies.map(tally => summarize_one(db, user, now, tally))
}

fn summarize_one(db: State, user: User, now: Moment, tally: Tally) -> Summary {
  claim if succeeds {
    result.id == tally.question_id and result.bookmark_count == tally.count
  }

  claim if succeeds { result.has_true_freshness(db, now) }

  id = tally.question_id
  question = access.question(db, user, id)
  Summary {
    id,
    title: question.title,
    topics: question.topics,
    asker: name_of(db, question.asker_id),
    asked_at: question.asked_at,
    status: db.status_of(id, now),
    answer: db.answers.get(id).map(answer => summarize_answer(db, now, id, answer)),
    reply_count: db.replies.count_under(id),
    bookmark_count: tally.count,
    is_bookmarked: tally.includes_user,
  }
}

fn summarize_answer(db: State, now: Moment, question_id: Str, answer: Answer) -> AnswerSummary {
  reply = db.reply_of(question_id, answer)
  AnswerSummary {
    excerpt: excerpt_of(reply.text),
    life: answer.life,
    end_date: answer.ending?.date,
    days_left: answer.days_left(now),
    challenged_at: answer.challenge?.made_at,
    is_unchecked: answer.is_unchecked(reply),
  }
}

fn excerpt_of(text: Str) -> Text {
  unicode.truncate(unicode.words(without_formatting(text)).join(" "), 160)
}

expect excerpt_of(" Under\n\nthe mat. ") == "Under the mat."
expect excerpt_of("é".repeat(161)) == "{"é".repeat(159)}…"
