// What the server saves. Rows are held in memory, and each change is synced to a log on disk before
// the reply is sent. rules.stet has the rules that every change has to follow.
part bookmark_table
part rules
part rules/accepting
part rules/answer_changes
part rules/challenges
part rules/confirming
part rules/end_dates
part rules/history
part rules/people
part rules/posting
part rules/rewording

import unicode
import server/backend { User }
import server/members
import server/saved_state { Tx }
import server/store
import ../share/happening { Happening }
import ../share/shelf_life { EndDate, ShelfLife }
import ../share/status { Status }
import ./roles { Role }
import ./visible_text { is_visible }

// A form shows the message that follows each `where`.
pub type UserName = Text
  where not unicode.trim(it).is_empty() and it.char_count() <= 100,
    "Enter a name of up to 100 characters."

pub type Title = Text
  where not unicode.trim(it).is_empty() and it.char_count() <= 150,
    "Ask your question in up to 150 characters."

pub type Details = Text where it.char_count() <= 5_000, "Keep the details to 5,000 characters."

pub type Topics = List<Text>
  where it.size <= 3 and it.all(topic => topic.char_count() <= 24),
    "Choose up to three topics, of up to 24 characters each."

pub type ReplyText = Text
  where not unicode.trim(it).is_empty() and it.char_count() <= 5_000,
    "Write a reply of up to 5,000 characters."

pub type WhatChanged = Text
  where not unicode.trim(it).is_empty() and it.char_count() <= 1_000,
    "Say what has changed, in up to 1,000 characters."

pub data Question {
  asker_id: Text,
  asked_at: Moment,
  title: Title,
  details: Details,
  topics: Topics = [],
}

pub data QuestionIndexes { asker: store.Index<Text> }

pub QuestionIndexes is store.Indexes<Text, Question> {
  fn add_keys(edit self, _id: Text, question: Question) { @asker.add(question.asker_id) }
}

// `was_accepted` stays true after another reply has replaced this one.
pub data Reply { author_id: Text, posted_at: Moment, text: ReplyText, was_accepted: Bool = false }

// Case and indentation count, since either may be all that a correction changes.
pub fn Reply.repeats(self, texts: [Text]) -> Bool {
  texts.any(text => unicode.trim(text) == unicode.trim(@text))
}

pub data ReplyIndexes { accepted_author: store.Index<Text> }

pub ReplyIndexes is store.Indexes<(Text, Text), Reply> {
  fn add_keys(edit self, _key: (Text, Text), reply: Reply) {
    if reply.was_accepted { @accepted_author.add(reply.author_id) }
  }
}

pub data Challenge { challenger_id: Text, made_at: Moment, what_changed: WhatChanged }

// The setter is whoever set or moved the date last.
pub data Ending { date: EndDate, setter_id: Text }

// A question's accepted reply. The checker is whoever accepted it, or last confirmed it.
pub data Answer {
  reply_id: Text,
  life: ShelfLife,
  checker_id: Text,
  challenge: Challenge? = none,
  ending: Ending? = none,
}

pub fn Answer.status(self, now: Moment) -> Status {
  spec holds = if @ending is some(ending) { now < ending.date.comes_at } else { true }
  claim (result is :fresh)
    == (@challenge is none and holds and now - @life.since < 24h * @life.lifespan.days)
  claim (result is :ended) == (@challenge is none and not holds)
  claim (result is :reopened) == (@challenge is not none)
  claim result is not :open

  if @challenge is not none { return :reopened }
  if @ending?.date.has_come(now) == true { return :ended }
  if @life.is_fresh(now) { :fresh } else { :stale }
}

// This goes by the lifespan's end or the end date, whichever comes first.
pub fn Answer.days_left(self, now: Moment) -> Int {
  // Nobody is told to count on an answer for a day that begins after it has ended.
  claim if result > 0 and @ending is some(end) {
    now.micros() + (result - 1) * 86_400_000_000 < end.date.comes_at.micros()
  }

  ending = @ending else return @life.days_left(now)
  min(@life.days_left(now), ending.date.days_left(now))
}

// Nobody can confirm their own answer, so its author is only its checker if they accepted it and
// nobody has confirmed it since.
pub fn Answer.is_unchecked(self, reply: Reply) -> Bool { @checker_id == reply.author_id }

// The person did something to the author's answer. A rewording has no author, so there that's "".
pub data Event { person_id: Text, author_id: Text, happened_at: Moment, happening: Happening }

pub type State {
  // By user id. Show these to others, and not email addresses.
  pub names: store.Table<Text, UserName> = store.Table(),

  // The id of whoever last invited each person, by that person's id. A row outlasts their
  // joining, and invitations from before this table was added have none.
  pub inviters: store.Table<Text, Text> = store.Table(),

  // By id, which puts the oldest first.
  pub questions: store.Table<Text, Question, store.InMemory, QuestionIndexes> = store.Table(),

  // By the question's id and then their own.
  pub replies: store.Table<(Text, Text), Reply, store.InMemory, ReplyIndexes> = store.Table(),

  // By the question's id.
  pub answers: store.Table<Text, Answer> = store.Table(),

  // By the question's id and then their own.
  pub history: store.Table<(Text, Text), Event> = store.Table(),

  // When each was added, by the question's id and then the reader's. See bookmark_table.stet.
  bookmarks: store.Table<(Text, Text), Moment, store.InMemory, BookmarkIndexes> = store.Table(),
}

pub State is store.Tables

pub fn State.status_of(self, question_id: Str, now: Moment) -> Status {
  claim (result is :open) == not @answers.has(question_id)
  claim if @answers.get(question_id) is some(answer) { result == answer.status(now) }

  @answers.get(question_id)?.status(now) else :open
}

pub fn State.reply_of(self, question_id: Str, answer: Answer) -> Reply {
  @replies.get((question_id, answer.reply_id)) else panic("an invariant keeps an answer's reply")
}

// A question's screen is sent all its replies, so one person mustn't be able to make it too large.
pub const max_replies_each = 100

pub fn State.count_replies_by(self, author_id: Str, question_id: Str) -> Int {
  var count = 0
  for row in @replies.all().under(question_id) {
    if row.value().author_id == author_id { count += 1 }
  }

  count
}

// The same goes for its history.
pub const max_amendments_each = 20

pub fn State.count_amendments_by(self, person_id: Str, question_id: Str) -> Int {
  var count = 0
  for row in @history.all().under(question_id) {
    event = row.value()
    if event.person_id == person_id and event.happening.is_amendment() { count += 1 }
  }

  count
}

pub fn State.has_reply_by_other_than(self, user_id: Str, question_id: Str) -> Bool {
  claim result == any (key, reply) in @replies.entries() {
    key.0 == question_id and reply.author_id != user_id
  }

  for row in @replies.all().under(question_id) {
    if row.value().author_id != user_id { return true }
  }

  false
}

// The words of a question's answer, and of its former answers.
pub fn State.accepted_texts(self, question_id: Str) -> List<Text> {
  var texts = List<Text>()
  for row in @replies.all().under(question_id) {
    reply = row.value()
    if reply.was_accepted { texts.push(reply.text) }
  }

  texts
}

// Adds to a question's history what the caller has just done to `answer`.
pub fn State.record(
  edit self,
  edit tx: Tx,
  question_id: Str,
  answer: Answer,
  happening: Happening,
) {
  author_id = @reply_of(question_id, answer).author_id
  event = Event { person_id: tx.user_id, author_id, happened_at: tx.now, happening }
  @history.insert((question_id, tx.new_id()), event)
}

// Adds to a question's history that the caller has reworded it from `earlier`.
pub fn State.record_rewording(
  edit self,
  edit tx: Tx,
  question_id: Str,
  earlier: Question,
  new_title: Str,
) {
  happening: Happening = if new_title == earlier.title {
    :details_reworded(earlier.details)
  } else {
    :retitled(earlier.title, earlier.details)
  }

  event = Event { person_id: tx.user_id, author_id: "", happened_at: tx.now, happening }
  @history.insert((question_id, tx.new_id()), event)
}

pub fn State.remove_question(edit self, id: Str) {
  @questions.remove(id)
  @answers.remove(id)
  _ = @replies.remove_range(:under(id))
  _ = @history.remove_range(:under(id))
  _ = @bookmarks.remove_range(:under(id))
}

pub const database = saved_state.Database<State>.new()

// Users sign in with an email address that they've shown is theirs. Their session is in a cookie.
pub const store_options: saved_state.Options = saved_state.Options {
  members: members.Options {
    token_transport: :cookie,
    names: :confirmed_emails,
    // This lets an admin who leaves be removed by another.
    top_role: Role.admin.rank(),
  },
}
