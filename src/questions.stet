// Asking, editing and deleting a question.
import calls { Edit, Seen }
import unicode
import xxh { Xxh32 }
import server/backend { Tx, User }
import ./access
import ./state { Details, Question, State, Title }
import ./visible_text { check_visible }

pub type Topics = state.Topics

// The parts of a question that its asker writes.
pub data Wording { title: Title, details: Details = "", topics: Topics = [] }

pub fn Wording.new(question: Question) -> Wording {
  Wording { title: question.title, details: question.details, topics: question.topics }
}

// A question as someone saw it when they chose to delete it.
pub data Outline { id: Text, wording: Wording, replies_digest: u32, history_size: Int }

pub fn Outline.new(db: State, id: Str, question: Question) -> Outline {
  Outline {
    id,
    wording: Wording(question),
    replies_digest: digest_replies(db, id),
    history_size: db.history.count_under(id),
  }
}

// This stands in for the replies, which together may be more than a request can hold. Forging it
// would only get the forger's own reply deleted.
fn digest_replies(db: State, id: Str) -> u32 {
  var hash = Xxh32()
  for row in db.replies.all().under(id) {
    text = row.value().text
    hash.add("{row.key().1} {text.size} {text}")
  }

  hash.digest()
}

// Returns the new question's id.
export mutation ask(user: User, edit db: State, edit tx: Tx, wording: Wording) -> Text {
  Wording { title, details, topics } = wording
  check_visible(:title, title)
  id = tx.new_id()
  db.questions.insert(id, Question {
    asker_id: user.id,
    asked_at: tx.now,
    title,
    details,
    topics: tidy(topics),
  })

  id
}

export mutation update(
  user: User,
  edit db: State,
  edit tx: Tx,
  id: Text,
  change: Edit<Wording>,
) -> Wording {
  saved = access.question_to_change(db, user, id, :update)
  Wording { title, details, topics } = change.over(Wording(saved))
  if title != saved.title { check_visible(:title, title) }
  if title != saved.title or details != saved.details {
    _ = access.question_to_change(db, user, id, :reword)
    if access.is_rewording_recorded(db, user, id) { db.record_rewording(edit tx, id, saved, title) }
  }

  edited = Question { ..saved, title, details, topics: tidy(topics) }
  db.questions.put(id, edited)
  Wording(edited)
}

export mutation delete(user: User, edit db: State, seen: Seen<Outline>) {
  id = seen.value.id
  saved = access.question_to_change(db, user, id, :delete)
  seen.check_unchanged(Outline(db, id, saved))
  db.remove_question(id)
}

// This makes "#IT" and "it" the same topic.
fn usual_spelling(topic: Str) -> Text {
  spaced = unicode.words(unicode.nfc(unicode.lower(topic))).join(" ")
  Text(unicode.split_prefix_where(spaced, it => it is '#' | ' ').1)
}

fn tidy(typed: [Text]) -> Topics {
  var topics = List<Text>()
  for spelling in typed {
    topic = usual_spelling(spelling)
    if not topic.is_empty() and not topics.has(topic) { topics.push(topic) }
  }

  // A few letters are longer in lower case.
  Topics.of(topics) else fail calls.invalid("One of those topics is too long.")
}

expect tidy(["#IT", " it ", "Remote  Work"]) == ["it", "remote work"]
expect tidy(["#", " ", "C#"]) == ["c#"]
expect tidy(["İ".repeat(24)]) fails _
expect tidy([" #it", "##it", "it"]) == ["it"]
