// These tests break each rule in rules.stet on purpose. The mutations never do, so nothing else
// would notice if a rule were weakened or removed.
import ../share/shelf_life { Lifespan }

fn on_day(number: Int) -> Moment { Moment.epoch() + 24h * number }

fn question_by(asker_id: Str) -> Question {
  Question { asker_id, asked_at: on_day(0), title: "Where's the key?", details: "" }
}

fn reply_by(author_id: Str) -> Reply {
  Reply { author_id, posted_at: on_day(0), text: "Under the mat." }
}

// Ann has asked a question. Bo and Cy have replied, and each reply's id is its author's.
fn asked() -> State {
  var sample = State {}
  sample.questions.insert("q", question_by("ann"))
  for id in ["bo", "cy"] { sample.replies.insert(("q", id), reply_by(id)) }
  sample
}

// Makes a reply the answer, with none of a mutation's checks.
fn force_answer(edit db: State, reply_id: Str, day: Int, lifespan: Lifespan = :one_month) {
  _ = db.replies.update(("q", reply_id), reply => { reply.was_accepted = true })
  life = ShelfLife { since: on_day(day), lifespan }
  db.answers.put("q", Answer { reply_id, life, checker_id: "ann" })
}

// Bo's reply is the answer, and its lifespan began on day 0.
fn answered(lifespan: Lifespan = :one_month) -> State {
  var sample = asked()
  force_answer(edit sample, "bo", 0, lifespan)
  sample
}

// Returns the name of the first rule that the edit breaks, or "allowed". Mo is the moderator.
fn verdict(before: State, user_id: Str, day: Int = 0, make_edit: fn(edit State)) -> Text {
  role: Role = if user_id == "mo" { :moderator } else { :member }
  var after = copy before, tx = saved_state.fake_tx(user_id, on_day(day), role.rank())
  make_edit(edit after)
  saved_state.run_rules(before, after, edit tx)
  if tx.broken_rule is some(rule) { "{rule.text()}" } else { "allowed" }
}

test "only moderators can set someone else's name" {
  expect verdict(asked(), each("ann", "mo"), db => db.names.put("ann", "Ann")) == "allowed"
  expect verdict(asked(), "bo", db => db.names.put("ann", "Ann"))
    == "only moderators can set someone else's name"
}

test "nobody asks in someone else's name" {
  expect verdict(asked(), "ann", db => db.questions.put("q2", question_by("ann"))) == "allowed"
  expect verdict(asked(), each("bo", "mo"), db => db.questions.put("q2", question_by("ann")))
    == "nobody asks in someone else's name"
}

test "nobody writes or rewrites a reply in someone else's name" {
  (id, forged) = (each("bo", "new"), Reply { ..reply_by("bo"), text: "I lost it." })
  expect verdict(asked(), "bo", db => db.replies.put(("q", id), forged)) == "allowed"
  expect verdict(asked(), each("ann", "mo"), db => db.replies.put(("q", id), forged))
    == "nobody writes or rewrites a reply in someone else's name"
}

test "a reply's question exists" {
  expect verdict(asked(), "bo", db => db.replies.put(("gone", "bo"), reply_by("bo")))
    == "a reply's question exists"
}

// ## Accepting

test "a newly accepted answer starts at one month" {
  before = each(asked(), answered(:eight_months))
  expect verdict(before, "ann", 5, db => force_answer(edit db, "cy", 5)) == "allowed"
  (day, lifespan) =
    each((5, Lifespan.two_months), (5, :eight_months), (0, :one_month), (6, :one_month))
  expect verdict(before, "ann", 5, db => force_answer(edit db, "cy", day, lifespan))
    == "a newly accepted answer starts at one month"
}

test "only the asker or a moderator accepts a reply" {
  expect verdict(answered(), each("ann", "mo"), db => force_answer(edit db, "cy", 0)) == "allowed"
  expect verdict(answered(), each("bo", "cy"), db => force_answer(edit db, "cy", 0))
    == "only the asker or a moderator accepts a reply"
}

test "nobody accepts their own reply a second time" {
  var before = answered()
  before.replies.insert(("q", "ann"), reply_by("ann"))
  expect verdict(before, "ann", db => force_answer(edit db, "ann", 0)) == "allowed"

  before.replies.put(("q", "ann"), Reply { ..reply_by("ann"), was_accepted: true })
  expect verdict(before, "mo", db => force_answer(edit db, "ann", 0)) == "allowed"
  expect verdict(before, "ann", db => force_answer(edit db, "ann", 0))
    == "nobody accepts their own reply a second time"
}

test "a reply never changes once it has been accepted" {
  changed = each(reply_by("bo"), Reply { ..reply_by("bo"), text: "I lost it.", was_accepted: true })
  expect verdict(answered(), "bo", db => db.replies.put(("q", "bo"), changed))
    == "a reply never changes once it has been accepted"
}

test "an answer is one of its question's accepted replies" {
  rule = "an answer is one of its question's accepted replies"
  expect verdict(asked(), "ann", db => force_answer(edit db, "nothing", 0)) == rule
  expect verdict(answered(), "mo", db => db.replies.remove(("q", "bo"))) == rule
}
