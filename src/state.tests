// These tests break each rule in rules.stet on purpose. The mutations never do, so nothing else
// would notice if a rule were weakened or removed.

fn on_day(number: Int) -> Moment { Moment.epoch() + 24h * number }

fn question_by(asker_id: Str) -> Question {
  Question { asker_id, asked_at: on_day(0), title: "Where's the key?", details: "" }
}

fn reply_by(author_id: Str) -> Reply {
  Reply { author_id, posted_at: on_day(0), text: "Under the mat." }
}

// Ann has asked a question. Bo and Cy have replied, and each reply's id is its author's.
fn asked() -> State {
  var sample = State {}
  sample.questions.insert("q", question_by("ann"))
  for id in ["bo", "cy"] { sample.replies.insert(("q", id), reply_by(id)) }
  sample
}

// Returns the name of the first rule that the edit breaks, or "allowed". Mo is the moderator.
fn verdict(before: State, user_id: Str, day: Int = 0, make_edit: fn(edit State)) -> Text {
  role: Role = if user_id == "mo" { :moderator } else { :member }
  var after = copy before, tx = saved_state.fake_tx(user_id, on_day(day), role.rank())
  make_edit(edit after)
  saved_state.run_rules(before, after, edit tx)
  if tx.broken_rule is some(rule) { "{rule.text()}" } else { "allowed" }
}

test "only moderators can set someone else's name" {
  expect verdict(asked(), each("ann", "mo"), db => db.names.put("ann", "Ann")) == "allowed"
  expect verdict(asked(), "bo", db => db.names.put("ann", "Ann"))
    == "only moderators can set someone else's name"
}

test "nobody asks in someone else's name" {
  expect verdict(asked(), "ann", db => db.questions.put("q2", question_by("ann"))) == "allowed"
  expect verdict(asked(), each("bo", "mo"), db => db.questions.put("q2", question_by("ann")))
    == "nobody asks in someone else's name"
}

test "nobody writes or rewrites a reply in someone else's name" {
  (id, forged) = (each("bo", "new"), Reply { ..reply_by("bo"), text: "I lost it." })
  expect verdict(asked(), "bo", db => db.replies.put(("q", id), forged)) == "allowed"
  expect verdict(asked(), each("ann", "mo"), db => db.replies.put(("q", id), forged))
    == "nobody writes or rewrites a reply in someone else's name"
}

test "a reply's question exists" {
  expect verdict(asked(), "bo", db => db.replies.put(("gone", "bo"), reply_by("bo")))
    == "a reply's question exists"
}
