// These tests break each rule in rules.stet and rules/ on purpose. The mutations never do, so
// nothing else would notice if a rule were weakened or removed.
import time
import ../share/shelf_life { Lifespan }

// Other modules can't build a State.
pub fn empty_board() -> State { State {} }

fn on_day(number: Int) -> Moment { Moment.epoch() + 24h * number }

fn question_by(asker_id: Str) -> Question {
  Question { asker_id, asked_at: on_day(0), title: "Where's the key?", details: "" }
}

fn reply_by(author_id: Str) -> Reply {
  text = ReplyText.of("Under {author_id}'s mat.") else panic("it's short")
  Reply { author_id, posted_at: on_day(0), text }
}

// Ann has asked a question, and each reply's id is its author's.
fn with_replies_by(author_ids: [Str]) -> State {
  var sample = State {}
  sample.questions.insert("q", question_by("ann"))
  for id in author_ids { sample.replies.insert(("q", id), reply_by(id)) }
  sample
}

fn asked() -> State { with_replies_by(["bo", "cy"]) }

// Makes a reply the answer, with none of a mutation's checks.
fn force_answer(
  edit db: State,
  checker_id: Str,
  reply_id: Str,
  day: Int,
  lifespan: Lifespan = :one_month,
) {
  _ = db.replies.update(("q", reply_id), reply => { reply.was_accepted = true })
  life = ShelfLife { since: on_day(day), lifespan }
  db.answers.put("q", Answer { reply_id, life, checker_id })
}

// Bo's reply is the answer, and its lifespan began on day 0.
fn answered(lifespan: Lifespan = :one_month) -> State {
  var sample = asked()
  force_answer(edit sample, "ann", "bo", 0, lifespan)
  sample
}

// Mo is the moderator.
fn tx_for(user_id: Str, day: Int) -> Tx {
  role: Role = if user_id == "mo" { :moderator } else { :member }
  saved_state.fake_tx(user_id, on_day(day), role.rank())
}

// Returns the name of the first rule that the edit breaks, or "allowed".
fn bare_verdict(before: State, user_id: Str, day: Int = 0, make_edit: fn(edit State)) -> Text {
  var after = copy before, tx = tx_for(user_id, day)
  make_edit(edit after)
  saved_state.run_rules(before, after, edit tx)
  if tx.broken_rule is some(rule) { "{rule.text()}" } else { "allowed" }
}

fn event_by(person_id: Str) -> Event {
  Event { person_id, author_id: "bo", happened_at: on_day(0), happening: :kept }
}

// The same, for an edit that also gets the history entries that the rules ask for. The tests under
// History spell out what those are.
fn verdict(before: State, user_id: Str, day: Int = 0, make_edit: fn(edit State)) -> Text {
  bare_verdict(before, user_id, day, db => {
    make_edit(edit db)
    TrueChange { author_id, happenings } = true_change(before, db, tx_for(user_id, day), "q")
    for number, happening in happenings {
      event = Event { person_id: user_id, author_id, happened_at: on_day(day), happening }
      db.history.put(("q", "latest {number}"), event)
    }
  })
}

test "text that's only spaces is blank, whichever keyboard typed them" {
  spaces: Text = each("", " \n", "\u{a0}", "\u{3000}")
  expect Title.of(spaces) is none and ReplyText.of(spaces) is none
  expect WhatChanged.of(spaces) is none and UserName.of(spaces) is none
}

test "a new or changed name, title, reply or challenge can be seen" {
  rule = "a new or changed name, title, reply or challenge can be seen"
  question = Question { ..question_by("ann"), title: "\u{200b}" }
  reply = Reply { ..reply_by("bo"), text: "\u{200b}" }
  challenge = Challenge { challenger_id: "cy", made_at: on_day(30), what_changed: "\u{200b}" }
  expect verdict(asked(), "ann", db => db.names.put("ann", "\u{200b}")) == rule
  expect verdict(asked(), "ann", db => db.questions.put(each("q", "new"), question)) == rule
  expect verdict(asked(), "bo", db => db.replies.put(("q", each("bo", "new")), reply)) == rule
  challenging = verdict(answered(), "cy", 30, db => {
    _ = db.answers.update("q", answer => { answer.challenge = challenge })
  })

  expect challenging == rule
}

test "only moderators can set someone else's name" {
  expect verdict(asked(), each("ann", "mo"), db => db.names.put("ann", "Ann")) == "allowed"
  expect verdict(asked(), "bo", db => db.names.put("ann", "Ann"))
    == "only moderators can set someone else's name"
}

test "nobody invites in someone else's name" {
  expect verdict(asked(), "mo", db => db.inviters.put("wu", "mo")) == "allowed"
  expect verdict(asked(), "mo", db => db.inviters.put("wu", "ada"))
    == "nobody invites in someone else's name"
}

test "nobody asks in someone else's name" {
  expect verdict(asked(), "ann", db => db.questions.put("q2", question_by("ann"))) == "allowed"
  expect verdict(asked(), each("bo", "mo"), db => db.questions.put("q2", question_by("ann")))
    == "nobody asks in someone else's name"
}

test "only a moderator changes a question that's another's, or that others rely on" {
  rule = "only a moderator changes a question that's another's, or that others rely on"
  expect verdict(asked(), "ann", db => db.questions.put("q", with_new_topics())) == "allowed"
  edited = each(with_new_topics(), with_new_title())
  expect verdict(asked(), "bo", db => db.questions.put("q", edited)) == rule
  expect verdict(answered(), "ann", db => db.questions.put("q", edited)) == rule
  expect verdict(asked(), "ann", db => db.remove_question("q")) == rule
  expect bare_verdict(answered(), "mo", db => db.remove_question("q")) == "allowed"
}

test "a deleted question leaves nothing behind" {
  var before = State {}
  before.questions.insert("q", question_by("ann"))
  match each("reply", "answer", "event", "bookmark") {
    "reply" => before.replies.insert(("q", "bo"), reply_by("bo"))
    "answer" => force_answer(edit before, "ann", "bo", 0)
    "event" => before.history.insert(("q", "first"), event_by("ann"))
    else => before.bookmarks.insert(("q", "bo"), on_day(0))
  }

  expect bare_verdict(before, "mo", db => db.questions.remove("q"))
    == "a deleted question leaves nothing behind"
}

test "nobody writes or rewrites a reply in someone else's name" {
  (id, forged) = (each("bo", "new"), Reply { ..reply_by("bo"), text: "I lost it." })
  expect verdict(asked(), "bo", db => db.replies.put(("q", id), forged)) == "allowed"
  expect verdict(asked(), each("ann", "mo"), db => db.replies.put(("q", id), forged))
    == "nobody writes or rewrites a reply in someone else's name"
}

test "only its author or a moderator takes a reply away" {
  rule = "only its author or a moderator takes a reply away"
  expect verdict(asked(), each("bo", "mo"), db => db.replies.remove(("q", "bo"))) == "allowed"
  expect verdict(asked(), "ann", db => db.replies.remove(("q", "bo"))) == rule
  expect verdict(asked(), "ann", db => db.replies.put(("q", "bo"), reply_by("ann"))) == rule
}

test "a question keeps its asker, and a reply its author" {
  rule = "a question keeps its asker, and a reply its author"
  expect verdict(asked(), "mo", db => db.questions.put("q", question_by("mo"))) == rule
  expect verdict(asked(), "mo", db => db.replies.put(("q", "bo"), reply_by("mo"))) == rule
}

test "nobody replies to a question once they've had their share" {
  var before = asked()
  for number in 1..100 { before.replies.insert(("q", "{number}"), reply_by("bo")) }
  expect verdict(before, "cy", db => db.replies.put(("q", "new"), reply_by("cy"))) == "allowed"
  expect verdict(before, "bo", db => db.replies.remove(("q", "bo"))) == "allowed"
  expect verdict(before, "bo", db => db.replies.put(("q", "new"), reply_by("bo")))
    == "nobody replies to a question once they've had their share"
}

test "a reply's question exists" {
  expect verdict(asked(), "bo", db => db.replies.put(("gone", "bo"), reply_by("bo")))
    == "a reply's question exists"
}

test "a history entry's question exists" {
  expect bare_verdict(asked(), "bo", db => db.history.put(("gone", "first"), event_by("bo")))
    == "a history entry says just what happened"

  // Only rows that were already damaged let an entry get past that rule.
  var damaged = challenged()
  damaged.questions.remove("q")
  expect verdict(damaged, "mo", db => db.answers.remove("q")) == "a history entry's question exists"
}

test "a bookmark's question exists" {
  expect bare_verdict(asked(), "bo", db => db.bookmarks.put(("q", "bo"), on_day(0))) == "allowed"
  expect bare_verdict(asked(), "bo", db => db.bookmarks.put(("gone", "bo"), on_day(0)))
    == "a bookmark's question exists"
}

// ## Accepting

fn accepting(
  before: State,
  user_id: Str,
  reply_id: Str,
  day: Int = 0,
  lifespan: Lifespan = :one_month,
) -> Text {
  verdict(before, user_id, day, db => force_answer(edit db, user_id, reply_id, day, lifespan))
}

test "a newly accepted answer starts at one month" {
  before = each(asked(), answered(:eight_months))
  expect accepting(before, "ann", "cy", 5) == "allowed"
  rule = "a newly accepted answer starts at one month"
  expect accepting(before, "ann", "cy", 5, each(:two_months, :eight_months)) == rule
  start_day = each(0, 6)
  expect verdict(before, "ann", 5, db => force_answer(edit db, "ann", "cy", start_day)) == rule
}

test "only the asker or a moderator accepts a reply" {
  expect accepting(answered(), each("ann", "mo"), "cy") == "allowed"
  expect accepting(answered(), each("bo", "cy"), "cy")
    == "only the asker or a moderator accepts a reply"
}

test "only a moderator who didn't write it brings back a former answer" {
  rule = "only a moderator who didn't write it brings back a former answer"
  var before = answered()
  before.replies.insert(("q", "ann"), reply_by("ann"))
  expect accepting(before, "ann", "ann") == "allowed"

  for id in ["ann", "mo"] {
    before.replies.put(("q", id), Reply { ..reply_by(id), was_accepted: true })
  }

  expect accepting(before, "mo", "ann") == "allowed"
  expect accepting(before, "mo", "mo") == rule
  expect accepting(before, "ann", each("ann", "mo")) == rule
}

test "nobody accepts their own copy of an answer" {
  var before = answered()
  force_answer(edit before, "ann", "cy", 0)
  (copier, other) = each(("ann", "mo"), ("mo", "ann"))
  text: ReplyText = each("Under bo's mat.", "Under cy's mat.", " Under cy's mat.\n")
  before.replies.insert(("q", "copy"), Reply { ..reply_by(copier), text })
  expect accepting(before, copier, "copy") == "nobody accepts their own copy of an answer"
  expect accepting(before, other, "copy") == "allowed"
}

test "a reply never changes once it has been accepted" {
  changed = each(reply_by("bo"), Reply { ..reply_by("bo"), text: "I lost it.", was_accepted: true })
  expect verdict(answered(), "bo", db => db.replies.put(("q", "bo"), changed))
    == "a reply never changes once it has been accepted"
}

test "a reply is only marked as accepted when it becomes the answer" {
  marked = Reply { ..reply_by("cy"), was_accepted: true }
  before = each(asked(), answered())
  expect verdict(before, each("ann", "cy", "mo"), db => db.replies.put(("q", "cy"), marked))
    == "a reply is only marked as accepted when it becomes the answer"
}

test "only a moderator deletes a former answer" {
  var before = answered()
  force_answer(edit before, "ann", "cy", 0)
  expect verdict(before, "mo", db => db.replies.remove(("q", "bo"))) == "allowed"
  expect verdict(before, "bo", db => db.replies.remove(("q", "bo")))
    == "only a moderator deletes a former answer"
}

test "an answer is one of its question's accepted replies" {
  rule = "an answer is one of its question's accepted replies"
  expect accepting(asked(), "ann", "nothing") == rule
  expect verdict(answered(), "mo", db => db.replies.remove(("q", "bo"))) == rule
}

// ## Confirming

fn force_life(edit db: State, checker_id: Str, day: Int, lifespan: Lifespan) {
  _ = db.answers.update("q", answer => {
    answer.life = ShelfLife { since: on_day(day), lifespan }
    answer.checker_id = checker_id
  })
}

// The verdict on giving the answer a new lifespan that starts on that day.
fn extending(before: State, user_id: Str, day: Int, lifespan: Lifespan) -> Text {
  verdict(before, user_id, day, db => force_life(edit db, user_id, day, lifespan))
}

test "nobody confirms their own answer" {
  expect extending(answered(), each("ann", "cy"), 30, :two_months) == "allowed"
  expect extending(answered(), "bo", 30, :two_months) == "nobody confirms their own answer"
}

test "only a stale answer is extended" {
  expect extending(answered(), "cy", each(0, 29), :two_months) == "only a stale answer is extended"
}

test "a confirmation doubles the lifespan, up to a year" {
  rule = "a confirmation doubles the lifespan, up to a year"
  expect extending(answered(each(:eight_months, :one_year)), "cy", 365, :one_year) == "allowed"
  expect extending(answered(), "cy", 30, each(:one_month, :four_months)) == rule
  expect verdict(answered(), "cy", 30, db => force_life(edit db, "cy", 31, :two_months)) == rule
}

test "nobody accepts or confirms in someone else's name" {
  rule = "nobody accepts or confirms in someone else's name"
  expect verdict(answered(), "cy", 30, db => force_life(edit db, "ann", 30, :two_months)) == rule
  expect verdict(asked(), "mo", db => force_answer(edit db, "ann", "bo", 0)) == rule
}

// ## Challenging

fn force_challenge(edit db: State, challenger_id: Str) {
  challenge = Challenge { challenger_id, made_at: on_day(30), what_changed: "The mat has gone." }
  _ = db.answers.update("q", answer => { answer.challenge = challenge })
}

fn force_dismissal(edit db: State) {
  _ = db.answers.update("q", answer => { answer.challenge = none })
}

fn challenged() -> State {
  var sample = answered()
  force_challenge(edit sample, "cy")
  sample
}

test "a challenge is to a fresh or stale answer, and in the challenger's own name" {
  rule = "a challenge is to a fresh or stale answer, and in the challenger's own name"
  before = answered(each(:one_month, :two_months))
  expect verdict(before, "cy", 30, db => force_challenge(edit db, "cy")) == "allowed"
  expect verdict(answered(), "cy", 30, db => force_challenge(edit db, "ann")) == rule
  expect verdict(challenged(), "mo", 30, db => force_challenge(edit db, "mo")) == rule
}

test "a challenge is dated by the clock" {
  // The answer has been stale since day 20, and the challenge says day 30.
  var before = asked()
  force_answer(edit before, "ann", "bo", -10)
  expect verdict(before, "cy", 30, db => force_challenge(edit db, "cy")) == "allowed"
  expect verdict(before, "cy", each(29, 31), db => force_challenge(edit db, "cy"))
    == "a challenge is dated by the clock"
}

test "a newly accepted answer has no challenge, whether that's the old one's or a new one" {
  replacing = verdict(each(challenged(), answered()), "mo", 30, db => {
    force_answer(edit db, "mo", "cy", 30)
    force_challenge(edit db, each("cy", "mo"))
  })

  expect replacing == "a newly accepted answer has no challenge or end date"
}

test "not even a moderator confirms a challenged answer" {
  expect extending(challenged(), "mo", 30, :two_months) == "only a stale answer is extended"
}

test "only a moderator retires an answer, or ends a challenge that isn't withdrawn" {
  rule = "only a moderator retires an answer, or ends a challenge that isn't withdrawn"
  (user_id, expected) = each(("mo", "allowed"), ("ann", rule))
  expect accepting(challenged(), user_id, "cy", 31) == expected
  expect verdict(challenged(), user_id, db => db.answers.remove("q")) == expected
  expect verdict(challenged(), user_id, db => force_dismissal(edit db)) == expected
  expect verdict(answered(), "ann", db => db.answers.remove("q")) == rule
}

test "a challenger can withdraw, but can't retire, replace or vouch for the answer" {
  rule = "only a moderator retires an answer, or ends a challenge that isn't withdrawn"
  var before = answered()
  force_challenge(edit before, "ann")
  expect verdict(before, "ann", db => force_dismissal(edit db)) == "allowed"
  expect verdict(before, "ann", db => db.answers.remove("q")) == rule
  expect accepting(before, "ann", "cy", 31) == rule
  expect verdict(challenged(), "cy", db => force_answer(edit db, "cy", "bo", 0)) == rule
}

const lifespan_changed =
  "a challenge or an end date leaves an answer's lifespan and checker as they are"

test "not even a moderator vouches for an answer by ending a challenge" {
  expect verdict(challenged(), "mo", db => force_answer(edit db, "mo", "bo", 0)) == lifespan_changed
}

test "no member amends an answer once they've had their share" {
  rule = "no member amends an answer once they've had their share"
  (user_id, made, expected) = each(("cy", 19, "allowed"), ("cy", 20, rule), ("mo", 20, "allowed"))
  var before = answered()
  force_challenge(edit before, user_id)
  withdrawal = Event { ..event_by(user_id), happening: :withdrew }
  for number in 0..made { before.history.insert(("q", "{number}"), withdrawal) }
  before.history.insert(("q", "another's"), Event { ..withdrawal, person_id: "bo" })
  before.history.insert(("q", "another kind"), event_by(user_id))
  before.history.insert(("another question", "0"), withdrawal)
  expect verdict(before, user_id, db => force_dismissal(edit db)) == expected
}

test "only a challenged or ended answer is retired" {
  rule = "only a challenged or ended answer is retired"
  expect verdict(answered(), "mo", each(0, 30), db => db.answers.remove("q")) == rule
  expect verdict(dated(), "mo", 39, db => db.answers.remove("q")) == rule
  expect verdict(dated(), "mo", 40, db => db.answers.remove("q")) == "allowed"
}

// ## End dates

fn force_end_date(edit db: State, setter_id: Str, day: Int, today: Int = 0) {
  date = EndDate { day: time.date(on_day(day)), comes_at: on_day(day), set_at: on_day(today) }
  _ = db.answers.update("q", answer => { answer.ending = Ending { date, setter_id } })
}

fn force_no_end_date(edit db: State) {
  _ = db.answers.update("q", answer => { answer.ending = none })
}

// Bo has said that his answer ends on that day.
fn dated(day: Int = 40) -> State {
  var sample = answered()
  force_end_date(edit sample, "bo", day)
  sample
}

fn dating(before: State, user_id: Str, day: Int, today: Int = 0) -> Text {
  verdict(before, user_id, today, db => force_end_date(edit db, user_id, day, today))
}

test "only those who may change an end date do" {
  rule = "only those who may change an end date do"
  expect dating(answered(), each("ann", "bo", "mo"), 50) == "allowed"
  expect dating(answered(), "cy", 50) == rule and dating(challenged(), "bo", 50) == rule

  (user_id, today, is_challenged, expected) = each(
    ("bo", 39, false, "allowed"),
    ("ann", 39, false, rule),
    ("bo", 40, false, rule),
    ("bo", 39, true, rule),
    ("mo", 40, true, "allowed"),
  )
  var before = dated()
  if is_challenged { force_challenge(edit before, "cy") }
  expect dating(before, user_id, 50, today) == expected
  expect verdict(before, user_id, today, db => force_no_end_date(edit db)) == expected
}

test "a new end date is in its setter's name, and up to 3,650 days ahead" {
  rule = "a new end date is in its setter's name, and up to 3,650 days ahead"
  before = each(answered(), dated())
  expect dating(before, "mo", each(1, 3_650)) == "allowed"
  expect dating(before, "mo", each(-1, 0, 3_651)) == rule
  expect verdict(before, "mo", db => force_end_date(edit db, "bo", 50)) == rule
  expect verdict(before, "mo", db => force_end_date(edit db, "mo", 50, today: 1)) == rule
}

test "an ended answer is never confirmed or challenged" {
  expect extending(dated(), "mo", 39, :two_months) == "allowed"
  expect extending(dated(), "mo", 40, :two_months) == "only a stale answer is extended"
  expect verdict(dated(30), "mo", 30, db => force_challenge(edit db, "mo"))
    == "a challenge is to a fresh or stale answer, and in the challenger's own name"
}

test "a replacement doesn't get the old answer's end date" {
  replacing = verdict(dated(), "mo", db => {
    force_answer(edit db, "mo", "cy", 0)
    force_end_date(edit db, "bo", 40)
  })

  expect replacing == "a newly accepted answer has no challenge or end date"
}

test "a lifespan and an end date never change together" {
  confirming = verdict(dated(), "mo", 30, db => {
    force_life(edit db, "mo", 30, :two_months)
    force_no_end_date(edit db)
  })

  expect confirming == lifespan_changed
}

// ## Rewording

fn with_new_title() -> Question { Question { ..question_by("ann"), title: "Where's the cat?" } }
fn with_new_details() -> Question { Question { ..question_by("ann"), details: "The safe's." } }
fn with_new_topics() -> Question { Question { ..question_by("ann"), topics: ["office"] } }

fn rewording_by(person_id: Str, kept_title: Bool = false) -> Event {
  happening: Happening = if kept_title {
    :details_reworded("")
  } else {
    :retitled("Where's the key?", "")
  }

  Event { person_id, author_id: "", happened_at: on_day(0), happening }
}

// The verdict on one change that edits the question, and adds `events` to the history.
fn editing(before: State, user_id: Str, edited: Question, events: [Event]) -> Text {
  bare_verdict(before, user_id, db => {
    db.questions.put("q", edited)
    for number, event in events { db.history.put(("q", "{number}"), event) }
  })
}

test "only a moderator rewords a question under someone else's reply" {
  edited = each(with_new_title(), with_new_details())
  expect editing(with_replies_by(["ann"]), "ann", edited, []) == "allowed"
  expect editing(with_replies_by(["ann", "bo"]), "ann", edited, [])
    == "only a moderator rewords a question under someone else's reply"
}

test "editing a question leaves its answer as it is" {
  dismissing = verdict(challenged(), "mo", db => {
    db.questions.put("q", each(with_new_title(), with_new_topics()))
    force_dismissal(edit db)
  })

  expect dismissing == "editing a question leaves its answer as it is"
}

test "a moderator's rewording under a reply goes in the history once" {
  rule = "a moderator's rewording under a reply goes in the history once"
  (edited, kept_title) = each((with_new_title(), false), (with_new_details(), true))
  (before, event) = (with_replies_by([each("ann", "bo", "mo")]), rewording_by("mo", kept_title))
  expect editing(before, "mo", edited, [event]) == "allowed"
  expect editing(before, "mo", edited, []) == rule
  expect editing(before, "mo", edited, [event, event]) == rule
}

test "no edit of a question goes in the history but a moderator's rewording under a reply" {
  expect editing(asked(), "mo", with_new_topics(), [rewording_by("mo")]) == untrue_entry
  expect editing(with_replies_by([]), "mo", with_new_title(), [rewording_by("mo")]) == untrue_entry
  expect editing(with_replies_by(["ann"]), "ann", with_new_title(), [rewording_by("ann")])
    == untrue_entry
}

test "a rewording's entry can't have the wrong person, time, kind or earlier words" {
  forged = each(
    rewording_by("ann"),
    Event { ..rewording_by("mo"), happened_at: on_day(0) + 1ms },
    Event { ..rewording_by("mo"), happening: :kept },
    Event { ..rewording_by("mo"), happening: :retitled("Where's the cat?", "") },
    Event { ..rewording_by("mo"), happening: :retitled("Where's the key?", "The safe's.") },
    rewording_by("mo", kept_title: true),
  )
  expect editing(asked(), "mo", with_new_title(), [forged]) == untrue_entry
}

// ## History

// All that Mo can do to an answer on day 30, and what its history should then say.
table Deed   | happening: Happening                   | author_id: Str {
  accept     | :accepted                              | "bo"
  replace    | :replaced                              | "cy"
  confirm    | :confirmed(:two_months)                | "bo"
  dispute    | :challenged("The mat has gone.")       | "bo"
  keep       | :kept                                  | "bo"
  retire     | :retired                               | "bo"
  clear_away | :retired_ended                         | "bo"
  set_date   | :end_date_set(time.date(on_day(50)))   | "bo"
  move_date  | :end_date_moved(time.date(on_day(50))) | "bo"
  drop_date  | :end_date_removed                      | "bo"
}

fn Deed.event(self) -> Event {
  Event { person_id: "mo", author_id: @author_id, happened_at: on_day(30), happening: @happening }
}

fn Deed.state_before(self) -> State {
  match self {
    :accept => asked()
    :replace | :confirm | :dispute | :set_date => answered()
    :move_date | :drop_date => dated()
    :keep | :retire => challenged()
    :clear_away => dated(30)
  }
}

fn Deed.force(self, edit db: State) {
  match self {
    :accept | :replace => force_answer(edit db, "mo", @author_id, 30)
    :confirm => force_life(edit db, "mo", 30, :two_months)
    :dispute => force_challenge(edit db, "mo")
    :keep => force_dismissal(edit db)
    :retire | :clear_away => db.answers.remove("q")
    :set_date | :move_date => force_end_date(edit db, "mo", 50, today: 30)
    :drop_date => force_no_end_date(edit db)
  }
}

// The verdict on one change in which Mo does `deeds`, and adds `events` to the history.
fn recording(before: State, deeds: [Deed], events: [Event]) -> Text {
  bare_verdict(before, "mo", 30, db => {
    for deed in deeds { deed.force(edit db) }
    for number, event in events { db.history.put(("q", "{number}"), event) }
  })
}

test "every change to an answer goes in its history once" (deed: Deed) {
  rule = "every change to an answer goes in its history once"
  expect recording(deed.state_before(), [deed], [deed.event()]) == "allowed"
  expect recording(deed.state_before(), [deed], []) == rule
  expect recording(deed.state_before(), [deed], [deed.event(), deed.event()]) == rule
}

test "a change to an answer that no entry could tell of isn't saved without one" {
  expect recording(answered(), [:set_date, :dispute], [])
    == "every change to an answer goes in its history once"
}

const untrue_entry = "a history entry says just what happened"

test "a history entry can't tell of something that never happened" (deed: Deed) {
  expect recording(deed.state_before(), [], [deed.event()]) == untrue_entry
}

test "a history entry can't have the wrong kind" (done: Deed, told: Deed) {
  event = Event { ..done.event(), happening: told.happening }
  expect recording(done.state_before(), [done], [event])
    == if told == done { "allowed" } else { untrue_entry }
}

test "a history entry can't have the wrong person, author, time, lifespan, date or words" (
  deed: Deed,
) {
  forged = each(
    Event { ..deed.event(), person_id: "ann" },
    Event { ..deed.event(), author_id: if deed is :replace { "bo" } else { "cy" } },
    Event { ..deed.event(), happened_at: on_day(30) - 1ms },
    Event { ..deed.event(), happened_at: on_day(30) + 1ms },
    Event { ..deed.event(), happening: :confirmed(:one_year) },
    Event { ..deed.event(), happening: :challenged("The cat has gone.") },
    Event { ..deed.event(), happening: :end_date_set(time.date(on_day(40))) },
    Event { ..deed.event(), happening: :end_date_moved(time.date(on_day(40))) },
  )
  expect recording(deed.state_before(), [deed], [forged]) == untrue_entry
}

test "a history entry can't leave out a part of what happened" (told: Deed) {
  expect recording(answered(), [:confirm, :dispute], [told.event()]) == lifespan_changed
  expect recording(answered(), [:set_date, :dispute], [told.event()]) == untrue_entry

  // Mo takes the credit for Ann's check.
  (before, expected) = each((answered(), untrue_entry), (challenged(), lifespan_changed))
  stealing = bare_verdict(before, "mo", 30, db => {
    force_answer(edit db, "mo", "bo", 0)
    db.history.put(("q", "latest"), told.event())
  })

  expect stealing == expected
}

test "only a challenger is said to withdraw, and only a moderator to keep" {
  (challenger_id, user_id) = each(("cy", "cy"), ("cy", "mo"), ("mo", "mo"))
  (happening, is_true) =
    each((Happening.withdrew, user_id == challenger_id), (Happening.kept, user_id == "mo"))
  var before = answered()
  force_challenge(edit before, challenger_id)
  ending = bare_verdict(before, user_id, db => {
    force_dismissal(edit db)
    db.history.put(("q", "latest"), Event { ..event_by(user_id), happening })
  })

  expect ending == if is_true { "allowed" } else { untrue_entry }
}

test "a history is never rewritten" {
  rule = "a history is never rewritten"
  var before = answered()
  before.history.insert(("q", "first"), event_by("ann"))
  expect verdict(before, "mo", db => db.history.put(("q", "first"), event_by("mo"))) == rule
  expect verdict(before, "mo", db => db.history.remove(("q", "first"))) == rule
}

// ## Keeping and confirming in one change

// The verdict on ending the challenge and starting a new lifespan on day 30, with these entries.
fn keeping_and_confirming(
  before: State,
  user_id: Str = "mo",
  lifespan: Lifespan = :two_months,
  deeds: [Deed] = [:keep, :confirm],
) -> Text {
  bare_verdict(before, user_id, 30, db => {
    force_dismissal(edit db)
    force_life(edit db, user_id, 30, lifespan)
    for number, deed in deeds {
      db.history.put(("q", "{number}"), Event { ..deed.event(), person_id: user_id })
    }
  })
}

test "only a moderator keeps and confirms, and a challenger can't do it by withdrawing" {
  var before = answered()
  force_challenge(edit before, each("cy", "mo"))
  expect keeping_and_confirming(before) == "allowed"
  expect keeping_and_confirming(before, each("ann", "cy")) == "only a stale answer is extended"
}

test "a kept answer is confirmed under the usual rules" {
  var own = with_replies_by(["mo"]), fresh = answered(:two_months), ended = dated(30)
  force_answer(edit own, "ann", "mo", 0)
  force_challenge(edit own, "cy")
  force_challenge(edit fresh, "cy")
  force_challenge(edit ended, "cy")
  expect keeping_and_confirming(own) == "nobody confirms their own answer"
  expect keeping_and_confirming(fresh, lifespan: :four_months) == "only a stale answer is extended"
  expect keeping_and_confirming(ended) == "only a stale answer is extended"
  expect keeping_and_confirming(challenged(), lifespan: each(:one_month, :four_months))
    == "a confirmation doubles the lifespan, up to a year"
}

test "keeping and confirming leaves the end date as it is" {
  var before = dated()
  force_challenge(edit before, "cy")
  events = [Deed.keep.event(), Deed.confirm.event()]
  expect recording(before, [:keep, :confirm], events) == "allowed"
  expect recording(before, [:keep, :confirm, each(:move_date, :drop_date)], events)
    == "only a stale answer is extended"
}

test "keeping and confirming makes two history entries, and no other change does" {
  rule = "every change to an answer goes in its history once"
  deeds: List<Deed> = each([], [:keep], [:confirm], [:keep, :confirm, :confirm])
  expect keeping_and_confirming(challenged(), deeds: deeds) == rule
  expect keeping_and_confirming(answered()) == rule
  expect recording(challenged(), [:keep], [Deed.keep.event(), Deed.confirm.event()]) == rule
}

test "keeping and confirming is recorded as the keeping and then the confirmation" {
  (first, second) = (Deed.all[each(0..Deed.all.size)], Deed.all[each(0..Deed.all.size)])
  expect keeping_and_confirming(challenged(), deeds: [first, second]) == match (first, second) {
    (:keep, :confirm) => "allowed"
    (:confirm, :keep) => "a keeping is told before its confirmation"
    else => untrue_entry
  }
}

test "no entry for keeping and confirming has a wrong person, author, time, kind or lifespan" {
  var events = [Deed.keep.event(), Deed.confirm.event()]
  edit event = events[each(0, 1)]
  event = each(
    Event { ..event, person_id: "ann" },
    Event { ..event, author_id: "cy" },
    Event { ..event, happened_at: on_day(30) + 1ms },
    Event { ..event, happening: :withdrew },
    Event { ..event, happening: :confirmed(:one_year) },
  )
  expect recording(challenged(), [:keep, :confirm], events) == untrue_entry
}

// ## Bookmarks

test "only its owner adds or removes a bookmark" {
  var before = asked()
  before.bookmarks.put(("q", "bo"), on_day(0))
  rule = "only its owner adds or removes a bookmark"
  expect verdict(before, "bo", db => db.bookmarks.remove(("q", "bo"))) == "allowed"
  expect verdict(before, each("ann", "mo"), db => db.bookmarks.remove(("q", "bo"))) == rule
  expect verdict(before, each("bo", "mo"), db => db.bookmarks.put(("q", "cy"), on_day(0))) == rule
}
