// An answer's life, from the moment that a reply is accepted.
import calls { Seen }
import server/backend { Tx, User }
import ../share/shelf_life { EndDate, ShelfLife }
import ../share/status { Status }
import ./access { AnswerAction }
import ./freshness_spec { is_truly_unchecked, true_status }
import ./replies { Post }
import ./roles
import ./state { Answer, Challenge, Question, Reply, State, WhatChanged }
import ./visible_text { check_visible, is_visible }

// What a question asks. A reply is only right or wrong as an answer to these words.
pub data Asked { title: Text, details: Text }

pub fn Asked.new(question: Question) -> Asked {
  Asked { title: question.title, details: question.details }
}

spec fn Asked.is_current(self, db: State, question_id: Str) -> Bool {
  saved = db.questions.row(question_id) else return false
  @title == saved.title and @details == saved.details
}

// An answer as someone saw it. Their screen may be out of date, so the page passes this back in
// place of an id, and a mutation refuses if any of it has changed since.
pub data Version {
  question_id: Text,
  asked: Asked,
  reply_id: Text,
  life: ShelfLife,
  challenged_at: Moment?,
  end_date: EndDate?,
}

pub fn Version.new(question_id: Str, question: Question, answer: Answer) -> Version {
  Version {
    question_id,
    asked: Asked(question),
    reply_id: answer.reply_id,
    life: answer.life,
    challenged_at: answer.challenge?.made_at,
    end_date: answer.ending?.date,
  }
}

pub spec fn Version.is_current(self, db: State) -> Bool {
  saved = db.answers.row(@question_id) else return false
  @asked.is_current(db, @question_id)
    and @reply_id == saved.reply_id
    and @life == saved.life
    and @challenged_at == saved.challenge?.made_at
    and @end_date == saved.ending?.date
}

// Gives the saved answer. It fails if the user may not do this to it, and otherwise if it has
// changed since they saw it.
pub fn answer_as_seen(
  db: State,
  user: User,
  now: Moment,
  seen: Seen<Version>,
  action: AnswerAction,
) -> Answer {
  id = seen.value.question_id
  answer = access.answer_to_change(db, user, now, id, action)
  seen.check_unchanged(Version(id, access.question(db, user, id), answer))
  answer
}

// A reply to accept, and the answer that it would replace.
pub data Choice { asked: Asked, post: Post, replaces: Version? }

spec fn Choice.is_current(self, db: State) -> Bool {
  if not @asked.is_current(db, @post.question_id) { return false }
  db.replies.row((@post.question_id, @post.id))?.text == @post.text and match @replaces {
    some(version) => version.question_id == @post.question_id and version.is_current(db)
    none => not db.answers.has(@post.question_id)
  }
}

spec fn may_accept(db: State, user: User, post: Post) -> Bool {
  question = db.questions.row(post.question_id) else return false
  reply = db.replies.row((post.question_id, post.id)) else return false
  answer = db.answers.row(post.question_id)
  if answer?.reply_id == post.id { return false }
  if reply.author_id == user.id and reply.repeats(db.accepted_texts(post.question_id)) {
    return false
  }

  if roles.is_moderator(user.role) {
    return not (reply.was_accepted and reply.author_id == user.id)
  }

  question.asker_id == user.id and not reply.was_accepted and answer?.challenge is none
}

// A server that refused everything would keep the store's rules. So each mutation here claims
// exactly when it works, and what it has then done.
export mutation accept(user: User, edit db: State, edit tx: Tx, seen: Seen<Choice>) {
  spec post = seen.value.post
  claim succeeds == (may_accept(old db, user, post) and seen.value.is_current(old db))
  claim if succeeds { db.answers.row(post.question_id)?.reply_id == post.id }
  claim if succeeds { true_status(db, post.question_id, tx.now) is :fresh }
  spec is_own = (old db).replies.row((post.question_id, post.id))?.author_id == user.id
  claim if succeeds { is_truly_unchecked(db, post.question_id) == is_own }

  Post { question_id, id, .. } = seen.value.post
  question = access.question(db, user, question_id)
  reply = access.reply(db, user, question_id, id, :accept)
  replaces = db.answers.get(question_id).map(answer => Version(question_id, question, answer))
  seen.check_unchanged(Choice {
    asked: Asked(question),
    post: Post { question_id, id, text: reply.text },
    replaces,
  })

  db.replies.put((question_id, id), Reply { ..reply, was_accepted: true })
  answer = Answer { reply_id: id, life: ShelfLife.starting(tx.now), checker_id: user.id }
  db.answers.put(question_id, answer)
  db.record(edit tx, question_id, answer, if replaces is none { :accepted } else { :replaced })
}

// Whether the answer is still as it was seen, and has this status.
pub spec fn Version.is_still(self, status: Status, db: State, now: Moment) -> Bool {
  @is_current(db) and true_status(db, @question_id, now) == status
}

// Changes are saved one at a time. So if two people confirm at once, the second finds the answer
// fresh, and is refused.
export mutation confirm(user: User, edit db: State, edit tx: Tx, seen: Seen<Version>) {
  spec version = seen.value
  spec is_author =
    (old db).replies.row((version.question_id, version.reply_id))?.author_id == user.id
  claim succeeds == (version.is_still(:stale, old db, tx.now) and not is_author)
  claim if succeeds { true_status(db, version.question_id, tx.now) is :fresh }
  claim if succeeds { not is_truly_unchecked(db, version.question_id) }

  id = seen.value.question_id
  answer = answer_as_seen(db, user, tx.now, seen, :judge(:confirm))
  save_confirmation(user, edit db, edit tx, id, answer)
}

// The caller gets `answer` from access.stet, which checks that the user may confirm it.
pub fn save_confirmation(user: User, edit db: State, edit tx: Tx, id: Str, answer: Answer) {
  life = answer.life.confirmed(tx.now)
  db.answers.put(id, Answer { ..answer, life, checker_id: user.id })
  db.record(edit tx, id, answer, :confirmed(life.lifespan))
}

// Of two people who saw the same answer, only one can extend it, however late the other's request
// comes. Nothing calls this, and `stet prove` proves it.
pub fn is_extended_only_once(
  edit db: State,
  seen: Seen<Version>,
  first: User,
  edit first_tx: Tx,
  second: User,
  edit second_tx: Tx,
) -> Bool fails nothing {
  claim result

  confirm(first, edit db, edit first_tx, seen) catch _ { return true }
  confirm(second, edit db, edit second_tx, seen) catch _ { return true }
  false
}

export mutation challenge(
  user: User,
  edit db: State,
  edit tx: Tx,
  seen: Seen<Version>,
  what_changed: WhatChanged,
) {
  spec stands = true_status(old db, seen.value.question_id, (old tx).now) is :fresh | :stale
  claim succeeds == (stands and seen.value.is_current(old db) and is_visible(what_changed))
  claim if succeeds {
    db.answers.row(seen.value.question_id)?.challenge?.what_changed == what_changed
  }

  check_visible(:challenge, what_changed)
  id = seen.value.question_id
  var answer = answer_as_seen(db, user, tx.now, seen, :judge(:challenge))
  answer.challenge = Challenge { challenger_id: user.id, made_at: tx.now, what_changed }
  db.answers.put(id, answer)
  db.record(edit tx, id, answer, :challenged(what_changed))
}

pub spec fn may_amend(db: State, user: User, question_id: Str) -> Bool {
  roles.is_moderator(user.role) or db.count_amendments_by(user.id, question_id) < 20
}

export mutation withdraw(user: User, edit db: State, edit tx: Tx, seen: Seen<Version>) {
  spec version = seen.value
  spec is_challenger =
    (old db).answers.row(version.question_id)?.challenge?.challenger_id == user.id
  claim succeeds
    == (is_challenger
      and version.is_current(old db)
      and may_amend(old db, user, version.question_id))
  claim if succeeds { Version { ..version, challenged_at: none }.is_current(db) }

  id = seen.value.question_id
  answer = answer_as_seen(db, user, tx.now, seen, :withdraw_challenge)
  access.check_may_amend(db, user, id)
  db.answers.put(id, Answer { ..answer, challenge: none })
  db.record(edit tx, id, answer, :withdrew)
}
