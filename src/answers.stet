// An answer's life, from the moment that a reply is accepted.
import calls { Seen }
import server/backend { Tx, User }
import ../share/shelf_life { ShelfLife }
import ./access
import ./replies { Post }
import ./state { Answer, Challenge, Reply, State, WhatChanged }

// An answer as someone saw it. Their screen may be out of date, so the page passes this back in
// place of an id, and a mutation refuses if any of it has changed since.
pub data Version { question_id: Text, reply_id: Text, life: ShelfLife, challenged_at: Moment? }

pub fn Version.new(question_id: Str, answer: Answer) -> Version {
  Version {
    question_id,
    reply_id: answer.reply_id,
    life: answer.life,
    challenged_at: answer.challenge?.made_at,
  }
}

// A reply to accept, and the answer that it would replace.
pub data Choice { post: Post, replaces: Version? }

export mutation accept(user: User, edit db: State, edit tx: Tx, seen: Seen<Choice>) {
  Post { question_id, id, .. } = seen.value.post
  reply = access.reply(db, user, question_id, id, :accept)
  replaces = db.answers.get(question_id).map(answer => Version(question_id, answer))
  seen.check_unchanged(Choice { post: Post { question_id, id, text: reply.text }, replaces })

  db.replies.put((question_id, id), Reply { ..reply, was_accepted: true })
  answer = Answer { reply_id: id, life: ShelfLife.starting(tx.now), checker_id: user.id }
  db.answers.put(question_id, answer)
  db.record(edit tx, question_id, answer, if replaces is none { :accepted } else { :replaced })
}

// Changes are saved one at a time. So if two people confirm at once, the second finds the answer
// fresh, and is refused.
export mutation confirm(user: User, edit db: State, edit tx: Tx, seen: Seen<Version>) {
  id = seen.value.question_id
  answer = access.answer(db, user, tx.now, id, :confirm)
  seen.check_unchanged(Version(id, answer))
  life = answer.life.confirmed(tx.now)
  db.answers.put(id, Answer { ..answer, life, checker_id: user.id })
  db.record(edit tx, id, answer, :confirmed(life.lifespan))
}

export mutation challenge(
  user: User,
  edit db: State,
  edit tx: Tx,
  seen: Seen<Version>,
  what_changed: WhatChanged,
) {
  id = seen.value.question_id
  var answer = access.answer(db, user, tx.now, id, :challenge)
  seen.check_unchanged(Version(id, answer))
  answer.challenge = Challenge { challenger_id: user.id, made_at: tx.now, what_changed }
  db.answers.put(id, answer)
  db.record(edit tx, id, answer, :challenged(what_changed))
}
