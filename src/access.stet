// Who may see and do what. Queries and mutations get their rows from these functions, and don't
// test the user themselves. Each `_refusal` says why someone may not do a thing, or is none if they
// may. The screens ask those too, so they offer only what the server would allow.
import calls
import server/backend { User }
import ../share/status { Status }
import ./roles
import ./state { Answer, Question, Reply, State }

// Every member may read every question, with all that belongs to it.
pub fn question(db: State, _user: User, id: Str) -> Question {
  db.questions.get(id)
    else fail calls.not_found("That question isn't here. It may have been deleted.")
}

fn refuse_if(refusal: Str?) {
  if refusal is some(reason) { fail calls.forbidden(reason) }
}

// ## Replies

// A reply, with all that decides what may be done to it.
pub data ReplyInThread { id: Text, reply: Reply, asker_id: Text, answer: Answer? }

pub fn ReplyInThread.is_answer(self) -> Bool { @answer?.reply_id == @id }

fn find_reply(db: State, user: User, question_id: Str, id: Str) -> ReplyInThread {
  asker_id = question(db, user, question_id).asker_id
  reply =
    db.replies.get((question_id, id)) else fail calls.not_found("That reply has been deleted.")
  ReplyInThread { id, reply, asker_id, answer: db.answers.get(question_id) }
}

pub fn accept_refusal(user: User, found: ReplyInThread) -> Str? {
  if found.asker_id != user.id and not roles.is_moderator(user.role) {
    return "Only the person who asked, or a moderator, can accept a reply."
  }

  if found.is_answer() { return "That reply is already the answer." }
  if found.reply.was_accepted and found.reply.author_id == user.id {
    return "Your reply has been the answer before, so someone else has to accept it this time."
  }

  none
}

pub fn reply_to_accept(db: State, user: User, question_id: Str, id: Str) -> Reply {
  found = find_reply(db, user, question_id, id)
  refuse_if(accept_refusal(user, found))
  found.reply
}

// ## Answers

pub type AnswerAction = confirm

pub fn answer_refusal(user: User, author_id: Str, status: Status, action: AnswerAction) -> Str? {
  // The rules would all hold if everything were refused, so this says exactly what's allowed.
  claim if action is :confirm {
    (result is none) == (status is :stale and user.id != author_id)
  }

  answer_rules(action, status, is_author: user.id == author_id)
}

// The first row that matches wins.
table answer_rules(action: AnswerAction, status: Status, is_author: Bool) -> Str? {
  _        | :open  | _    => no_answer
  :confirm | _      | true => "You can't confirm your own answer. A coworker has to check it."
  :confirm | :fresh | _    => "This answer is already fresh. Someone may have just confirmed it."
  :confirm | :stale | _    => none
}

const no_answer = "This question has no accepted answer now."

pub fn answer(
  db: State,
  user: User,
  now: Moment,
  question_id: Str,
  action: AnswerAction,
) -> Answer {
  _ = question(db, user, question_id)
  saved = db.answers.get(question_id) else fail calls.forbidden(no_answer)
  author_id = db.reply_of(question_id, saved).author_id
  refuse_if(answer_refusal(user, author_id, saved.status(now), action))
  saved
}
