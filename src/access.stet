// Who may see and do what. Queries and mutations get their rows from these functions, and don't
// test the user themselves. Each `_refusal` says why someone may not do a thing, or is none if they
// may. The screens ask those too, so they offer only what the server would allow.
import calls
import server/backend { User }
import server/store
import ../share/status { Status }
import ./roles
import ./state { Answer, Question, Reply, State, max_amendments_each, max_replies_each }

fn refuse_if(refusal: Str?) {
  if refusal is some(reason) { fail calls.forbidden(reason) }
}

pub fn may_moderate(user: User) -> Bool { roles.is_moderator(user.role) }

// ## Questions

// Every member may read every question, with all that belongs to it.
pub fn question(db: State, _user: User, id: Str) -> Question {
  db.questions.get(id)
    else fail calls.not_found("That question isn't here. It may have been deleted.")
}

// This gives them one at a time, since together they may not fit in a request's memory.
pub fn newest_questions(db: State, _user: User) -> store.Iter<Text, Question> {
  db.questions.all().reversed()
}

// To reword is to make an update that changes the title or the details.
pub type QuestionAction = update | reword | delete

pub fn question_to_change(db: State, user: User, id: Str, action: QuestionAction) -> Question {
  saved = question(db, user, id)
  refuse_if(question_refusal(db, user, id, action))
  saved
}

pub fn question_refusal(db: State, user: User, id: Str, action: QuestionAction) -> Str? {
  if roles.is_moderator(user.role) { return none }
  if db.questions.get(id)?.asker_id != user.id { return "That isn't your question." }
  match action {
    :update | :reword if db.answers.has(id) =>
      "This has an answer now, so only a moderator can edit it. You can clarify it in a reply."
    :reword if db.has_reply_by_other_than(user.id, id) =>
      "Someone else has replied, so you can't change the title or details. Clarify in a reply."
    :delete if db.answers.has(id) or db.replies.count_under(id) > 0 =>
      "This has replies now, so only a moderator can delete it."
    else => none
  }
}

// Anyone else can only reword under their own replies, which puts no words in another's mouth.
pub fn is_rewording_recorded(db: State, user: User, id: Str) -> Bool {
  roles.is_moderator(user.role) and db.replies.count_under(id) > 0
}

// ## Replies

pub fn check_may_reply(db: State, user: User, question_id: Str) {
  _ = question(db, user, question_id)
  if db.count_replies_by(user.id, question_id) >= max_replies_each {
    fail calls.forbidden("You can't have more than {max_replies_each} replies to one question.")
  }
}

// A reply, with all that decides what may be done to it.
pub data ReplyInThread {
  id: Text,
  reply: Reply,
  asker_id: Text,
  answer: Answer?,
  repeats_an_answer: Bool,
}

pub fn ReplyInThread.is_answer(self) -> Bool { @answer?.reply_id == @id }

pub type ReplyAction = accept | update | delete

pub fn reply(db: State, user: User, question_id: Str, id: Str, action: ReplyAction) -> Reply {
  asker_id = question(db, user, question_id).asker_id
  saved =
    db.replies.get((question_id, id)) else fail calls.not_found("That reply has been deleted.")
  found = ReplyInThread {
    id,
    reply: saved,
    asker_id,
    answer: db.answers.get(question_id),
    repeats_an_answer: saved.repeats(db.accepted_texts(question_id)),
  }

  refuse_if(reply_refusal(user, found, action))
  saved
}

pub fn reply_refusal(user: User, found: ReplyInThread, action: ReplyAction) -> Str? {
  match action {
    :accept => accept_refusal(user, found)
    :delete if found.is_answer() => "That reply is the answer, so it can't be deleted."
    :delete if roles.is_moderator(user.role) => none
    _ if found.reply.author_id != user.id => "That isn't your reply."
    _ if found.reply.was_accepted =>
      "A reply that has been accepted stays as it is. Post a new one."
    else => none
  }
}

fn accept_refusal(user: User, found: ReplyInThread) -> Str? {
  is_moderator = roles.is_moderator(user.role)
  if found.asker_id != user.id and not is_moderator {
    return "Only the person who asked, or a moderator, can accept a reply."
  }

  if found.is_answer() { return "That reply is already the answer." }
  if found.answer?.challenge is not none and not is_moderator {
    return "The answer has been challenged, so a moderator has to decide what replaces it."
  }

  // Otherwise an author could renew their own answer, or an asker undo a moderator's ruling.
  if found.reply.was_accepted and (found.reply.author_id == user.id or not is_moderator) {
    return "Only a moderator who didn't write it can bring back a former answer."
  }

  if found.repeats_an_answer and found.reply.author_id == user.id {
    return "Your reply repeats an earlier answer, so someone else has to accept it."
  }

  none
}

// ## Answers

pub type AnswerAction = judge(Judgment) | withdraw_challenge | change_end_date

// Each of these says whether the answer is still right.
pub type Judgment = confirm | challenge | keep | retire

pub fn answer_to_change(
  db: State,
  user: User,
  now: Moment,
  id: Str,
  action: AnswerAction,
) -> Answer {
  asker_id = question(db, user, id).asker_id
  saved = db.answers.get(id) else fail calls.forbidden(no_answer)
  author_id = db.reply_of(id, saved).author_id
  refuse_if(match action {
    :judge(judgment) => judgment_refusal(user, author_id, saved.status(now), judgment)
    :withdraw_challenge => withdrawal_refusal(user, saved)
    :change_end_date => end_date_refusal(user, asker_id, author_id, saved, now)
  })

  saved
}

pub fn judgment_refusal(user: User, author_id: Str, status: Status, judgment: Judgment) -> Str? {
  // The rules would all hold if everything were refused, so this says exactly what's allowed.
  claim (result is none) == match judgment {
    :confirm => status is :stale and user.id != author_id
    :challenge => status is :fresh | :stale
    :keep => status is :reopened and user.role >= roles.Role.moderator.rank()
    :retire => status is :reopened | :ended and user.role >= roles.Role.moderator.rank()
  }

  judgment_table(
    judgment,
    status,
    is_author: user.id == author_id,
    is_moderator: roles.is_moderator(user.role),
  )
}

// The first row that matches wins.
table judgment_table(
  judgment: Judgment,
  status: Status,
  is_author: Bool,
  is_moderator: Bool,
) -> Str? {
  _          | :open     | _    | _     => no_answer
  :keep      | _         | _    | false => "Only a moderator can settle a challenge."
  :retire    | _         | _    | false => "Only a moderator can retire an answer."
  :keep      | :reopened | _    | _     => none
  :retire    | :reopened | _    | _     => none
  :retire    | :ended    | _    | _     => none
  :keep      | _         | _    | _     => "That challenge has already been settled."
  :retire    | _         | _    | _     => "It isn't challenged or ended now, so it can't be retired."
  _          | :ended    | _    | _     => "This answer has ended. Post a reply instead."
  :confirm   | _         | true | _     => "You can't confirm your own answer. A coworker has to."
  :confirm   | :fresh    | _    | _     => "It's already fresh. Someone may have just confirmed it."
  :confirm   | :reopened | _    | _     => "It's been challenged, and a moderator has to settle that."
  :challenge | :fresh    | _    | _     => none
  :challenge | :reopened | _    | _     => "It's already been challenged. Post a reply instead."
  _          | :stale    | _    | _     => none
}

const no_answer = "This question has no accepted answer now."

pub fn may_confirm(db: State, user: User, now: Moment, question_id: Str) -> Bool {
  saved = db.answers.get(question_id) else return false
  author_id = db.reply_of(question_id, saved).author_id
  judgment_refusal(user, author_id, saved.status(now), :confirm) is none
}

pub fn may_keep_and_confirm(user: User, author_id: Str, saved: Answer, now: Moment) -> Bool {
  kept = Answer { ..saved, challenge: none }
  judgment_refusal(user, author_id, saved.status(now), :keep) is none
    and judgment_refusal(user, author_id, kept.status(now), :confirm) is none
}

// ## Amendments

pub fn withdrawal_refusal(user: User, saved: Answer) -> Str? {
  challenge = saved.challenge else return "That challenge is already over."
  if challenge.challenger_id != user.id { return "Only whoever made a challenge can withdraw it." }
  none
}

// This is for setting a date if the answer has none, and otherwise for moving or removing it.
pub fn end_date_refusal(
  user: User,
  asker_id: Str,
  author_id: Str,
  saved: Answer,
  now: Moment,
) -> Str? {
  if roles.is_moderator(user.role) { return none }
  match (saved.status(now), saved.ending) {
    (:reopened, _) => "It's been challenged, so only a moderator can change its end date."
    (:ended, _) => "It has ended, so only a moderator can change its end date."
    (_, some(ending)) if ending.setter_id != user.id =>
      "Only whoever set the end date, or a moderator, can change it."
    (_, none) if user.id != asker_id and user.id != author_id =>
      "Only its author, the person who asked or a moderator can give it an end date."
    else => none
  }
}

pub fn check_may_amend(db: State, user: User, question_id: Str) {
  refuse_if(amendment_refusal(db, user, question_id))
}

pub fn amendment_refusal(db: State, user: User, question_id: Str) -> Str? {
  if roles.is_moderator(user.role) { return none }
  if db.count_amendments_by(user.id, question_id) < max_amendments_each {
    none
  } else {
    too_many_amendments
  }
}

const too_many_amendments: Text =
  "You've used all {max_amendments_each} of your withdrawals and end date changes on this question."
