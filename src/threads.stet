// One question, with everything that its screen shows.
import server/backend { Now, User }
import ../share/happening { Happening }
import ../share/status { Status }
import ./access { ReplyInThread }
import ./account { name_of }
import ./answers { Version }
import ./freshness_spec { is_confirmable_once_kept, is_truly_unchecked, status_at, true_days_left }
import ./questions { Outline }
import ./replies { Post }
import ./roles
import ./state { Answer, Challenge, Event, Question, State, Tally }

pub data Thread {
  outline: Outline,
  asker: Text,
  asked_at: Moment,
  bookmark_count: Int,
  is_bookmarked: Bool,
  may_edit: Bool,
  may_reword: Bool,
  may_delete: Bool,
  answer: ShownAnswer?,
  replies: List<ListedReply>,  // These leave out the answer.
  history: List<ShownEvent>,
}

pub data ShownAnswer {
  version: Version,
  status: Status,
  days_left: Int,
  text: Text,
  author: Text,
  checker: Text,
  is_unchecked: Bool,
  challenge: ShownChallenge?,
  end_date_setter: Text?,
  is_next_lifespan_cut: Bool,  // Its end date would cut short a lifespan that it earned now.
  may_confirm: Bool,
  may_settle: Bool,
  may_keep_and_confirm: Bool,
  may_retire: Bool,
  withdrawal: Offer,
  end_date_change: Offer,
}

// Someone who could make an amendment but for their limit is told why they can't.
pub type Offer = hidden | offered | used_up(reason: Text)

fn offer(db: State, user: User, question_id: Str, refusal: Str?) -> Offer {
  if refusal is not none { return :hidden }
  :used_up(access.amendment_refusal(db, user, question_id) else return :offered)
}

pub data ShownChallenge { challenger: Text, made_at: Moment, what_changed: Text }

pub data ListedReply {
  post: Post,
  author: Text,
  posted_at: Moment,
  was_accepted: Bool,
  may_accept: Bool,
  may_edit: Bool,
  may_delete: Bool,
}

pub data ShownEvent {
  key id: Text,
  person: Text,
  author: Text,
  is_by_author: Bool,  // Two people may have the same name.
  happened_at: Moment,
  happening: Happening,
}

// The words that are called fresh have to be those that were vouched for.
spec fn ShownAnswer.is_true(self, db: State, user: User, now: Moment, id: Str) -> Bool {
  saved = db.answers.row(id) else return false
  reply = db.replies.row((id, saved.reply_id)) else return false
  @text == reply.text
    and @status == status_at(saved, now)
    and @version.life == saved.life
    and @version.end_date == saved.ending?.date
    and @version.challenged_at == saved.challenge?.made_at
    and (if saved.ending is some(ending) {
      @end_date_setter == (db.names.row(ending.setter_id) else "")
    })
    and @days_left == true_days_left(saved, now)
    and @is_unchecked == is_truly_unchecked(db, id)
    and @may_confirm == (@status is :stale and reply.author_id != user.id)
    and @may_keep_and_confirm
      == (roles.is_moderator(user.role)
        and @status is :reopened
        and is_confirmable_once_kept(db, id, user.id, now))
}

// It has each of the question's saved entries once and nothing else, with the latest id first.
spec fn is_true_history(shown: [ShownEvent], db: State, id: Str) -> Bool {
  shown.size == db.history.count_in(:under(id))
    and (every i in 1..shown.size { shown[i - 1].id > shown[i].id })
    and every it in shown {
      db.history.row((id, it.id)) is some(saved) and it.tells_of(saved, db)
    }
}

spec fn ShownEvent.tells_of(self, saved: Event, db: State) -> Bool {
  @happening == saved.happening
    and @happened_at == saved.happened_at
    and @person == (db.names.row(saved.person_id) else "")
    and @author == (db.names.row(saved.author_id) else "")
    and @is_by_author == (saved.person_id == saved.author_id)
}

export query get(user: User, db: State, now: Now, id: Text) -> Thread {
  claim succeeds == db.questions.has(id)
  claim if succeeds { (result.answer is not none) == db.answers.has(id) }
  claim if succeeds and result.answer is some(shown) { shown.is_true(db, user, now, id) }
  claim if succeeds { result.bookmark_count == db.true_bookmark_count(id) }
  claim if succeeds { is_true_history(result.history, db, id) }

  show_thread(db, user, now, db.tally_bookmarks(user, id))
}

// This doesn't read the bookmarks itself, so that privacy.stet's proof needn't look inside it.
fn show_thread(db: State, user: User, now: Moment, tally: Tally) -> Thread {
  id = tally.question_id
  question = access.question(db, user, id)
  answer = db.answers.get(id)
  accepted_texts = db.accepted_texts(id)
  all_replies = db.replies.all().under(id).map(row => ReplyInThread {
    id: row.key().1,
    reply: row.value(),
    asker_id: question.asker_id,
    answer,
    repeats_an_answer: row.value().repeats(accepted_texts),
  })

  Thread {
    outline: Outline(db, id, question),
    asker: name_of(db, question.asker_id),
    asked_at: question.asked_at,
    bookmark_count: tally.count,
    is_bookmarked: tally.includes_user,
    may_edit: access.question_refusal(db, user, id, :update) is none,
    may_reword: access.question_refusal(db, user, id, :reword) is none,
    may_delete: access.question_refusal(db, user, id, :delete) is none,
    answer: answer.map(it => show_answer(db, user, now, id, question, it)),
    replies: all_replies.filter(it => not it.is_answer()).map(it => list_reply(db, user, id, it)),
    history: show_history(db, id),
  }
}

fn show_answer(
  db: State,
  user: User,
  now: Moment,
  question_id: Str,
  question: Question,
  answer: Answer,
) -> ShownAnswer {
  reply = db.reply_of(question_id, answer)
  status = answer.status(now)
  date_refusal = access.end_date_refusal(user, question.asker_id, reply.author_id, answer, now)
  ShownAnswer {
    version: Version(question_id, question, answer),
    status,
    days_left: answer.days_left(now),
    text: reply.text,
    author: name_of(db, reply.author_id),
    checker: name_of(db, answer.checker_id),
    is_unchecked: answer.is_unchecked(reply),
    challenge: answer.challenge.map(it => show_challenge(db, it)),
    end_date_setter: answer.ending.map(it => name_of(db, it.setter_id)),
    is_next_lifespan_cut: answer.ending?.date.cuts_short(answer.life.confirmed(now)) == true,
    may_confirm: access.judgment_refusal(user, reply.author_id, status, :confirm) is none,
    may_settle: access.judgment_refusal(user, reply.author_id, status, :keep) is none,
    may_keep_and_confirm: access.may_keep_and_confirm(user, reply.author_id, answer, now),
    may_retire: access.judgment_refusal(user, reply.author_id, status, :retire) is none,
    withdrawal: offer(db, user, question_id, access.withdrawal_refusal(user, answer)),
    end_date_change: offer(db, user, question_id, date_refusal),
  }
}

pub fn show_challenge(db: State, challenge: Challenge) -> ShownChallenge {
  Challenge { challenger_id, made_at, what_changed } = challenge
  ShownChallenge { challenger: name_of(db, challenger_id), made_at, what_changed }
}

fn list_reply(db: State, user: User, question_id: Str, found: ReplyInThread) -> ListedReply {
  ReplyInThread { id, reply, .. } = found
  ListedReply {
    post: Post { question_id, id, text: reply.text },
    author: name_of(db, reply.author_id),
    posted_at: reply.posted_at,
    was_accepted: reply.was_accepted,
    may_accept: access.reply_refusal(user, found, :accept) is none,
    may_edit: access.reply_refusal(user, found, :update) is none,
    may_delete: access.reply_refusal(user, found, :delete) is none,
  }
}

fn show_history(db: State, question_id: Str) -> List<ShownEvent> {
  claim is_true_history(result, db, question_id)

  saved = db.history.all().under(question_id).reversed().to_list()
  prove every (key, event) in saved { key.0 == question_id and db.history.row(key) == event }
  prove every (key, event) in saved { db.history.row((question_id, key.1)) == event }
  prove every i in 1..saved.size { saved[i].0.1 < saved[i - 1].0.1 }
  saved.map(((key, event)) => show_event(db, key.1, event))
}

fn show_event(db: State, id: Str, event: Event) -> ShownEvent {
  ShownEvent {
    id,
    person: name_of(db, event.person_id),
    author: name_of(db, event.author_id),
    is_by_author: event.person_id == event.author_id,
    happened_at: event.happened_at,
    happening: event.happening,
  }
}
