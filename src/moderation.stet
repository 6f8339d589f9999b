// What only moderators see and do.
import calls { Seen }
import fields
import time
import server/backend { Now, Staff, Tx, User }
import ../share/status { Status }
import ./access
import ./account { name_of }
import ./answers { Version, answer_as_seen, save_confirmation }
import ./freshness_spec {
  answers_that_are, is_confirmable_once_kept, is_truly_unchecked, runs_out, status_at, true_status,
}
import ./roles
import ./state { Answer, State }
import ./threads { ShownChallenge, show_challenge }

pub data Desk {
  challenges: List<OpenChallenge>,
  ended: List<EndedAnswer>,
  stale: List<StaleAnswer>,
  fresh_count: Int,
}

pub data OpenChallenge { key question_id: Text, title: Text, challenge: ShownChallenge }

pub data EndedAnswer { question_id: Text, title: Text, author: Text, end_date: time.Date }

pub EndedAnswer is fields.Fields

pub data StaleAnswer {
  rank: Int = 0,
  question_id: Text,
  title: Text,
  author: Text,
  bookmark_count: Int,
  stale_since: Moment,
}

pub StaleAnswer is fields.Fields

export query desk(staff: Staff, db: State, now: Now) -> Desk {
  claim if succeeds { is_true_queue(result.challenges, db, now) }
  claim if succeeds { is_true_ended_list(result.ended, db, now) }
  claim if succeeds { is_true_ranking(result.stale, db, now) }
  claim if succeeds { result.fresh_count == answers_that_are(:fresh, db, now).size }
  claim if answers_have_questions(db) { succeeds }

  user = User.of_staff(staff)
  Desk {
    challenges: queue_challenges(db, user, now),
    ended: order_ended(db, user, now),
    stale: rank_stale(db, user, now),
    fresh_count: find_answers(:fresh, db, now).size,
  }
}

// The store's invariants keep this true.
spec fn answers_have_questions(db: State) -> Bool {
  every (id, _) in db.answers.entries() { db.questions.has(id) }
}

fn find_answers(status: Status, db: State, now: Moment) -> List<(Text, Answer)> {
  claim result.map(((id, _)) => id) == answers_that_are(status, db, now)
  claim every (id, answer) in result {
    db.answers.row(id) == answer and status_at(answer, now) == status
  }

  db.answers.all().to_list().filter(((_, answer)) => answer.status(now) == status)
}

// ## The queue of challenges

// It has each challenged answer once and nothing else, with the oldest challenge first.
spec fn is_true_queue(queue: [OpenChallenge], db: State, now: Moment) -> Bool {
  is_permutation(queue.map(it => it.question_id), answers_that_are(:reopened, db, now))
    and (every it in queue {
      db.answers.row(it.question_id)?.challenge?.made_at == it.challenge.made_at
    })
    and every i in 1..queue.size { queue[i - 1].challenge.made_at <= queue[i].challenge.made_at }
}

fn queue_challenges(db: State, user: User, now: Moment) -> List<OpenChallenge> {
  claim if succeeds { is_true_queue(result, db, now) }

  challenged = find_answers(:reopened, db, now)
  listed = challenged.map(((id, answer)) => list_challenge(db, user, id, answer))
  prove listed.map(it => it.question_id) == challenged.map(((id, _)) => id)
  listed.sorted_by(it => it.challenge.made_at)
}

fn list_challenge(db: State, user: User, question_id: Str, answer: Answer) -> OpenChallenge {
  OpenChallenge {
    question_id,
    title: access.question(db, user, question_id).title,
    challenge: show_challenge(
      db,
      answer.challenge else panic("only a challenge reopens a question"),
    ),
  }
}

// ## The list of ended answers

// It has each ended answer once and nothing else, with the earliest end date first.
spec fn is_true_ended_list(ended: [EndedAnswer], db: State, now: Moment) -> Bool {
  is_permutation(ended.map(it => it.question_id), answers_that_are(:ended, db, now))
    and (every it in ended {
      db.answers.row(it.question_id)?.ending?.date.day == it.end_date
    })
    and every i in 1..ended.size { ended[i - 1].end_date <= ended[i].end_date }
}

fn order_ended(db: State, user: User, now: Moment) -> List<EndedAnswer> {
  claim if succeeds { is_true_ended_list(result, db, now) }

  ended = find_answers(:ended, db, now)
  listed = ended.map(((id, answer)) => list_ended(db, user, id, answer))
  prove listed.map(it => it.question_id) == ended.map(((id, _)) => id)
  listed.sorted_by(it => it.end_date)
}

fn list_ended(db: State, user: User, question_id: Str, answer: Answer) -> EndedAnswer {
  EndedAnswer {
    question_id,
    title: access.question(db, user, question_id).title,
    author: name_of(db, db.reply_of(question_id, answer).author_id),
    end_date: answer.ending?.date.day else panic("only an end date ends an answer"),
  }
}

// ## The ranking of stale answers

// It has each stale answer once and nothing else, with its true figures, and is numbered from 1.
spec fn is_true_ranking(ranking: [StaleAnswer], db: State, now: Moment) -> Bool {
  is_permutation(ranking.map(it => it.question_id), answers_that_are(:stale, db, now))
    and (every it in ranking { has_true_figures(it, db) })
    and (every i in 1..ranking.size { may_rank_above(ranking[i - 1], ranking[i]) })
    and every i in 0..ranking.size { ranking[i].rank == i + 1 }
}

spec fn has_true_figures(listed: StaleAnswer, db: State) -> Bool {
  answer = db.answers.row(listed.question_id) else return false
  listed.bookmark_count == db.true_bookmark_count(listed.question_id)
    and listed.stale_since.micros() == runs_out(answer.life)
}

// In a tie, the one that has been stale for longer comes first.
spec fn may_rank_above(higher: StaleAnswer, lower: StaleAnswer) -> Bool {
  higher.bookmark_count > lower.bookmark_count
    or (higher.bookmark_count == lower.bookmark_count and higher.stale_since <= lower.stale_since)
}

fn rank_stale(db: State, user: User, now: Moment) -> List<StaleAnswer> {
  claim if succeeds { is_true_ranking(result, db, now) }

  stale = find_answers(:stale, db, now)
  listed =
    list_stale(db, user, stale.map(((id, answer)) => (copy id, copy answer, db.bookmark_count(id))))
  prove every i in 0..listed.size { listed[i].question_id == stale[i].0 }
  prove listed.map(it => it.question_id) == stale.map(((id, _)) => id)
  prove every it in listed { has_true_figures(it, db) }
  spec unsorted = listed
  sorted = listed.sorted_by(it => (-it.bookmark_count, it.stale_since))
  proof permutation_map(sorted, unsorted, it => it.question_id)
  numbered(sorted)
}

fn list_stale(db: State, user: User, counted: [(Text, Answer, Int)]) -> List<StaleAnswer> {
  counted.map(((question_id, answer, bookmark_count)) => StaleAnswer {
    question_id,
    title: access.question(db, user, question_id).title,
    author: name_of(db, db.reply_of(question_id, answer).author_id),
    bookmark_count,
    stale_since: answer.life.ends_at(),
  })
}

fn numbered(take ranking: List<StaleAnswer>) -> List<StaleAnswer> {
  claim result.size == (old ranking).size
  claim every i in 0..result.size { result[i] == StaleAnswer { ..(old ranking)[i], rank: i + 1 } }
  claim result.map(it => it.question_id) == (old ranking).map(it => it.question_id)

  for position in 0..ranking.size { ranking[position].rank = position + 1 }
  ranking
}

// ## Settling

// A moderator can also settle a challenge by accepting another reply.
pub type Ruling =
  | keep              // The answer stays, and is whatever its dates make it.
  | keep_and_confirm  // If it then can't be confirmed, it isn't kept either.
  | retire            // The question is left with no answer. This is for an ended answer too.

export mutation settle(
  staff: Staff,
  edit db: State,
  edit tx: Tx,
  seen: Seen<Version>,
  ruling: Ruling,
) {
  spec version = seen.value
  spec is_confirmable =
    is_confirmable_once_kept(old db, version.question_id, (old tx).user_id, (old tx).now)
  claim succeeds
    == (roles.is_moderator(staff.role)
      and (seen.value.is_still(:reopened, old db, tx.now)
        or (ruling is :retire and seen.value.is_still(:ended, old db, tx.now)))
      and (ruling is not :keep_and_confirm or is_confirmable))
  claim if succeeds and ruling is :retire { not db.answers.has(seen.value.question_id) }
  claim if succeeds and ruling is :keep {
    Version { ..seen.value, challenged_at: none }.is_current(db)
  }

  claim if succeeds and ruling is :keep_and_confirm {
    db.answers.row(version.question_id) is some(saved)
      and Version { ..version, challenged_at: none, life: saved.life }.is_current(db)
      and saved.life.since == tx.now
      and saved.life.lifespan.days == min(2 * version.life.lifespan.days, 365)
      and saved.checker_id == tx.user_id
      and saved.ending == (old db).answers.row(version.question_id)?.ending
  }

  // The moderator is told that it's fresh, so its readers mustn't be asked to check it again.
  claim if succeeds and ruling is :keep_and_confirm {
    true_status(db, version.question_id, tx.now) is :fresh
      and not is_truly_unchecked(db, version.question_id)
  }

  user = User.of_staff(staff)
  match ruling {
    :keep => keep(user, edit db, edit tx, seen)
    :keep_and_confirm => keep_and_confirm(user, edit db, edit tx, seen)
    :retire => retire(user, edit db, edit tx, seen)
  }
}

fn keep(user: User, edit db: State, edit tx: Tx, seen: Seen<Version>) {
  id = seen.value.question_id
  answer = answer_as_seen(db, user, tx.now, seen, :judge(:keep))
  db.answers.put(id, Answer { ..answer, challenge: none })
  db.record(edit tx, id, answer, :kept)
}

fn keep_and_confirm(user: User, edit db: State, edit tx: Tx, seen: Seen<Version>) {
  // The prover only knows this of an export that takes a User.
  if user.id != tx.user_id { panic("a change is made in its caller's name") }

  keep(user, edit db, edit tx, seen)
  id = seen.value.question_id
  kept = access.answer_to_change(db, user, tx.now, id, :judge(:confirm))
  save_confirmation(user, edit db, edit tx, id, kept)
}

fn retire(user: User, edit db: State, edit tx: Tx, seen: Seen<Version>) {
  id = seen.value.question_id
  answer = answer_as_seen(db, user, tx.now, seen, :judge(:retire))
  db.answers.remove(id)
  db.record(edit tx, id, answer, if answer.challenge is none { :retired_ended } else { :retired })
}

// Once "Keep and confirm" has been saved, no ruling from a screen that showed the same challenge
// can be. Nothing calls this, and `stet prove` proves it.
pub fn is_keep_and_confirm_saved_only_once(
  edit db: State,
  seen: Seen<Version>,
  first: Staff,
  edit first_tx: Tx,
  second: Staff,
  edit second_tx: Tx,
  ruling: Ruling,
) -> Bool fails nothing {
  claim result

  settle(first, edit db, edit first_tx, seen, :keep_and_confirm) catch _ { return true }
  settle(second, edit db, edit second_tx, seen, ruling) catch _ { return true }
  false
}
