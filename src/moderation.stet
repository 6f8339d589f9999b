// What only moderators see and do.
import calls { Seen }
import fields
import server/backend { Now, Staff, Tx, User }
import ./access
import ./account { name_of }
import ./answers { Version }
import ./state { Answer, State }
import ./threads { ShownChallenge, show_challenge }

pub data Desk {
  challenges: List<OpenChallenge> = [],
  stale: List<StaleAnswer> = [],
  fresh_count: Int = 0,
}

pub data OpenChallenge { key question_id: Text, title: Text, challenge: ShownChallenge }

pub data StaleAnswer {
  rank: Int = 0,
  question_id: Text,
  title: Text,
  author: Text,
  bookmark_count: Int,
  stale_since: Moment,
}

pub StaleAnswer is fields.Fields

export query desk(staff: Staff, db: State, now: Now) -> Desk {
  user = User.of_staff(staff)
  var found = Desk {}
  for row in db.answers.all() {
    (question_id, answer) = (row.key(), row.value())
    title = access.question(db, user, question_id).title
    if answer.challenge is some(challenge) {
      found.challenges.push(OpenChallenge {
        question_id,
        title,
        challenge: show_challenge(db, challenge),
      })
    } else if answer.status(now) is :stale {
      found.stale.push(list_stale(db, question_id, title, answer))
    } else {
      found.fresh_count += 1
    }
  }

  found.challenges.sort_by(it => it.challenge.made_at)
  rank_by_bookmarks(edit found.stale)
  found
}

fn list_stale(db: State, question_id: Str, title: Str, answer: Answer) -> StaleAnswer {
  StaleAnswer {
    question_id,
    title,
    author: name_of(db, db.reply_of(question_id, answer).author_id),
    bookmark_count: db.bookmark_count(question_id),
    stale_since: answer.life.ends_at(),
  }
}

// In a tie, the one that has been stale for longer comes first.
fn rank_by_bookmarks(edit answers: List<StaleAnswer>) {
  claim answers.size == (old answers).size
  claim every i in 1..answers.size { answers[i - 1].bookmark_count >= answers[i].bookmark_count }

  answers.sort_by(it => (-it.bookmark_count, it.stale_since))
  for position in 0..answers.size { answers[position].rank = position + 1 }
}

// A moderator can also settle a challenge by accepting another reply.
pub type Ruling =
  | keep    // The answer stays, and is stale until someone confirms it.
  | retire  // The question is left with no answer.

export mutation settle(
  staff: Staff,
  edit db: State,
  edit tx: Tx,
  seen: Seen<Version>,
  ruling: Ruling,
) {
  id = seen.value.question_id
  answer = access.answer(db, User.of_staff(staff), tx.now, id, :settle)
  seen.check_unchanged(Version(id, answer))
  match ruling {
    :keep => {
      db.answers.put(id, Answer { ..answer, challenge: none })
      db.record(edit tx, id, answer, :kept)
    }
    :retire => {
      db.answers.remove(id)
      db.record(edit tx, id, answer, :retired)
    }
  }
}
