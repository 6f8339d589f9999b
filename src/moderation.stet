// What only moderators see and do.
import calls { Seen }
import server/backend { Staff, Tx, User }
import ./access
import ./answers { Version }
import ./state { Answer, State }

// A moderator can also settle a challenge by accepting another reply.
pub type Ruling =
  | keep    // The answer stays, and is stale until someone confirms it.
  | retire  // The question is left with no answer.

export mutation settle(
  staff: Staff,
  edit db: State,
  edit tx: Tx,
  seen: Seen<Version>,
  ruling: Ruling,
) {
  id = seen.value.question_id
  answer = access.answer(db, User.of_staff(staff), tx.now, id, :settle)
  seen.check_unchanged(Version(id, answer))
  match ruling {
    :keep => {
      db.answers.put(id, Answer { ..answer, challenge: none })
      db.record(edit tx, id, answer, :kept)
    }
    :retire => {
      db.answers.remove(id)
      db.record(edit tx, id, answer, :retired)
    }
  }
}
