// How the rules tell what has happened to an answer. They don't call `Answer.status`, so that a
// slip there can't excuse itself.
part of state

// Tests each answer that has changed, but is still the same reply. `rule` is given its question's
// id, and the answer as it was and as it is.
fn all_edits(before: State, after: State, rule: fn(Text, Answer, Answer) -> Bool) -> Bool {
  after.answers.all_changes(before.answers, (id, old_answer, new_answer) => {
    earlier = old_answer else return true
    later = new_answer else return true
    earlier.reply_id != later.reply_id or rule(id, earlier, later)
  })
}

fn is_fresh_or_stale(answer: Answer, now: Moment) -> Bool {
  answer.challenge is none and not (answer.ending is some(ending) and ending.date.comes_at <= now)
}

// A moderator can take these two steps in one change. Each has its usual rules and its own entry.
fn is_kept_and_confirmed(earlier: Answer, later: Answer, tx: Tx) -> Bool {
  roles.is_moderator(tx.role)
    and earlier.challenge is not none
    and later.life != earlier.life
    and later == Answer { ..earlier, challenge: none, life: later.life, checker_id: tx.user_id }
}
