// The rules about challenging an answer, ending a challenge, and retiring an answer.
part of state

fn check_challenges(before: State, after: State, edit tx: Tx) {
  only_fresh_or_stale_is_challenged = tx.keeps_rule(
    "a challenge is to a fresh or stale answer, and in the challenger's own name",
    after.answers.all_changes(before.answers, (_, old_answer, new_answer) => {
      challenge = new_answer?.challenge else return true
      earlier = old_answer else return false
      earlier.challenge == challenge
        or (is_fresh_or_stale(earlier, tx.now) and challenge.challenger_id == tx.user_id)
    }),
  )
  proved require only_fresh_or_stale_is_challenged

  // The moderators' queue is in this order, so a false time would jump it.
  challenges_are_dated = tx.keeps_rule(
    "a challenge is dated by the clock",
    after.answers.all_new_values(
      before.answers,
      answer => answer.challenge,
      challenge => challenge is none or challenge?.made_at == tx.now,
    ),
  )
  proved require challenges_are_dated

  // A challenger may take their challenge away, so long as that's all that they do.
  moderators_settle = tx.keeps_rule(
    "only a moderator retires an answer, or ends a challenge that isn't withdrawn",
    roles.is_moderator(tx.role)
      or after.answers.all_changes(before.answers, (_, old_answer, new_answer) => {
        earlier = old_answer else return true
        challenge = earlier.challenge else return new_answer is not none
        challenge.challenger_id == tx.user_id
          and new_answer == Answer { ..earlier, challenge: none }
      }),
  )
  proved require moderators_settle

  only_challenged_or_ended_is_retired = tx.keeps_rule(
    "only a challenged or ended answer is retired",
    after.answers.all_changes(before.answers, (id, old_answer, new_answer) => {
      earlier = old_answer else return true
      new_answer is not none
        or not is_fresh_or_stale(earlier, tx.now)
        or not after.questions.has(id)
    }),
  )
  proved require only_challenged_or_ended_is_retired

  // Otherwise someone could use one of these to renew an answer, or to double it sooner.
  lifespans_keep_running = tx.keeps_rule(
    "a challenge or an end date leaves an answer's lifespan and checker as they are",
    all_edits(before, after, (_, earlier, later) => {
      (earlier.challenge == later.challenge and earlier.ending == later.ending)
        or (earlier.life == later.life and earlier.checker_id == later.checker_id)
        or is_kept_and_confirmed(earlier, later, tx)
    }),
  )
  proved require lifespans_keep_running
}
