// The rules about extending an answer's lifespan. They do their own sums on days, so that a slip in
// shelf_life.stet can't excuse itself.
part of state

fn check_confirming(before: State, after: State, edit tx: Tx) {
  others_confirm = tx.keeps_rule(
    "nobody confirms their own answer",
    all_extensions(before, after, (id, earlier, _) => {
      before.replies.get((id, earlier.reply_id)) is some(reply) and reply.author_id != tx.user_id
    }),
  )
  proved require others_confirm

  only_stale_is_extended = tx.keeps_rule(
    "only a stale answer is extended",
    all_extensions(before, after, (_, earlier, later) => {
      kept = Answer { ..earlier, challenge: none }
      is_stale(if is_kept_and_confirmed(earlier, later, tx) { kept } else { earlier }, tx.now)
    }),
  )
  proved require only_stale_is_extended

  extensions_double = tx.keeps_rule(
    "a confirmation doubles the lifespan, up to a year",
    all_extensions(before, after, (_, earlier, later) => {
      later.life.since == tx.now
        and later.life.lifespan.days == min(2 * earlier.life.lifespan.days, 365)
    }),
  )
  proved require extensions_double

  checks_are_signed = tx.keeps_rule(
    "nobody accepts or confirms in someone else's name",
    after.answers.all_new_values(
      before.answers,
      it => (it.checker_id, it.reply_id, it.life),
      it => it.0 == tx.user_id,
    ),
  )
  proved require checks_are_signed
}

// Tests each answer that's still the same reply, but whose shelf life has changed in any way.
fn all_extensions(before: State, after: State, rule: fn(Text, Answer, Answer) -> Bool) -> Bool {
  all_edits(
    before,
    after,
    (id, earlier, later) => earlier.life == later.life or rule(id, earlier, later),
  )
}

fn is_stale(answer: Answer, now: Moment) -> Bool {
  is_fresh_or_stale(answer, now) and now - answer.life.since >= 24h * answer.life.lifespan.days
}
