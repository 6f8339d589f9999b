// The rules about making a reply the answer, and what may be done to that reply afterward.
part of state

fn check_accepting(before: State, after: State, edit tx: Tx) {
  starts_at_one_month = tx.keeps_rule(
    "a newly accepted answer starts at one month",
    all_acceptances(before, after, (_, answer) => {
      answer.life.since == tx.now and answer.life.lifespan.days == 30
    }),
  )
  proved require starts_at_one_month

  starts_unchallenged_and_undated = tx.keeps_rule(
    "a newly accepted answer has no challenge or end date",
    all_acceptances(
      before,
      after,
      (_, answer) => answer.challenge is none and answer.ending is none,
    ),
  )
  proved require starts_unchallenged_and_undated

  asker_or_moderator_accepts = tx.keeps_rule(
    "only the asker or a moderator accepts a reply",
    all_acceptances(before, after, (id, _) => {
      before.questions.get(id)?.asker_id == tx.user_id or roles.is_moderator(tx.role)
    }),
  )
  proved require asker_or_moderator_accepts

  another_moderator_restores = tx.keeps_rule(
    "only a moderator who didn't write it brings back a former answer",
    all_acceptances(before, after, (id, answer) => {
      reply = before.replies.get((id, answer.reply_id)) else return true
      not reply.was_accepted or (roles.is_moderator(tx.role) and reply.author_id != tx.user_id)
    }),
  )
  proved require another_moderator_restores

  // The other rules know an answer by its reply's id, which a copy of its words doesn't have.
  others_accept_copies = tx.keeps_rule(
    "nobody accepts their own copy of an answer",
    all_acceptances(before, after, (id, answer) => {
      reply = after.replies.get((id, answer.reply_id)) else return true
      reply.author_id != tx.user_id or not reply.repeats(before.accepted_texts(id))
    }),
  )
  proved require others_accept_copies

  accepted_words_stay = tx.keeps_rule(
    "a reply never changes once it has been accepted",
    after.replies.all_changes(before.replies, (_, old_reply, new_reply) => {
      old_reply?.was_accepted != true or new_reply is none or new_reply == old_reply
    }),
  )
  proved require accepted_words_stay

  // The mark freezes a reply, and shows it to everyone as a former answer.
  only_answers_are_marked = tx.keeps_rule(
    "a reply is only marked as accepted when it becomes the answer",
    after.replies.all_changes(before.replies, (key, old_reply, new_reply) => {
      is_newly_marked = old_reply?.was_accepted != true and new_reply?.was_accepted == true
      not is_newly_marked or after.answers.get(key.0)?.reply_id == key.1
    }),
  )
  proved require only_answers_are_marked

  moderators_delete_former_answers = tx.keeps_rule(
    "only a moderator deletes a former answer",
    roles.is_moderator(tx.role)
      or after.replies.all_changes(before.replies, (_, old_reply, new_reply) => {
        new_reply is not none or old_reply?.was_accepted != true
      }),
  )
  proved require moderators_delete_former_answers
}

// Tests each answer that's new, or is now another reply. `rule` is given its question's id.
fn all_acceptances(before: State, after: State, rule: fn(Text, Answer) -> Bool) -> Bool {
  after.answers.all_changes(before.answers, (id, old_answer, new_answer) => {
    answer = new_answer else return true
    old_answer?.reply_id == answer.reply_id or rule(id, answer)
  })
}
