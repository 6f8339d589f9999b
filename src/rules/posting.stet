// The rules about who writes, changes and deletes questions and replies.
part of state

fn check_posting(before: State, after: State, edit tx: Tx) {
  State { questions, replies, .. } = after
  is_moderator = roles.is_moderator(tx.role)

  questions_are_signed = tx.keeps_rule(
    "nobody asks in someone else's name",
    questions.all_new_values(before.questions, it => it.asker_id, id => id == tx.user_id),
  )
  proved require questions_are_signed

  moderators_change_others_questions = tx.keeps_rule(
    "only a moderator changes a question that's another's, or that others rely on",
    questions.all_changes(before.questions, (id, old_question, new_question) => {
      asker_id = old_question?.asker_id else return true
      is_relied_on =
        before.answers.has(id) or (new_question is none and before.replies.count_under(id) > 0)
      is_moderator or (asker_id == tx.user_id and not is_relied_on)
    }),
  )
  proved require moderators_change_others_questions

  replies_are_signed = tx.keeps_rule(
    "nobody writes or rewrites a reply in someone else's name",
    replies.all_new_values(before.replies, it => (it.author_id, it.text), it => it.0 == tx.user_id),
  )
  proved require replies_are_signed

  author_or_moderator_removes = tx.keeps_rule(
    "only its author or a moderator takes a reply away",
    replies.all_changes(before.replies, (_, old_reply, new_reply) => {
      author_id = old_reply?.author_id else return true
      new_reply?.author_id == author_id or author_id == tx.user_id or is_moderator
    }),
  )
  proved require author_or_moderator_removes

  // Otherwise a moderator could take over a reply, and its real author could then confirm it.
  askers_and_authors_stay = tx.keeps_rule(
    "a question keeps its asker, and a reply its author",
    questions.all_changes(before.questions, (_, earlier, later) => {
      earlier is none or later is none or earlier?.asker_id == later?.asker_id
    })
      and replies.all_changes(before.replies, (_, earlier, later) => {
        earlier is none or later is none or earlier?.author_id == later?.author_id
      }),
  )
  proved require askers_and_authors_stay

  replies_are_limited = tx.keeps_rule(
    "nobody replies to a question once they've had their share",
    replies.all_changes(before.replies, (key, old_reply, _) => {
      old_reply is not none or before.count_replies_by(tx.user_id, key.0) < max_replies_each
    }),
  )
  proved require replies_are_limited
}
