// The rules about editing a question. A reply is only right or wrong as an answer to its question's
// title and details.
part of state

fn check_rewording(before: State, after: State, edit tx: Tx) {
  moderators_reword_under_replies = tx.keeps_rule(
    "only a moderator rewords a question under someone else's reply",
    roles.is_moderator(tx.role)
      or all_rewordings(before, after, id => not before.has_reply_by_other_than(tx.user_id, id)),
  )
  proved require moderators_reword_under_replies

  edits_leave_answers = tx.keeps_rule(
    "editing a question leaves its answer as it is",
    after.questions.all_changes(before.questions, (id, earlier, later) => {
      earlier is none or later is none or after.answers.get(id) == before.answers.get(id)
    }),
  )
  proved require edits_leave_answers

  rewordings_are_recorded_once = tx.keeps_rule(
    "a moderator's rewording under a reply goes in the history once",
    all_rewordings(before, after, id => {
      not rewording_needs_entry(before, tx, id)
        or after.history.count_under(id) == before.history.count_under(id) + 1
    }),
  )
  proved require rewordings_are_recorded_once
}

fn all_rewordings(before: State, after: State, rule: fn(Text) -> Bool) -> Bool {
  after.questions.all_changes(before.questions, (id, _, _) => {
    before_rewording(before, after, id) is none or rule(id)
  })
}

// Gives the question as it was, if its title or details have changed.
fn before_rewording(before: State, after: State, id: Str) -> Question? {
  (earlier, later) = (try before.questions.get(id), try after.questions.get(id))
  if earlier.title == later.title and earlier.details == later.details { none } else { earlier }
}

fn rewording_needs_entry(before: State, tx: Tx, id: Str) -> Bool {
  roles.is_moderator(tx.role) and before.replies.count_under(id) > 0
}
