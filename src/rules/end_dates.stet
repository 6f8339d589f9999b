// The rules about setting, moving and removing an answer's end date.
part of state

fn check_end_dates(before: State, after: State, edit tx: Tx) {
  end_dates_are_changed_by_right = tx.keeps_rule(
    "only those who may change an end date do",
    roles.is_moderator(tx.role) or all_end_date_changes(before, after, (id, earlier, _) => {
      if not is_fresh_or_stale(earlier, tx.now) { return false }
      if earlier.ending is some(ending) { return ending.setter_id == tx.user_id }
      before.questions.get(id)?.asker_id == tx.user_id
        or before.replies.get((id, earlier.reply_id))?.author_id == tx.user_id
    }),
  )
  proved require end_dates_are_changed_by_right

  end_dates_are_signed_and_ahead = tx.keeps_rule(
    "a new end date is in its setter's name, and up to 3,650 days ahead",
    all_end_date_changes(before, after, (_, _, later) => {
      ending = later.ending else return true
      ending.setter_id == tx.user_id
        and ending.date.set_at == tx.now
        and tx.now < ending.date.comes_at
        and ending.date.comes_at - tx.now <= 24h * 3_650
    }),
  )
  proved require end_dates_are_signed_and_ahead
}

// Tests each answer that's still the same reply, but whose end date was set, moved or removed.
fn all_end_date_changes(
  before: State,
  after: State,
  rule: fn(Text, Answer, Answer) -> Bool,
) -> Bool {
  all_edits(
    before,
    after,
    (id, earlier, later) => earlier.ending == later.ending or rule(id, earlier, later),
  )
}
