// The rules about people's names, invitations and bookmarks.
part of state

fn check_people(before: State, after: State, edit tx: Tx) {
  State { names, inviters, questions, bookmarks, .. } = after

  only_own_name = tx.keeps_rule(
    "only moderators can set someone else's name",
    names.all_changes(before.names, (member_id, _, _) => member_id == tx.user_id)
      or roles.is_moderator(tx.role),
  )
  proved require only_own_name

  invitations_are_signed = tx.keeps_rule(
    "nobody invites in someone else's name",
    inviters.all_changes(before.inviters, (_, _, id) => id is none or id == tx.user_id),
  )
  proved require invitations_are_signed

  only_own_bookmarks = tx.keeps_rule(
    "only its owner adds or removes a bookmark",
    bookmarks.all_changes(before.bookmarks, (key, _, added_at) => {
      key.1 == tx.user_id or (added_at is none and not questions.has(key.0))
    }),
  )
  proved require only_own_bookmarks
}
