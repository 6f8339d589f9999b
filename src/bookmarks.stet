// Bookmarks are on a question, so they carry over to whichever answer replaces its present one.
import server/backend { Now, User }
import ./access
import ./state { State }

export mutation set(user: User, edit db: State, now: Now, question_id: Text, is_bookmarked: Bool) {
  _ = access.question(db, user, question_id)
  if is_bookmarked {
    db.add_bookmark(user, question_id, now)
  } else {
    db.remove_bookmark(user, question_id)
  }
}
