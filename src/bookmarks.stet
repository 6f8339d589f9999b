// Bookmarks are on a question, so they carry over to whichever answer replaces its present one.
import server/backend { Now, User }
import ./access
import ./state { State }

export mutation set(user: User, edit db: State, now: Now, question_id: Text, is_bookmarked: Bool) {
  claim succeeds == db.questions.has(question_id)
  claim if succeeds { db.has_bookmarked(user, question_id) == is_bookmarked }
  claim others_count(db, user, question_id) == others_count(old db, user, question_id)

  _ = access.question(db, user, question_id)
  if is_bookmarked {
    db.add_bookmark(user, question_id, now)
  } else {
    db.remove_bookmark(user, question_id)
  }
}

// Each person counts once, so their own calls never change this.
spec fn others_count(db: State, user: User, question_id: Str) -> Int {
  db.true_bookmark_count(question_id) - if db.has_bookmarked(user, question_id) { 1 } else { 0 }
}
