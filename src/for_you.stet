// The questions that a person has a stake in, and which of those need them. It's all worked out
// from the board as it is now, so an item goes as soon as anyone has dealt with it.
import server/backend { Now, User }
import ./access { ReplyInThread }
import ./state { State }
import ./summaries { Summary, summarize }

pub type Shelf = bookmarked | asked | answered

pub type Need =
  | update_answer   // Their answer has been challenged.
  | replace_answer  // An answer that they wrote or asked for has ended.
  | choose_reply    // Their question has a reply that they could accept, and no answer.
  | check_answer    // An answer that they rely on is stale.

pub data ToDo { need: Need, summaries: List<Summary> }

export query to_do(user: User, db: State, now: Now) -> List<ToDo> {
  claim if succeeds {
    every group in result {
      every it in group.summaries { it.is_true(db, now) }
    }
  }

  needs = find_needs(db, user, now, db.bookmarked_by(user))
  group_by_need(needs, summarize(db, user, now, needs.map(((id, _)) => copy id)))
}

// Each of `summaries` is of the question at the same position in `needs`.
fn group_by_need(needs: [(Text, Need)], summaries: [Summary]) -> List<ToDo> {
  claim every group in result {
    every it in group.summaries { summaries.has(it) }
  }

  var groups = List<ToDo>()
  for need in Need.all {
    var group = ToDo { need, summaries: [] }
    for position, summary in summaries {
      if needs[position].1 == need { group.summaries.push(summary) }
    }

    if not group.summaries.is_empty() { groups.push(group) }
  }

  groups
}

export query shelf(user: User, db: State, now: Now, which: Shelf) -> List<Summary> {
  claim if succeeds {
    every it in result { it.is_true(db, now) }
  }

  summarize(db, user, now, ids_on_shelf(db, user, which))
}

// The numbers beside the links at the top of every screen.
pub data Counts { to_do: Int, to_moderate: Int }

export query counts(user: User, db: State, now: Now) -> Counts {
  Counts {
    to_do: find_needs(db, user, now, db.bookmarked_by(user)).size,
    to_moderate: count_to_moderate(db, user, now),
  }
}

fn count_to_moderate(db: State, user: User, now: Moment) -> Int {
  if not access.may_moderate(user) { return 0 }
  var count = 0
  for row in db.answers.all() {
    if row.value().status(now) is :reopened | :ended { count += 1 }
  }

  count
}

// Gives the newest questions first.
fn ids_on_shelf(db: State, user: User, which: Shelf) -> List<Text> {
  ids = match which {
    :bookmarked => db.bookmarked_by(user)
    :asked => asked_by(db, user)
    :answered => answered_by(db, user)
  }

  ids.reversed()
}

fn asked_by(db: State, user: User) -> List<Text> {
  db.questions.all_with_key(it => it.asker, user.id).keys()
}

fn answered_by(db: State, user: User) -> List<Text> {
  var ids = List<Text>()
  for (question_id, reply_id) in db.replies.all_with_key(it => it.accepted_author, user.id).keys() {
    if db.answers.get(question_id)?.reply_id == reply_id { ids.push(question_id) }
  }

  ids
}

// Gives each question's id with what it needs.
fn find_needs(db: State, user: User, now: Moment, bookmarked: [Text]) -> List<(Text, Need)> {
  Need.all.flat_map(
    need => ids_with_need(db, user, now, bookmarked, need).map(id => (copy id, need))
  )
}

fn ids_with_need(db: State, user: User, now: Moment, bookmarked: [Text], need: Need) -> List<Text> {
  match need {
    :update_answer =>
      answered_by(db, user).reversed().filter(id => db.status_of(id, now) is :reopened)
    :replace_answer => with_own_questions(db, user, answered_by(db, user))
      .filter(id => db.status_of(id, now) is :ended)
    :choose_reply => asked_by(db, user).reversed().filter(id => awaits_choice(db, user, id))
    :check_answer =>
      with_own_questions(db, user, bookmarked).filter(id => access.may_confirm(db, user, now, id))
  }
}

// A former answer doesn't count, even for a moderator who may bring it back.
fn awaits_choice(db: State, asker: User, id: Str) -> Bool {
  if db.answers.has(id) { return false }
  accepted_texts = db.accepted_texts(id)
  for row in db.replies.all().under(id) {
    reply = row.value()
    if reply.was_accepted { continue }
    found = ReplyInThread {
      id: row.key().1,
      repeats_an_answer: reply.repeats(accepted_texts),
      reply,
      asker_id: asker.id,
      answer: none,
    }

    if access.reply_refusal(asker, found, :accept) is none { return true }
  }

  false
}

// Gives `ids` and then the user's other questions, each with the newest first.
fn with_own_questions(db: State, user: User, ids: [Text]) -> List<Text> {
  listed = Set.of(ids)
  ids.reversed() + asked_by(db, user).reversed().filter(id => not listed.has(id))
}
