// The questions that a person has a stake in, and which of those need them. It's all worked out
// from the board as it is now, so an item goes as soon as anyone has dealt with it.
import server/backend { Now, User }
import ./access
import ./state { State }
import ./summaries { Summary, summarize }

pub type Shelf = bookmarked | asked | answered

pub type Need =
  | update_answer  // Their answer has been challenged.
  | choose_reply   // Their question has a reply that they could accept, and no answer.
  | check_answer   // An answer that they rely on is stale.

pub data ToDo { need: Need, summaries: List<Summary> }

export query to_do(user: User, db: State, now: Now) -> List<ToDo> {
  claim if succeeds {
    every group in result {
      every it in group.summaries { it.is_true(db, now) }
    }
  }

  groups = Need.all.map(need => ToDo {
    need,
    summaries: ids_with_need(db, user, now, need).map(id => summarize(db, user, now, id)),
  })

  groups.filter(group => not group.summaries.is_empty())
}

export query shelf(user: User, db: State, now: Now, which: Shelf) -> List<Summary> {
  claim if succeeds {
    every it in result { it.is_true(db, now) }
  }

  ids_on_shelf(db, user, which).map(id => summarize(db, user, now, id))
}

// The numbers beside the links at the top of every screen.
pub data Counts { to_do: Int, challenges: Int }

export query counts(user: User, db: State, now: Now) -> Counts {
  Counts {
    to_do: Need.all.sum(need => ids_with_need(db, user, now, need).size),
    challenges: access.challenges_to_settle(db, user),
  }
}

// Gives the newest questions first.
fn ids_on_shelf(db: State, user: User, which: Shelf) -> List<Text> {
  ids = match which {
    :bookmarked => db.bookmarked_by(user)
    :asked => db.questions.all_with_key(it => it.asker, user.id).keys()
    :answered => answered_by(db, user)
  }

  ids.reversed()
}

fn answered_by(db: State, user: User) -> List<Text> {
  var ids = List<Text>()
  for (question_id, reply_id) in db.replies.all_with_key(it => it.accepted_author, user.id).keys() {
    if db.answers.get(question_id)?.reply_id == reply_id { ids.push(question_id) }
  }

  ids
}

fn ids_with_need(db: State, user: User, now: Moment, need: Need) -> List<Text> {
  match need {
    :update_answer =>
      ids_on_shelf(db, user, :answered).filter(id => db.status_of(id, now) is :reopened)
    :choose_reply => ids_on_shelf(db, user, :asked).filter(id => awaits_choice(db, id))
    :check_answer => relied_on(db, user).filter(id => access.may_confirm(db, user, now, id))
  }
}

fn awaits_choice(db: State, id: Str) -> Bool {
  not db.answers.has(id)
    and db.replies.all().under(id).values().any(reply => not reply.was_accepted)
}

fn relied_on(db: State, user: User) -> List<Text> {
  only_asked = ids_on_shelf(db, user, :asked).filter(id => not db.has_bookmarked(user, id))
  ids_on_shelf(db, user, :bookmarked) + only_asked
}
