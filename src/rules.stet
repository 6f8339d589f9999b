// The rules that run after every change, whichever mutation or sign-up made it. If one is broken,
// nothing is saved. Each `proved require` also has `stet prove` show that no mutation breaks it.
part of state

pub State is saved_state.Stored {
  keeps_members = true
  keeps_jobs = true
  staff_role = Role.moderator.rank()  // The lowest rank for an export that takes `Staff`.

  fn rules(before: State, after: State, edit tx: Tx) {
    // A new table won't compile until it's listed here.
    State {
      names: _,
      inviters: _,
      questions: _,
      replies: _,
      answers: _,
      history: _,
      bookmarks: _,
    } = after

    check_people(before, after, edit tx)
    check_posting(before, after, edit tx)
    check_accepting(before, after, edit tx)
    check_confirming(before, after, edit tx)
    check_end_dates(before, after, edit tx)
    check_challenges(before, after, edit tx)
    check_rewording(before, after, edit tx)

    history_is_whole = tx.keeps_rule(
      "every change to an answer goes in its history once",
      changes_are_recorded_once(before, after, tx),
    )
    proved require history_is_whole

    history_stays =
      tx.keeps_rule("a history is never rewritten", history_is_only_added_to(before, after))
    proved require history_stays

    history_is_true = tx.keeps_rule(
      "a history entry says just what happened",
      new_events_are_true(before, after, tx),
    )
    proved require history_is_true

    // This is only checked, since the prover doesn't know that a later id sorts after an earlier
    // one.
    tx.guard_rule("a keeping is told before its confirmation", keepings_come_first(before, after))

    history_is_limited = tx.keeps_rule(
      "no member amends an answer once they've had their share",
      amendments_are_limited(before, after, tx),
    )
    proved require history_is_limited
  }

  fn invariants(before: State, after: State, edit checks: saved_state.Checks) {
    State { questions, replies, history, bookmarks, .. } = after

    replies_belong = checks.keeps_rule(
      "a reply's question exists",
      replies.all_changes(before.replies, (key, _, reply) => reply is none or questions.has(key.0)),
    )
    proved require replies_belong

    events_belong = checks.keeps_rule(
      "a history entry's question exists",
      history.all_changes(before.history, (key, _, event) => event is none or questions.has(key.0)),
    )
    proved require events_belong

    bookmarks_belong = checks.keeps_rule(
      "a bookmark's question exists",
      bookmarks.all_changes(before.bookmarks, (key, _, added_at) => {
        added_at is none or questions.has(key.0)
      }),
    )
    proved require bookmarks_belong

    answers_belong = checks.keeps_rule(
      "an answer is one of its question's accepted replies",
      answers_are_replies(before, after),
    )
    proved require answers_belong

    nothing_is_left = checks.keeps_rule(
      "a deleted question leaves nothing behind",
      questions.all_changes(
        before.questions,
        (id, _, question) => question is not none or not after.has_rows_for(id),
      ),
    )
    proved require nothing_is_left
  }
}

fn State.has_rows_for(self, question_id: Str) -> Bool {
  @answers.has(question_id)
    or @replies.count_under(question_id) > 0
    or @history.count_under(question_id) > 0
    or @bookmarks.count_under(question_id) > 0
}
