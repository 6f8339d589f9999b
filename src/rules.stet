// The rules that run after every change, whichever mutation or sign-up made it. If one is broken,
// nothing is saved. Each `proved require` also has `stet prove` show that no mutation breaks it.
part of state

pub State is saved_state.Stored {
  keeps_members = true
  keeps_jobs = true
  staff_role = Role.moderator.rank()  // The lowest rank for an export that takes `Staff`.

  fn rules(before: State, after: State, edit tx: Tx) {
    // A new table won't compile until it's listed here.
    State {
      names: _,
      inviters: _,
      questions: _,
      replies: _,
      answers: _,
      history: _,
      bookmarks: _,
    } = after

    check_people(before, after, edit tx)
    check_posting(before, after, edit tx)
    check_accepting(before, after, edit tx)
    check_confirming(before, after, edit tx)

    end_dates_stay = tx.keeps_rule(
      "only those who may change an end date do",
      end_dates_are_changed_by_right(before, after, tx),
    )
    proved require end_dates_stay

    end_dates_are_real = tx.keeps_rule(
      "a new end date is in its setter's name, and up to 3,650 days ahead",
      end_dates_are_signed_and_ahead(before, after, tx),
    )
    proved require end_dates_are_real

    challenges_are_real = tx.keeps_rule(
      "a challenge is to a fresh or stale answer, and in the challenger's own name",
      only_fresh_or_stale_is_challenged(before, after, tx),
    )
    proved require challenges_are_real

    challenge_times_are_real =
      tx.keeps_rule("a challenge is dated by the clock", challenges_are_dated(before, after, tx))
    proved require challenge_times_are_real

    only_moderators_settle = tx.keeps_rule(
      "only a moderator retires an answer, or ends a challenge that isn't withdrawn",
      moderators_settle(before, after, tx),
    )
    proved require only_moderators_settle

    retiring_settles = tx.keeps_rule(
      "only a challenged or ended answer is retired",
      only_challenged_or_ended_is_retired(before, after, tx),
    )
    proved require retiring_settles

    lifespans_run_on = tx.keeps_rule(
      "a challenge or an end date leaves an answer's lifespan and checker as they are",
      lifespans_keep_running(before, after, tx),
    )
    proved require lifespans_run_on

    replies_keep_their_question = tx.keeps_rule(
      "only a moderator rewords a question under someone else's reply",
      moderators_reword_under_replies(before, after, tx),
    )
    proved require replies_keep_their_question

    answers_outlast_edits = tx.keeps_rule(
      "editing a question leaves its answer as it is",
      edits_leave_answers(before, after),
    )
    proved require answers_outlast_edits

    rewordings_are_told = tx.keeps_rule(
      "a moderator's rewording under a reply goes in the history once",
      rewordings_are_recorded_once(before, after, tx),
    )
    proved require rewordings_are_told

    history_is_whole = tx.keeps_rule(
      "every change to an answer goes in its history once",
      changes_are_recorded_once(before, after, tx),
    )
    proved require history_is_whole

    history_stays =
      tx.keeps_rule("a history is never rewritten", history_is_only_added_to(before, after))
    proved require history_stays

    history_is_true = tx.keeps_rule(
      "a history entry says just what happened",
      new_events_are_true(before, after, tx),
    )
    proved require history_is_true

    // This is only checked, since the prover doesn't know that a later id sorts after an earlier
    // one.
    tx.guard_rule("a keeping is told before its confirmation", keepings_come_first(before, after))

    history_is_limited = tx.keeps_rule(
      "no member amends an answer once they've had their share",
      amendments_are_limited(before, after, tx),
    )
    proved require history_is_limited
  }

  fn invariants(before: State, after: State, edit checks: saved_state.Checks) {
    State { questions, replies, history, bookmarks, .. } = after

    replies_belong = checks.keeps_rule(
      "a reply's question exists",
      replies.all_changes(before.replies, (key, _, reply) => reply is none or questions.has(key.0)),
    )
    proved require replies_belong

    events_belong = checks.keeps_rule(
      "a history entry's question exists",
      history.all_changes(before.history, (key, _, event) => event is none or questions.has(key.0)),
    )
    proved require events_belong

    bookmarks_belong = checks.keeps_rule(
      "a bookmark's question exists",
      bookmarks.all_changes(before.bookmarks, (key, _, added_at) => {
        added_at is none or questions.has(key.0)
      }),
    )
    proved require bookmarks_belong

    answers_belong = checks.keeps_rule(
      "an answer is one of its question's accepted replies",
      answers_are_replies(before, after),
    )
    proved require answers_belong

    nothing_is_left = checks.keeps_rule(
      "a deleted question leaves nothing behind",
      questions.all_changes(
        before.questions,
        (id, _, question) => question is not none or not after.has_rows_for(id),
      ),
    )
    proved require nothing_is_left
  }
}

fn State.has_rows_for(self, question_id: Str) -> Bool {
  @answers.has(question_id)
    or @replies.count_under(question_id) > 0
    or @history.count_under(question_id) > 0
    or @bookmarks.count_under(question_id) > 0
}
