// The rules that run after every change, whichever mutation or sign-up made it. If one is broken,
// nothing is saved. Each `proved require` also has `stet prove` show that no mutation breaks it.
part of state

pub State is saved_state.Stored {
  keeps_members = true
  keeps_jobs = true
  staff_role = Role.moderator.rank()  // The lowest rank for an export that takes `Staff`.

  fn rules(before: State, after: State, edit tx: Tx) {
    // A new table won't compile until it's listed here.
    State { names, inviters, questions, replies, answers, history: _, bookmarks } = after
    is_moderator = roles.is_moderator(tx.role)

    only_own_name = names.all_changes(before.names, (member_id, _, _) => member_id == tx.user_id)
    names_stay =
      tx.keeps_rule("only moderators can set someone else's name", only_own_name or is_moderator)
    proved require names_stay

    inviters_are_real = tx.keeps_rule(
      "nobody invites in someone else's name",
      inviters.all_changes(before.inviters, (_, _, id) => id is none or id == tx.user_id),
    )
    proved require inviters_are_real

    askers_are_real = tx.keeps_rule(
      "nobody asks in someone else's name",
      questions.all_new_values(before.questions, it => it.asker_id, id => id == tx.user_id),
    )
    proved require askers_are_real

    questions_stay = tx.keeps_rule(
      "only a moderator changes a question that's another's, or that others rely on",
      questions.all_changes(before.questions, (id, old_question, new_question) => {
        asker_id = old_question?.asker_id else return true
        is_relied_on =
          before.answers.has(id) or (new_question is none and before.replies.count_under(id) > 0)
        is_moderator or (asker_id == tx.user_id and not is_relied_on)
      }),
    )
    proved require questions_stay

    authors_are_real = tx.keeps_rule(
      "nobody writes or rewrites a reply in someone else's name",
      replies.all_new_values(
        before.replies,
        it => (it.author_id, it.text),
        it => it.0 == tx.user_id,
      ),
    )
    proved require authors_are_real

    replies_stay = tx.keeps_rule(
      "only its author or a moderator takes a reply away",
      replies.all_changes(before.replies, (_, old_reply, new_reply) => {
        author_id = old_reply?.author_id else return true
        new_reply?.author_id == author_id or author_id == tx.user_id or is_moderator
      }),
    )
    proved require replies_stay

    // Otherwise a moderator could take over a reply, and its real author could then confirm it.
    credit_stays = tx.keeps_rule(
      "a question keeps its asker, and a reply its author",
      questions.all_changes(before.questions, (_, earlier, later) => {
        earlier is none or later is none or earlier?.asker_id == later?.asker_id
      })
        and replies.all_changes(before.replies, (_, earlier, later) => {
          earlier is none or later is none or earlier?.author_id == later?.author_id
        }),
    )
    proved require credit_stays

    texts_are_visible = tx.keeps_rule(
      "a new or changed name, title, reply or challenge can be seen",
      names.all_new_values(before.names, name => name, name => is_visible(name))
        and questions.all_new_values(before.questions, it => it.title, title => is_visible(title))
        and replies.all_new_values(before.replies, it => it.text, text => is_visible(text))
        and answers.all_new_values(
          before.answers,
          it => it.challenge,
          challenge => { is_visible(challenge?.what_changed else return true) },
        ),
    )
    proved require texts_are_visible

    replies_are_limited = tx.keeps_rule(
      "nobody replies to a question once they've had their share",
      replies.all_changes(before.replies, (key, old_reply, _) => {
        old_reply is not none or before.count_replies_by(tx.user_id, key.0) < max_replies_each
      }),
    )
    proved require replies_are_limited

    answers_start_over = tx.keeps_rule(
      "a newly accepted answer starts at one month",
      starts_at_one_month(before, after, tx),
    )
    proved require answers_start_over

    answers_start_fresh = tx.keeps_rule(
      "a newly accepted answer has no challenge or end date",
      starts_afresh(before, after),
    )
    proved require answers_start_fresh

    askers_accept = tx.keeps_rule(
      "only the asker or a moderator accepts a reply",
      asker_or_moderator_accepts(before, after, tx),
    )
    proved require askers_accept

    no_self_renewal = tx.keeps_rule(
      "only a moderator who didn't write it brings back a former answer",
      another_moderator_restores(before, after, tx),
    )
    proved require no_self_renewal

    no_renewal_by_copy = tx.keeps_rule(
      "nobody accepts their own copy of an answer",
      others_accept_copies(before, after, tx),
    )
    proved require no_renewal_by_copy

    words_stay = tx.keeps_rule(
      "a reply never changes once it has been accepted",
      accepted_words_stay(before, after),
    )
    proved require words_stay

    marks_are_real = tx.keeps_rule(
      "a reply is only marked as accepted when it becomes the answer",
      only_answers_are_marked(before, after),
    )
    proved require marks_are_real

    former_answers_stay = tx.keeps_rule(
      "only a moderator deletes a former answer",
      moderators_delete_former_answers(before, after, tx),
    )
    proved require former_answers_stay

    never_own = tx.keeps_rule("nobody confirms their own answer", others_confirm(before, after, tx))
    proved require never_own

    extended_once =
      tx.keeps_rule("only a stale answer is extended", only_stale_is_extended(before, after, tx))
    proved require extended_once

    lifespans_double = tx.keeps_rule(
      "a confirmation doubles the lifespan, up to a year",
      extensions_double(before, after, tx),
    )
    proved require lifespans_double

    checkers_are_real = tx.keeps_rule(
      "nobody accepts or confirms in someone else's name",
      checks_are_signed(before, after, tx),
    )
    proved require checkers_are_real

    end_dates_stay = tx.keeps_rule(
      "only those who may change an end date do",
      end_dates_are_changed_by_right(before, after, tx),
    )
    proved require end_dates_stay

    end_dates_are_real = tx.keeps_rule(
      "a new end date is in its setter's name, and up to 3,650 days ahead",
      end_dates_are_signed_and_ahead(before, after, tx),
    )
    proved require end_dates_are_real

    challenges_are_real = tx.keeps_rule(
      "a challenge is to a fresh or stale answer, and in the challenger's own name",
      only_fresh_or_stale_is_challenged(before, after, tx),
    )
    proved require challenges_are_real

    challenge_times_are_real =
      tx.keeps_rule("a challenge is dated by the clock", challenges_are_dated(before, after, tx))
    proved require challenge_times_are_real

    only_moderators_settle = tx.keeps_rule(
      "only a moderator retires an answer, or ends a challenge that isn't withdrawn",
      moderators_settle(before, after, tx),
    )
    proved require only_moderators_settle

    retiring_settles = tx.keeps_rule(
      "only a challenged or ended answer is retired",
      only_challenged_or_ended_is_retired(before, after, tx),
    )
    proved require retiring_settles

    lifespans_run_on = tx.keeps_rule(
      "a challenge or an end date leaves an answer's lifespan and checker as they are",
      lifespans_keep_running(before, after, tx),
    )
    proved require lifespans_run_on

    replies_keep_their_question = tx.keeps_rule(
      "only a moderator rewords a question under someone else's reply",
      moderators_reword_under_replies(before, after, tx),
    )
    proved require replies_keep_their_question

    answers_outlast_edits = tx.keeps_rule(
      "editing a question leaves its answer as it is",
      edits_leave_answers(before, after),
    )
    proved require answers_outlast_edits

    rewordings_are_told = tx.keeps_rule(
      "a moderator's rewording under a reply goes in the history once",
      rewordings_are_recorded_once(before, after, tx),
    )
    proved require rewordings_are_told

    history_is_whole = tx.keeps_rule(
      "every change to an answer goes in its history once",
      changes_are_recorded_once(before, after, tx),
    )
    proved require history_is_whole

    history_stays =
      tx.keeps_rule("a history is never rewritten", history_is_only_added_to(before, after))
    proved require history_stays

    history_is_true = tx.keeps_rule(
      "a history entry says just what happened",
      new_events_are_true(before, after, tx),
    )
    proved require history_is_true

    // This is only checked, since the prover doesn't know that a later id sorts after an earlier
    // one.
    tx.guard_rule("a keeping is told before its confirmation", keepings_come_first(before, after))

    history_is_limited = tx.keeps_rule(
      "no member amends an answer once they've had their share",
      amendments_are_limited(before, after, tx),
    )
    proved require history_is_limited

    only_own_bookmarks = tx.keeps_rule(
      "only its owner adds or removes a bookmark",
      bookmarks.all_changes(before.bookmarks, (key, _, added_at) => {
        key.1 == tx.user_id or (added_at is none and not questions.has(key.0))
      }),
    )
    proved require only_own_bookmarks
  }

  fn invariants(before: State, after: State, edit checks: saved_state.Checks) {
    State { questions, replies, history, bookmarks, .. } = after

    replies_belong = checks.keeps_rule(
      "a reply's question exists",
      replies.all_changes(before.replies, (key, _, reply) => reply is none or questions.has(key.0)),
    )
    proved require replies_belong

    events_belong = checks.keeps_rule(
      "a history entry's question exists",
      history.all_changes(before.history, (key, _, event) => event is none or questions.has(key.0)),
    )
    proved require events_belong

    bookmarks_belong = checks.keeps_rule(
      "a bookmark's question exists",
      bookmarks.all_changes(before.bookmarks, (key, _, added_at) => {
        added_at is none or questions.has(key.0)
      }),
    )
    proved require bookmarks_belong

    answers_belong = checks.keeps_rule(
      "an answer is one of its question's accepted replies",
      answers_are_replies(before, after),
    )
    proved require answers_belong

    nothing_is_left = checks.keeps_rule(
      "a deleted question leaves nothing behind",
      questions.all_changes(
        before.questions,
        (id, _, question) => question is not none or not after.has_rows_for(id),
      ),
    )
    proved require nothing_is_left
  }
}

fn State.has_rows_for(self, question_id: Str) -> Bool {
  @answers.has(question_id)
    or @replies.count_under(question_id) > 0
    or @history.count_under(question_id) > 0
    or @bookmarks.count_under(question_id) > 0
}
