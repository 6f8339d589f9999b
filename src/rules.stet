// The rules that run after every change, whichever mutation or sign-up made it. If one is broken,
// nothing is saved, and the log gives its sentence. They're filed by subject, so `check_accepting`
// is in rules/accepting.stet, and so on.
//
// Each rule's `proved require` has `stet prove` show that no mutation breaks it. That line never
// runs, which is why the rule is given a name on the line before.
part of state

pub State is saved_state.Stored {
  keeps_members = true
  keeps_jobs = true
  staff_role = Role.moderator.rank()  // The lowest rank for an export that takes `Staff`.

  fn rules(before: State, after: State, edit tx: Tx) {
    // A new table won't compile until it's listed here.
    State { names, inviters: _, questions, replies, answers, history: _, bookmarks: _ } = after

    // This one has to stay here. The prover only passes the other functions' rules on to each
    // mutation if their caller has a `proved require` of its own.
    texts_are_visible = tx.keeps_rule(
      "a new or changed name, title, reply or challenge can be seen",
      names.all_new_values(before.names, name => name, name => is_visible(name))
        and questions.all_new_values(before.questions, it => it.title, title => is_visible(title))
        and replies.all_new_values(before.replies, it => it.text, text => is_visible(text))
        and answers.all_new_values(
          before.answers,
          it => it.challenge,
          challenge => { is_visible(challenge?.what_changed else return true) },
        ),
    )
    proved require texts_are_visible

    check_people(before, after, edit tx)
    check_posting(before, after, edit tx)
    check_accepting(before, after, edit tx)
    check_confirming(before, after, edit tx)
    check_end_dates(before, after, edit tx)
    check_challenges(before, after, edit tx)
    check_rewording(before, after, edit tx)
    check_history(before, after, edit tx)
  }

  // These say which rows need which others. A new release also tests them on all the saved rows.
  fn invariants(before: State, after: State, edit checks: saved_state.Checks) {
    State { questions, replies, history, bookmarks, .. } = after

    replies_belong = checks.keeps_rule(
      "a reply's question exists",
      replies.all_changes(before.replies, (key, _, reply) => reply is none or questions.has(key.0)),
    )
    proved require replies_belong

    events_belong = checks.keeps_rule(
      "a history entry's question exists",
      history.all_changes(before.history, (key, _, event) => event is none or questions.has(key.0)),
    )
    proved require events_belong

    bookmarks_belong = checks.keeps_rule(
      "a bookmark's question exists",
      bookmarks.all_changes(before.bookmarks, (key, _, added_at) => {
        added_at is none or questions.has(key.0)
      }),
    )
    proved require bookmarks_belong

    // This can be broken by accepting an answer, or by changing or removing its reply.
    answers_are_replies = checks.keeps_rule(
      "an answer is one of its question's accepted replies",
      all_acceptances(before, after, (id, answer) => {
        after.replies.get((id, answer.reply_id))?.was_accepted == true
      })
        and after.replies.all_changes(before.replies, (key, old_reply, new_reply) => {
          is_lost = old_reply?.was_accepted == true and new_reply?.was_accepted != true
          not is_lost or after.answers.get(key.0)?.reply_id != key.1
        }),
    )
    proved require answers_are_replies

    nothing_is_left = checks.keeps_rule(
      "a deleted question leaves nothing behind",
      questions.all_changes(
        before.questions,
        (id, _, question) => question is not none or not after.has_rows_for(id),
      ),
    )
    proved require nothing_is_left
  }
}

fn State.has_rows_for(self, question_id: Str) -> Bool {
  @answers.has(question_id)
    or @replies.count_under(question_id) > 0
    or @history.count_under(question_id) > 0
    or @bookmarks.count_under(question_id) > 0
}
