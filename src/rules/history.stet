// The rules about a question's history, which lasts as long as the question does.
part of state

fn check_history(before: State, after: State, edit tx: Tx) {
  changes_are_recorded_once = tx.keeps_rule(
    "every change to an answer goes in its history once",
    after.answers.all_changes(before.answers, (id, old_answer, new_answer) => {
      // A change that no entry could tell of still needs one, which `new_events_are_true` refuses.
      needed = max(1, happenings_between(old_answer, new_answer, tx).size)
      not after.questions.has(id)
        or after.history.count_under(id) == before.history.count_under(id) + needed
    }),
  )
  proved require changes_are_recorded_once

  history_is_only_added_to = tx.keeps_rule(
    "a history is never rewritten",
    after.history.all_changes(before.history, (key, old_event, new_event) => {
      old_event is none or (new_event is none and not after.questions.has(key.0))
    }),
  )
  proved require history_is_only_added_to

  new_events_are_true = tx.keeps_rule(
    "a history entry says just what happened",
    after.history.all_changes(before.history, (key, _, new_event) => {
      told = new_event else return true
      true_change(before, after, tx, key.0).is_told_by(told, tx)
        and all_other_new_events(before, after, key, (_, other) => other != told)
    }),
  )
  proved require new_events_are_true

  // A history is shown in the order of its entries' ids. This is only checked, since the prover
  // doesn't know that a later id sorts after an earlier one.
  tx.guard_rule(
    "a keeping is told before its confirmation",
    after.history.all_changes(before.history, (key, _, new_event) => {
      new_event?.happening is not some(:kept)
        or all_other_new_events(before, after, key, (other_id, _) => key.1 < other_id)
    }),
  )

  amendments_are_limited = tx.keeps_rule(
    "no member amends an answer once they've had their share",
    roles.is_moderator(tx.role)
      or after.history.all_changes(before.history, (key, _, new_event) => {
        new_event?.happening.is_amendment() != true
          or before.count_amendments_by(tx.user_id, key.0) < max_amendments_each
      }),
  )
  proved require amendments_are_limited
}

// Tests each entry that was added to the same history as the one at `key`, given its id too.
fn all_other_new_events(
  before: State,
  after: State,
  key: (Text, Text),
  rule: fn(Text, Event) -> Bool,
) -> Bool {
  after.history.all_changes(before.history, (other_key, _, new_event) => {
    other = new_event else return true
    other_key.0 != key.0 or other_key.1 == key.1 or rule(other_key.1, other)
  })
}

// What a change should add to a question's history, which is an entry for each happening. It isn't
// a list of Events, since the prover loses track of one that has two.
data TrueChange { author_id: Text = "", happenings: List<Happening> = [] }

fn TrueChange.is_told_by(self, told: Event, tx: Tx) -> Bool {
  // The rows can't tell whether a moderator withdrew their own challenge, or ruled on it.
  may_be_ruling = roles.is_moderator(tx.role) and @happenings.has(:withdrew)
  told.person_id == tx.user_id
    and told.happened_at == tx.now
    and told.author_id == @author_id
    and (@happenings.has(told.happening) or (may_be_ruling and told.happening is :kept))
}

// This goes by the rows, and not by what the mutation says.
fn true_change(before: State, after: State, tx: Tx, id: Str) -> TrueChange {
  if before_rewording(before, after, id) is some(earlier) {
    if not rewording_needs_entry(before, tx, id) { return TrueChange {} }
    happening: Happening = if after.questions.get(id)?.title == earlier.title {
      :details_reworded(earlier.details)
    } else {
      :retitled(earlier.title, earlier.details)
    }

    return TrueChange { happenings: [happening] }
  }

  (old_answer, new_answer) = (before.answers.get(id), after.answers.get(id))
  reply = match new_answer {
    some(answer) => after.replies.get((id, answer.reply_id))
    none => before.replies.get((id, old_answer?.reply_id else return TrueChange {}))
  }

  author_id = reply?.author_id else ""  // An answer with no reply is for an invariant to refuse.
  TrueChange { author_id, happenings: happenings_between(old_answer, new_answer, tx) }
}

// This is empty if nothing has changed, or if it's a mix of changes that a history can't tell.
fn happenings_between(old_answer: Answer?, new_answer: Answer?, tx: Tx) -> List<Happening> {
  if old_answer == new_answer { return [] }
  earlier = old_answer else return [:accepted]
  later = new_answer else return [if earlier.challenge is none { :retired_ended } else { :retired }]
  if later.reply_id != earlier.reply_id { return [:replaced] }
  if is_kept_and_confirmed(earlier, later, tx) { return [:kept, :confirmed(later.life.lifespan)] }
  if later.life != earlier.life
      and later.challenge == earlier.challenge
      and later.ending == earlier.ending {
    return [:confirmed(later.life.lifespan)]
  }

  if later.life != earlier.life or later.checker_id != earlier.checker_id { return [] }
  if later.ending != earlier.ending {
    if later.challenge != earlier.challenge { return [] }
    day = later.ending?.date.day else return [:end_date_removed]
    earlier_day = earlier.ending?.date.day else return [:end_date_set(day)]
    return if day == earlier_day { [] } else { [:end_date_moved(day)] }
  }

  if later.challenge is some(challenge) { return [:challenged(challenge.what_changed)] }
  [if earlier.challenge?.challenger_id == tx.user_id { :withdrew } else { :kept }]
}
