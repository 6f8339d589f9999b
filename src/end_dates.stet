// Setting, moving and removing the day on which an answer ends.
import calls { Seen }
import time
import tzdata
import server/backend { Tx, User }
import ../share/shelf_life { EndDate }
import ./access
import ./answers { Version, answer_as_seen, may_amend }
import ./freshness_spec { has_end_date_come }
import ./roles
import ./state { Answer, Ending, State }

spec fn may_change(db: State, user: User, now: Moment, version: Version) -> Bool {
  id = version.question_id
  answer = db.answers.row(id) else return false
  if not version.is_current(db) { return false }
  if roles.is_moderator(user.role) { return true }
  if answer.challenge is not none or has_end_date_come(answer, now) { return false }
  if answer.ending is some(ending) { return ending.setter_id == user.id }
  db.questions.row(id)?.asker_id == user.id
    or db.replies.row((id, answer.reply_id))?.author_id == user.id
}

spec fn is_in_reach(start: Moment?, now: Moment) -> Bool {
  start is some(moment) and 0 < moment.micros() - now.micros() <= 3_650 * 86_400_000_000
}

// This also moves a date. `zone` is the caller's time zone, such as "America/New_York".
export mutation set(
  user: User,
  edit db: State,
  edit tx: Tx,
  seen: Seen<Version>,
  day: time.Date,
  zone: Text,
) {
  spec version = seen.value
  spec is_same = version.end_date?.day == day
  claim succeeds
    == (may_change(old db, user, tx.now, version)
      and (is_same
        or (may_amend(old db, user, version.question_id)
          and is_in_reach(start_of(day, zone), tx.now))))
  claim if is_same { identical(db, old db) }
  claim if succeeds and not is_same {
    db.answers.row(version.question_id)?.ending?.date is some(date)
      and date.day == day
      and date.comes_at == start_of(day, zone)
  }

  id = seen.value.question_id
  answer = answer_as_seen(db, user, tx.now, seen, :change_end_date)
  if answer.ending?.date.day == day { return }

  access.check_may_amend(db, user, id)
  ending = Ending { date: future_date(day, zone, tx.now), setter_id: user.id }
  db.answers.put(id, Answer { ..answer, ending })
  is_new = answer.ending is none
  db.record(edit tx, id, answer, if is_new { :end_date_set(day) } else { :end_date_moved(day) })
}

fn start_of(day: time.Date, zone: Str) -> Moment? { tzdata.load(zone)?.start_of_day(day) }

fn future_date(day: time.Date, zone: Str, now: Moment) -> EndDate {
  comes_at = start_of(day, zone)
    else fail calls.invalid("Your device's time zone isn't known. Please check its settings.")
  if comes_at <= now or comes_at - now > 24h * 3_650 {
    fail calls.invalid("Choose a day after today, and at most 3,650 days away.", field: "day")
  }

  EndDate { day, comes_at, set_at: now }
}

export mutation remove(user: User, edit db: State, edit tx: Tx, seen: Seen<Version>) {
  spec version = seen.value
  claim succeeds
    == (may_change(old db, user, tx.now, version)
      and (version.end_date is none or may_amend(old db, user, version.question_id)))
  claim if succeeds { Version { ..version, end_date: none }.is_current(db) }

  id = seen.value.question_id
  answer = answer_as_seen(db, user, tx.now, seen, :change_end_date)
  if answer.ending is none { return }

  access.check_may_amend(db, user, id)
  db.answers.put(id, Answer { ..answer, ending: none })
  db.record(edit tx, id, answer, :end_date_removed)
}
