// What the brief means by fresh and stale, for the claims on queries and mutations. Keep these sums
// apart from those in shelf_life.stet, which they judge.
import server/backend { Now }
import ../share/shelf_life { ShelfLife }
import ../share/status { Status }
import ./state { Answer, State }

// When a lifespan runs out, in microseconds since 1970.
pub spec fn runs_out(life: ShelfLife) -> Int {
  life.since.micros() + life.lifespan.days * 86_400_000_000
}

pub spec fn has_end_date_come(answer: Answer, now: Moment) -> Bool {
  answer.ending is some(ending) and ending.date.comes_at.micros() <= now.micros()
}

pub spec fn status_at(answer: Answer, now: Moment) -> Status {
  if answer.challenge is not none { return :reopened }
  if has_end_date_come(answer, now) { return :ended }
  if now.micros() < runs_out(answer.life) { :fresh } else { :stale }
}

pub spec fn true_status(db: State, question_id: Str, now: Moment) -> Status {
  if db.answers.row(question_id) is some(answer) { status_at(answer, now) } else { :open }
}

pub spec fn true_best_before(answer: Answer) -> Int {
  ending = answer.ending else return runs_out(answer.life)
  min(runs_out(answer.life), ending.date.comes_at.micros())
}

// A part of a day counts as one. If the clock has been set back, it's still at most the lifespan.
pub spec fn true_days_left(answer: Answer, now: Moment) -> Int {
  min(
    max(0, (true_best_before(answer) - now.micros()).ceil_div(86_400_000_000)),
    answer.life.lifespan.days,
  )
}

// Whether the last person to accept or confirm the answer was the one who wrote it.
pub spec fn is_truly_unchecked(db: State, question_id: Str) -> Bool {
  answer = db.answers.row(question_id) else return false
  db.replies.row((question_id, answer.reply_id))?.author_id == answer.checker_id
}

// Whether it's someone else's answer, and would be stale if it weren't challenged.
pub spec fn is_confirmable_once_kept(
  db: State,
  question_id: Str,
  user_id: Str,
  now: Moment,
) -> Bool {
  answer = db.answers.row(question_id) else return false
  db.replies.row((question_id, answer.reply_id))?.author_id != user_id
    and runs_out(answer.life) <= now.micros()
    and not has_end_date_come(answer, now)
}

// Returns their questions' ids.
pub spec fn answers_that_are(status: Status, db: State, now: Moment) -> [Text] {
  db.answers.entries()
    .filter(((_, answer)) => status_at(answer, now) == status)
    .map(((id, _)) => id)
}

// The page works out the best-before date, and the server the badge beside it.
pub proof fn goes_stale_on_its_date(life: ShelfLife, now: Now) {
  claim (now < life.ends_at()) == (now.micros() < runs_out(life))
}
