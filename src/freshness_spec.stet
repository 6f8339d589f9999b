// What the brief means by fresh and stale, for the claims on queries and mutations. This calls none
// of the code that it judges, so keep its sums apart from those in shelf_life.stet.
import ../share/shelf_life { ShelfLife }
import ../share/status { Status }
import ./state { Answer, State }

// When a lifespan runs out, in microseconds since 1970.
pub spec fn runs_out(life: ShelfLife) -> Int {
  life.since.micros() + life.lifespan.days * 86_400_000_000
}

pub spec fn status_at(answer: Answer, now: Moment) -> Status {
  if answer.challenge is not none { return :reopened }
  if now.micros() < runs_out(answer.life) { :fresh } else { :stale }
}

// Returns their questions' ids.
pub spec fn answers_that_are(status: Status, db: State, now: Moment) -> [Text] {
  db.answers.entries()
    .filter(((_, answer)) => status_at(answer, now) == status)
    .map(((id, _)) => id)
}
