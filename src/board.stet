// The list of questions.
import server/backend { User }
import ./account
import ./state { Question, State }

// A question as a list shows it.
pub data Summary { key id: Text, title: Text, asker: Text, asked_at: Moment }

fn summarize(db: State, id: Str, question: Question) -> Summary {
  Summary {
    id,
    title: question.title,
    asker: account.name_of(db, question.asker_id),
    asked_at: question.asked_at,
  }
}

// Gives the newest questions first.
export query list(_: User, db: State) -> List<Summary> {
  db.questions.all().reversed().map(row => summarize(db, row.key(), row.value()))
}
