// Who may see and do what. Queries and mutations get their rows from these functions, and don't
// test the user themselves.
import calls
import server/backend { User }
import ./state { Question, State }

// Every member may read every question, with all that belongs to it.
pub fn question(db: State, _user: User, id: Str) -> Question {
  db.questions.get(id)
    else fail calls.not_found("That question isn't here. It may have been deleted.")
}
