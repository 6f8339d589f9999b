// Asking a question.
import server/backend { Tx, User }
import ./state { Details, Question, State, Title }

// The parts of a question that its asker writes.
pub data Wording { title: Title, details: Details = "" }

// Returns the new question's id.
export mutation ask(user: User, edit db: State, edit tx: Tx, wording: Wording) -> Text {
  Wording { title, details } = wording
  id = tx.new_id()
  db.questions.insert(id, Question { asker_id: user.id, asked_at: tx.now, title, details })
  id
}
