// Asking a question.
import server/backend { Tx, User }
import ./records { Problem, Question }
import ./state { State }

// Returns the new question's id.
export mutation ask(_user: User, edit db: State, edit tx: Tx, problem: Problem) -> Text {
  id = tx.new_id()
  db.questions.insert(id, Question { asker_id: tx.user_id, asked_at: tx.now, problem })
  id
}
