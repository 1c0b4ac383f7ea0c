// Who may do what. Queries and mutations get their rows from these functions, and don't test the
// user themselves.
import calls
import ./records { Question }
import ./state { State }

// Every member may read every question.
pub fn question(db: State, id: Str) -> Question {
  db.questions.get(id) else fail calls.not_found("That question isn't on the board.")
}
