// Who may do what. Queries and mutations get their rows from these functions, and don't test the
// user themselves.
import calls
import server/backend { User }
import ./records { Question }
import ./roles
import ./state { State }

pub fn is_leader(user: User) -> Bool { roles.with_rank(user.role) is :leader }

// Every member may read every question.
pub fn question(db: State, id: Str) -> Question {
  db.questions.get(id) else fail calls.not_found("That question isn't on the board.")
}
