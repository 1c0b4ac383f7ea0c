// One question, as its screen shows it.
import server/backend { User }
import ./access
import ./account { name_of }
import ./records { Problem }
import ./state { State }

pub data Thread { id: Text, problem: Problem, asker: Text, asked_at: Moment }

export query get(_user: User, db: State, id: Text) -> Thread {
  question = access.question(db, id)
  Thread {
    id,
    problem: question.problem,
    asker: name_of(db, question.asker_id),
    asked_at: question.asked_at,
  }
}
