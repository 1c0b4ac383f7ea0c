// One question and its advice, as its screen shows them.
import server/backend { Now, User }
import ./access
import ./account { name_of }
import ./cards { Card }
import ./records { Problem }
import ./state { State }

pub data Thread { id: Text, problem: Problem, asker: Text, asked_at: Moment, cards: List<Card> }

export query get(user: User, now: Now, db: State, id: Text) -> Thread {
  (viewer, question) = (access.viewer(user, now), access.question(db, id))
  Thread {
    id,
    problem: question.problem,
    asker: name_of(db, question.asker_id),
    asked_at: question.asked_at,
    cards: cards.for_question(db, viewer, id),
  }
}
