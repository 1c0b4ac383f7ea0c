// One question and its advice, as its screen shows them.
import server/backend { Now, User }
import ./access { QuestionAction }
import ./account { name_of }
import ./cards { Card }
import ./records { Problem }
import ./state { State }

// `allowed` is what this member may do to the question.
pub data Thread {
  id: Text,
  problem: Problem,
  asker: Text,
  asked_at: Moment,
  is_closed: Bool,
  allowed: List<QuestionAction>,
  cards: List<Card>,
}

export query get(user: User, now: Now, db: State, id: Text) -> Thread {
  viewer = access.viewer(user, now)
  question = access.question(db, viewer, id, :read)
  Thread {
    id,
    problem: question.problem,
    asker: name_of(db, question.asker_id),
    asked_at: question.asked_at,
    is_closed: question.is_closed,
    allowed: QuestionAction.all.filter(action => {
      access.question_refusal(db, viewer, id, question, action) is none
    }),
    cards: cards.for_question(db, viewer, id),
  }
}
