// One question and its advice, as its screen shows them.
import time
import server/backend { Now, User }
import ./access { QuestionAction }
import ./account { name_of }
import ./card_claims
import ./cards { Card }
import ./records { Problem }
import ./state { State }
import ./workshop_time

// Whoever gave the first advice can't have seen a photo that's later than it.
pub data ShownPhoto { key id: Text, added_at: Moment, is_later_than_advice: Bool }

// `allowed` is what this member may do to the question. `followed` has the ids of the advice that
// has repairs, oldest first. Those repairs are listed by a query of their own.
pub data Thread {
  id: Text,
  problem: Problem,
  asker: Text,
  asked_at: Moment,
  photos: List<ShownPhoto>,
  is_closed: Bool,
  allowed: List<QuestionAction>,
  cards: List<Card>,
  followed: List<Text>,
  as_of: time.Date,
}

export query get(user: User, now: Now, db: State, id: Text) -> Thread {
  spec today = workshop_time.day_of(now)
  claim succeeds == db.questions.has(id)
  claim if succeeds {
    db.questions.row(id)?.problem == result.problem
      and result.as_of == today
      and card_claims.lists_question(result.cards, db, id, today)
      and card_claims.has_checked_first(result.cards)
  }

  claim if succeeds { card_claims.loses_no_objection(result.cards, db) }

  viewer = access.viewer(user, now)
  question = access.question(db, viewer, id, :read)
  shown = cards.for_question(db, viewer, id)
  first_advised_at = shown.map(card => card.given_at).min()
  followed = shown.map(card => card.id).filter(it => db.has_repairs(it)).sorted()
  Thread {
    id,
    problem: question.problem,
    asker: name_of(db, question.asker_id),
    asked_at: question.asked_at,
    photos: question.photos.map(photo => ShownPhoto {
      id: photo.id,
      added_at: photo.added_at,
      is_later_than_advice: first_advised_at is some(advised_at) and advised_at < photo.added_at,
    }),
    is_closed: question.is_closed,
    allowed: QuestionAction.all.filter(action => {
      access.question_refusal(db, viewer, id, question, action) is none
    }),
    cards: shown,
    followed,
    as_of: viewer.today,
  }
}
