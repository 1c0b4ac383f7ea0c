// The list of questions.
import server/backend { User }
import ./account { name_of }
import ./records { Question }
import ./state { State }

pub data Listing { key id: Text, title: Text, glider: Text, asker: Text, asked_at: Moment }

// Gives the newest questions first.
export query list(_user: User, db: State) -> List<Listing> {
  db.questions.all().reversed().map(row => listing(db, row.key(), row.value()))
}

fn listing(db: State, id: Str, question: Question) -> Listing {
  Listing {
    id,
    title: question.problem.title,
    glider: question.problem.glider,
    asker: name_of(db, question.asker_id),
    asked_at: question.asked_at,
  }
}
