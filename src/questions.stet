// Asking a question, and looking after it.
import calls { Edit, Seen }
import server/backend { Tx }
import ./access
import ./records { Problem, Question }
import ./state { State }

// Returns the new question's id.
export mutation ask(edit db: State, edit tx: Tx, problem: Problem) -> Text {
  access.check_room(db, access.actor(tx))
  id = tx.new_id()
  db.questions.insert(id, Question { asker_id: tx.user_id, asked_at: tx.now, problem })
  id
}

export mutation reword(edit db: State, edit tx: Tx, id: Text, change: Edit<Problem>) -> Problem {
  who = access.actor(tx)
  saved = access.question(db, who, id, :reword)
  access.check_room(db, who)
  problem = change.over(saved.problem)
  db.questions.put(id, Question { ..saved, problem })
  problem
}

export mutation delete(edit db: State, edit tx: Tx, id: Text, seen: Seen<Problem>) {
  saved = access.question(db, access.actor(tx), id, :delete)
  seen.check_unchanged(saved.problem)
  db.questions.remove(id)
}

export mutation set_closed(edit db: State, edit tx: Tx, id: Text, is_closed: Bool) {
  saved = access.question(db, access.actor(tx), id, :close)
  db.questions.put(id, Question { ..saved, is_closed })
}
