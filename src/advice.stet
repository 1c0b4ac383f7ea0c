// Giving advice, editing it and withdrawing it.
import calls { Edit, Seen }
import server/backend { Tx }
import ../share/trades { Trade }
import ./access
import ./history
import ./records { Advice, Content, Problem }
import ./roles { Role }
import ./room
import ./state { State }

// The advice as someone saw it when they decided something about it. The number goes up with each
// edit, so it differs even if the words have been changed and changed back.
pub data Version { advice_id: Text, number: Int }

pub fn check_version(seen: Seen<Version>, saved: Advice) {
  claim succeeds == (seen.value.number == saved.version)

  if seen.value.number != saved.version {
    fail calls.invalid("This advice has been edited since you opened it. Please read it again.")
      .with_code("changed_elsewhere")
  }
}

// `seen` is the question that was answered, which may have been reworded since. Returns the
// advice's id.
export mutation give(
  edit db: State,
  edit tx: Tx,
  question_id: Text,
  seen: Seen<Problem>,
  content: Content,
) -> Text {
  claim succeeds
    == ((old db).questions.row(question_id) is some(asked)
      and asked.problem == seen.value
      and not asked.is_closed
      and (old db).room_taken_by(tx.user_id) < room.bytes_per_member
      and (old db).advice_count(question_id) < room.advice_per_question
      and (old db).advice_count_by(tx.user_id, question_id) < room.advice_per_author)
  claim if succeeds {
    db.advice.row(result) is some(given)
      and given.question_id == question_id
      and given.content == tidied(content)
  }

  who = access.actor(tx)
  question = access.question(db, who, question_id, :answer)
  access.check_room(db, who)
  access.check_room_on_question(db, who, question_id)
  seen.check_unchanged(question.problem, "The question has been reworded. Please read it again.")
  id = tx.new_id()
  advice = Advice { question_id, author_id: tx.user_id, given_at: tx.now, content: tidied(content) }
  history.note(edit db, edit tx, id, advice.version, :gave(advice.content))
  db.advice.insert(id, advice)
  id
}

// An edit clears every signature, including any that the author's screen hadn't shown. Saving the
// form as it was isn't an edit.
export mutation revise(edit db: State, edit tx: Tx, id: Text, change: Edit<Content>) -> Content {
  who = access.actor(tx)
  var saved = access.advice(db, who, id, :revise)
  content = tidied(change.over(saved.content))
  if content == saved.content { return content }

  access.check_room(db, who)
  signatures_cleared = saved.signatures.size
  saved.content = content
  saved.version += 1
  saved.signatures.clear()
  history.note(edit db, edit tx, id, saved.version, :edited(content, signatures_cleared))
  db.advice.put(id, saved)
  content
}

// Puts the trades in their usual order, so that unticking one and ticking it again changes nothing.
fn tidied(content: Content) -> Content {
  // A trade that was dropped would need no signature.
  claim every trade: Trade { result.trades.has(trade) == content.trades.has(trade) }
  claim result.text == content.text and result.source == content.source

  Content { ..content, trades: Trade.all.filter(trade => content.trades.has(trade)) }
}

// The advice stays on the board, since someone may already have followed it.
export mutation withdraw(edit db: State, edit tx: Tx, seen: Seen<Version>) {
  claim succeeds
    == ((old db).advice.row(seen.value.advice_id) is some(was)
      and was.version == seen.value.number
      and was.withdrawn_by is none
      and (was.author_id == tx.user_id or tx.role >= Role.leader.rank()))
  claim if succeeds {
    db.advice.row(seen.value.advice_id)?.withdrawn_by == tx.user_id
  }

  id = seen.value.advice_id
  saved = access.advice(db, access.actor(tx), id, :withdraw)
  check_version(seen, saved)
  history.note(edit db, edit tx, id, saved.version, :withdrew)
  db.advice.put(id, Advice { ..saved, withdrawn_by: tx.user_id })
}
