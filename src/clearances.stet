// Clearing one trade of a repair that's in doubt.
import calls { Seen }
import server/backend { Tx }
import ../share/trades { Trade }
import ./access
import ./doubt
import ./doubt_claims
import ./records { Clearance, Note }
import ./state { State }
import ./workshop_time

// `seen` is the number of the latest alarm that their screen showed.
export mutation clear(
  edit db: State,
  edit tx: Tx,
  id: Text,
  seen: Seen<Int>,
  trade: Trade,
  note: Note,
) {
  spec today = workshop_time.day_of(old tx.now)
  claim succeeds
    == ((old db).repairs.row(id) is some(was)
      and doubt_claims.is_latest_alarm(old db, was, seen.value)
      and doubt_claims.remains(doubt_claims.marks_of(old db, was.advice_id), was, trade)
      and doubt_claims.could_clear(old db, id, was, tx.user_id, trade, today))
  claim if succeeds {
    db.repairs.row(id)?.clearances.last() is some(added)
      and (added.trade, added.note) == (trade, note)
  }

  var saved = access.repair(db, id)
  story = doubt.story_of(db, saved.advice_id)
  remaining = story.remaining(saved)
  access.refuse_if(access.clearing_refusal(db, access.actor(tx), id, saved, remaining, trade))
  if story.latest_alarm(saved) != seen.value {
    fail calls.invalid("This repair has a new alarm. Please read it, and then begin again.")
      .with_code("changed_elsewhere")
  }

  saved.clearances.push(Clearance {
    trade,
    checker_id: tx.user_id,
    at: tx.now,
    history_size: db.history_size(saved.advice_id),
    note,
    ends_doubt: remaining.all(it => it == trade),
  })

  db.repairs.put(id, saved)
}
