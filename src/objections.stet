// Objecting to advice, and closing an objection.
import calls { Seen }
import server/backend { Staff, Tx }
import ../share/trades { Trade }
import ./access
import ./advice { Version }
import ./history
import ./records { Closing, Deed, Objection, Reason }
import ./rules/objection_rules
import ./state { State }

// A doubt is worth keeping even if it comes from an old screen, so this isn't refused after an
// edit. The objection says which version it was about.
export mutation raise(edit db: State, edit tx: Tx, seen: Version, trade: Trade, reason: Reason) {
  (who, id) = (access.actor(tx), seen.advice_id)
  var saved = access.advice(db, who, id, :read)
  access.refuse_if(access.objecting_refusal(db, who, saved, trade))
  if not (1 <= seen.number <= saved.version) { fail calls.invalid("There's no such version.") }

  // Otherwise their signature would count again if a leader set the objection aside.
  signatures_taken_back = saved.signatures.count(it => it.signer_id == who.id)
  saved.signatures.retain(it => it.signer_id != who.id)

  objection = Objection {
    trade,
    objector_id: tx.user_id,
    reason,
    raised_at: tx.now,
    version: seen.number,
  }

  spec first_new = saved.objections.size
  saved.objections.push(objection)

  // The proof of the rule about who may object needs this step.
  prove objection_rules.are_by_checker(db, saved.objections, first_new, tx.user_id, who.today)

  history.note(edit db, edit tx, id, saved.version, :objected(trade, reason, signatures_taken_back))
  db.advice.put(id, saved)
}

// For the checker who raised it, once they're satisfied. `number` is its place in the advice's
// list.
export mutation lift(edit db: State, edit tx: Tx, seen: Seen<Version>, number: Int) {
  close(edit db, edit tx, seen, number, overruled_because: none)
}

// For a leader, who has to say why.
export mutation set_aside(
  _: Staff,
  edit db: State,
  edit tx: Tx,
  seen: Seen<Version>,
  number: Int,
  reason: Reason,
) {
  close(edit db, edit tx, seen, number, overruled_because: reason)
}

fn close(
  edit db: State,
  edit tx: Tx,
  seen: Seen<Version>,
  number: Int,
  overruled_because: Reason?,
) {
  (who, id) = (access.actor(tx), seen.value.advice_id)
  var saved = access.advice(db, who, id, :read)
  objection = saved.objections.get(number) else fail calls.not_found("There's no such objection.")
  how: access.ClosingAction = if overruled_because is none { :lift } else { :set_aside }
  access.refuse_if(access.closing_refusal(who, saved, objection, how))
  advice.check_version(seen, saved)

  deed: Deed = match overruled_because {
    some(because) => :set_aside(objection.reason, because)
    none => :lifted(objection.reason)
  }

  spec was = saved
  saved.objections[number].closing = Closing {
    closer_id: tx.user_id,
    at: tx.now,
    overruled_because,
  }

  // The proof of the rule about closing objections needs this step.
  prove objection_rules.keeps_objections(was, saved, tx.user_id, who.is_leader)

  history.note(edit db, edit tx, id, saved.version, deed)
  db.advice.put(id, saved)
}
