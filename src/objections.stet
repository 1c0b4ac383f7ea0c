// Objecting to advice, and closing an objection.
import calls { Seen }
import server/backend { Staff, Tx }
import server/jobs
import ../share/trades { Trade }
import ./access
import ./advice { Version }
import ./history
import ./records { Closing, Deed, Objection, Reason, ReasonPlace }
import ./roles { Role }
import ./rules/objection_rules
import ./standing
import ./state { State }
import ./workshop_time

// An objection is worth keeping even if it comes from an old screen, so this isn't refused after an
// edit. It says which version it was about.
export mutation raise(edit db: State, edit tx: Tx, seen: Version, trade: Trade, reason: Reason) {
  spec today = workshop_time.day_of(old tx.now)
  claim succeeds
    == ((old db).advice.row(seen.advice_id) is some(was)
      and 1 <= seen.number <= was.version
      and was.withdrawn_by is none
      and standing.could_cover(old db, was, tx.user_id, trade, today))

  // Nobody is left able to vouch for advice, but not to warn against it.
  claim if (old db).advice.row(seen.advice_id) is some(was)
      and seen.number == was.version >= 1
      and access.signing_refusal(old db, access.actor(old tx), was, trade) is none {
    succeeds
  }

  claim if succeeds {
    db.advice.row(seen.advice_id) is some(now)
      and now.objections.last() is some(raised)
      and (raised.trade, raised.reason, raised.version) == (trade, reason, seen.number)
      and standing.of(db, now, today) is :objected
  }

  // A full server only takes a small change, so repairs mustn't add to this one.
  claim never uses jobs.Queue.add
  claim if succeeds {
    identical(db, State {
      ..old db,
      advice: db.advice,
      history: db.history,
      follow_ups: db.follow_ups,
    })
  }

  (who, id) = (access.actor(tx), seen.advice_id)
  var saved = access.advice(db, who, id, :read)
  access.refuse_if(access.objecting_refusal(db, who, saved, trade))
  if not (1 <= seen.number <= saved.version) { fail calls.invalid("There's no such version.") }

  // Strangers who fill the server mustn't be able to keep faulty advice checked.
  tx.allow_when_full()

  // Otherwise their signature would count again if a leader set the objection aside.
  signatures_taken_back = saved.signatures.count(it => it.signer_id == who.id)
  saved.signatures.retain(it => it.signer_id != who.id)

  objection = Objection {
    trade,
    objector_id: tx.user_id,
    reason,
    raised_at: tx.now,
    version: seen.number,
  }

  place = ReasonPlace { number: saved.objections.size, size: reason.size }
  saved.objections.push(objection)

  // The proof of the rule about who may object needs this step.
  prove objection_rules.are_by_checker(db, saved.objections, place.number, tx.user_id, who.today)

  history.note(
    edit db,
    edit tx,
    id,
    saved.version,
    :objected(trade, "", signatures_taken_back),
    place,
  )
  db.advice.put(id, saved)
}

// For the checker who raised it, once they're satisfied. `number` is its place in the advice's
// list.
export mutation lift(edit db: State, edit tx: Tx, seen: Seen<Version>, number: Int) {
  claim succeeds == (closable(old db, seen, number, tx.user_id)?.objector_id == tx.user_id)
  claim if succeeds { closing_of(db, seen, number) is not none }

  close(edit db, edit tx, seen, number, overruled_because: none)
}

// For a leader, who has to say why.
export mutation set_aside(
  _: Staff,
  edit db: State,
  edit tx: Tx,
  seen: Seen<Version>,
  number: Int,
  reason: Reason,
) {
  claim succeeds
    == (closable(old db, seen, number, tx.user_id) is some(objection)
      and objection.objector_id != tx.user_id
      and tx.role >= Role.leader.rank())
  claim if succeeds { closing_of(db, seen, number)?.overruled_because == reason }

  close(edit db, edit tx, seen, number, overruled_because: reason)
}

// The objection, if it's open, and is to someone else's advice that still reads as they saw it.
spec fn closable(db: State, seen: Seen<Version>, number: Int, user_id: Str) -> Objection? {
  saved = try db.advice.row(seen.value.advice_id)
  objection = try saved.objections.get(number)
  is_as_seen = saved.version == seen.value.number
  if is_as_seen and objection.closing is none and saved.author_id != user_id {
    objection
  } else {
    none
  }
}

spec fn closing_of(db: State, seen: Seen<Version>, number: Int) -> Closing? {
  db.advice.row(seen.value.advice_id)?.objections.get(number)?.closing
}

fn close(
  edit db: State,
  edit tx: Tx,
  seen: Seen<Version>,
  number: Int,
  overruled_because: Reason?,
) {
  (who, id) = (access.actor(tx), seen.value.advice_id)
  var saved = access.advice(db, who, id, :read)
  objection = saved.objections.get(number) else fail calls.not_found("There's no such objection.")
  how: access.ClosingAction = if overruled_because is none { :lift } else { :set_aside }
  access.refuse_if(access.closing_refusal(who, saved, objection, how))
  advice.check_version(seen, saved)

  deed: Deed = match overruled_because {
    some(because) => :set_aside(objection.reason, because)
    none => :lifted(objection.reason)
  }

  spec was = saved
  saved.objections[number].closing = Closing {
    closer_id: tx.user_id,
    at: tx.now,
    overruled_because,
  }

  // The proof of the rule about closing objections needs this step.
  prove objection_rules.keeps_objections(was, saved, tx.user_id, who.is_leader)

  history.note(edit db, edit tx, id, saved.version, deed)
  db.advice.put(id, saved)
}
