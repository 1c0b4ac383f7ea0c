// Signing advice for a trade, and taking a signature back.
import calls { Seen }
import server/backend { Tx }
import ../share/trades { Trade }
import ./access
import ./advice { Version }
import ./history
import ./records { Advice, Signature }
import ./standing
import ./state { State }
import ./workshop_time

export mutation sign(edit db: State, edit tx: Tx, seen: Seen<Version>, trade: Trade) {
  spec today = workshop_time.day_of(old tx.now)
  claim succeeds
    == ((old db).advice.row(seen.value.advice_id) is some(was)
      and was.version == seen.value.number
      and was.withdrawn_by is none
      and was.content.trades.has(trade)
      and standing.could_cover(old db, was, tx.user_id, trade, today)
      and not was.is_signed_by(tx.user_id, trade)
      and every it in was.objections { it.objector_id != tx.user_id or it.closing is not none })

  // A signature is only for the version that its signer saw, and for the trade that they chose.
  claim if succeeds {
    db.advice.row(seen.value.advice_id) is some(now)
      and now.version == seen.value.number
      and now.is_signed_by(tx.user_id, trade)
  }

  (who, id) = (access.actor(tx), seen.value.advice_id)
  var saved = access.advice(db, who, id, :read)
  advice.check_version(seen, saved)
  access.refuse_if(access.signing_refusal(db, who, saved, trade))
  saved.signatures.push(Signature { trade, signer_id: who.id, signed_at: tx.now })
  history.note(edit db, edit tx, id, saved.version, :signed(trade))
  db.advice.put(id, saved)
}

// This can only make advice less trusted, so it works from an old screen too.
export mutation take_back(edit db: State, edit tx: Tx, id: Text, trade: Trade) {
  claim succeeds == ((old db).advice.row(id) is some(was) and was.is_signed_by(tx.user_id, trade))
  claim if succeeds {
    db.advice.row(id) is some(now) and not now.is_signed_by(tx.user_id, trade)
  }

  who = access.actor(tx)
  var saved = access.advice(db, who, id, :read)
  if not saved.is_signed_by(who.id, trade) {
    fail calls.invalid("You have no signature for {trade.word()} on this advice.")
  }

  saved.signatures.retain(it => it.signer_id != who.id or it.trade != trade)
  history.note(edit db, edit tx, id, saved.version, :took_back(trade))
  db.advice.put(id, saved)
}
