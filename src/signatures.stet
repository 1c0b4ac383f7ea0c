// Signing advice for a trade, and taking a signature back.
import calls { Seen }
import server/backend { Tx }
import ../share/trades { Trade }
import ./access
import ./advice { Version }
import ./history
import ./records { Advice, Signature }
import ./state { State }

export mutation sign(edit db: State, edit tx: Tx, seen: Seen<Version>, trade: Trade) {
  // A signature is only for the version that its signer saw.
  claim if succeeds {
    db.advice.row(seen.value.advice_id)?.version == seen.value.number
  }

  (who, id) = (access.actor(tx), seen.value.advice_id)
  var saved = access.advice(db, who, id, :read)
  advice.check_version(seen, saved)
  access.refuse_if(access.signing_refusal(db, who, saved, trade))
  saved.signatures.push(Signature { trade, signer_id: who.id, signed_at: tx.now })
  history.note(edit db, edit tx, id, saved.version, :signed(trade))
  db.advice.put(id, saved)
}

// This can only make advice less trusted, so it works from an old screen too.
export mutation take_back(edit db: State, edit tx: Tx, id: Text, trade: Trade) {
  who = access.actor(tx)
  var saved = access.advice(db, who, id, :read)
  if not saved.is_signed_by(who.id, trade) {
    fail calls.invalid("You have no signature for {trade.word()} on this advice.")
  }

  saved.signatures.retain(it => it.signer_id != who.id or it.trade != trade)
  history.note(edit db, edit tx, id, saved.version, :took_back(trade))
  db.advice.put(id, saved)
}
