// Whether advice counts as checked. That's never saved, but worked out each time it's shown, so it
// changes as soon as a qualification ends.
import time
import ../share/trades { Trade }
import ./records { Advice, Signature }
import ./state { State }

// These are in the order that advice is shown in. All but the first are provisional.
pub type Standing = checked | uncovered | objected | withdrawn

// Advice is shown in the order of its rank: what's checked first, and the rest by how close it is
// to being checked. A question's screen and its row on the board both go by this.
pub type Rank = (Int, Int)

pub fn rank(standing: Standing, uncovered_count: Int) -> Rank { (Int(standing), uncovered_count) }

// The brief's words, for claims to use. The code doesn't call these, so it can't share a slip.
pub spec fn could_cover(
  db: State,
  advice: Advice,
  person_id: Str,
  trade: Trade,
  today: time.Date,
) -> Bool {
  person_id != advice.author_id and db.is_qualified(person_id, trade, today)
}

pub spec fn has_second_signature(
  db: State,
  advice: Advice,
  trade: Trade,
  today: time.Date,
) -> Bool {
  any signature in advice.signatures {
    signature.trade == trade and could_cover(db, advice, signature.signer_id, trade, today)
  }
}

pub fn of(db: State, advice: Advice, today: time.Date) -> Standing {
  spec is_fully_signed = every trade in advice.content.trades {
    has_second_signature(db, advice, trade, today)
  }

  spec is_unopposed = every objection in advice.objections { objection.closing is not none }
  claim (result is :checked) == (is_fully_signed and is_unopposed and advice.withdrawn_by is none)
  claim (result is :objected) == (not is_unopposed and advice.withdrawn_by is none)
  claim (result is :withdrawn) == (advice.withdrawn_by is not none)

  // Nobody is told that advice is checked on its author's word alone.
  claim if result is :checked {
    any signature in advice.signatures { signature.signer_id != advice.author_id }
  }

  if advice.is_withdrawn() { return :withdrawn }
  if advice.objections.any(it => it.is_open()) { return :objected }
  if advice.content.trades.all(trade => is_covered(db, advice, trade, today)) {
    :checked
  } else {
    :uncovered
  }
}

pub fn is_covered(db: State, advice: Advice, trade: Trade, today: time.Date) -> Bool {
  claim result == has_second_signature(db, advice, trade, today)

  advice.signatures.any(it => it.trade == trade and counts(db, advice, it, today))
}

// The rules never let an author's own signature be saved. If one ever were, it still wouldn't
// count.
pub fn counts(db: State, advice: Advice, signature: Signature, today: time.Date) -> Bool {
  claim result == could_cover(db, advice, signature.signer_id, signature.trade, today)

  signature.signer_id != advice.author_id
    and db.is_qualified(signature.signer_id, signature.trade, today)
}

// The ids of the people who could cover a trade for this advice.
pub fn candidates(db: State, advice: Advice, trade: Trade, today: time.Date) -> List<Text> {
  claim every id: Text { result.has(id) == could_cover(db, advice, id, trade, today) }
  claim every i, id in result {
    every j in 0..i { result[j] != id }
  }

  db.qualifications.all()
    .keys()
    .filter(key => key.1 == trade.name)
    .map(key => key.0)
    .filter(id => id != advice.author_id and db.is_qualified(id, trade, today))
}
