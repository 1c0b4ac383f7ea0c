// How the signatures on advice may change.
import time
import ../records { Advice }
import ../state { State }

pub fn not_by_author(before: State, after: State) -> Bool {
  after.advice.all_changes(before.advice, (_, was, now) => {
    later = now else return true
    later.signatures.all(it => it.signer_id != later.author_id or was?.signatures.has(it) == true)
  })
}

// This also keeps new advice from beginning with any.
pub fn cleared_by_edit(before: State, after: State) -> Bool {
  after.advice.all_changes(before.advice, (_, was, now) => {
    later = now else return true
    was?.content == later.content or later.signatures.is_empty()
  })
}

pub fn by_checker(before: State, after: State, user_id: Str, today: time.Date) -> Bool {
  after.advice.all_changes(before.advice, (_, was, now) => {
    (some(earlier), some(later)) = (was, now) else return true
    later.signatures.all(it => {
      earlier.signatures.has(it)
        or (it.signer_id == user_id and before.is_qualified(user_id, it.trade, today))
    })
  })
}

pub fn once_for_ticked_trade(before: State, after: State) -> Bool {
  after.advice.all_changes(before.advice, (_, was, now) => {
    (some(earlier), some(later)) = (was, now) else return true
    later.signatures.all(it => {
      earlier.signatures.has(it)
        or (later.content.trades.has(it.trade) and not earlier.is_signed_by(it.signer_id, it.trade))
    })
  })
}

// Otherwise their signature would count again if a leader set the objection aside.
pub fn not_beside_own_objection(before: State, after: State) -> Bool {
  after.advice.all_changes(before.advice, (_, was, now) => {
    (some(earlier), some(later)) = (was, now) else return true
    later.signatures.all(it => {
      not is_opposed_by(it.signer_id, later)
        or (earlier.signatures.has(it) and is_opposed_by(it.signer_id, earlier))
    })
  })
}

fn is_opposed_by(person_id: Str, advice: Advice) -> Bool {
  advice.objections.any(it => it.objector_id == person_id and it.closing is none)
}

pub fn only_signer_takes_back(before: State, after: State, user_id: Str) -> Bool {
  after.advice.all_changes(before.advice, (_, was, now) => {
    (some(earlier), some(later)) = (was, now) else return true
    later.content != earlier.content
      or earlier.signatures.all(it => it.signer_id == user_id or later.signatures.has(it))
  })
}
