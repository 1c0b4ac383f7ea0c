// How the signatures on advice may change.
import time
import ../state { State }

pub fn not_by_author(before: State, after: State) -> Bool {
  after.advice.all_changes(before.advice, (_, was, now) => {
    later = now else return true
    later.signatures.all(it => it.signer_id != later.author_id or was?.signatures.has(it) == true)
  })
}

// This also keeps new advice from beginning with any.
pub fn cleared_by_edit(before: State, after: State) -> Bool {
  after.advice.all_changes(before.advice, (_, was, now) => {
    later = now else return true
    was?.content == later.content or later.signatures.is_empty()
  })
}

pub fn by_checker(before: State, after: State, user_id: Str, today: time.Date) -> Bool {
  after.advice.all_changes(before.advice, (_, was, now) => {
    (some(earlier), some(later)) = (was, now) else return true
    later.signatures.all(it => {
      earlier.signatures.has(it)
        or (it.signer_id == user_id and before.is_qualified(user_id, it.trade, today))
    })
  })
}

pub fn only_signer_takes_back(before: State, after: State, user_id: Str) -> Bool {
  after.advice.all_changes(before.advice, (_, was, now) => {
    (some(earlier), some(later)) = (was, now) else return true
    later.content != earlier.content
      or earlier.signatures.all(it => it.signer_id == user_id or later.signatures.has(it))
  })
}
