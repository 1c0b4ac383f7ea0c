// How one piece of advice may change, for `State.rules`. In each rule `was` is none for advice
// that's being added, and `now` is none for advice that's being removed.
import time
import ./records { Advice }
import ./state { State }

pub fn keeps_its_place(was: Advice?, now: Advice?, user_id: Str) -> Bool {
  after = now else return was is none
  before = was else return after.author_id == user_id
  after.author_id == before.author_id and after.question_id == before.question_id
}

pub fn only_author_edits(was: Advice?, now: Advice?, user_id: Str) -> Bool {
  (some(before), some(after)) = (was, now) else return true
  if after.content == before.content { return after.version == before.version }
  before.author_id == user_id and after.version > before.version
}

pub fn edit_clears_signatures(was: Advice?, now: Advice?) -> Bool {
  after = now else return true
  was?.content == after.content or after.signatures.is_empty()
}

pub fn signers_are_qualified(
  db: State,
  was: Advice?,
  now: Advice?,
  user_id: Str,
  today: time.Date,
) -> Bool {
  (some(before), some(after)) = (was, now) else return true
  after.signatures.all(
    it => before.signatures.has(it)
      or (it.signer_id == user_id and db.is_qualified(user_id, it.trade, today))
  )
}

pub fn only_signer_takes_back(was: Advice?, now: Advice?, user_id: Str) -> Bool {
  (some(before), some(after)) = (was, now) else return true
  after.content != before.content
    or before.signatures.all(it => it.signer_id == user_id or after.signatures.has(it))
}
