// How one piece of advice may change, for `State.rules`. In each rule `was` is none for advice
// that's being added, and `now` is none for advice that's being removed.
import time
import ./records { Advice, Objection }
import ./state { State }

pub fn keeps_its_place(was: Advice?, now: Advice?, user_id: Str) -> Bool {
  after = now else return was is none
  before = was else return after.author_id == user_id
  after.author_id == before.author_id and after.question_id == before.question_id
}

pub fn only_author_edits(was: Advice?, now: Advice?, user_id: Str) -> Bool {
  (some(before), some(after)) = (was, now) else return true
  if after.content == before.content { return after.version == before.version }
  before.author_id == user_id and after.version > before.version
}

pub fn author_does_not_sign(was: Advice?, now: Advice?) -> Bool {
  after = now else return true
  after.signatures.all(it => {
    it.signer_id != after.author_id or was?.signatures.has(it) == true
  })
}

pub fn edit_clears_signatures(was: Advice?, now: Advice?) -> Bool {
  after = now else return true
  was?.content == after.content or after.signatures.is_empty()
}

pub fn signers_are_qualified(
  db: State,
  was: Advice?,
  now: Advice?,
  user_id: Str,
  today: time.Date,
) -> Bool {
  (some(before), some(after)) = (was, now) else return true
  after.signatures.all(
    it => before.signatures.has(it)
      or (it.signer_id == user_id and db.is_qualified(user_id, it.trade, today))
  )
}

pub fn only_signer_takes_back(was: Advice?, now: Advice?, user_id: Str) -> Bool {
  (some(before), some(after)) = (was, now) else return true
  after.content != before.content
    or before.signatures.all(it => it.signer_id == user_id or after.signatures.has(it))
}

pub fn objectors_are_qualified(
  db: State,
  was: Advice?,
  now: Advice?,
  user_id: Str,
  today: time.Date,
) -> Bool {
  after = now else return true
  every i in (was?.objections.size else 0)..after.objections.size {
    after.objections[i].objector_id == user_id
      and db.is_qualified(user_id, after.objections[i].trade, today)
  }
}

pub fn objections_stay(was: Advice?, now: Advice?, user_id: Str, is_leader: Bool) -> Bool {
  (some(before), some(after)) = (was, now) else return true
  after.objections.size >= before.objections.size and every i, earlier in before.objections {
    after.objections[i] == earlier
      or (is_closed_by(user_id, earlier, after.objections[i])
        and user_id != before.author_id
        and (user_id == earlier.objector_id or is_leader))
  }
}

fn is_closed_by(user_id: Str, was: Objection, now: Objection) -> Bool {
  was.is_open()
    and now.closing?.closer_id == user_id
    and now == Objection { ..was, closing: now.closing }
}
