// How one piece of advice may change, for `State.rules`. In each rule `was` is none for advice
// that's being added, and `now` is none for advice that's being removed.
import ./records { Advice }

pub fn keeps_its_place(was: Advice?, now: Advice?, user_id: Str) -> Bool {
  after = now else return was is none
  before = was else return after.author_id == user_id
  after.author_id == before.author_id and after.question_id == before.question_id
}

pub fn only_author_edits(was: Advice?, now: Advice?, user_id: Str) -> Bool {
  (some(before), some(after)) = (was, now) else return true
  if after.content == before.content { return after.version == before.version }
  before.author_id == user_id and after.version == before.version + 1
}
