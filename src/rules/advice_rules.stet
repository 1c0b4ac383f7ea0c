// How advice may change.
import ../state { State }

pub fn answers_open_question(before: State, after: State) -> Bool {
  after.advice.all_changes(before.advice, (_, was, now) => {
    (none, some(given)) = (was, now) else return true
    after.questions.get(given.question_id)?.is_closed == false
  })
}

pub fn keeps_its_place(before: State, after: State, user_id: Str) -> Bool {
  after.advice.all_changes(before.advice, (_, was, now) => {
    later = now else return was is none
    earlier = was else return later.author_id == user_id
    later.author_id == earlier.author_id and later.question_id == earlier.question_id
  })
}

pub fn only_author_edits(before: State, after: State, user_id: Str) -> Bool {
  after.advice.all_changes(before.advice, (_, was, now) => {
    (some(earlier), some(later)) = (was, now) else return true
    if later.content == earlier.content { return later.version == earlier.version }
    earlier.author_id == user_id and later.version > earlier.version
  })
}

pub fn withdrawal_is_final(before: State, after: State, user_id: Str, is_leader: Bool) -> Bool {
  after.advice.all_changes(before.advice, (_, was, now) => {
    later = now else return true
    earlier = was else return later.withdrawn_by is none
    later.withdrawn_by == earlier.withdrawn_by
      or (earlier.withdrawn_by is none
        and later.withdrawn_by == user_id
        and (earlier.author_id == user_id or is_leader))
  })
}

// A signer can still take their name off it, and an objection to it can still be closed.
pub fn fixed_once_withdrawn(before: State, after: State) -> Bool {
  after.advice.all_changes(before.advice, (_, was, now) => {
    (some(earlier), some(later)) = (was, now) else return true
    earlier.withdrawn_by is none
      or (later.content == earlier.content
        and later.objections.size == earlier.objections.size
        and later.signatures.all(it => earlier.signatures.has(it)))
  })
}
