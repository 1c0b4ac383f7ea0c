// How a question may change.
import ../state { State }

pub fn asked_as_oneself(before: State, after: State, user_id: Str) -> Bool {
  after.questions.all_changes(before.questions, (_, was, now) => {
    later = now else return true
    earlier = was else return later.asker_id == user_id
    later.asker_id == earlier.asker_id
  })
}

pub fn only_asker_rewords(before: State, after: State, user_id: Str, is_leader: Bool) -> Bool {
  after.questions.all_changes(before.questions, (_, was, now) => {
    earlier = was else return true
    is_reworded = now is some(later) and later.problem != earlier.problem
    earlier.asker_id == user_id or (is_leader and not is_reworded)
  })
}

pub fn fixed_once_answered(before: State, after: State) -> Bool {
  after.questions.all_changes(before.questions, (id, was, now) => {
    was is none or was?.problem == now?.problem or not after.has_advice(id)
  })
}

pub fn keeps_photos(before: State, after: State, user_id: Str, is_leader: Bool) -> Bool {
  after.questions.all_changes(before.questions, (id, was, now) => {
    (some(earlier), some(later)) = (was, now) else return true
    adds_none = later.photos.all(photo => earlier.photos.has(photo))
    removes_none = earlier.photos.all(photo => later.photos.has(photo))
    (adds_none or earlier.asker_id == user_id)
      and (removes_none or is_leader or not before.has_advice(id))
  })
}
