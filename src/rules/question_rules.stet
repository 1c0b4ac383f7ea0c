// How a question may change.
import ../state { State }

pub fn asked_as_oneself(before: State, after: State, user_id: Str) -> Bool {
  after.questions.all_new_values(before.questions, it => it.asker_id, id => id == user_id)
}

pub fn only_asker_rewords(before: State, after: State, user_id: Str, is_leader: Bool) -> Bool {
  after.questions.all_changes(before.questions, (_, was, now) => {
    earlier = was else return true
    is_reworded = now is some(later) and later.problem != earlier.problem
    earlier.asker_id == user_id or (is_leader and not is_reworded)
  })
}

pub fn fixed_once_answered(before: State, after: State) -> Bool {
  after.questions.all_changes(before.questions, (id, was, now) => {
    was is none or was?.problem == now?.problem or not after.has_advice(id)
  })
}
