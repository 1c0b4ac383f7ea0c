// Which names an account may be given.
import ../state { State }

// This only looks at names that change, since accounts from before this rule may share one. A
// leader who is new and names themselves can only be the one that ADMIN_EMAIL adds.
pub fn not_taken(before: State, after: State, user_id: Str, is_leader: Bool) -> Bool {
  after.names.all_changes(before.names, (id, was, now) => {
    name = now else return true
    is_added_at_start = is_leader and id == user_id and was is none
    was == now or is_added_at_start or not after.is_name_taken(name, id)
  })
}
