// How the register of checkers and its log may change.
import ../state { State }

pub fn goes_in_log(before: State, after: State) -> Bool {
  after.qualifications.all_changes(before.qualifications, (key, _, _) => {
    has_new_entry(before, after, key)
  })
}

fn has_new_entry(before: State, after: State, key: (Text, Text)) -> Bool {
  claim if after.register_log.has_same_origin(before.register_log)
      and is_logged(before, after, key) {
    result
  }

  // `all_changes` reads just the new entries, so this looks for one by denying that there's none.
  not after.register_log.all_changes(before.register_log, (_, _, added) => {
    not (added is some(entry) and (entry.person_id, entry.trade.name) == key)
  })
}

pub spec fn is_logged(before: State, after: State, key: (Text, Text)) -> Bool {
  any id: Text {
    before.register_log.row(id) is none
      and after.register_log.row(id) is some(entry)
      and (entry.person_id, entry.trade.name) == key
  }
}

pub fn log_is_true(before: State, after: State, user_id: Str, at: Moment) -> Bool {
  after.register_log.all_changes(before.register_log, (_, was, now) => {
    (none, some(entry)) = (was, now) else return true
    key = (entry.person_id, entry.trade.name)
    entry.leader_id == user_id
      and entry.at == at
      and entry.qualification == after.qualifications.get(key)
      and entry.qualification != before.qualifications.get(key)
  })
}
