// Which handovers a repair may gain. That none is altered or erased is in repair_rules.stet.
import ../state { State }

pub fn by_repairer(before: State, after: State, user_id: Str, is_leader: Bool) -> Bool {
  after.handovers.all_changes(before.handovers, (key, _, _) => {
    repair = before.repairs.get(key.0) else return false
    repair.ending is none and (before.repairer_of(key.0, repair) == user_id or is_leader)
  })
}

pub fn are_true(before: State, after: State, user_id: Str, at: Moment) -> Bool {
  after.handovers.all_changes(before.handovers, (key, _, now) => {
    (some(repair), some(added)) = (before.repairs.get(key.0), now) else return false
    key.1 == before.handover_count(key.0)
      and added.by_id == user_id
      and added.from_id == before.repairer_of(key.0, repair)
      and added.to_id != added.from_id
      and added.at == at
      and added.history_size == before.history_size(repair.advice_id)
  })
}
