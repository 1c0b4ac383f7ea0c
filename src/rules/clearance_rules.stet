// Which clearances a repair may gain.
import time
import ../doubt
import ../state { State }

pub fn not_ones_own(before: State, after: State) -> Bool {
  after.repairs.all_changes(before.repairs, (id, was, now) => {
    (some(earlier), some(later)) = (was, now) else return true
    every i, added in later.clearances {
      i < earlier.clearances.size
        or (not before.has_been_repairer(added.checker_id, id, earlier)
          and before.advice.get(earlier.advice_id)?.author_id != added.checker_id)
    }
  })
}

pub fn by_checker(before: State, after: State, user_id: Str, at: Moment, today: time.Date) -> Bool {
  after.repairs.all_changes(before.repairs, (_, was, now) => {
    (some(earlier), some(later)) = (was, now) else return true
    every i, added in later.clearances {
      i < earlier.clearances.size
        or (added.checker_id == user_id
          and added.at == at
          and added.history_size == before.history_size(earlier.advice_id)
          and before.is_qualified(user_id, added.trade, today))
    }
  })
}

pub fn for_remaining_trade(before: State, after: State) -> Bool {
  after.repairs.all_changes(before.repairs, (_, was, now) => {
    (some(earlier), some(later)) = (was, now) else return true
    added = later.clearances.get(earlier.clearances.size) else return true
    remaining = doubt.story_of(before, earlier.advice_id).remaining(earlier)
    later.clearances.size == earlier.clearances.size + 1
      and remaining.has(added.trade)
      and added.ends_doubt == remaining.all(it => it == added.trade)
  })
}
