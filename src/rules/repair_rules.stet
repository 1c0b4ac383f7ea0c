// How repairs and aircraft may change.
import time
import ../doubt
import ../records { Repair }
import ../standing
import ../state { State }

pub fn start_on_checked_advice(before: State, after: State, today: time.Date) -> Bool {
  after.repairs.all_changes(before.repairs, (_, was, now) => {
    (none, some(started)) = (was, now) else return true
    followed = before.advice.get(started.advice_id) else return false
    standing.of(before, followed, today) is :checked
  })
}

pub fn begin_true(before: State, after: State, user_id: Str, at: Moment, today: time.Date) -> Bool {
  after.repairs.all_changes(before.repairs, (_, was, now) => {
    (none, some(started)) = (was, now) else return true
    followed = before.advice.get(started.advice_id) else return false
    started.starter_id == user_id
      and started.started_at == at
      and started.history_size == before.history_size(started.advice_id)
      and started.ending is none
      and started.clearances.is_empty()
      and after.aircraft.has(started.aircraft_key)
      and started.version == followed.version
      and before.words_at(started.advice_id, started.writing_id) == followed.content
      and started.trades == followed.content.trades
      and started.signatures
        == followed.signatures.filter(it => standing.counts(before, followed, it, today))
  })
}

pub fn only_grow(before: State, after: State) -> Bool {
  after.aircraft.all_old_rows(before.aircraft, _ => false)
    and after.handovers.all_old_rows(before.handovers, _ => false)
    and after.repairs.all_changes(before.repairs, (_, was, now) => {
      earlier = was else return true
      later = now else return false
      later == Repair { ..earlier, ending: later.ending, clearances: later.clearances }
        and (earlier.ending is none or later.ending == earlier.ending)
        and later.clearances.size >= earlier.clearances.size
        and every i, clearance in earlier.clearances { later.clearances[i] == clearance }
    })
}

pub fn ended_by_repairer(
  before: State,
  after: State,
  user_id: Str,
  is_leader: Bool,
  at: Moment,
) -> Bool {
  after.repairs.all_changes(before.repairs, (id, was, now) => {
    (some(earlier), some(later)) = (was, now) else return true
    (none, some(ending)) = (earlier.ending, later.ending) else return true
    (before.repairer_of(id, earlier) == user_id or is_leader)
      and ending.ender_id == user_id
      and ending.at == at
      and ending.history_size == before.history_size(earlier.advice_id)
  })
}

pub fn not_finished_in_doubt(before: State, after: State) -> Bool {
  after.repairs.all_changes(before.repairs, (_, was, now) => {
    (some(earlier), some(later)) = (was, now) else return true
    (none, some(:finished)) = (earlier.ending, later.ending?.outcome) else return true
    doubt.story_of(before, earlier.advice_id).remaining(earlier).is_empty()
  })
}

pub fn one_under_way(before: State, after: State) -> Bool {
  after.repairs.all_changes(before.repairs, (_, was, now) => {
    (none, some(started)) = (was, now) else return true
    after.count_under_way(started.aircraft_key, started.advice_id) <= 1
  })
}

pub fn leave_advice_alone(before: State, after: State) -> Bool {
  (after.repairs.all_changes(before.repairs, (_, _, _) => false)
      and after.handovers.all_changes(before.handovers, (_, _, _) => false))
    or after.advice.all_changes(before.advice, (_, _, _) => false)
}
