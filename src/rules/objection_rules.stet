// How the objections to advice may change.
import time
import ../records { Advice, Objection }
import ../state { State }

pub fn by_checker(before: State, after: State, user_id: Str, today: time.Date) -> Bool {
  after.advice.all_changes(before.advice, (_, was, now) => {
    later = now else return true
    are_by_checker(before, later.objections, was?.objections.size else 0, user_id, today)
  })
}

// The objections before `first_new` were there already.
pub fn are_by_checker(
  db: State,
  objections: [Objection],
  first_new: Int,
  user_id: Str,
  today: time.Date,
) -> Bool {
  every i, objection in objections {
    i < first_new
      or (objection.objector_id == user_id and db.is_qualified(user_id, objection.trade, today))
  }
}

pub fn begin_open(before: State, after: State) -> Bool {
  after.advice.all_changes(before.advice, (_, was, now) => {
    later = now else return true
    every i, objection in later.objections {
      i < (was?.objections.size else 0)
        or (objection.closing is none
          and objection.objector_id != later.author_id
          and 1 <= objection.version <= later.version)
    }
  })
}

pub fn only_ever_closed(before: State, after: State, user_id: Str, is_leader: Bool) -> Bool {
  after.advice.all_changes(before.advice, (_, was, now) => {
    (some(earlier), some(later)) = (was, now) else return true
    keeps_objections(earlier, later, user_id, is_leader)
  })
}

pub fn keeps_objections(earlier: Advice, later: Advice, user_id: Str, is_leader: Bool) -> Bool {
  later.objections.size >= earlier.objections.size and every i, objection in earlier.objections {
    later.objections[i] == objection
      or (is_closed_by(user_id, objection, later.objections[i])
        and user_id != earlier.author_id
        and (user_id == objection.objector_id or is_leader))
  }
}

// Its own checker lifts an objection, and anyone else has to give a reason.
fn is_closed_by(user_id: Str, earlier: Objection, later: Objection) -> Bool {
  closing = later.closing else return false
  earlier.closing is none
    and closing.closer_id == user_id
    and (closing.overruled_because is none) == (user_id == earlier.objector_id)
    and later == Objection { ..earlier, closing: later.closing }
}
