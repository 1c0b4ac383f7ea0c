// Whether a repair is in doubt. An *alarm* says that the advice which it followed has failed since
// it started: there has been an edit, an objection or a withdrawal, or a signature that it kept has
// been taken back. A *doubt* lasts from an alarm until each trade that's needed has been cleared
// since the latest one.
//
// Neither is saved: an alarm is an entry in the advice's history. So none can be missed, and an
// objection saves no more for a thousand repairs than for one, which keeps anyone from blocking it
// by starting repairs. `story_of` reads that history once, for all of the advice's repairs.
import ../share/trades { Trade }
import ./doubt_claims
import ./records { Event, Repair }
import ./state { State }

part doubt_index

// ## Doubts

// The trades that have to be cleared. The repair is in doubt while there are any.
pub fn Story.remaining(self, repair: Repair) -> List<Trade> {
  claim every trade: Trade {
    result.has(trade) == doubt_claims.remains(@marks, repair, trade)
  }

  claim result.is_empty() == every trade: Trade { not doubt_claims.remains(@marks, repair, trade) }

  // Nobody is told that a repair is sound until it has been looked at since its advice failed.
  claim if result.is_empty() {
    every number: Int {
      if doubt_claims.is_alarm(@marks, repair, number) {
        every trade in repair.trades {
          any it in repair.clearances { it.trade == trade and it.history_size > number }
        }
      }
    }
  }

  latest = @latest_alarm(repair) else return []
  Trade.all.filter(trade => {
    @is_needed(repair, trade)
      and not repair.clearances.any(it => it.trade == trade and it.history_size > latest)
  })
}

fn Story.is_needed(self, repair: Repair, trade: Trade) -> Bool {
  claim result == doubt_claims.is_needed(@marks, repair, trade)

  last_ended = repair.clearances
    .filter_map(it => if it.ends_doubt { some(it.history_size) } else { none })
    .max()
  start = max(repair.history_size, last_ended else 0)
  repair.trades.has(trade) or @first_between(:need(trade), start, @end_for(repair)) is not none
}

// Whether this entry put the repair in doubt, and wasn't a further alarm during one. Nothing that
// happens later changes the answer.
pub fn Story.begins_doubt(self, repair: Repair, number: Int) -> Bool {
  if not @is_alarm(repair, number) { return false }
  earlier = @last_alarm_before(repair, number) else return true
  repair.clearances.any(it => it.ends_doubt and earlier < it.history_size <= number)
}

// ## Alarms

// All that matters here about an entry in the history. A fault is an edit, an objection or a
// withdrawal, and `needs` are the trades that its alarm adds to a repair's own.
pub type Mark =
  | fault(needs: List<Trade>)
  | signed(signer_id: Text, trade: Trade)
  | took_back(signer_id: Text, trade: Trade)
  | other

pub fn mark_of(event: Event) -> Mark {
  match event.deed {
    :edited(content, _) => :fault(content.trades)
    :objected(trade, _, _) => :fault([trade])
    :withdrew => :fault([])
    :signed(trade) => :signed(event.actor_id, trade)
    :took_back(trade) => :took_back(event.actor_id, trade)
    :gave(_) | :lifted(_) | :set_aside(_, _) => :other
  }
}

// The numbers of all of a repair's alarms, newest first.
pub fn Story.alarms(self, repair: Repair) -> List<Int> {
  claim every number: Int {
    result.has(number) == doubt_claims.is_alarm(@marks, repair, number)
  }

  claim every i in 1..result.size { result[i] < result[i - 1] }

  var found = List<Int>(), end: Int = @marks.size
  while @last_alarm_before(repair, end) is some(last) {
    invariant every number: Int {
      found.has(number) == (number >= end and doubt_claims.is_alarm(@marks, repair, number))
    }

    found.push(last)
    end = last
  }

  found
}

fn Story.is_alarm(self, repair: Repair, number: Int) -> Bool {
  claim result == doubt_claims.is_alarm(@marks, repair, number)

  number < @marks.size and @last_alarm_before(repair, number + 1) == number
}

pub fn Story.latest_alarm(self, repair: Repair) -> Int? {
  claim if result is some(latest) { doubt_claims.is_alarm(@marks, repair, latest) }
  claim every number: Int {
    if doubt_claims.is_alarm(@marks, repair, number) { result is some(latest) and number <= latest }
  }

  @last_alarm_before(repair, @marks.size)
}

// Every alarm is found by this.
fn Story.last_alarm_before(self, repair: Repair, limit: Int) -> Int? {
  claim if result is some(last) { last < limit and doubt_claims.is_alarm(@marks, repair, last) }
  claim every number: Int {
    if number < limit and doubt_claims.is_alarm(@marks, repair, number) {
      result is some(last) and number <= last
    }
  }

  (start, end) = (repair.history_size, min(limit, @end_for(repair)))
  var last = @last_between(:any_fault, start, end)
  if last is some(fault) and fault == end - 1 { return fault }  // Nothing can be later.
  for kept in repair.signatures {
    losing = Topic.taking_back(kept.signer_id, kept.trade)
    if not @has_any(losing) { continue }

    // Once they've signed again, what they take back is a newer signature than the one that's kept.
    signed_again = @first_between(:signing(kept.signer_id, kept.trade), start, end) else end
    last = @last_between(losing, last else start, signed_again) else continue
  }

  last
}

// The number of the first entry that's too late to alarm this repair.
fn Story.end_for(self, repair: Repair) -> Size {
  if repair.ending is some(ending) and ending.outcome is :abandoned {
    min(ending.history_size, @marks.size)
  } else {
    @marks.size
  }
}
