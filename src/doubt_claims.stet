// The rules about alarms and doubt, in their own words. Only claims use these, and doubt.stet is
// proved to meet them. `marks` is the history of the repair's advice.
import ../share/trades { Trade }
import ./doubt { Mark }
import ./records { Repair }
import ./state { State }

pub spec fn marks_of(db: State, advice_id: Str) -> [Mark] {
  db.history.all().under(advice_id).values().map(event => doubt.mark_of(event))
}

pub spec fn is_alarm(marks: [Mark], repair: Repair, number: Int) -> Bool {
  was_started = repair.history_size <= number
  was_abandoned =
    repair.ending is some(ending) and ending.outcome is :abandoned and ending.history_size <= number
  was_started and not was_abandoned and match marks.get(number) {
    some(:edited_or_withdrew | :objected(_)) => true
    some(:took_back(signer_id, trade)) => (any kept in repair.signatures {
      kept.signer_id == signer_id and kept.trade == trade
    }) and every i in repair.history_size..number { marks[i] != :signed(signer_id, trade) }
    else => false
  }
}

// It's one of the repair's trades, or that of an objection behind this doubt.
pub spec fn is_needed(marks: [Mark], repair: Repair, trade: Trade) -> Bool {
  repair.trades.has(trade) or any number: Int {
    is_alarm(marks, repair, number) and marks.get(number) == some(Mark.objected(trade))
  }
}

pub spec fn remains(marks: [Mark], repair: Repair, trade: Trade) -> Bool {
  is_needed(marks, repair, trade) and any number: Int { is_alarm(marks, repair, number) }
}

pub spec fn is_in_doubt(db: State, repair: Repair) -> Bool {
  any trade: Trade { remains(marks_of(db, repair.advice_id), repair, trade) }
}
