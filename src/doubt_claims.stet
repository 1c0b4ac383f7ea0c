// The rules about alarms and doubt, in their own words. Only claims use these, and doubt.stet is
// proved to meet them. `marks` is the history of the repair's advice.
import time
import ../share/trades { Trade }
import ./aircraft { Record }
import ./doubt { Mark }
import ./records { Repair }
import ./state { State }

spec fn entry_keys(db: State, advice_id: Str) -> [(Text, Text)] {
  db.history.all().under(advice_id).keys()
}

pub spec fn marks_of(db: State, advice_id: Str) -> [Mark] {
  entry_keys(db, advice_id)
    .map(key => db.history.row(key).map(event => doubt.mark_of(event)) else Mark.other)
}

pub spec fn is_alarm(marks: [Mark], repair: Repair, number: Int) -> Bool {
  was_started = repair.history_size <= number
  was_abandoned =
    repair.ending is some(ending) and ending.outcome is :abandoned and ending.history_size <= number
  was_started and not was_abandoned and match marks.get(number) {
    some(:fault(_)) => true
    some(:took_back(signer_id, trade)) => (any kept in repair.signatures {
      kept.signer_id == signer_id and kept.trade == trade
    }) and every i in repair.history_size..number { marks[i] != :signed(signer_id, trade) }
    else => false
  }
}

pub spec fn is_latest_alarm(db: State, repair: Repair, latest: Int) -> Bool {
  marks = marks_of(db, repair.advice_id)
  is_alarm(marks, repair, latest) and every number: Int {
    if is_alarm(marks, repair, number) { number <= latest }
  }
}

// It's one of the repair's trades, or an objection or an edit needs it, whose doubt hasn't ended.
pub spec fn is_needed(marks: [Mark], repair: Repair, trade: Trade) -> Bool {
  repair.trades.has(trade) or any number: Int {
    is_alarm(marks, repair, number)
      and (marks.get(number) is some(:fault(needs)) and needs.has(trade))
      and every it in repair.clearances { it.history_size <= number or not it.ends_doubt }
  }
}

// It's needed, and there's an alarm since which it hasn't been cleared.
pub spec fn remains(marks: [Mark], repair: Repair, trade: Trade) -> Bool {
  is_needed(marks, repair, trade) and any number: Int {
    is_alarm(marks, repair, number)
      and every it in repair.clearances { it.history_size <= number or it.trade != trade }
  }
}

// No doubt ends until every trade ticked by an edit behind it has been cleared since the latest
// alarm. This reads the edit as it's saved, and not its mark. `State.rules` lets neither a doubt
// end nor a repair be finished while another trade is among those `remaining`.
pub proof fn no_ticked_trade_is_skipped(db: State, repair: Repair, edit_number: Int, trade: Trade) {
  require entry_keys(db, repair.advice_id).get(edit_number) is some(key)
    and db.history.row(key)?.deed is some(:edited(content, _))
    and content.trades.has(trade)
  require repair.history_size <= edit_number
  require if repair.ending is some(ending) and ending.outcome is :abandoned {
    edit_number < ending.history_size
  }

  require every it in repair.clearances { it.history_size <= edit_number or not it.ends_doubt }

  claim doubt.story_of(db, repair.advice_id).remaining(repair).has(trade) or every number: Int {
    if is_alarm(marks_of(db, repair.advice_id), repair, number) {
      any it in repair.clearances { it.trade == trade and it.history_size > number }
    }
  }
}

pub spec fn is_in_doubt(db: State, repair: Repair) -> Bool {
  any trade: Trade { remains(marks_of(db, repair.advice_id), repair, trade) }
}

pub spec fn could_clear(
  db: State,
  id: Str,
  repair: Repair,
  person_id: Str,
  trade: Trade,
  today: time.Date,
) -> Bool {
  not db.has_been_repairer(person_id, id, repair)
    and db.advice.row(repair.advice_id)?.author_id != person_id
    and db.is_qualified(person_id, trade, today)
}

// An aircraft's page is sent the words that the repair kept, and just the trades that remain.
pub spec fn shows_repair(shown: Record, db: State) -> Bool {
  db.repairs.row(shown.id) is some(saved)
    and db.words_at(saved.advice_id, saved.writing_id) == shown.content
    and shown.ending?.outcome == saved.ending?.outcome
    and every trade: Trade {
      shown.remaining.any(it => it.trade == trade)
        == remains(marks_of(db, saved.advice_id), saved, trade)
    }
}
