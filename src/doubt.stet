// A repair's alarms, and whether it's in doubt. Neither is saved: an alarm is an entry in the
// advice's history. So none can be missed, and an objection saves no more for a thousand repairs
// than for one, which keeps anyone from blocking it by starting repairs.
import ../share/trades { Trade }
import ./doubt_claims
import ./records { Event, Repair }
import ./state { State }

// All that matters here about an entry in the history. A fault is an edit, an objection or a
// withdrawal, and `needs` are the trades that its alarm adds to a repair's own.
pub type Mark =
  | fault(needs: List<Trade>)
  | signed(signer_id: Text, trade: Trade)
  | took_back(signer_id: Text, trade: Trade)
  | other

pub fn mark_of(event: Event) -> Mark {
  match event.deed {
    :edited(content, _) => :fault(content.trades)
    :objected(trade, _, _) => :fault([trade])
    :withdrew => :fault([])
    :signed(trade) => :signed(event.actor_id, trade)
    :took_back(trade) => :took_back(event.actor_id, trade)
    :gave(_) | :lifted(_) | :set_aside(_, _) => :other
  }
}

// What a repair looks for in the history.
type Topic =
  | any_fault
  | need(Trade)
  | signing(signer_id: Text, trade: Trade)
  | taking_back(signer_id: Text, trade: Trade)

spec fn is_about(mark: Mark, topic: Topic) -> Bool {
  match topic {
    :any_fault => mark is :fault(_)
    :need(trade) => mark is :fault(needs) and needs.has(trade)
    :signing(signer_id, trade) => mark == :signed(signer_id, trade)
    :taking_back(signer_id, trade) => mark == :took_back(signer_id, trade)
  }
}

fn topics_of(mark: Mark) -> List<Topic> {
  claim every topic: Topic { result.has(topic) == is_about(mark, topic) }

  match mark {
    :fault(needs) => [Topic.any_fault] + needs.map(trade => Topic.need(trade))
    :signed(signer_id, trade) => [:signing(signer_id, trade)]
    :took_back(signer_id, trade) => [:taking_back(signer_id, trade)]
    :other => []
  }
}

// One piece of advice's history, which all of its repairs share. An entry's number is its place in
// `marks`. `numbers` has those on each topic, in order, so that each of thousands of repairs
// needn't look through thousands of entries.
pub type Story { pub readonly marks: List<Mark>, numbers: Map<Topic, List<Int>> }
  claim lists_in_order(@numbers, @marks, @marks.size) and lists_all(@numbers, @marks, @marks.size)

// Each list is in order, and has only entries on its topic that are before `end`.
spec fn lists_in_order(numbers: Map<Topic, List<Int>>, marks: [Mark], end: Int) -> Bool {
  every topic, listed in numbers {
    every j, number in listed {
      number < end
        and marks.get(number) is some(mark)
        and is_about(mark, topic)
        and every i in 0..j { listed[i] <= number }
    }
  }
}

// Each entry before `end` is listed under all of its topics.
spec fn lists_all(numbers: Map<Topic, List<Int>>, marks: [Mark], end: Int) -> Bool {
  every topic: Topic {
    every number, mark in marks {
      if number < end and is_about(mark, topic) {
        numbers.get(topic) is some(listed) and listed.has(number)
      }
    }
  }
}

pub fn story_of(db: State, advice_id: Str) -> Story {
  claim result.marks == doubt_claims.marks_of(db, advice_id)

  // The entries' words may be megabytes, so they aren't copied.
  marks = db.history.all().under(advice_id).keys().map(key => {
    db.history.read(key, event => mark_of(event)) else panic("only saved entries are listed")
  })

  var numbers = Map<Topic, List<Int>>()
  for number, mark in marks {
    invariant lists_in_order(numbers, marks, number) and lists_all(numbers, marks, number)

    topics = topics_of(mark)
    for i, topic in topics {
      invariant lists_in_order(numbers, marks, number + 1) and lists_all(numbers, marks, number)
      invariant every done in topics[..i] {
        numbers.get(done) is some(listed) and listed.has(number)
      }

      numbers.get_or_insert(topic, []).push(number)
    }
  }

  Story { marks, numbers }
}

// The number of the first entry on a topic, from `start` on.
fn Story.first_from(self, topic: Topic, start: Int) -> Int? {
  claim if result is some(first) {
    first >= start and @marks.get(first) is some(mark) and is_about(mark, topic)
  }

  claim every number, mark in @marks {
    if number >= start and is_about(mark, topic) { result is some(first) and first <= number }
  }

  numbers = try @numbers.get(topic)
  numbers.get(numbers.partition_point(it => it < start))
}

// The number of the last entry on a topic, before `end`.
fn Story.last_before(self, topic: Topic, end: Int) -> Int? {
  claim if result is some(last) {
    last < end and @marks.get(last) is some(mark) and is_about(mark, topic)
  }

  claim every number, mark in @marks {
    if number < end and is_about(mark, topic) { result is some(last) and number <= last }
  }

  numbers = try @numbers.get(topic)
  numbers.get(numbers.partition_point(it => it < end) - 1)
}

// The number of the first entry that's too late to alarm this repair.
fn Story.end_for(self, repair: Repair) -> Size {
  if repair.ending is some(ending) and ending.outcome is :abandoned {
    min(ending.history_size, @marks.size)
  } else {
    @marks.size
  }
}

pub fn Story.is_alarm(self, repair: Repair, number: Int) -> Bool {
  claim result == doubt_claims.is_alarm(@marks, repair, number)

  if not (repair.history_size <= number < @end_for(repair)) { return false }
  match @marks[number] {
    :fault(_) => true
    :took_back(signer_id, trade) => {
      // If they've signed since the start, this was a newer signature than the one that was kept.
      signing = Mark.signed(signer_id, trade)
      repair.signatures.any(it => it.signer_id == signer_id and it.trade == trade)
        and @marks[repair.history_size..number].find_last_where(it => it == signing) is none
    }
    :signed(_, _) | :other => false
  }
}

pub fn Story.latest_alarm(self, repair: Repair) -> Int? {
  claim if result is some(latest) { doubt_claims.is_alarm(@marks, repair, latest) }
  claim every number: Int {
    if doubt_claims.is_alarm(@marks, repair, number) { result is some(latest) and number <= latest }
  }

  (start, end) = (repair.history_size, @end_for(repair))
  var latest = @last_before(:any_fault, end) else -1
  for kept in repair.signatures {
    signed_again = @first_from(:signing(kept.signer_id, kept.trade), start) else end
    lost =
      @last_before(:taking_back(kept.signer_id, kept.trade), min(signed_again, end)) else continue
    latest = max(latest, lost)
  }

  if latest >= start { latest } else { none }
}

// The trades that have to be cleared. The repair is in doubt while there are any.
pub fn Story.remaining(self, repair: Repair) -> List<Trade> {
  claim every trade: Trade {
    result.has(trade) == doubt_claims.remains(@marks, repair, trade)
  }

  claim result.is_empty() == every trade: Trade { not doubt_claims.remains(@marks, repair, trade) }

  // Nobody is told that a repair is sound until it has been looked at since its advice failed.
  claim if result.is_empty() {
    every number: Int {
      if doubt_claims.is_alarm(@marks, repair, number) {
        every trade in repair.trades {
          any it in repair.clearances { it.trade == trade and it.history_size > number }
        }
      }
    }
  }

  latest = @latest_alarm(repair) else return []
  Trade.all.filter(trade => {
    @is_needed(repair, trade)
      and not repair.clearances.any(it => it.trade == trade and it.history_size > latest)
  })
}

fn Story.is_needed(self, repair: Repair, trade: Trade) -> Bool {
  claim result == doubt_claims.is_needed(@marks, repair, trade)

  last_ended = repair.clearances
    .filter_map(it => if it.ends_doubt { some(it.history_size) } else { none })
    .max()
  start = max(repair.history_size, last_ended else 0)
  repair.trades.has(trade)
    or (@first_from(:need(trade), start) is some(number) and number < @end_for(repair))
}

// Whether this entry put the repair in doubt, and wasn't a further alarm during one. Nothing that
// happens later changes the answer.
pub fn Story.begins_doubt(self, repair: Repair, number: Int) -> Bool {
  if not @is_alarm(repair, number) { return false }
  for earlier in reverse repair.history_size..number {
    if @is_alarm(repair, earlier) {
      return repair.clearances.any(it => it.ends_doubt and earlier < it.history_size <= number)
    }
  }

  true
}

// Visits each repair on one piece of advice, with its id and the trades that remain.
// There may be too many to list, and a full server has only a megabyte or two for a query.
pub fn each_repair_on(db: State, advice_id: Str, visit: fn(Str, Repair, [Trade])) {
  if not db.has_repairs(advice_id) { return }
  story = story_of(db, advice_id)
  for row in db.repairs.all_with_key(it => it.advice, advice_id) {
    row.read(repair => visit(row.key(), repair, story.remaining(repair)))
  }
}

// Visits every repair that's in doubt in the same way, one piece of advice at a time.
pub fn each_repair_in_doubt(db: State, visit: fn(Str, Repair, [Trade])) {
  for row in db.advice.all() {
    each_repair_on(db, row.key(), (id, repair, remaining) => {
      if not remaining.is_empty() { visit(id, repair, remaining) }
    })
  }
}
