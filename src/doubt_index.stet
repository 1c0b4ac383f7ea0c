// An index of one piece of advice's history, so that each of thousands of repairs needn't look
// through thousands of entries. doubt.stet says what's made of the entries that it finds.
part of doubt

// What a repair looks for in the history.
type Topic =
  | any_fault
  | need(Trade)
  | signing(signer_id: Text, trade: Trade)
  | taking_back(signer_id: Text, trade: Trade)

spec fn is_about(mark: Mark, topic: Topic) -> Bool {
  match topic {
    :any_fault => mark is :fault(_)
    :need(trade) => mark is :fault(needs) and needs.has(trade)
    :signing(signer_id, trade) => mark == :signed(signer_id, trade)
    :taking_back(signer_id, trade) => mark == :took_back(signer_id, trade)
  }
}

fn topics_of(mark: Mark) -> List<Topic> {
  claim every topic: Topic { result.has(topic) == is_about(mark, topic) }

  match mark {
    :fault(needs) => [Topic.any_fault] + needs.map(trade => Topic.need(trade))
    :signed(signer_id, trade) => [:signing(signer_id, trade)]
    :took_back(signer_id, trade) => [:taking_back(signer_id, trade)]
    :other => []
  }
}

// One piece of advice's history, which all of its repairs share. An entry's number is its place in
// `marks`. `numbers` has those on each topic, in order.
pub type Story { pub readonly marks: List<Mark>, numbers: Map<Topic, List<Int>> }
  claim lists_in_order(@numbers, @marks, @marks.size) and lists_all(@numbers, @marks, @marks.size)

// Each list is in order, and has only entries on its topic that are before `end`.
spec fn lists_in_order(numbers: Map<Topic, List<Int>>, marks: [Mark], end: Int) -> Bool {
  every topic, listed in numbers {
    every j, number in listed {
      number < end
        and marks.get(number) is some(mark)
        and is_about(mark, topic)
        and every i in 0..j { listed[i] <= number }
    }
  }
}

// Each entry before `end` is listed under all of its topics.
spec fn lists_all(numbers: Map<Topic, List<Int>>, marks: [Mark], end: Int) -> Bool {
  every topic: Topic {
    every number, mark in marks {
      if number < end and is_about(mark, topic) {
        numbers.get(topic) is some(listed) and listed.has(number)
      }
    }
  }
}

pub fn story_of(db: State, advice_id: Str) -> Story {
  claim result.marks == doubt_claims.marks_of(db, advice_id)

  // The entries' words may be megabytes, so they aren't copied.
  marks = db.history.all().under(advice_id).keys().map(key => {
    db.history.read(key, event => mark_of(event)) else panic("only saved entries are listed")
  })

  var numbers = Map<Topic, List<Int>>()
  for number, mark in marks {
    invariant lists_in_order(numbers, marks, number) and lists_all(numbers, marks, number)

    topics = topics_of(mark)
    for i, topic in topics {
      invariant lists_in_order(numbers, marks, number + 1) and lists_all(numbers, marks, number)
      invariant every done in topics[..i] {
        numbers.get(done) is some(listed) and listed.has(number)
      }

      numbers.get_or_insert(topic, []).push(number)
    }
  }

  Story { marks, numbers }
}

fn Story.has_any(self, topic: Topic) -> Bool {
  claim every mark in @marks {
    if is_about(mark, topic) { result }
  }

  @numbers.has(topic)
}

// The number of the first entry on a topic, from `start` on and before `end`.
fn Story.first_between(self, topic: Topic, start: Int, end: Int) -> Int? {
  claim if result is some(first) {
    start <= first < end and @marks.get(first) is some(mark) and is_about(mark, topic)
  }

  claim every number, mark in @marks {
    if start <= number < end and is_about(mark, topic) { result is some(first) and first <= number }
  }

  numbers = try @numbers.get(topic)
  found = try numbers.get(numbers.partition_point(it => it < start))
  if found < end { found } else { none }
}

// The number of the last entry on a topic, from `start` on and before `end`.
fn Story.last_between(self, topic: Topic, start: Int, end: Int) -> Int? {
  claim if result is some(last) {
    start <= last < end and @marks.get(last) is some(mark) and is_about(mark, topic)
  }

  claim every number, mark in @marks {
    if start <= number < end and is_about(mark, topic) { result is some(last) and number <= last }
  }

  numbers = try @numbers.get(topic)
  found = try numbers.get(numbers.partition_point(it => it < end) - 1)
  if found >= start { found } else { none }
}
