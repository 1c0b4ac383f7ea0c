// A slow, plain workshop with one question, written from the brief and NOTES.md. It shares no code
// with the server, which workshop.tests compares with it.
import ../share/trades { Trade }
import ./duties { Duty }
import ./records { Outcome }
import ./standing { Standing }

// These are in the order of their names. Ann asked the question, and Lea is a leader.
pub type Person = ann | bo | cy | lea

// `number` is a piece of advice's place among those given, and `seen` is the version on the screen.
// For a clearance, `seen` is how many alarms the screen showed, and for a handover, how many
// handovers.
pub type Step =
  | give(text: Text, trades: List<Trade>)
  | revise(number: Int, text: Text, trades: List<Trade>)
  | withdraw(number: Int, seen: Int)
  | sign(number: Int, seen: Int, trade: Trade)
  | take_back(number: Int, trade: Trade)
  | object(number: Int, seen: Int, trade: Trade)
  | lift(number: Int, seen: Int, objection: Int)
  | set_aside(number: Int, seen: Int, objection: Int)
  | set_closed(Bool)
  | qualify(person: Person, trade: Trade, last_day: Int?)
  | disqualify(person: Person, trade: Trade)
  | start(number: Int, seen: Int, aircraft: Int)
  | end(repair: Int, outcome: Outcome)
  | hand_over(repair: Int, seen: Int, to: Person)
  | clear(repair: Int, seen: Int, trade: Trade)

// `is_answered` is whether the author has made an edit since it was raised, and `written_since` has
// the numbers of all the advice that has been given or edited since.
pub data Objection {
  by: Person,
  trade: Trade,
  version: Int,
  is_open: Bool = true,
  is_answered: Bool = false,
  written_since: List<Int> = [],
}

pub data Answer {
  author: Person,
  text: Text,
  trades: List<Trade>,
  version: Int = 1,
  signed: List<(Person, Trade)> = [],
  objections: List<Objection> = [],
  is_withdrawn: Bool = false,
}

// A repair. `standing_signatures` are those that it kept and that are still on the advice. `needed`
// is empty unless it's in doubt, and `actors` are those behind its alarms and clearances. `by`
// has it now, and each of its `handovers` is who did that, from whom and to whom.
pub data Work {
  by: Person,
  number: Int,
  aircraft: Int,
  text: Text,
  trades: List<Trade>,
  kept: List<(Person, Trade)>,
  standing_signatures: List<(Person, Trade)>,
  outcome: Outcome? = none,
  alarm_count: Int = 0,
  needed: List<Trade> = [],
  cleared: List<Trade> = [],
  actors: List<Person> = [],
  handovers: List<(Person, Person, Person)> = [],
}

pub fn Work.remaining(self) -> List<Trade> {
  Trade.all.filter(it => @needed.has(it) and not @cleared.has(it))
}

pub data Model {
  today: Int = 0,
  last_days: Map<(Person, Trade), Int?> = Map(),
  answers: List<Answer> = [],
  is_closed: Bool = false,
  works: List<Work> = [],
  mails: List<Person> = [],
}

pub fn Model.could_cover(self, person: Person, answer: Answer, trade: Trade) -> Bool {
  last_day = @last_days.get((person, trade)) else return false
  person != answer.author and @today <= (last_day else @today)
}

pub fn Model.uncovered(self, answer: Answer) -> List<Trade> {
  answer.trades.filter(trade => {
    not Person.all.any(it => answer.signed.has((it, trade)) and @could_cover(it, answer, trade))
  })
}

pub fn Model.standing(self, answer: Answer) -> Standing {
  if answer.is_withdrawn { return :withdrawn }
  if answer.objections.any(it => it.is_open) { return :objected }
  if @uncovered(answer).is_empty() { :checked } else { :uncovered }
}

pub fn Model.allows(self, who: Person, step: Step) -> Bool {
  match step {
    :give(_, _) => not @is_closed and @answers.count(it => it.author == who) < 20
    :revise(n, _, _) => who == @answers[n].author and not @answers[n].is_withdrawn
    :withdraw(n, seen) => @stands_at(n, seen) and (who == @answers[n].author or who is :lea)
    :sign(n, seen, trade) => @stands_at(n, seen)
      and @answers[n].trades.has(trade)
      and @could_cover(who, @answers[n], trade)
      and not @answers[n].signed.has((who, trade))
      and not @answers[n].objections.any(it => it.by == who and it.is_open)
    :take_back(n, trade) => @answers[n].signed.has((who, trade))
    :object(n, _, trade) => not @answers[n].is_withdrawn and @could_cover(who, @answers[n], trade)
    :lift(n, seen, i) => @answers[n].version == seen and @open_objection_by(n, i) == who
    :set_aside(n, seen, i) => @answers[n].version == seen
      and who is :lea
      and who != @answers[n].author
      and @open_objection_by(n, i) is some(:ann | :bo | :cy)
    :set_closed(_) => who is :ann | :lea
    :qualify(_, _, _) | :disqualify(_, _) => who is :lea
    :start(n, seen, aircraft) => @answers[n].version == seen
      and @standing(@answers[n]) is :checked
      and not @works.any(it => it.number == n and it.aircraft == aircraft and it.outcome is none)
    :end(r, outcome) => (who == @works[r].by or who is :lea)
      and @works[r].outcome is none
      and (outcome is :abandoned or @works[r].needed.is_empty())
    :hand_over(r, seen, to) => (who == @works[r].by or who is :lea)
      and @works[r].outcome is none
      and seen == @works[r].handovers.size
      and to != @works[r].by
    :clear(r, seen, trade) => seen == @works[r].alarm_count
      and @works[r].remaining().has(trade)
      and @could_clear(who, @works[r], trade)
  }
}

pub fn Model.could_clear(self, person: Person, work: Work, trade: Trade) -> Bool {
  person != work.by
    and not work.handovers.any(it => it.1 == person)
    and @could_cover(person, @answers[work.number], trade)
}

fn Model.stands_at(self, number: Int, version: Int) -> Bool {
  @answers[number].version == version and not @answers[number].is_withdrawn
}

fn Model.open_objection_by(self, number: Int, place: Int) -> Person? {
  objection = try @answers[number].objections.get(place)
  if objection.is_open { objection.by } else { none }
}

pub fn Model.apply(edit self, who: Person, step: Step) {
  match step {
    :give(text, trades) => {
      @note_writing(@answers.size)
      @answers.push(Answer { author: who, text, trades })
    }
    :revise(n, text, trades) => if text != @answers[n].text or trades != @answers[n].trades {
      version = @answers[n].version + 1
      @answers[n] = Answer { ..@answers[n], text, trades, version, signed: [] }
      for edit objection in @answers[n].objections { objection.is_answered = true }
      @note_writing(n)
      @alarm(who, n, trades, _ => true)
    }
    :withdraw(n, _) => {
      @answers[n].is_withdrawn = true
      @alarm(who, n, [], _ => true)
    }
    :sign(n, _, trade) => @answers[n].signed.push((who, trade))
    :take_back(n, trade) => {
      @answers[n].signed.retain(it => it != (who, trade))
      @alarm(who, n, [], work => work.standing_signatures.has((who, trade)))
    }
    :object(n, seen, trade) => {
      @answers[n].signed.retain(it => it.0 != who)
      @answers[n].objections.push(Objection { by: who, trade, version: seen })
      @alarm(who, n, [trade], _ => true)
    }
    :lift(n, _, i) | :set_aside(n, _, i) => @answers[n].objections[i].is_open = false
    :set_closed(is_closed) => @is_closed = is_closed
    :qualify(person, trade, last_day) => @last_days[(person, trade)] = last_day
    :disqualify(person, trade) => _ = @last_days.swap_remove((person, trade))
    :start(number, _, aircraft) => {
      Answer { text, trades, signed, .. } = @answers[number]
      kept = signed.filter(it => @could_cover(it.0, @answers[number], it.1))
      @works.push(Work { by: who, number, aircraft, text, trades, kept, standing_signatures: kept })
    }
    :end(r, outcome) => @works[r].outcome = outcome
    :hand_over(r, _, to) => {
      from = @works[r].by
      @works[r].handovers.push((who, from, to))
      @works[r].by = to
    }
    :clear(r, _, trade) => {
      @works[r].cleared.push(trade)
      @works[r].actors.push(who)
      if @works[r].remaining().is_empty() { @works[r].needed.clear() }
    }
  }

  for edit work in @works {
    work.standing_signatures.retain(it => @answers[work.number].signed.has(it))
  }
}

fn Model.alarm(edit self, who: Person, number: Int, also: [Trade], concerns: fn(Work) -> Bool) {
  for edit work in @works {
    if work.number != number or work.outcome is some(:abandoned) or not concerns(work) { continue }
    if work.needed.is_empty() {
      @mails += Person.all.filter(it => it == work.by or it is :lea)
    }

    work.needed += work.trades + also
    work.cleared.clear()
    work.alarm_count += 1
    work.actors.push(who)
  }
}

// Whether For you lists this repair for someone.
pub fn Model.alerts(self, who: Person, work: Work) -> Bool {
  work.remaining().any(trade => who == work.by or who is :lea or @could_clear(who, work, trade))
}

fn Model.note_writing(edit self, number: Int) {
  for edit answer in @answers {
    for edit objection in answer.objections { objection.written_since.push(number) }
  }
}

// The advice's numbers, in the order that it's listed.
pub fn Model.order(self) -> List<Int> {
  kinds: [Standing] = [:checked, :uncovered, :objected, :withdrawn]
  List.filled_by(@answers.size, n => n).sorted_by(n => {
    (kinds.find(@standing(@answers[n])) else never, @uncovered(@answers[n]).size, n)
  })
}

// The numbers of the other advice whose open objections this piece shows.
pub fn Model.warnings(self, number: Int) -> List<Int> {
  if @answers[number].is_withdrawn { return [] }
  List.filled_by(@answers.size, n => n).filter(n => {
    n != number
      and @answers[n].author == @answers[number].author
      and @answers[n].objections.any(it => it.is_open)
  })
}

// Whether For you asks this of someone.
pub fn Model.asks(self, who: Person, number: Int, duty: Duty, trade: Trade) -> Bool {
  answer = @answers[number]
  if @is_closed or answer.is_withdrawn { return false }
  is_wanted = @standing(answer) is :uncovered and @uncovered(answer).has(trade)
  raised = answer.objections.filter(it => it.is_open and it.trade == trade)
  match duty {
    :sign => is_wanted and @could_cover(who, answer, trade)
    :recheck => raised.any(it => it.by == who and it.version != answer.version)
    :compare => not answer.signed.any(it => it.0 == who)
      and not answer.objections.any(it => it.by == who and it.is_open)
      and @warnings(number).flat_map(n => @answers[n].objections).any(it => {
        it.is_open and it.by == who and it.trade == trade and it.written_since.has(number)
      })
    :mend => who == answer.author and raised.any(it => not it.is_answered)
    :recruit =>
      who is :lea and is_wanted and not Person.all.any(it => @could_cover(it, answer, trade))
    :settle =>
      who is :lea and who != answer.author and @stranded(answer).any(it => it.trade == trade)
  }
}

// An objector is never the author, so they could cover just the trades that they're qualified for.
pub fn Model.stranded(self, answer: Answer) -> List<Objection> {
  answer.objections.filter(it => it.is_open and not @could_cover(it.by, answer, it.trade))
}
