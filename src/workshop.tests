// Four people take random steps, fair and unfair, on the real server and on a plain model. After
// each step, what one of them is shown has to agree with the model.
import calls { CallError, Edit, Seen }
import random
import time
import server/scenarios { TestClient, kill, move_clock, start }
import ../share/trades { Trade }
import ./advice { Version }
import ./board { Progress }
import ./cards { Card }
import ./desk { Duty }
import ./main { play }
import ./objections
import ./people { invited }
import ./qualifications
import ./questions { asked, problem_titled }
import ./records { Content, Qualification }
import ./signatures
import ./standing { Standing }
import ./thread
import ./workshop_model { Model, Person, Step }

with scenarios

const two_trades: [Trade] = [:wood, :fabric]

data Workshop {
  members: List<(TestClient, Text)>,  // each Person's client and id
  question_id: Text,
  advice_ids: List<Text> = [],
  model: Model = Model {},
}

test "the server agrees with a plain workshop" (seed: u32) {
  set_time_limit(5m)
  play(() => _ = compare(seed, steps: 100))
}

test "it does over a long run too, which meets every standing and every duty" {
  set_time_limit(5m)
  play(() => {
    met = compare(1, steps: 600)
    expect Standing.all.all(it => met.has(it.name)) and Duty.all.all(it => met.has(it.name))
  })
}

// Returns the names of the standings and duties that came up.
fn compare(seed: u32, steps: Int) -> Set<Text> {
  members = Person.all.map(it => invited(it.name, if it is :lea { :leader } else { :member }))
  var workshop = Workshop { question_id: asked(members[0].0), members }
  var rng = random.new(seed), met = Set<Text>()
  workshop.take_step(:bo, :give("Scarf it.", two_trades))
  workshop.take_step(:lea, :qualify(:cy, :wood, none))
  workshop.take_step(:lea, :qualify(:ann, :fabric, none))
  for _ in 0..steps {
    match rng.below(40) {
      0 => {
        kill()
        start([])
      }
      1 => {
        move_clock(24h)
        workshop.model.today += 1
      }
      else => {
        (who, step) = choose(edit rng, workshop.model)
        workshop.take_step(who, step)
      }
    }

    viewer = pick(edit rng, Person.all)
    for standing in workshop.check_thread(viewer) { met.add(standing.name) }
    for duty in workshop.check_desk(viewer) { met.add(duty.name) }
    workshop.check_board(viewer)
  }

  met
}

// ## Taking steps

fn pick<T: Copy>(edit rng: random.Rng, choices: [T]) -> T { choices[rng.below(choices.size)] }

// Most steps go to someone who may take them, or little would ever be signed.
fn choose(edit rng: random.Rng, model: Model) -> (Person, Step) {
  number = max(0, model.answers.size - 1 - rng.below(3))
  answer = model.answers[number]
  seen = if rng.below(5) == 0 { 1 } else { answer.version }
  (person, trade) = (pick(edit rng, Person.all), pick(edit rng, two_trades))
  text = if rng.below(2) == 0 { "Scarf it." } else { "Glue it." }
  ticked: List<Trade> = if rng.below(2) == 0 { [trade] } else { copy two_trades }
  objection = answer.doubts.size - rng.below(3)
  step: Step = match rng.below(30) {
    0 | 1 => :give(text, ticked)
    2..=4 => :revise(number, text, ticked)
    5 => :withdraw(number, seen)
    6..=13 => :sign(number, seen, trade)
    14 => :take_back(number, trade)
    15 | 16 => :object(number, seen, trade)
    17..=19 => :lift(number, seen, objection)
    20..=22 => :set_aside(number, seen, objection)
    23 => :set_closed(rng.below(3) == 0)
    24 => :qualify(person, trade, none)
    25 | 26 => :qualify(person, trade, model.today + rng.below(2))
    else => :disqualify(person, trade)
  }

  allowed = Person.all.filter(it => model.allows(it, step))
  is_anyone = allowed.is_empty() or rng.below(4) == 0
  (if is_anyone { pick(edit rng, Person.all) } else { pick(edit rng, allowed) }, step)
}

fn Workshop.take_step(edit self, who: Person, step: Step) {
  @send(who, step) catch e {
    // A step that only `State.rules` stopped would have another kind.
    expect not @model.allows(who, step) and e.kind is :forbidden | :invalid | :not_found
    return
  }

  expect @model.allows(who, step)
  @model.apply(who, step)
}

fn Workshop.send(edit self, who: Person, step: Step) fails CallError {
  client = copy @members[Int(who)].0
  match step {
    :give(text, ticked) => {
      (seen, content) = (Seen.of(problem_titled("Cracked rib")), Content { text, trades: ticked })
      @advice_ids.push(client.send(Server.advice.give(@question_id, seen, content)))
    }
    :revise(n, text, ticked) => {
      was = Content { text: @model.answers[n].text, trades: @model.answers[n].trades }
      change = Edit.of(was, Content { text, trades: ticked })
      _ = client.send(Server.advice.revise(@advice_ids[n], change))
    }
    :withdraw(n, seen) => client.send(Server.advice.withdraw(@screen(n, seen)))
    :sign(n, seen, trade) => client.send(Server.signatures.sign(@screen(n, seen), trade))
    :take_back(n, trade) => client.send(Server.signatures.take_back(@advice_ids[n], trade))
    :object(n, seen, trade) =>
      client.send(Server.objections.raise(@screen(n, seen).value, trade, "Too steep."))
    :lift(n, seen, i) => client.send(Server.objections.lift(@screen(n, seen), i))
    :set_aside(n, seen, i) =>
      client.send(Server.objections.set_aside(@screen(n, seen), i, "It's allowed."))
    :set_closed(is_closed) => client.send(Server.questions.set_closed(@question_id, is_closed))
    :qualify(person, trade, last_day) => @record(client, person, trade, lasting_to(last_day))
    :disqualify(person, trade) => @record(client, person, trade, none)
  }
}

fn Workshop.screen(self, number: Int, version: Int) -> Seen<Version> {
  Seen.of(Version { advice_id: @advice_ids[number], number: version })
}

fn Workshop.record(self, client: TestClient, person: Person, trade: Trade, wanted: Qualification?) {
  saved = @model.last_days.get((person, trade)).map(last_day => lasting_to(last_day))
  _ = client.send(Server.qualifications.set(@members[Int(person)].1, trade, Edit.of(saved, wanted)))
}

// The model's day 0 is the one that a scene starts on.
fn lasting_to(last_day: Int?) -> Qualification {
  days = last_day else return Qualification { last_day: none }
  Qualification { last_day: time.Date.of(2027, 3, 1)?.plus_days(days) }
}

// ## Comparing what's shown

fn Workshop.check_thread(self, viewer: Person) -> List<Standing> {
  shown = @members[Int(viewer)].0.send(Server.thread.get(@question_id)).cards
  order = @model.order()
  expect shown.map(card => card.id) == order.map(n => @advice_ids[n])
  for i, card in shown {
    check_card(card, @model, viewer, order[i])
    expect card.warns_of == @model.warnings(order[i]).map(n => @advice_ids[n])
  }

  shown.map(card => card.standing)
}

fn check_card(card: Card, model: Model, viewer: Person, n: Int) {
  (answer, seen) = (model.answers[n], card.version.number)
  expect card.content.text == answer.text and card.author == answer.author.name
  expect seen == answer.version and card.standing == model.standing(answer)
  expect card.may_revise == model.allows(viewer, :revise(n, "", []))
  expect card.may_withdraw == model.allows(viewer, :withdraw(n, seen))
  expect card.may_object_in == two_trades.filter(it => model.allows(viewer, :object(n, seen, it)))

  expect card.slots.map(slot => slot.trade) == answer.trades
  for slot in card.slots {
    able = Person.all.filter(it => model.could_cover(it, answer, slot.trade))
    signers = answer.signed.filter(it => it.1 == slot.trade).map(it => it.0)
    expect slot.is_covered != model.uncovered(answer).has(slot.trade)
    expect slot.candidates == able.map(it => Text(it.name))
    expect slot.may_sign == model.allows(viewer, :sign(n, seen, slot.trade))
    expect slot.stamps.map(it => (it.signer, it.counts, it.is_mine))
      == signers.map(it => (Text(it.name), able.has(it), it == viewer))
  }

  expect card.objections.size == answer.doubts.count(it => it.is_open)
  for note in card.objections {
    doubt = answer.doubts[note.number]
    expect doubt.is_open and note.objector == doubt.by.name and note.version == doubt.version
    expect note.may_lift == model.allows(viewer, :lift(n, seen, note.number))
    expect note.may_set_aside == model.allows(viewer, :set_aside(n, seen, note.number))
  }
}

fn Workshop.check_desk(self, viewer: Person) -> List<Duty> {
  var expected = List<(Text, Duty, List<Trade>)>()
  for n, id in @advice_ids {
    for duty in Duty.all {
      owed = two_trades.filter(trade => @model.asks(viewer, n, duty, trade))
      if not owed.is_empty() { expected.push((id, duty, owed)) }
    }
  }

  jobs = @members[Int(viewer)].0.send(Server.desk.get()).jobs
  expect jobs.map(job => (job.advice_id, job.duty, job.trades)) == expected
  for job in jobs {
    answer = @model.answers[@advice_ids.find(job.advice_id) else never]
    doubts = if job.duty is :settle { @model.stranded(answer) } else { [] }
    expect job.stranded.map(it => (it.objector, it.trade))
      == doubts.map(it => (Text(it.by.name), it.trade))
  }

  jobs.map(job => job.duty)
}

fn Workshop.check_board(self, viewer: Person) {
  in_force = @model.order().map(n => @model.answers[n]).filter(it => not it.is_withdrawn)
  (progress, shelf): (Progress, board.Shelf) = match in_force.first()
      .map(it => @model.standing(it)) {
    none => (:unanswered, :unanswered)
    some(:checked) => (:checked, :checked)
    some(_) => (:provisional, :provisional)
  }

  shelves: List<board.Shelf> = if @model.is_closed { [:closed] } else { [:open, shelf] }
  found = @members[Int(viewer)].0.send(Server.board.list(shelves[0]))
  expect found.tallies.filter(it => it.count > 0).map(it => it.shelf) == shelves
  expect found.listings.map(it => (it.progress, it.advice_count)) == [(progress, in_force.size)]
  expect found.listings[0].has_objection
    == (in_force.first().map(it => @model.standing(it)) is some(:objected))
  expect found.listings[0].trades.filter(it => not it.is_covered).map(it => it.trade)
    == (in_force.first().map(it => @model.uncovered(it)) else [])
}
