// Four people take random steps, fair and unfair, on the real server and on a plain model. After
// each step, what one of them is shown has to agree with the model.
import calls { CallError, Edit, Seen }
import random
import time
import server/scenarios { TestClient, checkpoint, kill, move_clock, start }
import ../share/trades { Trade }
import ./advice { Version }
import ./aircraft { Record }
import ./alarm_mail { mailed }
import ./board { Progress }
import ./cards { Card }
import ./clearances
import ./desk
import ./duties { Duty }
import ./handovers
import ./main { play }
import ./objections
import ./people { invited }
import ./qualifications
import ./questions { asked, problem_titled }
import ./records { Content, Outcome, Qualification }
import ./repair_lists
import ./repairs { Started, record_of }
import ./signatures
import ./standing { Standing }
import ./thread
import ./workshop_model { Model, Person, Step }

with scenarios

const two_trades: [Trade] = [:wood, :fabric]

const aircraft_names: [records.Registration] = ["D-1", "D-2"]

data Workshop {
  members: List<(TestClient, Text)>,  // each Person's client and id
  question_id: Text,
  advice_ids: List<Text> = [],
  repairs: List<Started> = [],
  alarms_shown: Map<(Int, Int), Int> = Map(),  // by repair, and how many alarms it then had
  model: Model = Model {},
}

test "the server agrees with a plain workshop" (seed: u32) {
  set_time_limit(5m)
  play(() => _ = compare(seed, steps: 100, favors_repairs: seed % 2 == 1))
}

test "it does over a long run too, which meets every standing and every duty" {
  set_time_limit(5m)
  play(() => {
    met = compare(1, steps: 600)
    expect Standing.all.all(it => met.has(it.name)) and Duty.all.all(it => met.has(it.name))
  })
}

test "it does in a workshop full of checkers too, which meets every kind of repair" {
  set_time_limit(5m)
  play(() => {
    met = compare(each(1, 2), steps: 400, favors_repairs: true)
    expect ["finished", "abandoned", "second doubt", "unticked trade"].all(it => met.has(it))
    expect ["handed on", "handed over and in doubt"].all(it => met.has(it))
  })
}

// Returns the names of the standings, duties and kinds of repair that came up.
fn compare(seed: u32, steps: Int, favors_repairs: Bool = false) -> Set<Text> {
  members = Person.all.map(it => invited(it.name, if it is :lea { :leader } else { :member }))
  var workshop = Workshop { question_id: asked(members[0].0), members }
  var rng = random.new(seed), repair_rng = random.new(~seed), met = Set<Text>()
  var handover_rng = random.new(seed ^ 0xffff)
  since = checkpoint()
  workshop.take_step(:bo, :give("Scarf it.", two_trades))
  workshop.take_step(:lea, :qualify(:cy, :wood, none))
  workshop.take_step(:lea, :qualify(:ann, :fabric, none))
  if favors_repairs {
    workshop.take_step(:cy, :give("Glue it.", [:wood]))
    for person in Person.all {
      for trade in two_trades { workshop.take_step(:lea, :qualify(person, trade, none)) }
    }
  }

  for _ in 0..steps {
    match rng.below(40) {
      0 => {
        workshop.check_mail(since)  // A mail that's cut off by a crash may be sent twice.
        kill()
        start([])
      }
      1 => {
        move_clock(24h)
        workshop.model.today += 1
      }
      else => {
        (who, step) = choose(edit rng, workshop.model)

        // These leave little advice checked for long, so few repairs would start.
        is_upsetting = step is not (:sign(_, _, _) | :take_back(_, _) | :lift(_, _, _))
        if not (favors_repairs and is_upsetting and rng.below(3) > 0) {
          workshop.take_step(who, step)
        }
      }
    }

    for _ in 0..if favors_repairs { 3 } else { 1 } {
      (who, step) = choose_for_repair(edit repair_rng, workshop.model) else continue
      workshop.take_step(who, step)
    }

    if choose_handover(edit handover_rng, workshop.model) is some((who, step)) {
      workshop.take_step(who, step)
    }

    viewer = pick(edit rng, Person.all)
    for standing in workshop.check_thread(viewer) { met.add(standing.name) }
    for duty in workshop.check_desk(viewer) { met.add(duty.name) }
    workshop.check_board(viewer)
    for kind in workshop.check_repairs(viewer) { met.add(kind) }
  }

  workshop.check_mail(since)
  met
}

// ## Taking steps

fn pick<T: Copy>(edit rng: random.Rng, choices: [T]) -> T { choices[rng.below(choices.size)] }

// Most steps go to someone who may take them, or little would ever be signed.
fn choose(edit rng: random.Rng, model: Model) -> (Person, Step) {
  number = max(0, model.answers.size - 1 - rng.below(3))
  answer = model.answers[number]
  seen = if rng.below(5) == 0 { 1 } else { answer.version }
  (person, trade) = (pick(edit rng, Person.all), pick(edit rng, two_trades))
  text = if rng.below(2) == 0 { "Scarf it." } else { "Glue it." }
  ticked: List<Trade> = if rng.below(2) == 0 { [trade] } else { copy two_trades }
  objection = answer.objections.size - rng.below(3)
  step: Step = match rng.below(30) {
    0 | 1 => :give(text, ticked)
    2..=4 => :revise(number, text, ticked)
    5 => :withdraw(number, seen)
    6..=13 => :sign(number, seen, trade)
    14 => :take_back(number, trade)
    15 | 16 => :object(number, seen, trade)
    17..=19 => :lift(number, seen, objection)
    20..=22 => :set_aside(number, seen, objection)
    23 => :set_closed(rng.below(3) == 0)
    24 => :qualify(person, trade, none)
    25 | 26 => :qualify(person, trade, model.today + rng.below(2))
    else => :disqualify(person, trade)
  }

  assign(edit rng, model, step)
}

fn choose_for_repair(edit rng: random.Rng, model: Model) -> (Person, Step)? {
  if rng.below(4) == 0 {
    number = max(0, model.answers.size - 1 - rng.below(3))
    seen = if rng.below(5) == 0 { 1 } else { model.answers[number].version }
    return assign(edit rng, model, :start(number, seen, rng.below(aircraft_names.size)))
  }

  if model.works.is_empty() { return none }
  repair = max(0, model.works.size - 1 - rng.below(4))
  seen = model.works[repair].alarm_count - if rng.below(5) == 0 { 1 } else { 0 }
  step: Step = match rng.below(8) {
    0 => :end(repair, pick(edit rng, Outcome.all))
    else => :clear(repair, seen, pick(edit rng, two_trades))
  }

  assign(edit rng, model, step)
}

// These are few, since nobody who has had a repair can clear it.
fn choose_handover(edit rng: random.Rng, model: Model) -> (Person, Step)? {
  if model.works.is_empty() or rng.below(6) > 0 { return none }
  repair = max(0, model.works.size - 1 - rng.below(4))
  seen = model.works[repair].handovers.size - if rng.below(5) == 0 { 1 } else { 0 }
  assign(edit rng, model, :hand_over(repair, seen, pick(edit rng, Person.all)))
}

fn assign(edit rng: random.Rng, model: Model, take step: Step) -> (Person, Step) {
  allowed = Person.all.filter(it => model.allows(it, step))
  is_anyone = allowed.is_empty() or rng.below(4) == 0
  (if is_anyone { pick(edit rng, Person.all) } else { pick(edit rng, allowed) }, step)
}

fn Workshop.take_step(edit self, who: Person, step: Step) {
  @send(who, step) catch e {
    // A step that only `State.rules` stopped would have another kind.
    expect not @model.allows(who, step) and e.kind is :forbidden | :invalid | :not_found
    return
  }

  expect @model.allows(who, step)
  @model.apply(who, step)
  for r, work in @model.works {
    if work.alarm_count > 0 and not @alarms_shown.has((r, work.alarm_count)) {
      shown = record_of(@members[0].0, @repairs[r])
      @alarms_shown[(r, work.alarm_count)] = shown.latest_alarm else never
    }
  }
}

fn Workshop.send(edit self, who: Person, step: Step) fails CallError {
  client = copy @members[Int(who)].0
  match step {
    :give(text, ticked) => {
      (seen, content) = (Seen.of(problem_titled("Cracked rib")), Content { text, trades: ticked })
      @advice_ids.push(client.send(Server.advice.give(@question_id, seen, content)))
    }
    :revise(n, text, ticked) => {
      was = Content { text: @model.answers[n].text, trades: @model.answers[n].trades }
      change = Edit.of(was, Content { text, trades: ticked })
      _ = client.send(Server.advice.revise(@advice_ids[n], change))
    }
    :withdraw(n, seen) => client.send(Server.advice.withdraw(@screen(n, seen)))
    :sign(n, seen, trade) => client.send(Server.signatures.sign(@screen(n, seen), trade))
    :take_back(n, trade) => client.send(Server.signatures.take_back(@advice_ids[n], trade))
    :object(n, seen, trade) =>
      client.send(Server.objections.raise(@screen(n, seen).value, trade, "Too steep."))
    :lift(n, seen, i) => client.send(Server.objections.lift(@screen(n, seen), i))
    :set_aside(n, seen, i) =>
      client.send(Server.objections.set_aside(@screen(n, seen), i, "It's allowed."))
    :set_closed(is_closed) => client.send(Server.questions.set_closed(@question_id, is_closed))
    :qualify(person, trade, last_day) => @record(client, person, trade, lasting_to(last_day))
    :disqualify(person, trade) => @record(client, person, trade, none)
    :start(n, seen, aircraft) => {
      registration = aircraft_names[aircraft]
      id = client.send(Server.repairs.start(@screen(n, seen), registration))
      @repairs.push(Started { registration, id })
    }
    :end(r, outcome) => client.send(Server.repairs.end(@repairs[r].id, outcome, "Done."))
    :hand_over(r, seen, to) =>
      client.send(Server.handovers.add(@repairs[r].id, Seen.of(seen), @members[Int(to)].1))
    :clear(r, seen, trade) => {
      alarm = Seen.of(@alarms_shown.get((r, seen)) else 0)
      client.send(Server.clearances.clear(@repairs[r].id, alarm, trade, "It's sound."))
    }
  }
}

fn Workshop.screen(self, number: Int, version: Int) -> Seen<Version> {
  Seen.of(Version { advice_id: @advice_ids[number], number: version })
}

fn Workshop.record(self, client: TestClient, person: Person, trade: Trade, wanted: Qualification?) {
  saved = @model.last_days.get((person, trade)).map(last_day => lasting_to(last_day))
  _ = client.send(Server.qualifications.set(@members[Int(person)].1, trade, Edit.of(saved, wanted)))
}

// The model's day 0 is the one that a scene starts on.
fn lasting_to(last_day: Int?) -> Qualification {
  days = last_day else return Qualification { last_day: none }
  Qualification { last_day: time.Date.of(2027, 3, 1)?.plus_days(days) }
}

// ## Comparing what's shown

fn Workshop.check_thread(self, viewer: Person) -> List<Standing> {
  shown = @members[Int(viewer)].0.send(Server.thread.get(@question_id)).cards
  order = @model.order()
  expect shown.map(card => card.id) == order.map(n => @advice_ids[n])
  for i, card in shown {
    check_card(card, @model, viewer, order[i])
    expect card.warns_of == @model.warnings(order[i]).map(n => @advice_ids[n])
  }

  shown.map(card => card.standing)
}

fn check_card(card: Card, model: Model, viewer: Person, n: Int) {
  (answer, seen) = (model.answers[n], card.version.number)
  expect card.content.text == answer.text and card.author == answer.author.name
  expect seen == answer.version and card.standing == model.standing(answer)
  expect card.may_revise == model.allows(viewer, :revise(n, "", []))
  expect card.may_start_repair == (model.standing(answer) is :checked)
  expect card.may_withdraw == model.allows(viewer, :withdraw(n, seen))
  expect card.may_object_in == two_trades.filter(it => model.allows(viewer, :object(n, seen, it)))

  expect card.slots.map(slot => slot.trade) == answer.trades
  for slot in card.slots {
    able = Person.all.filter(it => model.could_cover(it, answer, slot.trade))
    signers = answer.signed.filter(it => it.1 == slot.trade).map(it => it.0)
    expect slot.is_covered != model.uncovered(answer).has(slot.trade)
    expect slot.candidates == able.map(it => Text(it.name))
    expect slot.may_sign == model.allows(viewer, :sign(n, seen, slot.trade))
    expect slot.stamps.map(it => (it.signer, it.counts, it.is_mine))
      == signers.map(it => (Text(it.name), able.has(it), it == viewer))
  }

  expect card.objections.size == answer.objections.count(it => it.is_open)
  for note in card.objections {
    raised = answer.objections[note.number]
    expect raised.is_open and note.objector == raised.by.name and note.version == raised.version
    expect note.may_lift == model.allows(viewer, :lift(n, seen, note.number))
    expect note.may_set_aside == model.allows(viewer, :set_aside(n, seen, note.number))
  }
}

fn Workshop.check_desk(self, viewer: Person) -> List<Duty> {
  var expected = List<(Text, Duty, List<Trade>)>()
  for n, id in @advice_ids {
    for duty in Duty.all {
      owed = two_trades.filter(trade => @model.asks(viewer, n, duty, trade))
      if not owed.is_empty() { expected.push((id, duty, owed)) }
    }
  }

  client = @members[Int(viewer)].0
  jobs = client.send(Server.desk.get(job_limits: Map.of(Duty.all, it => (it, Size(1_000))))).jobs
  expect jobs.map(job => (job.advice_id, job.duty, job.trades)) == expected

  // A short list is the start of the whole one, and is still counted in full.
  short = client.send(Server.desk.get(2, Map.of(Duty.all, it => (it, Size(2)))))
  for duty in Duty.all {
    owed = jobs.filter(it => it.duty == duty)
    expect short.jobs.filter(it => it.duty == duty) == owed[..min(2, owed.size)]
    expect (short.job_counts.get(duty) else 0) == owed.size
  }

  alerts = List.filled_by(@repairs.size, r => r).filter(r => @model.alerts(viewer, @model.works[r]))
  expect short.repairs.shown.map(it => it.id)
    == alerts[..min(2, alerts.size)].map(r => @repairs[r].id)
  expect client.send(Server.desk.job_count()) == expected.size + alerts.size
  for job in jobs {
    answer = @model.answers[@advice_ids.find(job.advice_id) else never]
    stranded = if job.duty is :settle { @model.stranded(answer) } else { [] }
    expect job.stranded.map(it => (it.objector, it.trade))
      == stranded.map(it => (Text(it.by.name), it.trade))
  }

  jobs.map(job => job.duty)
}

fn Workshop.check_board(self, viewer: Person) {
  in_force = @model.order().map(n => @model.answers[n]).filter(it => not it.is_withdrawn)
  (progress, shelf): (Progress, board.Shelf) = match in_force.first()
      .map(it => @model.standing(it)) {
    none => (:unanswered, :unanswered)
    some(:checked) => (:checked, :checked)
    some(_) => (:provisional, :provisional)
  }

  shelves: List<board.Shelf> = if @model.is_closed { [:closed] } else { [:open, shelf] }
  found = @members[Int(viewer)].0.send(Server.board.list(shelves[0]))
  expect found.tallies.filter(it => it.count > 0).map(it => it.shelf) == shelves
  expect found.listings.map(it => (it.progress, it.advice_count)) == [(progress, in_force.size)]
  expect found.listings[0].has_objection
    == (in_force.first().map(it => @model.standing(it)) is some(:objected))
  expect found.listings[0].trades.filter(it => not it.is_covered).map(it => it.trade)
    == (in_force.first().map(it => @model.uncovered(it)) else [])
}

// Returns the kinds of repair that it met.
fn Workshop.check_repairs(self, viewer: Person) -> List<Text> {
  client = @members[Int(viewer)].0
  numbers = List.filled_by(@repairs.size, r => r)
  alerts = client.send(Server.desk.get(1_000)).repairs.shown
  expect alerts.map(it => it.id)
    == numbers.filter(r => @model.alerts(viewer, @model.works[r])).map(r => @repairs[r].id)

  lists = client.send(Server.repair_lists.on_question(@question_id, 1_000))
  listed = numbers.sorted_by(r => (@model.works[r].number, @model.works[r].needed.is_empty(), -r))
  expect lists.flat_map(it => it.lines.shown).map(it => (it.id, it.outcome, it.remaining))
    == listed.map(r => (@repairs[r].id, @model.works[r].outcome, @model.works[r].remaining()))
  expect lists.flat_map(it => it.lines.shown).map(it => it.repairer)
    == listed.map(r => Text(@model.works[r].by.name))

  var met = List<Text>(), fleet = List<(Text, Int)>()
  for aircraft, name in aircraft_names {
    order = numbers.filter(r => @model.works[r].aircraft == aircraft).reversed()
    if order.is_empty() { continue }
    fleet.push((name, order.count(r => not @model.works[r].needed.is_empty())))
    shown = client.send(Server.aircraft.get(name)).repairs
    expect shown.map(it => it.id) == order.map(r => @repairs[r].id)
    for i, record in shown {
      check_record(record, @model, viewer, order[i])
      met += kinds_of(record)
    }
  }

  expect client.send(Server.aircraft.list()).map(it => (it.registration, Int(it.doubt_count)))
    == fleet.sorted_by(it => it.1 == 0)
  met
}

fn check_record(record: Record, model: Model, viewer: Person, r: Int) {
  work = model.works[r]
  expect record.repairer == work.by.name and record.ending?.outcome == work.outcome
  expect record.content.text == work.text and record.content.trades == work.trades
  expect record.signatures.map(it => (it.signer, it.trade))
    == work.kept.map(it => (Text(it.0.name), it.1))
  expect record.entries.map(it => it.actor) == work.actors.map(it => Text(it.name))
  expect record.may_end_as == Outcome.all.filter(it => model.allows(viewer, :end(r, it)))

  expect record.starter == (work.handovers.first()?.1 else work.by).name
  expect record.handovers.map(it => (it.by, it.from, it.to))
    == work.handovers.map(it => (Text(it.0.name), Text(it.1.name), Text(it.2.name)))
  expect record.may_hand_over
    == Person.all.any(to => model.allows(viewer, :hand_over(r, record.handover_count, to)))

  expect record.remaining.map(it => it.trade) == work.remaining()
  for remaining in record.remaining {
    able = Person.all.filter(it => model.could_clear(it, work, remaining.trade))
    expect remaining.candidates == able.map(it => Text(it.name))
    expect remaining.may_clear == able.has(viewer)
  }
}

fn kinds_of(record: Record) -> List<Text> {
  var kinds = List<Text>()
  if record.ending is some(ending) { kinds.push(ending.outcome.name) }
  if record.remaining.any(it => not record.content.trades.has(it.trade)) {
    kinds.push("unticked trade")
  }

  has_been_cleared = record.entries.any(it => it.happening is :cleared(_, _, true))
  if has_been_cleared and not record.remaining.is_empty() { kinds.push("second doubt") }
  if record.handover_count > 1 { kinds.push("handed on") }
  if record.handover_count > 0 and not record.remaining.is_empty() {
    kinds.push("handed over and in doubt")
  }

  kinds
}

// The first leader takes no steps, but gets whatever Lea does.
fn Workshop.check_mail(self, since: scenarios.Checkpoint) {
  names = @model.mails.map(it => Text(it.name))
  expect mailed(since) == (names + names.filter(it => it == "lea").map(_ => "admin")).sorted()
}
