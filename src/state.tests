// These tests break each rule in `State.rules` on purpose. The mutations never do, so nothing else
// would notice if a rule were weakened or removed.
import ./questions { problem_titled }
import ./records { Closing, Content, Objection, Signature }

const now = Moment.epoch()

// Ann has asked two questions, and Bo has answered one. Cy checks wood, and has signed for it. Di
// checks fabric, and has objected. Ed checked fabric until yesterday.
fn sample_state() -> State {
  var sample = State {}
  for id in ["rib", "skid"] { sample.questions.insert(id, question_by("ann")) }
  sample.advice.insert("scarf", Advice {
    ..advice_by("bo"),
    signatures: [signed("cy", :wood)],
    objections: [objection_by("di")],
  })

  sample.history.insert(("scarf", "1"), event_by("bo"))
  sample.qualifications.insert(("cy", "wood"), open_ended)
  sample.qualifications.insert(("di", "fabric"), open_ended)
  sample.qualifications.insert(("ed", "fabric"), Qualification {
    last_day: time.Date.of(1969, 12, 31),
  })

  sample.register_log.insert("1", entry_for("cy"))
  sample
}

fn question_by(asker_id: Str) -> Question {
  Question { asker_id, asked_at: now, problem: problem_titled("Cracked rib") }
}

fn advice_by(author_id: Str) -> Advice {
  content = Content { text: "Scarf it.", trades: [:wood, :fabric] }
  Advice { question_id: "rib", author_id, given_at: now, content }
}

fn signed(signer_id: Str, trade: Trade) -> Signature {
  Signature { trade, signer_id, signed_at: now }
}

fn objection_by(objector_id: Str) -> Objection {
  Objection { trade: :fabric, objector_id, reason: "Too small.", raised_at: now, version: 1 }
}

fn event_by(actor_id: Str) -> Event { Event { at: now, actor_id, version: 1, deed: :withdrew } }

// Returns whether the rules let `user_id` make this edit to the sample.
fn is_allowed(user_id: Str, role: Role = :member, make_edit: fn(edit State)) -> Bool {
  before = sample_state()
  var after = copy before, tx = saved_state.fake_tx(user_id, now, role.rank())
  make_edit(edit after)
  saved_state.run_rules(before, after, edit tx)
  tx.broken_rule is none
}

// The same, for saving advice along with a line of history.
fn may_save(user_id: Str, role: Role = :member, id: Str, advice: Advice) -> Bool {
  is_allowed(user_id, role, db => {
    db.advice.put(id, advice)
    db.history.insert((id, "2"), event_by(user_id))
  })
}

// The same, for an edit to Bo's advice.
fn may_change(user_id: Str, role: Role = :member, change: fn(edit Advice)) -> Bool {
  var advice = sample_state().advice.get("scarf") else never
  change(edit advice)
  may_save(user_id, role, "scarf", advice)
}

test "only a leader can set someone else's name" {
  expect is_allowed("ann", db => db.names.put("ann", "Ann"))
  expect not is_allowed("bo", db => db.names.put("ann", "Ann"))
  expect is_allowed("bo", :leader, db => db.names.put("ann", "Ann"))
}

test "nobody asks in someone else's name" {
  expect is_allowed("ann", db => db.questions.put("new", question_by("ann")))
  expect not is_allowed("bo", db => db.questions.put("new", question_by("ann")))
}

fn retitle(edit db: State, id: Str) { _ = db.questions.update(id, it => it.problem.title = "Spar") }

test "only its asker rewords a question, and only they or a leader close it" {
  closed = Question { ..question_by("ann"), is_closed: true }
  expect is_allowed("ann", db => retitle(edit db, "skid"))
  expect not is_allowed("lea", :leader, db => retitle(edit db, "skid"))
  expect is_allowed("lea", :leader, db => db.questions.put("rib", closed))
  expect not is_allowed("bo", db => db.questions.put("rib", closed))
  expect not is_allowed("bo", db => db.questions.remove("skid"))
}

test "a question that has advice stays as it was asked" {
  expect not is_allowed("ann", db => retitle(edit db, "rib"))
  expect not is_allowed("ann", :leader, db => db.questions.remove("rib"))
}

test "advice is never erased, and keeps its author and question" {
  expect may_save("cy", :member, "new", advice_by("cy"))
  expect not may_save("cy", :member, "new", advice_by("bo"))
  expect not is_allowed("bo", :leader, db => {
    db.advice.remove("scarf")
    db.history.insert(("scarf", "2"), event_by("bo"))
  })

  expect not may_change("bo", advice => advice.author_id = "di")
  expect not may_change("bo", advice => advice.question_id = "spar")
}

fn reword(edit advice: Advice) {
  advice.content.text = "Glue it."
  advice.version += 1
  advice.signatures.clear()
}

test "only its author edits advice, which makes a new version" {
  expect may_change("bo", advice => reword(edit advice))
  expect not may_change("lea", :leader, advice => reword(edit advice))
  expect not may_change("bo", advice => {
    advice.content.trades = [:wood]
    advice.signatures.clear()
  })

  expect not may_change("bo", advice => advice.version = 0)
}

test "only its author or a leader withdraws advice, which is final" {
  expect may_change("bo", advice => advice.withdrawn_by = "bo")
  expect may_change("lea", :leader, advice => advice.withdrawn_by = "lea")
  expect not may_change("cy", advice => advice.withdrawn_by = "cy")

  var before = sample_state(), tx = saved_state.fake_tx("bo", now)
  var after = copy before
  _ = before.advice.update("scarf", advice => advice.withdrawn_by = "lea")
  after.history.insert(("scarf", "2"), event_by("bo"))
  saved_state.run_rules(before, after, edit tx)
  expect tx.broken_rule is not none
}

test "nobody signs their own advice" {
  var before = sample_state(), tx = saved_state.fake_tx("bo", now)
  before.qualifications.insert(("bo", "fabric"), open_ended)
  var after = copy before
  _ = after.advice.update("scarf", advice => advice.signatures.push(signed("bo", :fabric)))
  after.history.insert(("scarf", "2"), event_by("bo"))
  saved_state.run_rules(before, after, edit tx)
  expect tx.broken_rule?.text() == "nobody signs their own advice"
}

test "any edit clears the signatures" {
  expect not may_change("bo", advice => {
    advice.content.text = "Glue it."
    advice.version += 1
  })

  presigned = Advice { ..advice_by("di"), signatures: [signed("cy", :wood)] }
  expect not may_save("di", :member, "new", presigned)
}

test "people sign as themselves, while qualified" {
  expect may_change("di", advice => advice.signatures.push(signed("di", :fabric)))
  expect not may_change("cy", advice => advice.signatures.push(signed("di", :fabric)))
  expect not may_change("cy", advice => advice.signatures.push(signed("cy", :fabric)))
  expect not may_change("ed", advice => advice.signatures.push(signed("ed", :fabric)))
}

test "only its signer takes back a signature" {
  expect may_change("cy", advice => advice.signatures.clear())
  expect not may_change(each("bo", "lea"), :leader, advice => advice.signatures.clear())
}

test "people object as themselves, while qualified" {
  expect may_change("di", advice => advice.objections.push(objection_by("di")))
  expect not may_change("cy", advice => advice.objections.push(objection_by(each("cy", "di"))))
  expect not may_change("ed", advice => advice.objections.push(objection_by("ed")))
}

fn may_close(user_id: Str, role: Role = :member) -> Bool {
  closing = Closing { closer_id: user_id, at: now, overruled_because: none }
  may_change(user_id, role, advice => advice.objections[0].closing = closing)
}

test "an objection is only ever closed, by its checker or a leader, and never by the author" {
  expect may_close("di") and may_close("lea", :leader)
  expect not may_close("cy") and not may_close("bo", :leader)
  expect not may_change("di", advice => advice.objections.clear())
  expect not may_change("di", advice => advice.objections[0].reason = "Fine.")
}

const open_ended = Qualification { last_day: none }

test "only a leader records or ends a qualification" {
  expect is_allowed("lea", :leader, db => db.qualifications.put(("bo", "metal"), open_ended))
  expect is_allowed("lea", :leader, db => db.qualifications.remove(("cy", "wood")))
  expect not is_allowed("bo", db => db.qualifications.put(("bo", "metal"), open_ended))
  expect not is_allowed("bo", db => db.qualifications.remove(("cy", "wood")))
}

test "each change to advice goes in its history" {
  expect not is_allowed("cy", db => db.advice.put("new", advice_by("cy")))
}

test "the history and the register's log only grow" {
  expect not is_allowed("bo", :leader, db => db.history.put(("scarf", "1"), event_by("cy")))
  expect not is_allowed("bo", :leader, db => db.history.remove(("scarf", "1")))
  expect is_allowed("lea", :leader, db => db.register_log.put("2", entry_for("bo")))
  expect not is_allowed("lea", :leader, db => db.register_log.put("1", entry_for("bo")))
  expect not is_allowed("lea", :leader, db => db.register_log.remove("1"))
}

fn entry_for(person_id: Str) -> RegisterEntry {
  RegisterEntry { at: now, leader_id: "lea", person_id, trade: :wood, qualification: open_ended }
}
