// What the tests in this folder share. They break each rule in `State.rules` on purpose. The
// mutations never do, so nothing else would notice if a rule were weakened or removed. Each refusal
// is expected to name its rule, or one rule could stand in for another unnoticed.
import time
import server/saved_state
import ../../share/trades { Trade }
import ../questions { problem_titled }
import ../records {
  Advice, Clearance, Content, Deed, Ending, Event, Handover, Objection, Qualification, Question,
  RegisterEntry, Repair, Signature,
}
import ../roles { Role }
import ../state { State }

pub const now = Moment.epoch()

// ## Rows

pub fn question_by(asker_id: Str) -> Question {
  Question { asker_id, asked_at: now, problem: problem_titled("Cracked rib") }
}

pub fn advice_by(author_id: Str) -> Advice {
  content = Content { text: "Scarf it.", trades: [:wood, :fabric] }
  Advice { question_id: "rib", author_id, given_at: now, content }
}

pub const glue_it = Content { text: "Glue it.", trades: [:wood, :fabric] }

pub fn reword(edit advice: Advice) {
  advice.content = glue_it
  advice.version += 1
  advice.signatures.clear()
}

pub fn signed(signer_id: Str, trade: Trade) -> Signature {
  Signature { trade, signer_id, signed_at: now }
}

pub fn objection_by(objector_id: Str) -> Objection {
  Objection { trade: :fabric, objector_id, reason: "Too small.", raised_at: now, version: 1 }
}

pub fn event_by(actor_id: Str, deed: Deed = :withdrew) -> Event {
  Event { at: now, actor_id, version: 1, deed }
}

pub const open_ended = Qualification { last_day: none }

pub fn entry_for(person_id: Str) -> RegisterEntry {
  RegisterEntry { at: now, leader_id: "lea", person_id, trade: :wood, qualification: open_ended }
}

pub fn repair_by(starter_id: Str) -> Repair {
  Repair {
    aircraft_key: "D2",
    advice_id: "scarf",
    starter_id,
    started_at: now,
    history_size: 1,
    version: 1,
    writing_id: "1",
    trades: [:wood, :fabric],
    signatures: [signed("cy", :wood), signed("fay", :fabric)],
  }
}

pub fn ending_by(ender_id: Str) -> Ending {
  Ending { outcome: :finished, ender_id, at: now, history_size: 1, note: "Done." }
}

pub fn handover(by_id: Str, from_id: Str, to_id: Str) -> Handover {
  Handover { by_id, from_id, to_id, at: now, history_size: 1 }
}

pub fn cleared(checker_id: Str, trade: Trade, ends_doubt: Bool = false) -> Clearance {
  Clearance { trade, checker_id, at: now, history_size: 2, note: "It's sound.", ends_doubt }
}

// ## Workshops

// Ann has asked two questions, and Bo has answered one. Cy checks wood, and has signed for it. Di
// checks fabric, and has objected. Ed checked fabric until yesterday. Fay checks fabric and metal.
pub fn sample_state() -> State {
  var sample = State {}
  sample.names.insert("cy", "Cy")
  for id in ["rib", "skid"] { sample.questions.insert(id, question_by("ann")) }
  sample.advice.insert("scarf", Advice {
    ..advice_by("bo"),
    signatures: [signed("cy", :wood)],
    objections: [objection_by("di")],
  })

  sample.history.insert(("scarf", "1"), event_by("bo"))
  sample.qualifications.insert(("cy", "wood"), open_ended)
  sample.qualifications.insert(("di", "fabric"), open_ended)
  for trade in ["fabric", "metal"] { sample.qualifications.insert(("fay", trade), open_ended) }
  sample.qualifications.insert(("ed", "fabric"), Qualification {
    last_day: time.Date.of(1969, 12, 31),
  })

  sample.register_log.insert("1", entry_for("cy"))
  sample
}

// The sample, once this has been done to Bo's advice.
pub fn sample_after(change: fn(edit Advice)) -> State {
  var sample = sample_state()
  _ = sample.advice.update("scarf", advice => change(edit advice))
  sample
}

// In this sample, Bo's advice is checked. Cy and Fay have signed it, and so has Ed, who no longer
// counts. Ann has started a repair on D-1.
pub fn sample_with_repair() -> State {
  var sample = sample_after(advice => {
    advice.objections.clear()
    advice.signatures += [signed("ed", :fabric), signed("fay", :fabric)]
  })

  sample.history.put(("scarf", "1"), event_by("bo", :gave(advice_by("bo").content)))
  for key in ["D1", "D2"] { sample.aircraft.insert(key, key) }
  sample.repairs.insert("anns", Repair { ..repair_by("ann"), aircraft_key: "D1" })
  sample
}

// Ann has started a repair on Bo's checked advice, and has handed it to Gus.
pub fn sample_handed_over() -> State {
  var sample = sample_with_repair()
  sample.handovers.insert(("anns", 0), handover("ann", "ann", "gus"))
  sample
}

// Ann has started a repair on Bo's advice, and Di's objection in fabric has put it in doubt.
pub fn sample_in_doubt() -> State {
  var sample = sample_with_repair()
  _ = sample.advice.update("scarf", advice => advice.objections.push(objection_by("di")))
  sample.history.insert(("scarf", "2"), event_by("di", :objected(:fabric, "Too small.", 0)))
  sample
}

// Ann's repair is in doubt for wood and fabric, and Cy has cleared wood.
pub fn sample_half_cleared() -> State {
  var sample = sample_in_doubt()
  _ = sample.repairs.update("anns", repair => repair.clearances.push(cleared("cy", :wood)))
  sample
}

// ## Changes

// Returns the first rule that `user_id` would break by this edit, or none if it's allowed.
pub fn broken_by(
  user_id: Str,
  role: Role = :member,
  before: State = sample_state(),
  make_edit: fn(edit State),
) -> Text? {
  var after = copy before, tx = saved_state.fake_tx(user_id, now, role.rank())
  make_edit(edit after)
  saved_state.run_rules(before, after, edit tx)
  tx.broken_rule.map(rule => "{rule.text()}")
}

// Returns the rule that's broken if `user_id` gives this advice, along with its entry in the
// history.
pub fn giving(user_id: Str, advice: Advice) -> Text? {
  broken_by(user_id, db => {
    db.advice.put("new", advice)
    db.history.insert(("new", "2"), event_by(user_id, :gave(advice.content)))
  })
}

// Returns the rule that's broken if `user_id` makes this change to Bo's advice. The rules about the
// history come last, so `deed` only matters to a change that the others allow.
pub fn changing(
  user_id: Str,
  role: Role = :member,
  before: State = sample_state(),
  deed: Deed = :withdrew,
  change: fn(edit Advice),
) -> Text? {
  broken_by(user_id, role, before, db => {
    _ = db.advice.update("scarf", advice => change(edit advice))
    version = db.advice.get("scarf")?.version else never
    db.history.insert(("scarf", "2"), Event { ..event_by(user_id, deed), version })
  })
}

// Returns the rule that's broken if `user_id` adds this signature to Bo's advice.
pub fn signing(user_id: Str, signature: Signature, before: State = sample_state()) -> Text? {
  changing(user_id, :member, before, :signed(signature.trade), it => it.signatures.push(signature))
}

// Returns the rule that's broken if `user_id` adds this objection to Bo's advice.
pub fn objecting(user_id: Str, objection: Objection, before: State = sample_state()) -> Text? {
  deed = Deed.objected(objection.trade, objection.reason, 0)
  changing(user_id, :member, before, deed, advice => advice.objections.push(objection))
}

// Returns the rule that's broken if Di adds this repair.
pub fn starting(repair: Repair, before: State = sample_with_repair()) -> Text? {
  broken_by("di", before: before, db => db.repairs.insert("new", repair))
}

// Returns the rule that's broken if `user_id` makes this change to Ann's repair.
pub fn amending(
  user_id: Str,
  role: Role = :member,
  before: State = sample_with_repair(),
  change: fn(edit Repair),
) -> Text? {
  broken_by(user_id, role, before, db => _ = db.repairs.update("anns", it => change(edit it)))
}

// Returns the rule that's broken if `user_id` adds this handover to the repair that Ann gave Gus.
pub fn handing(
  user_id: Str,
  added: Handover,
  role: Role = :member,
  before: State = sample_handed_over(),
  key: (Text, Int) = ("anns", 1),
) -> Text? {
  broken_by(user_id, role, before, db => db.handovers.insert(key, added))
}
