// These tests break each rule in `State.rules` on purpose. The mutations never do, so nothing else
// would notice if a rule were weakened or removed. Each refusal is expected to name its rule, or
// one rule could stand in for another unnoticed.
import server/backend_uploads { SavedFile }
import ./questions { problem_titled }
import ./records {
  Clearance, Closing, Content, Deed, Ending, Objection, Photo, ReasonPlace, Signature,
}

const now = Moment.epoch()

// Ann has asked two questions, and Bo has answered one. Cy checks wood, and has signed for it. Di
// checks fabric, and has objected. Ed checked fabric until yesterday. Fay checks fabric and metal.
fn sample_state() -> State {
  var sample = State {}
  sample.names.insert("cy", "Cy")
  for id in ["rib", "skid"] { sample.questions.insert(id, question_by("ann")) }
  sample.advice.insert("scarf", Advice {
    ..advice_by("bo"),
    signatures: [signed("cy", :wood)],
    objections: [objection_by("di")],
  })

  sample.history.insert(("scarf", "1"), event_by("bo"))
  sample.qualifications.insert(("cy", "wood"), open_ended)
  sample.qualifications.insert(("di", "fabric"), open_ended)
  for trade in ["fabric", "metal"] { sample.qualifications.insert(("fay", trade), open_ended) }
  sample.qualifications.insert(("ed", "fabric"), Qualification {
    last_day: time.Date.of(1969, 12, 31),
  })

  sample.register_log.insert("1", entry_for("cy"))
  sample
}

fn question_by(asker_id: Str) -> Question {
  Question { asker_id, asked_at: now, problem: problem_titled("Cracked rib") }
}

fn advice_by(author_id: Str) -> Advice {
  content = Content { text: "Scarf it.", trades: [:wood, :fabric] }
  Advice { question_id: "rib", author_id, given_at: now, content }
}

fn signed(signer_id: Str, trade: Trade) -> Signature {
  Signature { trade, signer_id, signed_at: now }
}

fn objection_by(objector_id: Str) -> Objection {
  Objection { trade: :fabric, objector_id, reason: "Too small.", raised_at: now, version: 1 }
}

fn event_by(actor_id: Str, deed: Deed = :withdrew) -> Event {
  Event { at: now, actor_id, version: 1, deed }
}

// Returns the first rule that `user_id` would break by this edit, or none if it's allowed.
fn broken_by(
  user_id: Str,
  role: Role = :member,
  before: State = sample_state(),
  make_edit: fn(edit State),
) -> Text? {
  var after = copy before, tx = saved_state.fake_tx(user_id, now, role.rank())
  make_edit(edit after)
  saved_state.run_rules(before, after, edit tx)
  tx.broken_rule.map(rule => "{rule.text()}")
}

// The same, for giving new advice along with its line of history.
fn giving(user_id: Str, advice: Advice) -> Text? {
  broken_by(user_id, db => {
    db.advice.put("new", advice)
    db.history.insert(("new", "2"), event_by(user_id, :gave(advice.content)))
  })
}

// The same, for a change to Bo's advice. The rules about the history come last, so `deed` only
// matters to a change that the others allow.
fn changing(
  user_id: Str,
  role: Role = :member,
  before: State = sample_state(),
  deed: Deed = :withdrew,
  change: fn(edit Advice),
) -> Text? {
  broken_by(user_id, role, before, db => {
    _ = db.advice.update("scarf", advice => change(edit advice))
    version = db.advice.get("scarf")?.version else never
    db.history.insert(("scarf", "2"), Event { ..event_by(user_id, deed), version })
  })
}

// The sample, once this has been done to Bo's advice.
fn sample_after(change: fn(edit Advice)) -> State {
  var sample = sample_state()
  _ = sample.advice.update("scarf", advice => change(edit advice))
  sample
}

// ## Names and questions

test "members name themselves once, and only a leader changes a name" {
  rule = "members name themselves once, and only a leader changes a name"
  expect broken_by("ann", db => db.names.put("ann", "Ann")) is none
  expect broken_by("bo", db => db.names.put("ann", "Ann")) == rule
  expect broken_by("bo", :leader, db => db.names.put(each("ann", "cy"), "Ann")) is none
  expect broken_by("cy", db => db.names.put("cy", "Di")) == rule
  expect broken_by("cy", db => db.names.remove("cy")) == rule
}

test "nobody is given a name that another account has" {
  (rule, taken) = ("nobody is given a name that another account has", each("Cy", " cY "))
  expect broken_by("ann", db => db.names.put("ann", taken)) == rule
  expect broken_by("lea", :leader, db => db.names.put("ann", taken)) == rule
  expect broken_by("lea", :leader, db => db.names.put("cy", taken)) is none
  expect rule == broken_by("lea", :leader, db => {
    for id in ["ann", "bo"] { db.names.put(id, "Uwe") }
  })

  // Only the leader that ADMIN_EMAIL adds is let off, and not one who has a name already.
  expect broken_by("lea", :leader, db => db.names.put("lea", taken)) is none
  var before = sample_state()
  before.names.insert("lea", "Lea")
  expect broken_by("lea", :leader, before, db => db.names.put("lea", taken)) == rule
}

test "nobody asks in someone else's name" {
  expect broken_by("ann", db => db.questions.put("new", question_by("ann"))) is none
  expect broken_by("bo", db => db.questions.put("new", question_by("ann")))
    == "nobody asks in someone else's name"
  expect broken_by("lea", :leader, db => db.questions.put("skid", question_by("lea")))
    == "nobody asks in someone else's name"
}

fn retitle(edit db: State, id: Str) { _ = db.questions.update(id, it => it.problem.title = "Spar") }

test "only its asker rewords a question, and only they or a leader close it" {
  rule = "only its asker rewords a question, and only they or a leader close it"
  closed = Question { ..question_by("ann"), is_closed: true }
  expect broken_by("ann", db => retitle(edit db, "skid")) is none
  expect broken_by("lea", :leader, db => retitle(edit db, "skid")) == rule
  expect broken_by("lea", :leader, db => db.questions.put("rib", closed)) is none
  expect broken_by("bo", db => db.questions.put("rib", closed)) == rule
  expect broken_by("bo", db => db.questions.remove("skid")) == rule
}

test "a question that has advice stays as it was asked" {
  rule = "a question that has advice stays as it was asked"
  expect broken_by("ann", db => retitle(edit db, "rib")) == rule
  expect broken_by("ann", :leader, db => db.questions.remove("rib")) == rule
}

test "only its asker adds a photo to a question, and only a leader removes one after advice" {
  rule = "only its asker adds a photo to a question, and only a leader removes one after advice"
  file = SavedFile { file: attachments.fake_file(), name: "photo", media_type: "image/jpeg" }
  pictured = Question { ..question_by("ann"), photos: [Photo { id: "1", added_at: now, file }] }
  expect broken_by("ann", db => db.questions.put("rib", pictured)) is none
  expect broken_by("lea", :leader, db => db.questions.put("rib", pictured)) == rule

  var before = sample_state()
  for id in ["rib", "skid"] { before.questions.put(id, pictured) }
  bare = question_by("ann")
  expect broken_by("ann", :member, before, db => db.questions.put("skid", bare)) is none
  expect broken_by("ann", :member, before, db => db.questions.put("rib", bare)) == rule
  expect broken_by("lea", :leader, before, db => db.questions.put("rib", bare)) is none
}

// ## Advice

test "advice is only given on an open question" {
  var before = sample_state()
  _ = before.questions.update("skid", question => question.is_closed = true)
  advice = Advice { ..advice_by("cy"), question_id: each("skid", "missing") }
  expect broken_by("cy", :member, before, db => db.advice.put("new", advice))
    == "advice is only given on an open question"
}

test "advice is never erased, and keeps its author and question" {
  rule = "advice is never erased, and keeps its author and question"
  expect giving("cy", advice_by("cy")) is none
  expect giving("cy", advice_by("bo")) == rule
  expect broken_by("bo", :leader, db => db.advice.remove("scarf")) == rule
  expect changing("bo", advice => advice.author_id = "di") == rule
  expect changing("bo", advice => advice.question_id = "spar") == rule
}

const glue_it = Content { text: "Glue it.", trades: [:wood, :fabric] }

fn reword(edit advice: Advice) {
  advice.content = glue_it
  advice.version += 1
  advice.signatures.clear()
}

test "only its author edits advice, which makes a new version" {
  rule = "only its author edits advice, which makes a new version"
  expect changing("bo", deed: :edited(glue_it, 1), advice => reword(edit advice)) is none
  expect changing("lea", :leader, advice => reword(edit advice)) == rule
  expect changing("bo", advice => advice.version = 0) == rule
  expect rule == changing("bo", advice => {
    advice.content.trades = [:wood]
    advice.signatures.clear()
  })
}

test "only its author or a leader withdraws advice, in their own name and for good" {
  rule = "only its author or a leader withdraws advice, in their own name and for good"
  expect changing("bo", advice => advice.withdrawn_by = "bo") is none
  expect changing("lea", :leader, advice => advice.withdrawn_by = "lea") is none
  expect changing("cy", advice => advice.withdrawn_by = "cy") == rule
  expect changing("lea", :leader, advice => advice.withdrawn_by = "bo") == rule
  expect changing("bo", advice => advice.withdrawn_by = "lea") == rule
  expect giving("cy", Advice { ..advice_by("cy"), withdrawn_by: "lea" }) == rule

  withdrawn = sample_after(advice => advice.withdrawn_by = "lea")
  expect changing("bo", before: withdrawn, advice => advice.withdrawn_by = none) == rule
}

test "withdrawn advice isn't edited, signed or objected to" {
  rule = "withdrawn advice isn't edited, signed or objected to"
  withdrawn = sample_after(advice => advice.withdrawn_by = "lea")
  expect changing("bo", before: withdrawn, advice => reword(edit advice)) == rule
  expect signing("di", signed("di", :fabric), withdrawn) == rule
  expect objecting("di", objection_by("di"), withdrawn) == rule
  expect changing("di", before: withdrawn, advice => advice.objections.clear()) == rule
  expect changing("cy", :member, withdrawn, :took_back(:wood), it => it.signatures.clear()) is none
}

// ## Signatures

fn signing(user_id: Str, signature: Signature, before: State = sample_state()) -> Text? {
  changing(user_id, :member, before, :signed(signature.trade), it => it.signatures.push(signature))
}

test "nobody signs their own advice" {
  var before = sample_state()
  before.qualifications.insert(("bo", "fabric"), open_ended)
  expect signing("bo", signed("bo", :fabric), before) == "nobody signs their own advice"
}

test "any edit clears the signatures" {
  rule = "any edit clears the signatures"
  expect giving("di", Advice { ..advice_by("di"), signatures: [signed("cy", :wood)] }) == rule
  expect rule == changing("bo", advice => {
    advice.content.text = "Glue it."
    advice.version += 1
  })
}

test "people sign as themselves, while qualified" {
  rule = "people sign as themselves, while qualified"
  expect signing("fay", signed("fay", :fabric)) is none
  expect signing("cy", signed("di", :fabric)) == rule
  expect signing("cy", signed("cy", :fabric)) == rule
  expect signing("ed", signed("ed", :fabric)) == rule
}

test "people sign only for a ticked trade that they haven't signed for" {
  rule = "people sign only for a ticked trade that they haven't signed for"
  expect signing("fay", signed("fay", :metal)) == rule
  expect signing("cy", Signature { ..signed("cy", :wood), signed_at: now + 1s }) == rule
}

test "only its signer takes back a signature" {
  expect changing("cy", deed: :took_back(:wood), advice => advice.signatures.clear()) is none
  expect changing(each("bo", "lea"), :leader, advice => advice.signatures.clear())
    == "only its signer takes back a signature"
}

// ## Objections

fn objecting(user_id: Str, objection: Objection, before: State = sample_state()) -> Text? {
  deed = Deed.objected(objection.trade, objection.reason, 0)
  changing(user_id, :member, before, deed, advice => advice.objections.push(objection))
}

test "people object as themselves, while qualified" {
  rule = "people object as themselves, while qualified"
  expect objecting("di", objection_by("di")) is none
  expect objecting("cy", objection_by(each("cy", "di"))) == rule
  expect objecting("ed", objection_by("ed")) == rule
}

test "an objection begins open, and is to a version of someone else's advice" {
  rule = "an objection begins open, and is to a version of someone else's advice"
  closed = Closing { closer_id: "di", at: now, overruled_because: none }
  expect objecting("di", Objection { ..objection_by("di"), closing: closed }) == rule
  expect objecting("di", Objection { ..objection_by("di"), version: each(0, 2) }) == rule

  var before = sample_state()
  before.qualifications.insert(("bo", "fabric"), open_ended)
  expect objecting("bo", objection_by("bo"), before) == rule
}

fn closing(
  user_id: Str,
  role: Role = :member,
  because: records.Reason? = none,
  before: State = sample_state(),
) -> Text? {
  closed = Closing { closer_id: user_id, at: now, overruled_because: because }
  deed: Deed = match because {
    some(reason) => :set_aside("Too small.", reason)
    none => :lifted("Too small.")
  }

  changing(user_id, role, before, deed, advice => advice.objections[0].closing = closed)
}

test "only its checker closes an objection, or a leader with a reason, and never the author" {
  rule = "only its checker closes an objection, or a leader with a reason, and never the author"
  before = each(sample_state(), sample_after(advice => advice.withdrawn_by = "bo"))
  expect closing("di", before: before) is none
  expect closing("lea", :leader, "It's allowed.", before) is none
  expect closing(each("cy", "bo", "lea"), each(:member, :leader), before: before) == rule
  expect closing("cy", :member, "It's allowed.", before) == rule
  expect closing("bo", :leader, "It's allowed.", before) == rule
  expect changing("di", advice => advice.objections.clear()) == rule
  expect changing("di", before: before, advice => advice.objections[0].reason = "Fine.") == rule
}

test "nobody has a signature beside their own open objection" {
  rule = "nobody has a signature beside their own open objection"
  expect signing("di", signed("di", :fabric)) == rule
  expect objecting("cy", Objection { ..objection_by("cy"), trade: :wood }) == rule

  closed = Closing { closer_id: "di", at: now, overruled_because: none }
  lifted = sample_after(advice => advice.objections[0].closing = closed)
  expect signing("di", signed("di", :fabric), lifted) is none
}

// ## The register and the history

const open_ended = Qualification { last_day: none }

// Gives Bo a qualification for wood, and logs `entry`.
fn recording(user_id: Str, role: Role, entry: RegisterEntry) -> Text? {
  broken_by(user_id, role, db => {
    db.qualifications.put(("bo", "wood"), open_ended)
    db.register_log.put("2", entry)
  })
}

test "only a leader records or ends a qualification" {
  rule = "only a leader records or ends a qualification"
  expect recording("lea", :leader, entry_for("bo")) is none
  expect recording("lea", :member, entry_for("bo")) == rule
  expect broken_by("bo", db => db.qualifications.remove(("cy", "wood"))) == rule
  expect none == broken_by("lea", :leader, db => {
    db.qualifications.remove(("cy", "wood"))
    db.register_log.put("2", RegisterEntry { ..entry_for("cy"), qualification: none })
  })
}

test "each change to a qualification goes in the register's log" {
  rule = "each change to a qualification goes in the register's log"
  expect broken_by("lea", :leader, db => db.qualifications.put(("bo", "wood"), open_ended)) == rule
  expect broken_by("lea", :leader, db => db.qualifications.remove(("cy", "wood"))) == rule
  expect recording("lea", :leader, entry_for("di")) == rule
  expect recording("lea", :leader, RegisterEntry { ..entry_for("bo"), trade: :metal }) == rule
}

test "the register's log says who changed what, and when" {
  rule = "the register's log says who changed what, and when"
  untrue = each(
    RegisterEntry { ..entry_for("bo"), leader_id: "max" },
    RegisterEntry { ..entry_for("bo"), at: now - 1s },
    RegisterEntry { ..entry_for("bo"), qualification: none },
    RegisterEntry {
      ..entry_for("bo"),
      qualification: Qualification { last_day: none, basis: "Course" },
    },
  )
  expect recording("lea", :leader, untrue) == rule

  // Cy was already qualified, and Bo still isn't.
  for id in ["cy", "bo"] {
    expect broken_by("lea", :leader, db => db.register_log.put("2", entry_for(id))) == rule
  }
}

// Has Bo withdraw the advice, and adds these to its history.
fn withdrawing(events: [Event]) -> Text? {
  broken_by("bo", db => {
    _ = db.advice.update("scarf", advice => advice.withdrawn_by = "bo")
    for i, event in events { db.history.insert(("scarf", "{i + 2}"), event) }
  })
}

test "each change to advice goes in its history, once" {
  rule = "each change to advice goes in its history, once"
  expect broken_by("cy", db => db.advice.put("new", advice_by("cy"))) == rule
  expect withdrawing([]) == rule and withdrawing([event_by("bo"), event_by("bo")]) == rule
  expect withdrawing([event_by("bo")]) is none
}

const history_is_true = "the history says who did what, when, and to which version"

test "the history names the person, the time and the version" {
  event = event_by("bo")
  untrue = each(event_by("lea"), Event { ..event, at: now - 1s }, Event { ..event, version: 2 })
  expect withdrawing([untrue]) == history_is_true
}

// No two of these describe the same change. The first seven are true of those in the test below.
const deeds: [Deed] = [
  :edited(glue_it, 1),
  :signed(:fabric),
  :took_back(:wood),
  :objected(:wood, "Too small.", 1),
  :lifted("Too small."),
  :set_aside("Too small.", "It's allowed."),
  :withdrew,
  :gave(glue_it),
  :edited(glue_it, 0),
  :edited(Content { ..glue_it, trades: [:wood] }, 1),
  :signed(:wood),
  :took_back(:fabric),
  :objected(:fabric, "Too small.", 1),
  :objected(:wood, "Too big.", 1),
  :objected(:wood, "Too small.", 0),
  :lifted("Too big."),
  :set_aside("Too big.", "It's allowed."),
  :set_aside("Too small.", "It's fine."),
]

fn expect_only_deed(number: Int, user_id: Str, role: Role, change: fn(edit Advice)) {
  for i, deed in deeds {
    broken = changing(user_id, role, deed: deed, advice => change(edit advice))
    expect if i == number { broken is none } else { broken == history_is_true }
  }
}

test "the history names the deed that was done, and no other" {
  expect_only_deed(0, "bo", :member, advice => reword(edit advice))
  expect_only_deed(1, "fay", :member, advice => advice.signatures.push(signed("fay", :fabric)))
  expect_only_deed(2, "cy", :member, advice => advice.signatures.clear())
  expect_only_deed(3, "cy", :member, advice => {
    advice.signatures.clear()
    advice.objections.push(Objection { ..objection_by("cy"), trade: :wood })
  })

  lifted = Closing { closer_id: "di", at: now, overruled_because: none }
  overruled = Closing { closer_id: "lea", at: now, overruled_because: "It's allowed." }
  expect_only_deed(4, "di", :member, advice => advice.objections[0].closing = lifted)
  expect_only_deed(5, "lea", :leader, advice => advice.objections[0].closing = overruled)
  expect_only_deed(6, "bo", :member, advice => advice.withdrawn_by = "bo")
}

test "an entry that says where its reason is names the new objection, and its size" {
  places: [(Size, Size)] = [(1, 10), (0, 10), (2, 10), (1, 9)]
  for i, (number, size) in places {
    reason_place = ReasonPlace { number, size }
    broken = broken_by("di", db => {
      _ = db.advice.update("scarf", advice => advice.objections.push(objection_by("di")))
      event = Event { ..event_by("di", :objected(:fabric, "", 0)), reason_place }
      db.history.insert(("scarf", "2"), event)
    })

    expect if i == 0 { broken is none } else { broken == history_is_true }
    expect withdrawing([Event { ..event_by("bo"), reason_place }]) == history_is_true
  }
}

test "the history has no deed that wasn't done, and hides none behind another" {
  key = (each("scarf", "missing"), "2")
  for deed in deeds {
    expect broken_by("cy", db => db.history.insert(key, event_by("cy", deed))) == history_is_true
  }

  expect history_is_true == changing("bo", deed: each(:withdrew, :edited(glue_it, 1)), advice => {
    reword(edit advice)
    advice.withdrawn_by = "bo"
  })

  expect history_is_true == broken_by("cy", db => {
    db.advice.put("new", advice_by("cy"))
    db.history.insert(("new", "2"), event_by("cy", :gave(glue_it)))
  })
}

test "the history and the register's log only grow" {
  rule = "the history and the register's log only grow"
  expect broken_by("bo", :leader, db => db.history.put(("scarf", "1"), event_by("cy"))) == rule
  expect broken_by("bo", :leader, db => db.history.remove(("scarf", "1"))) == rule
  expect broken_by("lea", :leader, db => db.register_log.put("1", entry_for("bo"))) == rule
  expect broken_by("lea", :leader, db => db.register_log.remove("1")) == rule
}

fn entry_for(person_id: Str) -> RegisterEntry {
  RegisterEntry { at: now, leader_id: "lea", person_id, trade: :wood, qualification: open_ended }
}

// ## Room

// The sample, once this member has asked enough to have just one byte of room left, or none.
fn sample_filled_by(person_id: Str, is_full: Bool) -> State {
  var sample = sample_state()
  for number in 0..2_000 {
    description = "x".repeat(if number == 0 and not is_full { 4_997 } else { 4_998 })
    problem = records.Problem { title: "?", glider: "K", description }
    sample.questions.insert("{number}", Question { ..question_by(person_id), problem })
  }

  sample
}

test "a member whose room is used up writes nothing but objections, and can withdraw or delete" {
  (rule, is_full) =
    ("a member whose room is used up writes nothing but objections", each(false, true))
  broken: Text? = if is_full { rule } else { none }
  (bo, cy) = (sample_filled_by("bo", is_full), sample_filled_by("cy", is_full))
  expect broken == broken_by("bo", before: bo, db => db.questions.put("new", question_by("bo")))
  expect broken == broken_by("bo", before: bo, db => db.questions.put("1", question_by("bo")))
  expect broken == changing("bo", before: bo, deed: :edited(glue_it, 1), it => reword(edit it))
  expect broken == broken_by("bo", before: bo, db => give_on_rib(edit db, "bo"))
  expect none == changing("cy", before: cy, deed: :objected(:wood, "Too small.", 1), advice => {
    advice.signatures.clear()
    advice.objections.push(Objection { ..objection_by("cy"), trade: :wood })
  })

  expect broken_by("ann", before: bo, db => db.questions.put("new", question_by("ann"))) is none
  expect broken_by("bo", before: bo, db => db.questions.remove("1")) is none
  expect changing("bo", before: bo, advice => advice.withdrawn_by = "bo") is none
  expect changing("cy", before: cy, deed: :took_back(:wood), it => it.signatures.clear()) is none
}

fn give_on_rib(edit db: State, author_id: Str) {
  db.advice.insert("new", advice_by(author_id))
  db.history.insert(("new", "2"), event_by(author_id, :gave(advice_by(author_id).content)))
}

test "a question has up to 200 pieces of advice, and up to 20 from one author" {
  rule = "a question has only so much advice, in all and from one author"
  var before = sample_state()
  for number in 0..19 { before.advice.insert("bo {number}", advice_by("bo")) }
  for number in 0..19 { before.advice.insert("cy {number}", advice_by("cy")) }
  expect broken_by("bo", before: before, db => give_on_rib(edit db, "bo")) == rule
  for number in 0..160 {
    before.advice.insert("{number}", advice_by("member {number}"))
  }

  expect broken_by("cy", before: before, db => give_on_rib(edit db, "cy")) is none
  before.advice.insert("last", advice_by("di"))
  expect broken_by("cy", before: before, db => give_on_rib(edit db, "cy")) == rule
}

// ## Repairs

// In this sample, Bo's advice is checked. Cy and Fay have signed it, and so has Ed, who no longer
// counts. Ann has started a repair on D-1.
fn sample_with_repair() -> State {
  var sample = sample_after(advice => {
    advice.objections.clear()
    advice.signatures += [signed("ed", :fabric), signed("fay", :fabric)]
  })

  sample.history.put(("scarf", "1"), event_by("bo", :gave(advice_by("bo").content)))
  for key in ["D1", "D2"] { sample.aircraft.insert(key, key) }
  sample.repairs.insert("anns", Repair { ..repair_by("ann"), aircraft_key: "D1" })
  sample
}

fn repair_by(starter_id: Str) -> Repair {
  Repair {
    aircraft_key: "D2",
    advice_id: "scarf",
    starter_id,
    started_at: now,
    history_size: 1,
    version: 1,
    writing_id: "1",
    trades: [:wood, :fabric],
    signatures: [signed("cy", :wood), signed("fay", :fabric)],
  }
}

fn ending_by(ender_id: Str) -> Ending {
  Ending { outcome: :finished, ender_id, at: now, history_size: 1, note: "Done." }
}

fn starting(repair: Repair, before: State = sample_with_repair()) -> Text? {
  broken_by("di", before: before, db => db.repairs.insert("new", repair))
}

// The same, for a change to Ann's repair.
fn amending(
  user_id: Str,
  role: Role = :member,
  before: State = sample_with_repair(),
  change: fn(edit Repair),
) -> Text? {
  broken_by(user_id, role, before, db => _ = db.repairs.update("anns", it => change(edit it)))
}

test "a repair starts only on advice that's checked at that moment" {
  rule = "a repair starts only on advice that's checked at that moment"
  expect starting(repair_by("di")) is none
  expect starting(Repair { ..repair_by("di"), advice_id: "missing" }) == rule

  var before = sample_with_repair()
  match each(0..3) {
    0 => before.qualifications.remove(("fay", "fabric"))
    1 => _ = before.advice.update("scarf", advice => advice.objections.push(objection_by("di")))
    else => _ = before.advice.update("scarf", advice => advice.withdrawn_by = "bo")
  }

  expect starting(repair_by("di"), before) == rule
}

test "a repair begins with its repairer, its time, and the advice's words and signatures" {
  fair = Repair { ..repair_by("di"), history_size: 2 }
  var before = sample_with_repair()
  before.history.insert(("scarf", "0"), event_by("bo", :gave(glue_it)))
  expect starting(fair, before) is none
  untrue = each(
    Repair { ..fair, starter_id: "cy" },
    Repair { ..fair, started_at: now - 1s },
    Repair { ..fair, aircraft_key: "D3" },
    Repair { ..fair, history_size: 3 },
    Repair { ..fair, version: 2 },
    Repair { ..fair, clearances: [cleared("cy", :wood)] },
    Repair { ..fair, ending: ending_by("di") },
    Repair { ..fair, writing_id: "0" },
    Repair { ..fair, trades: [:wood] },
    Repair { ..fair, signatures: [signed("cy", :wood)] },
    Repair { ..fair, signatures: fair.signatures + [signed("ed", :fabric)] },
  )
  expect starting(untrue, before)
    == "a repair begins with its repairer, its time, and the advice's words and signatures"
}

test "nothing in a repair's record is altered or erased" {
  (rule, before) = ("nothing in a repair's record is altered or erased", sample_with_repair())
  expect broken_by("ann", :leader, before, db => db.repairs.remove("anns")) == rule
  expect broken_by("ann", :leader, before, db => db.aircraft.remove("D1")) == rule
  expect broken_by("ann", :leader, before, db => db.aircraft.put("D1", "D-1")) == rule
  expect amending("ann", :leader, repair => repair.signatures.clear()) == rule
  expect amending("ann", :leader, repair => repair.aircraft_key = "D2") == rule

  var ended = sample_with_repair()
  _ = ended.repairs.update("anns", repair => repair.ending = ending_by("ann"))
  other = each(none, some(Ending { ..ending_by("ann"), outcome: :abandoned }))
  expect amending("ann", :leader, ended, repair => repair.ending = other) == rule
}

test "only its repairer or a leader ends a repair, in their own name" {
  rule = "only its repairer or a leader ends a repair, in their own name"
  expect amending("ann", repair => repair.ending = ending_by("ann")) is none
  expect amending("lea", :leader, repair => repair.ending = ending_by("lea")) is none
  expect amending("bo", repair => repair.ending = ending_by("bo")) == rule
  expect amending("lea", :leader, repair => repair.ending = ending_by("ann")) == rule
  expect amending("ann", it => it.ending = Ending { ..ending_by("ann"), at: now - 1s }) == rule
  expect amending("ann", it => it.ending = Ending { ..ending_by("ann"), history_size: 0 }) == rule
}

fn handover(by_id: Str, from_id: Str, to_id: Str) -> Handover {
  Handover { by_id, from_id, to_id, at: now, history_size: 1 }
}

// The same sample, once Ann has handed her repair to Gus.
fn sample_handed_over() -> State {
  var sample = sample_with_repair()
  sample.handovers.insert(("anns", 0), handover("ann", "ann", "gus"))
  sample
}

// The same, for handing that repair on.
fn handing(
  user_id: Str,
  added: Handover,
  role: Role = :member,
  before: State = sample_handed_over(),
  key: (Text, Int) = ("anns", 1),
) -> Text? {
  broken_by(user_id, role, before, db => db.handovers.insert(key, added))
}

test "only its present repairer or a leader hands a repair over, while it's under way" {
  rule = "only its repairer or a leader hands a repair over, while it's under way"
  expect handing("gus", handover("gus", "gus", "ann")) is none
  expect handing("lea", handover("lea", "gus", "hal"), :leader) is none
  for other in ["ann", "hal"] { expect handing(other, handover(other, "gus", other)) == rule }
  expect handing("lea", handover("lea", "gus", "hal"), :leader, key: ("missing", 0)) == rule

  var ended = sample_handed_over()
  _ = ended.repairs.update("anns", repair => repair.ending = ending_by("gus"))
  expect handing("gus", handover("gus", "gus", "hal"), :leader, ended) == rule
}

test "a handover says who did it, from whom, to which other person, and when" {
  rule = "a handover says who did it, from whom, to which other person, and when"
  fair = handover("gus", "gus", "hal")
  untrue = each(
    Handover { ..fair, by_id: "lea" },
    Handover { ..fair, from_id: "ann" },
    Handover { ..fair, to_id: "gus" },
    Handover { ..fair, at: now - 1s },
    Handover { ..fair, history_size: 2 },
  )
  expect handing("gus", untrue) == rule
  for number in [-1, 2] { expect handing("gus", fair, key: ("anns", number)) == rule }
}

test "a handover is never altered or erased" {
  (rule, before) = ("nothing in a repair's record is altered or erased", sample_handed_over())
  other = handover("ann", "ann", "hal")
  expect broken_by("gus", :leader, before, db => db.handovers.remove(("anns", 0))) == rule
  expect broken_by("gus", :leader, before, db => db.handovers.put(("anns", 0), other)) == rule
}

test "the new repairer takes the old one's place in ending a repair" {
  before = sample_handed_over()
  expect amending("gus", before: before, repair => repair.ending = ending_by("gus")) is none
  expect amending("ann", before: before, repair => repair.ending = ending_by("ann"))
    == "only its repairer or a leader ends a repair, in their own name"
}

// The same sample, once Di's objection in fabric has put Ann's repair in doubt.
fn sample_in_doubt() -> State {
  var sample = sample_with_repair()
  _ = sample.advice.update("scarf", advice => advice.objections.push(objection_by("di")))
  sample.history.insert(("scarf", "2"), event_by("di", :objected(:fabric, "Too small.", 0)))
  sample
}

test "a repair in doubt isn't finished" {
  finished = Ending { ..ending_by("ann"), history_size: 2 }
  abandoned = Ending { ..finished, outcome: :abandoned }
  expect amending("ann", before: sample_in_doubt(), repair => repair.ending = abandoned) is none
  expect amending("ann", before: sample_in_doubt(), repair => repair.ending = finished)
    == "a repair in doubt isn't finished"
}

fn cleared(checker_id: Str, trade: Trade, ends_doubt: Bool = false) -> Clearance {
  Clearance { trade, checker_id, at: now, history_size: 2, note: "It's sound.", ends_doubt }
}

fn clearing(user_id: Str, clearance: Clearance, before: State = sample_in_doubt()) -> Text? {
  amending(user_id, before: before, repair => repair.clearances.push(clearance))
}

// The same sample, once Cy has cleared wood.
fn sample_half_cleared() -> State {
  var sample = sample_in_doubt()
  _ = sample.repairs.update("anns", repair => repair.clearances.push(cleared("cy", :wood)))
  sample
}

test "a clearance is never altered or erased" {
  (rule, before) = ("nothing in a repair's record is altered or erased", sample_half_cleared())
  expect amending("cy", :leader, before, repair => repair.clearances.clear()) == rule
  expect amending("cy", :leader, before, repair => repair.clearances[0].note = "Fine.") == rule
}

test "nobody clears their own repair, or one that followed their own advice" {
  var before = sample_in_doubt()
  before.handovers.insert(("anns", 0), handover("ann", "ann", "gus"))
  before.handovers.insert(("anns", 1), handover("gus", "gus", "hal"))
  person_id = each("ann", "bo", "gus", "hal")
  before.qualifications.insert((person_id, "wood"), open_ended)
  expect clearing(person_id, cleared(person_id, :wood), before)
    == "nobody clears their own repair, or one that followed their own advice"
}

test "people clear as themselves, while qualified" {
  (rule, fair) = ("people clear as themselves, while qualified", cleared("di", :fabric))
  expect clearing("di", fair) is none
  expect clearing("fay", fair) == rule
  expect clearing("di", cleared("di", :wood)) == rule
  expect clearing("ed", cleared("ed", :fabric)) == rule
  expect clearing("di", Clearance { ..fair, at: now - 1s }) == rule
  expect clearing("di", Clearance { ..fair, history_size: 3 }) == rule
}

test "a clearance is for one trade that remains, and only the last ends the doubt" {
  rule = "a clearance is for one trade that remains, and only the last ends the doubt"
  expect clearing("fay", cleared("fay", :metal)) == rule
  expect clearing("di", cleared("di", :fabric, ends_doubt: true)) == rule
  expect rule == amending("fay", before: sample_in_doubt(), repair => {
    repair.clearances += [cleared("fay", :fabric), cleared("fay", :metal, ends_doubt: true)]
  })

  half = sample_half_cleared()
  expect clearing("cy", cleared("cy", :wood), half) == rule
  expect clearing("di", cleared("di", :fabric), half) == rule
  expect clearing("di", cleared("di", :fabric, ends_doubt: true), half) is none
}

test "an aircraft has one repair under way on the same advice" {
  expect starting(Repair { ..repair_by("di"), aircraft_key: "D1" })
    == "an aircraft has one repair under way on the same advice"
}

test "repairs change nothing about advice" {
  is_start = each(true, false)
  expect "repairs change nothing about advice"
    == broken_by("bo", :leader, sample_with_repair(), db => {
      if is_start {
        db.repairs.insert("new", repair_by("bo"))
      } else {
        db.handovers.insert(("anns", 0), handover("bo", "ann", "gus"))
      }

      _ = db.advice.update("scarf", advice => advice.withdrawn_by = "bo")
      db.history.insert(("scarf", "2"), event_by("bo"))
    })
}

test "a repair needs room, and takes a thousand bytes" {
  var before = sample_with_repair()
  for number in 1..10_000 {
    before.repairs.insert("{number}", Repair { ..repair_by("di"), aircraft_key: "{number}" })
  }

  expect starting(repair_by("di"), before) is none
  before.repairs.insert("last", Repair { ..repair_by("di"), aircraft_key: "last" })
  expect starting(repair_by("di"), before)
    == "a member whose room is used up writes nothing but objections"
}

test "a handover needs room, and takes a thousand bytes from whoever does it" {
  var before = sample_handed_over()
  for number in 1..10_000 {
    before.handovers.insert(("other", number), handover("lea", "gus", "hal"))
  }

  expect handing("lea", handover("lea", "gus", "hal"), :leader, before) is none
  before.handovers.insert(("other", 0), handover("lea", "gus", "hal"))
  expect handing("lea", handover("lea", "gus", "hal"), :leader, before)
    == "a member whose room is used up writes nothing but objections"
  expect ["ann", "gus", "hal"].map(it => before.room_taken_by(it)) == [4_000, 0, 0]
}
