// These tests break each rule in `State.rules` on purpose. The mutations never do, so nothing else
// would notice if a rule were weakened or removed.
import ./questions { problem_titled }

const now = Moment.epoch()

// Ann has asked a question, and Cy checks wood.
fn sample_state() -> State {
  var sample = State {}
  sample.questions.insert("rib", question_by("ann"))
  sample.qualifications.insert(("cy", "wood"), open_ended)
  sample.register_log.insert("1", entry_for("cy"))
  sample
}

fn question_by(asker_id: Str) -> Question {
  Question { asker_id, asked_at: now, problem: problem_titled("Cracked rib") }
}

// Returns whether the rules let `user_id` make this edit to the sample.
fn is_allowed(user_id: Str, role: Role = :member, make_edit: fn(edit State)) -> Bool {
  before = sample_state()
  var after = copy before, tx = saved_state.fake_tx(user_id, now, role.rank())
  make_edit(edit after)
  saved_state.run_rules(before, after, edit tx)
  tx.broken_rule is none
}

test "only a leader can set someone else's name" {
  expect is_allowed("ann", db => db.names.put("ann", "Ann"))
  expect not is_allowed("bo", db => db.names.put("ann", "Ann"))
  expect is_allowed("bo", :leader, db => db.names.put("ann", "Ann"))
}

test "nobody asks in someone else's name" {
  expect is_allowed("ann", db => db.questions.put("new", question_by("ann")))
  expect not is_allowed("bo", db => db.questions.put("new", question_by("ann")))
}

const open_ended = Qualification { last_day: none }

test "only a leader records or ends a qualification" {
  expect is_allowed("lea", :leader, db => db.qualifications.put(("bo", "metal"), open_ended))
  expect is_allowed("lea", :leader, db => db.qualifications.remove(("cy", "wood")))
  expect not is_allowed("bo", db => db.qualifications.put(("bo", "metal"), open_ended))
  expect not is_allowed("bo", db => db.qualifications.remove(("cy", "wood")))
}

test "the register's log only grows" {
  expect is_allowed("lea", :leader, db => db.register_log.put("2", entry_for("bo")))
  expect not is_allowed("lea", :leader, db => db.register_log.put("1", entry_for("bo")))
  expect not is_allowed("lea", :leader, db => db.register_log.remove("1"))
}

fn entry_for(person_id: Str) -> RegisterEntry {
  RegisterEntry { at: now, leader_id: "lea", person_id, trade: :wood, qualification: open_ended }
}
