import ../records { Objection, Question, Repair }
import ./samples {
  advice_by, broken_by, changing, event_by, glue_it, handing, handover, objection_by, question_by,
  repair_by, reword, sample_handed_over, sample_state, sample_with_repair, starting,
}

// The sample, once this member has asked enough to have just one byte of room left, or none.
fn sample_filled_by(person_id: Str, is_full: Bool) -> State {
  var sample = sample_state()
  for number in 0..2_000 {
    description = "x".repeat(if number == 0 and not is_full { 4_997 } else { 4_998 })
    problem = records.Problem { title: "?", glider: "K", description }
    sample.questions.insert("{number}", Question { ..question_by(person_id), problem })
  }

  sample
}

fn give_on_rib(edit db: State, author_id: Str) {
  db.advice.insert("new", advice_by(author_id))
  db.history.insert(("new", "2"), event_by(author_id, :gave(advice_by(author_id).content)))
}

test "a member whose room is used up writes nothing but objections, and can withdraw or delete" {
  (rule, is_full) =
    ("a member whose room is used up writes nothing but objections", each(false, true))
  broken: Text? = if is_full { rule } else { none }
  (bo, cy) = (sample_filled_by("bo", is_full), sample_filled_by("cy", is_full))
  expect broken == broken_by("bo", before: bo, db => db.questions.put("new", question_by("bo")))
  expect broken == broken_by("bo", before: bo, db => db.questions.put("1", question_by("bo")))
  expect broken == changing("bo", before: bo, deed: :edited(glue_it, 1), it => reword(edit it))
  expect broken == broken_by("bo", before: bo, db => give_on_rib(edit db, "bo"))
  expect none == changing("cy", before: cy, deed: :objected(:wood, "Too small.", 1), advice => {
    advice.signatures.clear()
    advice.objections.push(Objection { ..objection_by("cy"), trade: :wood })
  })

  expect broken_by("ann", before: bo, db => db.questions.put("new", question_by("ann"))) is none
  expect broken_by("bo", before: bo, db => db.questions.remove("1")) is none
  expect changing("bo", before: bo, advice => advice.withdrawn_by = "bo") is none
  expect changing("cy", before: cy, deed: :took_back(:wood), it => it.signatures.clear()) is none
}

test "a question has up to 200 pieces of advice, and up to 20 from one author" {
  rule = "a question has only so much advice, in all and from one author"
  var before = sample_state()
  for number in 0..19 { before.advice.insert("bo {number}", advice_by("bo")) }
  for number in 0..19 { before.advice.insert("cy {number}", advice_by("cy")) }
  expect broken_by("bo", before: before, db => give_on_rib(edit db, "bo")) == rule
  for number in 0..160 {
    before.advice.insert("{number}", advice_by("member {number}"))
  }

  expect broken_by("cy", before: before, db => give_on_rib(edit db, "cy")) is none
  before.advice.insert("last", advice_by("di"))
  expect broken_by("cy", before: before, db => give_on_rib(edit db, "cy")) == rule
}

test "a repair needs room, and takes a thousand bytes" {
  var before = sample_with_repair()
  for number in 1..10_000 {
    before.repairs.insert("{number}", Repair { ..repair_by("di"), aircraft_key: "{number}" })
  }

  expect starting(repair_by("di"), before) is none
  before.repairs.insert("last", Repair { ..repair_by("di"), aircraft_key: "last" })
  expect starting(repair_by("di"), before)
    == "a member whose room is used up writes nothing but objections"
}

test "a handover needs room, and takes a thousand bytes from whoever does it" {
  var before = sample_handed_over()
  for number in 1..10_000 {
    before.handovers.insert(("other", number), handover("lea", "gus", "hal"))
  }

  expect handing("lea", handover("lea", "gus", "hal"), :leader, before) is none
  before.handovers.insert(("other", 0), handover("lea", "gus", "hal"))
  expect handing("lea", handover("lea", "gus", "hal"), :leader, before)
    == "a member whose room is used up writes nothing but objections"
  expect ["ann", "gus", "hal"].map(it => before.room_taken_by(it)) == [4_000, 0, 0]
}
