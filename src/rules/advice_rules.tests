import ../records { Advice }
import ./samples {
  advice_by, broken_by, changing, giving, glue_it, objecting, objection_by, reword, sample_after,
  sample_state, signed, signing,
}

test "advice is only given on an open question" {
  var before = sample_state()
  _ = before.questions.update("skid", question => question.is_closed = true)
  advice = Advice { ..advice_by("cy"), question_id: each("skid", "missing") }
  expect broken_by("cy", :member, before, db => db.advice.put("new", advice))
    == "advice is only given on an open question"
}

test "advice is never erased, and keeps its author and question" {
  rule = "advice is never erased, and keeps its author and question"
  expect giving("cy", advice_by("cy")) is none
  expect giving("cy", advice_by("bo")) == rule
  expect broken_by("bo", :leader, db => db.advice.remove("scarf")) == rule
  expect changing("bo", advice => advice.author_id = "di") == rule
  expect changing("bo", advice => advice.question_id = "spar") == rule
}

test "only its author edits advice, which makes a new version" {
  rule = "only its author edits advice, which makes a new version"
  expect changing("bo", deed: :edited(glue_it, 1), advice => reword(edit advice)) is none
  expect changing("lea", :leader, advice => reword(edit advice)) == rule
  expect changing("bo", advice => advice.version = 0) == rule
  expect rule == changing("bo", advice => {
    advice.content.trades = [:wood]
    advice.signatures.clear()
  })
}

test "only its author or a leader withdraws advice, in their own name and for good" {
  rule = "only its author or a leader withdraws advice, in their own name and for good"
  expect changing("bo", advice => advice.withdrawn_by = "bo") is none
  expect changing("lea", :leader, advice => advice.withdrawn_by = "lea") is none
  expect changing("cy", advice => advice.withdrawn_by = "cy") == rule
  expect changing("lea", :leader, advice => advice.withdrawn_by = "bo") == rule
  expect changing("bo", advice => advice.withdrawn_by = "lea") == rule
  expect giving("cy", Advice { ..advice_by("cy"), withdrawn_by: "lea" }) == rule

  withdrawn = sample_after(advice => advice.withdrawn_by = "lea")
  expect changing("bo", before: withdrawn, advice => advice.withdrawn_by = none) == rule
}

test "withdrawn advice isn't edited, signed or objected to" {
  rule = "withdrawn advice isn't edited, signed or objected to"
  withdrawn = sample_after(advice => advice.withdrawn_by = "lea")
  expect changing("bo", before: withdrawn, advice => reword(edit advice)) == rule
  expect signing("di", signed("di", :fabric), withdrawn) == rule
  expect objecting("di", objection_by("di"), withdrawn) == rule
  expect changing("di", before: withdrawn, advice => advice.objections.clear()) == rule
  expect changing("cy", :member, withdrawn, :took_back(:wood), it => it.signatures.clear()) is none
}
