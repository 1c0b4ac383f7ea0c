import ../records { Closing, Objection, Signature }
import ./samples {
  advice_by, changing, giving, now, objecting, objection_by, open_ended, sample_after, sample_state,
  signed, signing,
}

test "nobody signs their own advice" {
  var before = sample_state()
  before.qualifications.insert(("bo", "fabric"), open_ended)
  expect signing("bo", signed("bo", :fabric), before) == "nobody signs their own advice"
}

test "any edit clears the signatures" {
  rule = "any edit clears the signatures"
  expect giving("di", Advice { ..advice_by("di"), signatures: [signed("cy", :wood)] }) == rule
  expect rule == changing("bo", advice => {
    advice.content.text = "Glue it."
    advice.version += 1
  })
}

test "people sign as themselves, while qualified" {
  rule = "people sign as themselves, while qualified"
  expect signing("fay", signed("fay", :fabric)) is none
  expect signing("cy", signed("di", :fabric)) == rule
  expect signing("cy", signed("cy", :fabric)) == rule
  expect signing("ed", signed("ed", :fabric)) == rule
}

test "people sign only for a ticked trade that they haven't signed for" {
  rule = "people sign only for a ticked trade that they haven't signed for"
  expect signing("fay", signed("fay", :metal)) == rule
  expect signing("cy", Signature { ..signed("cy", :wood), signed_at: now + 1s }) == rule
}

test "only its signer takes back a signature" {
  expect changing("cy", deed: :took_back(:wood), advice => advice.signatures.clear()) is none
  expect changing(each("bo", "lea"), :leader, advice => advice.signatures.clear())
    == "only its signer takes back a signature"
}

test "nobody has a signature beside their own open objection" {
  rule = "nobody has a signature beside their own open objection"
  expect signing("di", signed("di", :fabric)) == rule
  expect objecting("cy", Objection { ..objection_by("cy"), trade: :wood }) == rule

  closed = Closing { closer_id: "di", at: now, overruled_because: none }
  lifted = sample_after(advice => advice.objections[0].closing = closed)
  expect signing("di", signed("di", :fabric), lifted) is none
}
