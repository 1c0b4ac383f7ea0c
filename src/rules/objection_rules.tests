import ../records { Closing, Deed }
import ../roles { Role }
import ./samples { changing, now, objecting, objection_by, open_ended, sample_after, sample_state }

test "people object as themselves, while qualified" {
  rule = "people object as themselves, while qualified"
  expect objecting("di", objection_by("di")) is none
  expect objecting("cy", objection_by(each("cy", "di"))) == rule
  expect objecting("ed", objection_by("ed")) == rule
}

test "an objection begins open, and is to a version of someone else's advice" {
  rule = "an objection begins open, and is to a version of someone else's advice"
  closed = Closing { closer_id: "di", at: now, overruled_because: none }
  expect objecting("di", Objection { ..objection_by("di"), closing: closed }) == rule
  expect objecting("di", Objection { ..objection_by("di"), version: each(0, 2) }) == rule

  var before = sample_state()
  before.qualifications.insert(("bo", "fabric"), open_ended)
  expect objecting("bo", objection_by("bo"), before) == rule
}

// Returns the rule that's broken if `user_id` closes Di's objection.
fn closing(
  user_id: Str,
  role: Role = :member,
  because: records.Reason? = none,
  before: State = sample_state(),
) -> Text? {
  closed = Closing { closer_id: user_id, at: now, overruled_because: because }
  deed: Deed = match because {
    some(reason) => :set_aside("Too small.", reason)
    none => :lifted("Too small.")
  }

  changing(user_id, role, before, deed, advice => advice.objections[0].closing = closed)
}

test "only its checker closes an objection, or a leader with a reason, and never the author" {
  rule = "only its checker closes an objection, or a leader with a reason, and never the author"
  before = each(sample_state(), sample_after(advice => advice.withdrawn_by = "bo"))
  expect closing("di", before: before) is none
  expect closing("lea", :leader, "It's allowed.", before) is none
  expect closing(each("cy", "bo", "lea"), each(:member, :leader), before: before) == rule
  expect closing("cy", :member, "It's allowed.", before) == rule
  expect closing("bo", :leader, "It's allowed.", before) == rule
  expect changing("di", advice => advice.objections.clear()) == rule
  expect changing("di", before: before, advice => advice.objections[0].reason = "Fine.") == rule
}
