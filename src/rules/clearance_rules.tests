import ../records { Clearance }
import ./samples {
  amending, cleared, handover, now, open_ended, sample_half_cleared, sample_in_doubt,
}

// Returns the rule that's broken if `user_id` adds this clearance to Ann's repair.
fn clearing(user_id: Str, clearance: Clearance, before: State = sample_in_doubt()) -> Text? {
  amending(user_id, before: before, repair => repair.clearances.push(clearance))
}

test "nobody clears their own repair, or one that followed their own advice" {
  var before = sample_in_doubt()
  before.handovers.insert(("anns", 0), handover("ann", "ann", "gus"))
  before.handovers.insert(("anns", 1), handover("gus", "gus", "hal"))
  person_id = each("ann", "bo", "gus", "hal")
  before.qualifications.insert((person_id, "wood"), open_ended)
  expect clearing(person_id, cleared(person_id, :wood), before)
    == "nobody clears their own repair, or one that followed their own advice"
}

test "people clear as themselves, while qualified" {
  (rule, fair) = ("people clear as themselves, while qualified", cleared("di", :fabric))
  expect clearing("di", fair) is none
  expect clearing("fay", fair) == rule
  expect clearing("di", cleared("di", :wood)) == rule
  expect clearing("ed", cleared("ed", :fabric)) == rule
  expect clearing("di", Clearance { ..fair, at: now - 1s }) == rule
  expect clearing("di", Clearance { ..fair, history_size: 3 }) == rule
}

test "a clearance is for one trade that remains, and only the last ends the doubt" {
  rule = "a clearance is for one trade that remains, and only the last ends the doubt"
  expect clearing("fay", cleared("fay", :metal)) == rule
  expect clearing("di", cleared("di", :fabric, ends_doubt: true)) == rule
  expect rule == amending("fay", before: sample_in_doubt(), repair => {
    repair.clearances += [cleared("fay", :fabric), cleared("fay", :metal, ends_doubt: true)]
  })

  half = sample_half_cleared()
  expect clearing("cy", cleared("cy", :wood), half) == rule
  expect clearing("di", cleared("di", :fabric), half) == rule
  expect clearing("di", cleared("di", :fabric, ends_doubt: true), half) is none
}
