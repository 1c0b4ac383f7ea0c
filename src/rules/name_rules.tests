import ./samples { broken_by, sample_state }

test "members name themselves once, and only a leader changes a name" {
  rule = "members name themselves once, and only a leader changes a name"
  expect broken_by("ann", db => db.names.put("ann", "Ann")) is none
  expect broken_by("bo", db => db.names.put("ann", "Ann")) == rule
  expect broken_by("bo", :leader, db => db.names.put(each("ann", "cy"), "Ann")) is none
  expect broken_by("cy", db => db.names.put("cy", "Di")) == rule
  expect broken_by("cy", db => db.names.remove("cy")) == rule
}

test "nobody is given a name that another account has" {
  (rule, taken) = ("nobody is given a name that another account has", each("Cy", " cY "))
  expect broken_by("ann", db => db.names.put("ann", taken)) == rule
  expect broken_by("lea", :leader, db => db.names.put("ann", taken)) == rule
  expect broken_by("lea", :leader, db => db.names.put("cy", taken)) is none
  expect rule == broken_by("lea", :leader, db => {
    for id in ["ann", "bo"] { db.names.put(id, "Uwe") }
  })

  // Only the leader that ADMIN_EMAIL adds is let off, and not one who has a name already.
  expect broken_by("lea", :leader, db => db.names.put("lea", taken)) is none
  var before = sample_state()
  before.names.insert("lea", "Lea")
  expect broken_by("lea", :leader, before, db => db.names.put("lea", taken)) == rule
}
