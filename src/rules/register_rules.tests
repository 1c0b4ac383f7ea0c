import ../records { Qualification, RegisterEntry }
import ../roles { Role }
import ./samples { broken_by, entry_for, now, open_ended }

// Returns the rule that's broken if `user_id` qualifies Bo for wood, and logs `entry`.
fn recording(user_id: Str, role: Role, entry: RegisterEntry) -> Text? {
  broken_by(user_id, role, db => {
    db.qualifications.put(("bo", "wood"), open_ended)
    db.register_log.put("2", entry)
  })
}

test "only a leader records or ends a qualification" {
  rule = "only a leader records or ends a qualification"
  expect recording("lea", :leader, entry_for("bo")) is none
  expect recording("lea", :member, entry_for("bo")) == rule
  expect broken_by("bo", db => db.qualifications.remove(("cy", "wood"))) == rule
  expect none == broken_by("lea", :leader, db => {
    db.qualifications.remove(("cy", "wood"))
    db.register_log.put("2", RegisterEntry { ..entry_for("cy"), qualification: none })
  })
}

test "each change to a qualification goes in the register's log" {
  rule = "each change to a qualification goes in the register's log"
  expect broken_by("lea", :leader, db => db.qualifications.put(("bo", "wood"), open_ended)) == rule
  expect broken_by("lea", :leader, db => db.qualifications.remove(("cy", "wood"))) == rule
  expect recording("lea", :leader, entry_for("di")) == rule
  expect recording("lea", :leader, RegisterEntry { ..entry_for("bo"), trade: :metal }) == rule
}

test "the register's log says who changed what, and when" {
  rule = "the register's log says who changed what, and when"
  untrue = each(
    RegisterEntry { ..entry_for("bo"), leader_id: "max" },
    RegisterEntry { ..entry_for("bo"), at: now - 1s },
    RegisterEntry { ..entry_for("bo"), qualification: none },
    RegisterEntry {
      ..entry_for("bo"),
      qualification: Qualification { last_day: none, basis: "Course" },
    },
  )
  expect recording("lea", :leader, untrue) == rule

  // Cy was already qualified, and Bo still isn't.
  for id in ["cy", "bo"] {
    expect broken_by("lea", :leader, db => db.register_log.put("2", entry_for(id))) == rule
  }
}
