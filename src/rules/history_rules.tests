import ../records { Closing, Content, Deed, Objection }
import ../roles { Role }
import ./samples {
  advice_by, broken_by, changing, entry_for, event_by, glue_it, now, objection_by, reword, signed,
}

// Returns the rule that's broken if Bo withdraws his advice, and adds these to its history.
fn withdrawing(events: [Event]) -> Text? {
  broken_by("bo", db => {
    _ = db.advice.update("scarf", advice => advice.withdrawn_by = "bo")
    for i, event in events { db.history.insert(("scarf", "{i + 2}"), event) }
  })
}

test "each change to advice goes in its history, once" {
  rule = "each change to advice goes in its history, once"
  expect broken_by("cy", db => db.advice.put("new", advice_by("cy"))) == rule
  expect withdrawing([]) == rule and withdrawing([event_by("bo"), event_by("bo")]) == rule
  expect withdrawing([event_by("bo")]) is none
}

const history_is_true = "the history says who did what, when, and to which version"

test "the history names the person, the time and the version" {
  event = event_by("bo")
  untrue = each(event_by("lea"), Event { ..event, at: now - 1s }, Event { ..event, version: 2 })
  expect withdrawing([untrue]) == history_is_true
}

// No two of these describe the same change.
const deeds: [Deed] = [
  :edited(glue_it, 1),
  :signed(:fabric),
  :took_back(:wood),
  :objected(:wood, "Too small.", 1),
  :lifted("Too small."),
  :set_aside("Too small.", "It's allowed."),
  :withdrew,
  :gave(glue_it),
  :edited(glue_it, 0),
  :edited(Content { ..glue_it, trades: [:wood] }, 1),
  :signed(:wood),
  :took_back(:fabric),
  :objected(:fabric, "Too small.", 1),
  :objected(:wood, "Too big.", 1),
  :objected(:wood, "Too small.", 0),
  :lifted("Too big."),
  :set_aside("Too big.", "It's allowed."),
  :set_aside("Too small.", "It's fine."),
]

// Of all the `deeds`, only `done` may go in the history with this change.
fn expect_only_deed(done: Deed, user_id: Str, role: Role, change: fn(edit Advice)) {
  expect deeds.has(done)
  for deed in deeds {
    broken = changing(user_id, role, deed: deed, advice => change(edit advice))
    expect if deed == done { broken is none } else { broken == history_is_true }
  }
}

test "the history names the deed that was done, and no other" {
  expect_only_deed(:edited(glue_it, 1), "bo", :member, advice => reword(edit advice))
  expect_only_deed(
    :signed(:fabric),
    "fay",
    :member,
    advice => advice.signatures.push(signed("fay", :fabric)),
  )
  expect_only_deed(:took_back(:wood), "cy", :member, advice => advice.signatures.clear())
  expect_only_deed(:objected(:wood, "Too small.", 1), "cy", :member, advice => {
    advice.signatures.clear()
    advice.objections.push(Objection { ..objection_by("cy"), trade: :wood })
  })

  lifted = Closing { closer_id: "di", at: now, overruled_because: none }
  overruled = Closing { closer_id: "lea", at: now, overruled_because: "It's allowed." }
  expect_only_deed(
    :lifted("Too small."),
    "di",
    :member,
    advice => advice.objections[0].closing = lifted,
  )
  expect_only_deed(
    :set_aside("Too small.", "It's allowed."),
    "lea",
    :leader,
    advice => advice.objections[0].closing = overruled,
  )
  expect_only_deed(:withdrew, "bo", :member, advice => advice.withdrawn_by = "bo")
}

test "an entry that says where its reason is names the new objection, and its size" {
  places: [(Size, Size)] = [(1, 10), (0, 10), (2, 10), (1, 9)]
  for i, (number, size) in places {
    reason_place = ReasonPlace { number, size }
    broken = broken_by("di", db => {
      _ = db.advice.update("scarf", advice => advice.objections.push(objection_by("di")))
      event = Event { ..event_by("di", :objected(:fabric, "", 0)), reason_place }
      db.history.insert(("scarf", "2"), event)
    })

    expect if i == 0 { broken is none } else { broken == history_is_true }
    expect withdrawing([Event { ..event_by("bo"), reason_place }]) == history_is_true
  }
}

test "the history has no deed that wasn't done, and hides none behind another" {
  key = (each("scarf", "missing"), "2")
  for deed in deeds {
    expect broken_by("cy", db => db.history.insert(key, event_by("cy", deed))) == history_is_true
  }

  expect history_is_true == changing("bo", deed: each(:withdrew, :edited(glue_it, 1)), advice => {
    reword(edit advice)
    advice.withdrawn_by = "bo"
  })

  expect history_is_true == broken_by("cy", db => {
    db.advice.put("new", advice_by("cy"))
    db.history.insert(("new", "2"), event_by("cy", :gave(glue_it)))
  })
}

test "the history and the register's log only grow" {
  rule = "the history and the register's log only grow"
  expect broken_by("bo", :leader, db => db.history.put(("scarf", "1"), event_by("cy"))) == rule
  expect broken_by("bo", :leader, db => db.history.remove(("scarf", "1"))) == rule
  expect broken_by("lea", :leader, db => db.register_log.put("1", entry_for("bo"))) == rule
  expect broken_by("lea", :leader, db => db.register_log.remove("1")) == rule
}
