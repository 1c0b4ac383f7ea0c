import ../records { Ending }
import ./samples {
  amending, broken_by, cleared, ending_by, event_by, glue_it, handover, now, objection_by,
  repair_by, sample_half_cleared, sample_handed_over, sample_in_doubt, sample_with_repair, signed,
  starting,
}

test "a repair starts only on advice that's checked at that moment" {
  rule = "a repair starts only on advice that's checked at that moment"
  expect starting(repair_by("di")) is none
  expect starting(Repair { ..repair_by("di"), advice_id: "missing" }) == rule

  var before = sample_with_repair()
  match each(0..3) {
    0 => before.qualifications.remove(("fay", "fabric"))
    1 => _ = before.advice.update("scarf", advice => advice.objections.push(objection_by("di")))
    else => _ = before.advice.update("scarf", advice => advice.withdrawn_by = "bo")
  }

  expect starting(repair_by("di"), before) == rule
}

test "a repair begins with its repairer, its time, and the advice's words and signatures" {
  fair = Repair { ..repair_by("di"), history_size: 2 }
  var before = sample_with_repair()
  before.history.insert(("scarf", "0"), event_by("bo", :gave(glue_it)))
  expect starting(fair, before) is none
  untrue = each(
    Repair { ..fair, starter_id: "cy" },
    Repair { ..fair, started_at: now - 1s },
    Repair { ..fair, aircraft_key: "D3" },
    Repair { ..fair, history_size: 3 },
    Repair { ..fair, version: 2 },
    Repair { ..fair, clearances: [cleared("cy", :wood)] },
    Repair { ..fair, ending: ending_by("di") },
    Repair { ..fair, writing_id: "0" },
    Repair { ..fair, trades: [:wood] },
    Repair { ..fair, signatures: [signed("cy", :wood)] },
    Repair { ..fair, signatures: fair.signatures + [signed("ed", :fabric)] },
  )
  expect starting(untrue, before)
    == "a repair begins with its repairer, its time, and the advice's words and signatures"
}

test "nothing in a repair's record is altered or erased" {
  (rule, before) = ("nothing in a repair's record is altered or erased", sample_with_repair())
  expect broken_by("ann", :leader, before, db => db.repairs.remove("anns")) == rule
  expect broken_by("ann", :leader, before, db => db.aircraft.remove("D1")) == rule
  expect broken_by("ann", :leader, before, db => db.aircraft.put("D1", "D-1")) == rule
  expect amending("ann", :leader, repair => repair.signatures.clear()) == rule
  expect amending("ann", :leader, repair => repair.aircraft_key = "D2") == rule

  var ended = sample_with_repair()
  _ = ended.repairs.update("anns", repair => repair.ending = ending_by("ann"))
  other = each(none, some(Ending { ..ending_by("ann"), outcome: :abandoned }))
  expect amending("ann", :leader, ended, repair => repair.ending = other) == rule
}

test "a handover is never altered or erased" {
  (rule, before) = ("nothing in a repair's record is altered or erased", sample_handed_over())
  other = handover("ann", "ann", "hal")
  expect broken_by("gus", :leader, before, db => db.handovers.remove(("anns", 0))) == rule
  expect broken_by("gus", :leader, before, db => db.handovers.put(("anns", 0), other)) == rule
}

test "a clearance is never altered or erased" {
  (rule, before) = ("nothing in a repair's record is altered or erased", sample_half_cleared())
  expect amending("cy", :leader, before, repair => repair.clearances.clear()) == rule
  expect amending("cy", :leader, before, repair => repair.clearances[0].note = "Fine.") == rule
}

test "only its repairer or a leader ends a repair, in their own name" {
  rule = "only its repairer or a leader ends a repair, in their own name"
  expect amending("ann", repair => repair.ending = ending_by("ann")) is none
  expect amending("lea", :leader, repair => repair.ending = ending_by("lea")) is none
  expect amending("bo", repair => repair.ending = ending_by("bo")) == rule
  expect amending("lea", :leader, repair => repair.ending = ending_by("ann")) == rule
  expect amending("ann", it => it.ending = Ending { ..ending_by("ann"), at: now - 1s }) == rule
  expect amending("ann", it => it.ending = Ending { ..ending_by("ann"), history_size: 0 }) == rule
}

test "the new repairer takes the old one's place in ending a repair" {
  before = sample_handed_over()
  expect amending("gus", before: before, repair => repair.ending = ending_by("gus")) is none
  expect amending("ann", before: before, repair => repair.ending = ending_by("ann"))
    == "only its repairer or a leader ends a repair, in their own name"
}

test "a repair in doubt isn't finished" {
  finished = Ending { ..ending_by("ann"), history_size: 2 }
  abandoned = Ending { ..finished, outcome: :abandoned }
  expect amending("ann", before: sample_in_doubt(), repair => repair.ending = abandoned) is none
  expect amending("ann", before: sample_in_doubt(), repair => repair.ending = finished)
    == "a repair in doubt isn't finished"
}

test "an aircraft has one repair under way on the same advice" {
  expect starting(Repair { ..repair_by("di"), aircraft_key: "D1" })
    == "an aircraft has one repair under way on the same advice"
}

test "repairs change nothing about advice" {
  is_start = each(true, false)
  expect "repairs change nothing about advice"
    == broken_by("bo", :leader, sample_with_repair(), db => {
      if is_start {
        db.repairs.insert("new", repair_by("bo"))
      } else {
        db.handovers.insert(("anns", 0), handover("bo", "ann", "gus"))
      }

      _ = db.advice.update("scarf", advice => advice.withdrawn_by = "bo")
      db.history.insert(("scarf", "2"), event_by("bo"))
    })
}
