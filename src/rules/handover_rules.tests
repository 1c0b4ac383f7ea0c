import ../records { Handover }
import ./samples { ending_by, handing, handover, now, sample_handed_over }

test "only its present repairer or a leader hands a repair over, while it's under way" {
  rule = "only its repairer or a leader hands a repair over, while it's under way"
  expect handing("gus", handover("gus", "gus", "ann")) is none
  expect handing("lea", handover("lea", "gus", "hal"), :leader) is none
  for other in ["ann", "hal"] { expect handing(other, handover(other, "gus", other)) == rule }
  expect handing("lea", handover("lea", "gus", "hal"), :leader, key: ("missing", 0)) == rule

  var ended = sample_handed_over()
  _ = ended.repairs.update("anns", repair => repair.ending = ending_by("gus"))
  expect handing("gus", handover("gus", "gus", "hal"), :leader, ended) == rule
}

test "a handover says who did it, from whom, to which other person, and when" {
  rule = "a handover says who did it, from whom, to which other person, and when"
  fair = handover("gus", "gus", "hal")
  untrue = each(
    Handover { ..fair, by_id: "lea" },
    Handover { ..fair, from_id: "ann" },
    Handover { ..fair, to_id: "gus" },
    Handover { ..fair, at: now - 1s },
    Handover { ..fair, history_size: 2 },
  )
  expect handing("gus", untrue) == rule
  for number in [-1, 2] { expect handing("gus", fair, key: ("anns", number)) == rule }
}
