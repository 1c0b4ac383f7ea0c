import server/scenarios { TestClient, checkpoint, move_clock }
import ./advice { advised, card_of, reword, withdraw_advice }
import ./aircraft { Happening }
import ./alarm_mail { mailed }
import ./clearances { clear_trade, retick }
import ./main { play }
import ./objections { lift_objection, object }
import ./qualifications { qualify }
import ./repairs {
  Club, Started, abandon, checked_club, finish, fleet, record_of, signers_kept, started,
}
import ./signatures { sign_for }
import ./desk

with scenarios

// A repair's alarms and clearances, oldest first, with who was behind each.
pub fn happenings(member: TestClient, repair: Started) -> List<(Text, Happening)> {
  record_of(member, repair).entries.map(it => (it.actor, it.happening))
}

pub fn trades_left(member: TestClient, repair: Started) -> List<Trade> {
  record_of(member, repair).remaining.map(it => it.trade)
}

pub const cannot_finish = "This repair is in doubt, so it can't be finished until it's cleared."

// ## Alarms

test "an objection, an edit, a withdrawal or a kept signature's loss puts a repair in doubt" {
  play(() => {
    Club { ann, bo, di, ed, lea, scarf, .. } = checked_club()
    (under_way, finished) = (started(ann, scarf), started(ann, scarf, "D-5678"))
    finish(ann, finished)
    alarm: (Text, Happening) = each(
      ("ed", :objected(:wood, "Wrong glue.")),
      ("bo", :edited),
      ("Workshop leader", :withdrew),
      ("di", :took_back(:fabric)),
    )
    match alarm.1 {
      :objected(trade, reason) => object(ed, scarf, trade, reason)
      :edited => reword(bo, card_of(bo, scarf), "Scarf 1:20.")
      :withdrew => withdraw_advice(lea, card_of(lea, scarf))
      else => di.send(Server.signatures.take_back(scarf.id, :fabric))
    }

    for repair in [copy under_way, finished] {
      expect happenings(bo, repair) == [copy alarm] and trades_left(bo, repair) == [:wood, :fabric]
    }

    expect finish(ann, under_way) fails e and e.message == cannot_finish
  })
}

test "nothing else raises an alarm, though the advice may lose its check" {
  play(() => {
    Club { ann, bo, ed, scarf, .. } = checked_club()
    qualify("cy", :wood, until: "2027-03-01")
    object(ed, scarf, :wood, "This comes before the repair.")
    lift_objection(ed, scarf)
    repair = started(ann, scarf)
    sign_for(ed, scarf, :wood)
    ed.send(Server.signatures.take_back(scarf.id, :wood))
    reword(bo, card_of(bo, scarf), "Scarf 1:15.")
    object(ed, advised(bo, scarf.question_id, [:wood]), :wood)
    move_clock(24h)

    expect started(ed, scarf, "D-5678") fails e and e.message == repairs.not_checked
    expect happenings(ann, repair).is_empty() and trades_left(ann, repair).is_empty()
    expect signers_kept(record_of(ann, repair)) == [("cy", :wood), ("di", :fabric)]
    finish(ann, repair)
  })
}

test "a newer signature by the same signer isn't one that the repair kept" {
  play(() => {
    Club { ann, di, scarf, .. } = checked_club()
    first = started(ann, scarf)
    di.send(Server.signatures.take_back(scarf.id, :fabric))
    sign_for(di, scarf, :fabric)
    expect trades_left(ann, first) == [:wood, :fabric]

    second = started(ann, scarf, "D-5678")
    di.send(Server.signatures.take_back(scarf.id, :fabric))
    expect happenings(ann, first).size == 1 and happenings(ann, second).size == 1
  })
}

test "an objection that takes back a signature is one alarm, and none on an abandoned repair" {
  play(() => {
    Club { ann, cy, scarf, .. } = checked_club()
    (kept, dropped) = (started(ann, scarf, "D-5678"), started(ann, scarf, "D-1234"))
    abandon(ann, dropped)
    expect fleet(ann) == ["D-1234", "D-5678"]
    object(cy, scarf, :wood)
    expect happenings(ann, kept) == [("cy", :objected(:wood, "Too steep."))]
    expect happenings(ann, dropped).is_empty() and trades_left(ann, dropped).is_empty()
    expect fleet(ann) == ["D-5678", "D-1234"]
  })
}

test "a kept signature's loss is an alarm even if the advice is still checked" {
  play(() => {
    Club { ann, ed, scarf, .. } = checked_club(has_fabric: false)
    sign_for(ed, scarf, :wood)
    (first, since) = (started(ann, scarf), checkpoint())
    ed.send(Server.signatures.take_back(scarf.id, :wood))
    expect card_of(ann, scarf).standing is :checked and trades_left(ann, first) == [:wood]
    expect finish(ann, first) fails e and e.message == cannot_finish
    expect mailed(since) == ["admin", "ann"]

    second = started(ann, scarf, "D-5678")
    expect signers_kept(record_of(ann, second)) == [("cy", :wood)]
    expect trades_left(ann, second).is_empty()
  })
}

test "a signature that's taken back from withdrawn advice begins a new doubt" {
  play(() => {
    Club { ann, bo, cy, ed, scarf, .. } = checked_club(has_fabric: false)
    (repair, since) = (started(ann, scarf), checkpoint())
    withdraw_advice(bo, card_of(bo, scarf))
    clear_trade(ed, repair, :wood)
    expect trades_left(ann, repair).is_empty() and mailed(since) == ["admin", "ann"]

    cy.send(Server.signatures.take_back(scarf.id, :wood))
    expect trades_left(ann, repair) == [:wood]
    expect mailed(since) == ["admin", "admin", "ann", "ann"]
  })
}

test "a trade that was only ticked before the repair started isn't needed" {
  play(() => {
    Club { ann, bo, cy, ed, fay, scarf, .. } = checked_club(has_fabric: false)
    retick(bo, scarf, [:wood, :cables])
    retick(bo, scarf, [:wood])
    sign_for(cy, scarf, :wood)
    repair = started(ann, scarf)
    object(ed, scarf, :wood)
    expect record_of(ann, repair).version == 3 and trades_left(ann, repair) == [:wood]
    expect fay.send(Server.desk.job_count()) == 0
  })
}
