import tasks
import server/scenarios { TestClient, checkpoint }
import ./advice { Posted, card_of, reword, withdraw_advice }
import ./aircraft { Record }
import ./alarm_mail { mailed }
import ./duties { alerted }
import ./doubt { cannot_finish, happenings, trades_left }
import ./main { play }
import ./objections { lift_objection, object }
import ./qualifications { disqualify, qualify }
import ./repairs { Club, Started, abandon, checked_club, finish, record_of, signers_kept, started }
import ./signatures

with scenarios

// Clears a trade from the screen that showed `seen`.
fn clear_seen(member: TestClient, seen: Record, trade: Trade, note: Note = "It's sound.") {
  member.send(Server.clearances.clear(seen.id, Seen.of(seen.latest_alarm else 0), trade, note))
}

pub fn clear_trade(member: TestClient, repair: Started, trade: Trade, note: Note = "It's sound.") {
  clear_seen(member, record_of(member, repair), trade, note)
}

test "a doubt outlasts its objection, and ends once each trade is cleared" {
  play(() => {
    Club { ann, cy, di, ed, scarf, .. } = checked_club()
    repair = started(ann, scarf)
    finish(ann, repair)
    object(ed, scarf, :wood, "Wrong glue.")
    lift_objection(ed, scarf)
    checked = card_of(ann, scarf)
    expect checked.standing is :checked and trades_left(ann, repair) == [:wood, :fabric]

    clear_trade(cy, repair, :wood, "The joint holds.")
    expect trades_left(ann, repair) == [:fabric]
    clear_trade(di, repair, :fabric, "The patch is tight.")
    expect trades_left(ann, repair).is_empty() and card_of(ann, scarf) == checked
    expect happenings(ann, repair) == [
      ("ed", :objected(:wood, "Wrong glue.")),
      ("cy", :cleared(:wood, "The joint holds.", false)),
      ("di", :cleared(:fabric, "The patch is tight.", true)),
    ]
  })
}

test "a new alarm has every trade cleared afresh, and a new doubt forgets the old objections" {
  play(() => {
    Club { ann, bo, cy, di, fay, scarf, .. } = checked_club()
    repair = started(ann, scarf)
    object(fay, scarf, :cables)
    expect trades_left(ann, repair) == [:wood, :fabric, :cables]
    clear_trade(cy, repair, :wood)

    old_screen = record_of(di, repair)
    edited = records.Content { text: "Scarf 1:20.", trades: [:wood] }
    _ = bo.send(Server.advice.revise(scarf.id, calls.Edit.of(old_screen.content, edited)))
    kept = record_of(ann, repair)
    expect trades_left(ann, repair) == [:wood, :fabric, :cables]
    expect kept.content == old_screen.content and kept.content.text == "Scarf 1:15."
    expect signers_kept(kept) == [("cy", :wood), ("di", :fabric)]
    expect clear_seen(di, old_screen, :fabric) fails e and e.code == "changed_elsewhere"

    clear_trade(cy, repair, :wood)
    clear_trade(di, repair, :fabric)
    expect finish(ann, repair) fails e and e.message == cannot_finish
    clear_trade(fay, repair, :cables)
    finish(ann, repair)
    expect card_of(ann, scarf).standing is :objected

    withdraw_advice(bo, card_of(bo, scarf))
    expect trades_left(ann, repair) == [:wood, :fabric]
    expect happenings(ann, repair).map(it => it.0) == ["fay", "cy", "bo", "cy", "di", "fay", "bo"]
  })
}

test "an objection's trade that was cleared is needed again, if that doubt hadn't ended" {
  play(() => {
    Club { ann, bo, fay, scarf, .. } = checked_club()
    repair = started(ann, scarf)
    object(fay, scarf, :cables)
    clear_trade(fay, repair, :cables)
    expect trades_left(ann, repair) == [:wood, :fabric]
    reword(bo, card_of(bo, scarf), "Scarf 1:20.")
    expect trades_left(ann, repair) == [:wood, :fabric, :cables]
  })
}

pub fn retick(author: TestClient, posted: Posted, trades: [Trade]) {
  edited = records.Content { text: "Scarf 1:15. Retension the cable.", trades }
  change = calls.Edit.of(card_of(author, posted).content, edited)
  _ = author.send(Server.advice.revise(posted.id, change))
}

test "a trade that an edit ticks has to be cleared too, for that doubt alone" {
  play(() => {
    club = checked_club(has_fabric: false)
    Club { ann, bo, cy, ed, fay, scarf, .. } = club
    (repair, since) = (started(ann, scarf), checkpoint())
    retick(bo, scarf, [:wood, :cables])
    expect trades_left(ann, repair) == [:wood, :cables]
    expect alerted(club) == ["ann", "cy", "ed", "fay", "lea"] and mailed(since) == ["admin", "ann"]

    clear_trade(cy, repair, :wood)
    expect finish(ann, repair) fails e and e.message == cannot_finish
    clear_trade(fay, repair, :cables)
    finish(ann, repair)
    kept = record_of(ann, repair)
    expect kept.content == records.Content { text: "Scarf 1:15.", trades: [:wood] }
    expect signers_kept(kept) == [("cy", :wood)]

    object(ed, scarf, :wood)
    expect trades_left(ann, repair) == [:wood]
  })
}

test "unticking it doesn't lift that, and a repair that's abandoned gains no trade" {
  play(() => {
    Club { ann, bo, scarf, .. } = checked_club(has_fabric: false)
    repair = started(ann, scarf)
    (early, late) = (started(ann, scarf, "D-1"), started(ann, scarf, "D-2"))
    abandon(ann, early)
    retick(bo, scarf, [:wood, :cables])
    abandon(ann, late)
    retick(bo, scarf, [:metal])
    expect record_of(ann, repair).remaining.map(it => (it.trade, it.candidates))
      == [(:wood, ["cy", "ed"]), (:cables, ["fay"]), (:metal, [])]
    expect trades_left(ann, early).is_empty() and trades_left(ann, late) == [:wood, :cables]
  })
}

// Checks both that the screen has no button, and that the server refuses the call.
fn expect_refused(member: TestClient, repair: Started, trade: Trade, message: Str) {
  expect not record_of(member, repair).remaining.any(it => it.trade == trade and it.may_clear)
  expect clear_trade(member, repair, trade) fails e and e.message == message
}

test "only a third person who is qualified clears a trade, and that outlasts their qualification" {
  play(() => {
    Club { bo, cy, di, ed, fay, lea, scarf, .. } = checked_club()
    qualify("bo", :wood)
    repair = started(ed, scarf)
    expect_refused(cy, repair, :wood, "This repair doesn't need clearing for wood.")
    di.send(Server.signatures.take_back(scarf.id, :fabric))
    expect record_of(lea, repair).remaining.map(it => it.candidates) == [["cy"], ["di"]]
    expect_refused(ed, repair, :wood, "You can't clear your own repair.")
    expect_refused(bo, repair, :wood, "You can't clear a repair that followed your own advice.")
    expect_refused(lea, repair, :wood, "You aren't currently qualified to check wood.")
    expect_refused(fay, repair, :cables, "This repair doesn't need clearing for control cables.")

    clear_trade(cy, repair, :wood)
    expect_refused(cy, repair, :wood, "This repair doesn't need clearing for wood.")
    disqualify("cy", :wood)
    abandon(ed, repair)
    expect trades_left(ed, repair) == [:fabric]
    clear_trade(di, repair, :fabric)
    object(fay, scarf, :cables)
    expect trades_left(ed, repair).is_empty() and happenings(ed, repair).size == 3
  })
}

test "when the last clearance, an edit and the finish race, the repair is left in doubt" {
  play(() => {
    Club { ann, bo, cy, di, ed, scarf, .. } = checked_club()
    repair = started(ann, scarf)
    object(ed, scarf, :wood)
    clear_trade(cy, repair, :wood)
    (seen, card) = (record_of(di, repair), card_of(bo, scarf))
    simulate(only: [], () => {
      _ = tasks.map_index(3, i => match i {
        0 => clear_seen(di, seen, :fabric) catch _ {}
        1 => reword(bo, card, "Scarf 1:20.")
        else => finish(ann, repair) catch _ {}
      })
    })

    actors = happenings(ann, repair).map(it => it.0)
    expect trades_left(ann, repair) == [:wood, :fabric]
    expect actors == ["ed", "cy", "di", "bo"]
      or (actors == ["ed", "cy", "bo"] and record_of(ann, repair).ending is none)
  })
}
