import test_tabs { css }
import server/scenarios {
  Checkpoint, checkpoint, kill, last_as_reply, set_disk_fault, set_peer, start, wait,
}
import ./advice { card_of, reword, withdraw_advice }
import ./clearances { clear_trade }
import ./duties { alerted }
import ./doubt { happenings }
import ./handovers { hand_over }
import ./main { play }
import ./objections { object }
import ./people { id_of, invited }
import ./repairs { Club, abandon, checked_club, finish, started }
import ./signatures

with scenarios

// Waits for the mail to go out, and returns the mailbox of each that was sent, in their order.
pub fn mailed(since: Checkpoint) -> List<Text> {
  wait(10s)
  since.outgoing_calls("MAIL ").map(it => Text(it.text["MAIL ".size..].cut('@').0)).sorted()
}

test "the repairer and the leaders get one mail for each doubt, with a link to the repair"
    with test_tabs {
  play(() => {
    Club { ann, bo, cy, di, ed, scarf, .. } = checked_club()
    (repair, since) = (started(ann, scarf, "d-1234"), checkpoint())
    abandon(ed, started(ed, scarf, "D-5678"))
    finish(ann, repair)
    expect mailed(since).is_empty()

    // The second alarm comes before the first one's mail has gone.
    object(ed, scarf, :wood, "Wrong glue.")
    di.send(Server.signatures.take_back(scarf.id, :fabric))
    expect mailed(since) == ["admin", "ann"]
    expect since.outgoing_calls("MAIL ").all(it => it.contains("A repair on D-1234"))
    lines = last_as_reply(since.outgoing_calls("MAIL ann@")).body.lines()
    path = lines.filter_map(it => it.strip_prefix("https://app.example")).first() else never
    expect ann.open_tab(path).has_text(css("#repair-{repair.id}"), "Wrong glue.")

    clear_trade(cy, repair, :wood)
    reword(bo, card_of(bo, scarf), "Scarf 1:20.")
    clear_trade(cy, repair, :wood)
    clear_trade(di, repair, :fabric)
    expect mailed(since) == ["admin", "ann"]
    withdraw_advice(bo, card_of(bo, scarf))
    expect mailed(since) == ["admin", "admin", "ann", "ann"]
  })
}

test "the mail about a later doubt goes to the new repairer" {
  play(() => {
    Club { ann, ed, scarf, .. } = checked_club()
    (_, repair) = (invited("gus"), started(ann, scarf))
    since = checkpoint()
    hand_over(ann, repair, "gus")
    object(ed, scarf, :wood)
    expect mailed(since) == ["admin", "gus"]
  })
}

test "a late search finds who had the repair when its doubt began" {
  repair = Repair {
    aircraft_key: "D1",
    advice_id: "scarf",
    starter_id: "ann",
    started_at: Moment.epoch(),
    history_size: 3,
    version: 1,
    writing_id: "1",
    trades: [:wood],
    signatures: [],
  }

  var db = State {}, from_id = "ann"
  steps: [(Text, Size)] = [("gus", 4), ("hal", 4), ("bo", 6)]
  for i, (to_id, history_size) in steps {
    handover = records.Handover { by_id: "lea", from_id, to_id, at: Moment.epoch(), history_size }
    db.handovers.insert(("anns", i), handover)
    from_id = to_id
  }

  expect [3, 4, 5, 6].map(it => repairer_at(db, "anns", repair, it)) == ["ann", "hal", "hal", "bo"]
  expect repairer_at(db, "other", repair, 6) == "ann"
}

test "a leader who is the repairer gets one mail, and a disabled account gets none" {
  play(() => {
    Club { ann, ed, lea, scarf, .. } = checked_club()
    (_, (_, left_id)) = (invited("max", :leader), invited("uwe", :leader))
    _ = (started(lea, scarf), started(ann, scarf, "D-5678"))
    for id in [left_id, id_of(lea, "ann")] { lea.send(Server.people.set_disabled(id, true)) }
    since = checkpoint()
    object(ed, scarf, :wood)
    expect mailed(since) == ["admin", "admin", "max", "max"]
  })
}

test "each repair is mailed about once, even if there are more than one search takes" {
  set_time_limit(2m)
  play(() => {
    Club { ann, ed, scarf, .. } = checked_club()
    for number in 0..=repairs_per_search { _ = started(ann, scarf, "D-{number}") }
    since = checkpoint()
    object(ed, scarf, :wood)
    expect mailed(since).size == 2 * (repairs_per_search + 1)
    for number in 0..=repairs_per_search {
      expect since.outgoing_calls("MAIL ann@").count(it => it.contains("on D-{number} ")) == 1
    }
  })
}

test "a relay that's down holds nothing up, and the mail goes later, even after a restart" {
  play(() => {
    club = checked_club()
    Club { ann, cy, lea, scarf, .. } = club
    repair = started(ann, scarf)
    set_peer("smtp", :down)
    object(cy, scarf, :wood)
    expect card_of(ann, scarf).standing is :objected and happenings(ann, repair).size == 1
    expect alerted(club) == ["ann", "cy", "di", "ed", "lea"]

    wait(1m)
    is_disabled = each(false, true)
    lea.send(Server.people.set_disabled(id_of(lea, "ann"), is_disabled))
    kill()
    since = checkpoint()
    set_peer("smtp", :ok)
    start([])
    wait(15m)
    expect mailed(since) == if is_disabled { ["admin"] } else { ["admin", "ann"] }
  })
}

test "mail that there's no room for waits until there is, even for over three days" {
  set_time_limit(2m)
  play(() => {
    club = checked_club()
    Club { ann, ed, scarf, .. } = club
    (_, since) = (started(ann, scarf), checkpoint())
    object(ed, scarf, :wood)
    set_disk_fault(:full)
    expect alerted(club) == ["ann", "cy", "di", "ed", "lea"]
    wait(80h)
    expect mailed(since).is_empty()

    set_disk_fault(:ok)
    wait(15m)
    expect mailed(since) == ["admin", "ann"]
  })
}

test "an objection is never saved without its mail, even if the server crashes" {
  set_time_limit(5m)
  play(() => {
    Club { ann, ed, scarf, .. } = checked_club()
    (repair, since) = (started(ann, scarf), checkpoint())
    same_call = ed.with_header("idempotency-key", "first-objection")
    objecting = Server.objections.raise(card_of(ed, scarf).version, :wood, "Wrong glue.")
    _ = simulate(() => same_call.post_call(objecting))
    same_call.send(objecting)
    wait(15m)
    expect happenings(ann, repair).size == 1
    expect Set.of(mailed(since)) == Set.of(["admin", "ann"])
  })
}
