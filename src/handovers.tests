import tasks
import server/scenarios { TestClient, checkpoint, kill, start }
import ../share/trades { Trade }
import ./account { joined, signed_in }
import ./aircraft { Record }
import ./alarm_mail { mailed }
import ./clearances { clear_trade }
import ./doubt { cannot_finish, happenings, trades_left }
import ./main { play }
import ./objections { object }
import ./people { id_of }
import ./repairs { Club, Started, abandon, checked_club, finish, record_of, started }
import ./desk

with scenarios

const not_yours = "Only its repairer or a leader can hand a repair over."

// Hands the repair over from the screen that showed `seen`.
fn hand_seen(member: TestClient, seen: Record, to_id: Str) {
  member.send(Server.handovers.add(seen.id, Seen.of(seen.handover_count), to_id))
}

pub fn hand_over(member: TestClient, repair: Started, name: Str) {
  hand_seen(member, record_of(member, repair), id_of(signed_in("admin"), name))
}

// The same, to someone whose name is chosen from those that are offered.
pub fn hand_to_chosen(member: TestClient, repair: Started, name: Str) {
  offered = member.send(Server.handovers.candidates(repair.id))
  chosen = offered.first_where(it => it.name == name) else panic("they aren't offered")
  hand_seen(member, record_of(member, repair), chosen.id)
}

// Who did each handover, from whom and to whom.
pub fn handed(member: TestClient, repair: Started) -> List<(Text, Text, Text)> {
  record_of(member, repair).handovers.map(it => (it.by, it.from, it.to))
}

fn choices(member: TestClient, repair: Started) -> List<Text> {
  member.send(Server.handovers.candidates(repair.id)).map(it => it.name)
}

test "the new repairer takes the old one's place, and nothing else changes" {
  play(() => {
    (Club { ann, lea, scarf, .. }, gus) = (checked_club(), joined("gus"))
    (repair, since) = (started(ann, scarf), checkpoint())
    before = record_of(ann, repair)
    hand_over(ann, repair, "gus")
    kill()
    start([])

    after = record_of(gus, repair)
    expect after
      == Record { ..before, repairer: "gus", handover_count: 1, handovers: after.handovers }
    expect handed(ann, repair) == [("ann", "ann", "gus")] and mailed(since).is_empty()
    expect record_of(ann, repair).may_end_as.is_empty() and not record_of(ann, repair).may_hand_over
    expect abandon(ann, repair) fails e and e.kind is :forbidden
    expect hand_over(ann, repair, "bo") fails e and e.message == not_yours

    finish(gus, repair)
    for member in [gus, lea] {
      expect not record_of(member, repair).may_hand_over
      expect hand_over(member, repair, "bo") fails e
        and e.message == "That repair has already ended."
    }
  })
}

test "a repair goes only to another member who can sign in, and can be handed on and back" {
  play(() => {
    (Club { ann, lea, scarf, .. }, gus, hal) = (checked_club(), joined("gus"), joined("hal"))
    lea.send(Server.people.set_disabled(id_of(lea, "fay"), true))
    lea.send(Server.people.invite("ivy", "ivy@example.com", :member))
    repair = started(ann, scarf)
    expect choices(ann, repair) == ["bo", "cy", "di", "ed", "gus", "hal", "Workshop leader"]
    expect choices(lea, repair) == choices(ann, repair)
    expect choices(gus, repair) fails e and e.message == not_yours

    for name in ["gus", "hal"] {
      expect hand_over(gus, repair, name) fails e and e.message == not_yours
    }

    expect hand_over(ann, repair, "ann") fails e and e.message == "They're already its repairer."
    for id in [id_of(lea, "fay"), id_of(lea, "ivy"), "nobody", ""] {
      expect hand_seen(ann, record_of(ann, repair), id) fails e
        and e.message == "That account can't be handed a repair."
    }

    first_screen = record_of(lea, repair)
    hand_over(lea, repair, "gus")
    hand_over(gus, repair, "hal")
    hand_over(hal, repair, "ann")
    expect hand_seen(lea, first_screen, id_of(lea, "bo")) fails e and e.code == "changed_elsewhere"
    expect handed(ann, repair)
      == [("Workshop leader", "ann", "gus"), ("gus", "gus", "hal"), ("hal", "hal", "ann")]
    finish(ann, repair)
  })
}

test "a doubt goes with its repair to the new repairer's For you, and no mail does" {
  play(() => {
    (Club { ann, cy, di, ed, lea, scarf, .. }, gus) = (checked_club(), joined("gus"))
    (repair, since) = (started(ann, scarf), checkpoint())
    object(ed, scarf, :wood)
    clear_trade(cy, repair, :wood)
    hand_over(lea, repair, "gus")
    expect mailed(since) == ["admin", "ann"]
    expect trades_left(gus, repair) == [:fabric] and happenings(gus, repair).size == 2
    expect [copy ann, copy gus].map(it => it.send(Server.desk.get()).repairs.count) == [0, 1]
    expect finish(gus, repair) fails e and e.message == cannot_finish
    clear_trade(di, repair, :fabric)
    finish(gus, repair)
  })
}

test "nobody clears a repair that is or was theirs" {
  play(() => {
    Club { ann, cy, di, ed, scarf, .. } = checked_club()
    (eds, anns) = (started(ed, scarf), started(ann, scarf, "D-5678"))
    object(cy, scarf, :wood)
    hand_over(ed, eds, "di")
    expect clear_trade(di, eds, :fabric) fails e and e.message == "You can't clear your own repair."
    hand_over(di, eds, "ann")
    expect record_of(ann, eds).remaining.map(it => it.candidates) == [["cy"], []]
    for (checker, trade) in [(ed, Trade.wood), (di, Trade.fabric)] {
      expect checker.send(Server.desk.get()).repairs.shown.map(it => it.id) == [anns.id]
      expect clear_trade(checker, eds, trade) fails e
        and e.message == "You can't clear your own repair."
    }

    // Cy cleared it while it was someone else's.
    clear_trade(cy, eds, :wood)
    hand_over(ann, eds, "cy")
    expect trades_left(cy, eds) == [:fabric]
  })
}

test "when two handovers and the finish race, just one of them is done" {
  play(() => {
    Club { ann, lea, scarf, .. } = checked_club()
    repair = started(ann, scarf)
    (seen, bo_id, cy_id) = (record_of(ann, repair), id_of(lea, "bo"), id_of(lea, "cy"))
    simulate(only: [], () => {
      _ = tasks.map_index(3, i => match i {
        0 => hand_seen(ann, seen, bo_id) catch _ {}
        1 => hand_seen(lea, seen, cy_id) catch _ {}
        else => finish(ann, repair) catch _ {}
      })
    })

    expect (handed(ann, repair), record_of(ann, repair).ending?.ender) is (
      [("ann", "ann", "bo")] | [("Workshop leader", "ann", "cy")],
      none,
    ) | ([], some("ann"))
  })
}
