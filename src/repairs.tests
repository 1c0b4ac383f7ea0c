import tasks
import server/scenarios { TestClient, kill }
import ../share/trades { Trade }
import ./account { joined, signed_in }
import ./advice { Posted, advised, card_of, reword, withdraw_advice }
import ./aircraft { Record }
import ./cards { Card }
import ./history
import ./main { play }
import ./objections { object }
import ./people { id_of }
import ./qualifications { checker, disqualify }
import ./questions { asked }
import ./signatures { sign_for }

with scenarios

// Ann has asked, and Bo has advised with wood and fabric ticked. Cy and Ed check wood, Di checks
// fabric and Fay control cables. Cy and Di have signed, so the advice is checked. Lea is the only
// leader, whose address is admin@example.com.
pub data Club {
  ann: TestClient,
  bo: TestClient,
  cy: TestClient,
  di: TestClient,
  ed: TestClient,
  fay: TestClient,
  lea: TestClient,
  scarf: Posted,
}

pub fn checked_club(has_fabric: Bool = true) -> Club {
  (ann, bo) = (joined("ann"), joined("bo"))
  (cy, di) = (checker("cy", [:wood]), checker("di", [:fabric]))
  (ed, fay) = (checker("ed", [:wood]), checker("fay", [:cables]))
  ticked: List<Trade> = if has_fabric { [:wood, :fabric] } else { [:wood] }
  scarf = advised(bo, asked(ann), ticked, "Scarf 1:15.")
  sign_for(cy, scarf, :wood)
  if has_fabric { sign_for(di, scarf, :fabric) }
  Club { ann, bo, cy, di, ed, fay, lea: signed_in("admin"), scarf }
}

// Where to find one repair.
pub data Started { registration: Text, id: Text }

// Starts a repair from the screen that showed `seen`.
pub fn start_seen(member: TestClient, seen: Card, registration: Registration) -> Started {
  Started {
    registration,
    id: member.send(Server.repairs.start(Seen.of(seen.version), registration)),
  }
}

pub fn started(
  member: TestClient,
  posted: Posted,
  registration: Registration = "D-1234",
) -> Started {
  start_seen(member, card_of(member, posted), registration)
}

pub fn finish(member: TestClient, repair: Started, note: Note = "Done.") {
  member.send(Server.repairs.end(repair.id, :finished, note))
}

pub fn abandon(member: TestClient, repair: Started) {
  member.send(Server.repairs.end(repair.id, :abandoned, "Given up."))
}

// The repair as its aircraft's page would show it now.
pub fn record_of(member: TestClient, repair: Started) -> Record {
  listed = member.send(Server.aircraft.get(repair.registration, repair.id)).repairs
  copy (listed.first_where(it => it.id == repair.id) else panic("it isn't on its aircraft's page"))
}

pub fn signers_kept(record: Record) -> List<(Text, Trade)> {
  record.signatures.map(it => (it.signer, it.trade))
}

pub fn fleet(member: TestClient) -> List<Text> {
  member.send(Server.aircraft.list()).map(it => it.registration)
}

// ## Starting

test "a repair keeps the advice's words and signatures, even on a closed question" {
  play(() => {
    Club { ann, bo, ed, scarf, .. } = checked_club()
    ann.send(Server.questions.set_closed(scarf.question_id, true))
    before = card_of(bo, scarf)
    anns = started(ann, scarf, "d-1234")
    expect card_of(bo, scarf) == before
    expect started(ed, scarf, "D 1234") fails e
      and e.message == "That aircraft already has a repair under way on this advice."
    _ = started(ed, scarf, "D-5678")
    reword(bo, before, "Scarf 1:20.")
    kill()
    scenarios.start([])

    kept = record_of(bo, anns)
    expect fleet(bo) == ["D-1234", "D-5678"]
    expect (kept.repairer, kept.author, kept.title, kept.version) == ("ann", "bo", "Cracked rib", 1)
    expect kept.content == before.content and kept.content.text == "Scarf 1:15."
    expect signers_kept(kept) == [("cy", :wood), ("di", :fabric)]
  })
}

test "a repair keeps only the signatures that counted when it started" {
  play(() => {
    Club { ann, ed, scarf, .. } = checked_club()
    sign_for(ed, scarf, :wood)
    disqualify("cy", :wood)
    expect signers_kept(record_of(ann, started(ann, scarf))) == [("di", :fabric), ("ed", :wood)]
  })
}

test "a signer's new name shows on the advice, in its history and on a repair that kept it" {
  play(() => {
    Club { ann, lea, scarf, .. } = checked_club(has_fabric: false)
    repair = started(ann, scarf)
    _ = lea.send(Server.people.rename(id_of(lea, "cy"), calls.Edit.of("cy", "Cy K.")))

    (card, record) = (card_of(ann, scarf), record_of(ann, repair))
    expect card.slots[0].stamps.map(it => it.signer) == ["Cy K."] and card.standing is :checked
    expect ann.send(Server.history.entries(scarf.id)).map(it => it.actor) == ["Cy K.", "bo"]
    expect signers_kept(record) == [("Cy K.", :wood)] and record.remaining.is_empty()
  })
}

test "a registration that isn't one is refused" {
  play(() => {
    Club { ann, scarf, .. } = checked_club()
    for registration in ["--", "D/1234", "ABCDEFGHIJKLM"] {
      seen = "\{\"advice_id\": \"{scarf.id}\", \"number\": 1}"
      body = "\{\"seen\": {seen}, \"registration\": \"{registration}\"}"
      expect ann.post("/_calls/repairs/start", body).contains("Enter up to 12 letters")
    }

    expect fleet(ann).is_empty()
  })
}

pub const not_checked = "This advice isn't checked, so no repair can start on it."

test "a repair starts only on advice that's checked, in the version that was seen" {
  play(() => {
    Club { ann, bo, cy, di, ed, scarf, .. } = checked_club()
    first = card_of(ann, scarf)
    di.send(Server.signatures.take_back(scarf.id, :fabric))
    expect start_seen(ann, first, "D-1234") fails e and e.message == not_checked

    reword(bo, first, "Scarf 1:20.")
    sign_for(cy, scarf, :wood)
    sign_for(di, scarf, :fabric)
    expect start_seen(ann, first, "D-1234") fails e and e.code == "changed_elsewhere"

    if each(true, false) {
      object(ed, scarf, :wood)
    } else {
      withdraw_advice(bo, card_of(bo, scarf))
    }

    expect started(ann, scarf) fails e and e.message == not_checked
    expect fleet(ann).is_empty()
    expect ann.send(Server.aircraft.get("D-1234")) fails e and e.kind is :not_found
  })
}

test "of two people who start on one aircraft at once, just one does" {
  play(() => {
    Club { ann, ed, scarf, .. } = checked_club()
    (seen, starts) = (card_of(ann, scarf), [(copy ann, "d-1234"), (ed, "D 1234")])
    simulate(only: [], () => {
      _ = tasks.map_index(2, i => _ = start_seen(starts[i].0, seen, starts[i].1) catch _ {})
    })

    logbook = ann.send(Server.aircraft.get("d1234"))
    expect logbook.repairs.map(it => (it.repairer, logbook.registration)) is [("ann", "D-1234")]
      | [("ed", "D 1234")]
  })
}

// ## Ending

test "its repairer or a leader ends a repair once, and another can then start" {
  play(() => {
    Club { ann, bo, ed, lea, scarf, .. } = checked_club()
    anns = started(ann, scarf, "d-1234")
    finish(ann, anns)
    expect abandon(ann, anns) fails e and e.message == "That repair has already ended."
    eds = started(ed, scarf, "d1234")
    expect [copy ann, copy bo, copy ed, copy lea].map(it => record_of(it, eds).may_end_as.size)
      == [0, 0, 2, 2]
    expect finish(bo, eds) fails e
      and e.message == "Only its repairer or a leader can end a repair."
    abandon(lea, eds)

    logbook = bo.send(Server.aircraft.get("D1234"))
    expect logbook.registration == "D-1234"
      and logbook.repairs.map(it => it.id) == [eds.id, anns.id]
    expect logbook.repairs.filter_map(it => it.ending).map(it => (it.outcome, it.ender, it.note))
      == [(:abandoned, "Workshop leader", "Given up."), (:finished, "ann", "Done.")]
  })
}

test "a note has the limits of a reason" {
  for text in ["", " \n", "x", "🛩".repeat(2_000), "x".repeat(2_001)] {
    expect (Note.of(text) is none) == (records.Reason.of(text) is none)
  }
}
