import calls { Edit }
import tasks
import server/scenarios { TestClient, kill, start, wait }
import ./account { joined, signed_in }
import ./advice { Posted, advised, card_of, reword, withdraw_advice }
import ./cards { Card }
import ./history
import ./main { play }
import ./qualifications { checker, disqualify, qualify }
import ./questions { asked }
import ./records { Content }

with scenarios

// Signs from the screen that showed `seen`.
pub fn sign_seen(member: TestClient, seen: Card, trade: Trade) {
  member.send(Server.signatures.sign(Seen.of(seen.version), trade))
}

pub fn sign_for(member: TestClient, posted: Posted, trade: Trade) {
  sign_seen(member, card_of(member, posted), trade)
}

fn signers(card: Card) -> List<Text> {
  card.slots.flat_map(slot => slot.stamps.map(it => it.signer))
}

test "advice is checked once every trade is signed for, and stays so through a restart" {
  play(() => {
    (bo, cy, di) = (joined("bo"), checker("cy", [:wood]), checker("di", [:wood, :fabric]))
    posted = advised(bo, asked(bo), [:wood, :fabric])
    sign_for(cy, posted, :wood)
    sign_for(di, posted, :wood)
    expect card_of(bo, posted).standing is :uncovered
    sign_for(di, posted, :fabric)
    kill()
    start([])
    expect card_of(bo, posted).standing is :checked

    di.send(Server.signatures.take_back(posted.id, :fabric))
    expect card_of(bo, posted).standing is :uncovered
      and signers(card_of(bo, posted)) == ["cy", "di"]
  })
}

// Checks both that the screen has no button, and that the server refuses the call.
fn expect_refused(member: TestClient, posted: Posted, trade: Trade, message: Str) {
  expect not card_of(member, posted).slots.any(slot => slot.trade == trade and slot.may_sign)
  expect sign_for(member, posted, trade) fails e and e.message == message
}

test "each signature that mustn't be given is refused, with the reason" {
  play(() => {
    (bo, cy) = (checker("bo", [:wood]), checker("cy", [:wood, :metal]))
    posted = advised(bo, asked(bo), [:wood, :fabric])
    expect_refused(bo, posted, :wood, "You can't sign your own advice.")
    expect_refused(cy, posted, :fabric, "You aren't currently qualified to check fabric.")
    expect_refused(
      signed_in("admin"),
      posted,
      :wood,
      "You aren't currently qualified to check wood.",
    )
    expect_refused(cy, posted, :metal, "This advice doesn't have metal ticked.")
    sign_for(cy, posted, :wood)
    expect_refused(cy, posted, :wood, "You've already signed for wood.")
    expect bo.send(Server.signatures.take_back(posted.id, :wood)) fails e
      and e.message == "You have no signature for wood on this advice."
    withdraw_advice(bo, card_of(bo, posted))
    expect_refused(cy, posted, :wood, "That advice has been withdrawn.")
  })
}

test "any edit clears the signatures, even from a screen that never showed them" {
  play(() => {
    (bo, cy) = (joined("bo"), checker("cy", [:wood, :fabric]))
    posted = advised(bo, asked(bo), [:wood, :fabric])
    was = card_of(bo, posted).content
    sign_for(cy, posted, :wood)
    sign_for(cy, posted, :fabric)

    _ = bo.send(Server.advice.revise(posted.id, Edit.of(was, was)))
    expect card_of(bo, posted).standing is :checked

    edited = each(
      Content { ..was, text: was.text + " " },
      Content { ..was, trades: [:wood] },
      Content { ..was, source: "The manual" },
    )
    _ = bo.send(Server.advice.revise(posted.id, Edit.of(was, edited)))
    expect card_of(bo, posted).standing is :uncovered and signers(card_of(bo, posted)).is_empty()
  })
}

test "a signature from an old screen is refused, even if the words have been changed back" {
  play(() => {
    (bo, cy) = (joined("bo"), checker("cy", [:wood]))
    posted = advised(bo, asked(bo), [:wood], "Scarf it.")
    old_screen = card_of(cy, posted)
    for text in ["Glue it.", "Scarf it."] {
      reword(bo, card_of(bo, posted), text)
      expect sign_seen(cy, old_screen, :wood) fails e and e.code == "changed_elsewhere"
    }
  })
}

test "when an edit and two signatures race, the new words are never signed" {
  play(() => {
    (bo, cy, di) = (joined("bo"), checker("cy", [:wood]), checker("di", [:wood]))
    posted = advised(bo, asked(bo), [:wood])
    seen = card_of(bo, posted)
    simulate(only: [], () => {
      _ = tasks.map_index(3, i => match i {
        0 => sign_seen(cy, seen, :wood) catch _ {}
        1 => reword(bo, seen, "Glue it.")
        else => sign_seen(di, seen, :wood) catch _ {}
      })
    })

    expect card_of(bo, posted).version.number == 2 and signers(card_of(bo, posted)).is_empty()
  })
}

test "a signature is saved once, with its history, even if the server crashes or its disk fails" {
  set_time_limit(2m)
  play(() => {
    (bo, cy) = (joined("bo"), checker("cy", [:wood]))
    posted = advised(bo, asked(bo), [:wood])
    same_call = cy.with_header("idempotency-key", "first-signature")
    signing = Server.signatures.sign(Seen.of(card_of(cy, posted).version), :wood)
    _ = simulate(() => same_call.post_call(signing))
    same_call.send(signing)
    expect signers(card_of(bo, posted)) == ["cy"]
    expect bo.send(Server.history.entries(posted.id)).size == 2
  })
}

test "a signature counts only while its signer is qualified" {
  play(() => {
    (bo, cy) = (joined("bo"), joined("cy"))
    qualify("cy", :wood, until: "2027-03-01")
    (signed, unsigned) = (advised(bo, asked(bo), [:wood]), advised(bo, asked(bo), [:wood]))
    sign_for(cy, signed, :wood)
    wait(13h + 50m)  // It's about 23:50 in Berlin.
    expect card_of(bo, signed).standing is :checked
    wait(15m)
    expect card_of(bo, signed).standing is :uncovered
    expect_refused(cy, unsigned, :wood, "You aren't currently qualified to check wood.")

    qualify("cy", :wood)
    expect card_of(bo, signed).standing is :checked
    disqualify("cy", :wood)
    expect card_of(bo, signed).standing is :uncovered
  })
}
