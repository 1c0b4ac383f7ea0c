import server/scenarios { TestClient }
import ./account { joined, signed_in }
import ./cards { Card }
import ./main { play }
import ./questions { asked }
import ./thread

with scenarios

// Where to find one piece of advice.
pub data Posted { question_id: Text, id: Text }

pub fn advised(
  author: TestClient,
  question_id: Str,
  trades: [Trade],
  text: Str = "Scarf it at 1:15.",
) -> Posted {
  problem = author.send(Server.thread.get(question_id)).problem
  id = author.send(Server.advice.give(question_id, Seen.of(problem), Content { text, trades }))
  Posted { question_id, id }
}

// The advice as this member's screen would show it now.
pub fn card_of(member: TestClient, posted: Posted) -> Card {
  cards = member.send(Server.thread.get(posted.question_id)).cards
  copy (cards.first_where(card => card.id == posted.id) else panic("it isn't in its thread"))
}

// Edits the advice from the screen that showed `seen`.
pub fn reword(author: TestClient, seen: Card, text: Str) {
  change = Edit.of(seen.content, Content { ..seen.content, text })
  _ = author.send(Server.advice.revise(seen.id, change))
}

pub fn withdraw_advice(member: TestClient, seen: Card) {
  member.send(Server.advice.withdraw(Seen.of(seen.version)))
}

test "advice has each ticked trade once, and at least one" {
  play(() => {
    bo = joined("bo")
    posted = advised(bo, asked(bo), [:fabric, :wood, :fabric])
    expect card_of(bo, posted).content.trades == [:wood, :fabric]

    reply = bo.post(
      "/_calls/advice/revise",
      """
        \{"id": "{posted.id}", "change": \{
          "was": \{"text": "Scarf it at 1:15.", "trades": ["wood", "fabric"], "source": ""},
          "now": \{"text": "Scarf it at 1:15.", "trades": [], "source": ""}}}
        """,
    )
    expect reply.contains("Tick at least one trade.") and card_of(bo, posted).version.number == 1
  })
}

test "only its author edits advice, and a leader can also withdraw it" {
  play(() => {
    (ann, bo, leader) = (joined("ann"), joined("bo"), signed_in("admin"))
    posted = advised(bo, asked(ann), [:wood])
    for other in [copy ann, copy leader] {
      seen = card_of(other, posted)
      expect not seen.may_revise
      expect reword(other, seen, "Glue it.") fails e and e.kind is :forbidden
    }

    expect not card_of(ann, posted).may_withdraw
    expect withdraw_advice(ann, card_of(ann, posted)) fails e and e.kind is :forbidden
    withdraw_advice(leader, card_of(leader, posted))
    expect card_of(ann, posted).withdrawn_by == "Workshop leader"
    expect reword(bo, card_of(bo, posted), "Glue it.") fails e
      and e.message == "That advice has been withdrawn."
  })
}

test "an old screen can't overwrite or withdraw a newer version" {
  play(() => {
    bo = joined("bo")
    posted = advised(bo, asked(bo), [:wood])
    old_screen = card_of(bo, posted)
    reword(bo, old_screen, "Scarf it at 1:20.")
    expect reword(bo, old_screen, "Glue it.") fails e and e.code == "changed_elsewhere"
    expect withdraw_advice(bo, old_screen) fails e and e.code == "changed_elsewhere"
    expect card_of(bo, posted).content.text == "Scarf it at 1:20."
  })
}
