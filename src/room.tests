import calls { Edit }
import server/scenarios { TestClient, kill, start }
import ./account { joined }
import ./advice { Posted, advised, card_of, reword, withdraw_advice }
import ./clearances { clear_trade }
import ./doubt { trades_left }
import ./handovers { hand_over }
import ./main { play }
import ./objections { object }
import ./qualifications { checker }
import ./questions { asked, problem_titled }
import ./repairs { Club, checked_club, finish, started }
import ./signatures { sign_for }
import ./thread

with scenarios

test "a post takes the bytes of all its words, and at least a thousand" {
  (long, content) = ("ä".repeat(600), records.Content { text: "Glue it.", trades: [:wood] })
  expect taken_by_question(problem_titled("Rib")) == 1_000
  expect taken_by_question(Problem { title: "Rib", glider: "Ka 8b", description: long }) == 1_208
  expect taken_by_deed(:gave(content)) == 1_000
  expect taken_by_deed(:edited(records.Content { ..content, text: long, source: "p. 4" }, 0))
    == 1_204
  expect taken_by_deed(:objected(:wood, long, 0)) == 1_200

  event = Event { at: Moment.epoch(), actor_id: "cy", version: 1, deed: :objected(:wood, "", 0) }
  reason_place = records.ReasonPlace { number: 0, size: long.size }
  expect taken_by_event(Event { ..event, reason_place }) == 1_200
}

// Edits their own advice until they have no room left.
fn use_up_room(author: TestClient, posted: Posted, edits: Int = 251) {
  // Each of these takes 39,991 bytes, so 250 leave room for two short posts, but not for three.
  for number in 100..100 + edits {
    reword(author, card_of(author, posted), "🛩".repeat(9_997) + "{number}")
  }
}

test "someone whose room is used up is told so, and can still sign and withdraw" {
  set_time_limit(5m)
  play(() => {
    (bo, cy) = (joined("bo"), checker("cy", [:wood]))
    (bos, unanswered) = (advised(bo, asked(bo), [:wood]), asked(cy))
    cys = advised(cy, bos.question_id, [:wood])
    use_up_room(cy, cys)
    kill()
    start([])

    is_full = "You've used up your room on the board."
    change = Edit.of(problem_titled("Cracked rib"), problem_titled("Cracked spar"))
    expect asked(cy) fails e and e.message == is_full
    expect cy.send(Server.questions.reword(unanswered, change)) fails e and e.message == is_full
    expect advised(cy, bos.question_id, [:wood]) fails e and e.message == is_full
    expect reword(cy, card_of(cy, cys), "Glue it.") fails e and e.message == is_full

    sign_for(cy, bos, :wood)
    cy.send(Server.signatures.take_back(bos.id, :wood))
    withdraw_advice(cy, card_of(cy, cys))
    _ = asked(bo)
  })
}

test "a checker whose room is used up can still object to advice that they've signed" {
  set_time_limit(5m)
  play(() => {
    (ann, bo, ed) = (joined("ann"), joined("bo"), checker("ed", [:wood]))
    (bos, eds) = (advised(bo, asked(ann), [:wood]), advised(ed, asked(ann), [:wood]))
    use_up_room(ed, eds)
    sign_for(ed, bos, :wood)
    expect card_of(ann, bos).standing is :checked

    object(ed, bos, :wood, "Wrong glue.")
    shown = card_of(ann, bos)
    expect shown.standing is :objected and shown.slots[0].stamps.is_empty()
    expect shown.objections.map(it => it.reason) == ["Wrong glue."]

    is_full = "You've used up your room on the board."
    expect asked(ed) fails e and e.message == is_full
    expect advised(ed, bos.question_id, [:wood]) fails e and e.message == is_full
    expect reword(ed, card_of(ed, eds), "Glue it.") fails e and e.message == is_full
  })
}

test "someone whose room is used up can finish a repair, but can't start another" {
  set_time_limit(5m)
  play(() => {
    Club { ann, scarf, .. } = checked_club()
    repair = started(ann, scarf)
    use_up_room(ann, advised(ann, scarf.question_id, [:wood]), edits: 250)
    finish(ann, repair)
    expect started(ann, scarf) fails e and e.message == "You've used up your room on the board."
  })
}

test "someone whose room is used up can't hand a repair over, but can be handed one" {
  set_time_limit(5m)
  play(() => {
    (Club { ann, lea, scarf, .. }, gus) = (checked_club(), joined("gus"))
    repair = started(ann, scarf)
    use_up_room(ann, advised(ann, scarf.question_id, [:wood]), edits: 250)
    use_up_room(gus, advised(gus, scarf.question_id, [:wood]))
    is_full = "You've used up your room on the board."
    expect hand_over(ann, repair, "gus") fails e and e.message == is_full
    hand_over(lea, repair, "gus")

    // The repair still counts for Ann, who started it.
    for member in [ann, copy gus] { expect asked(member) fails e and e.message == is_full }
    finish(gus, repair)
  })
}

test "a checker whose room is used up can still raise an alarm, and clear a repair" {
  set_time_limit(5m)
  play(() => {
    Club { ann, ed, scarf, .. } = checked_club()
    repair = started(ann, scarf)
    use_up_room(ed, advised(ed, scarf.question_id, [:wood]))
    object(ed, scarf, :wood)
    expect trades_left(ann, repair) == [:wood, :fabric]
    clear_trade(ed, repair, :wood)
    expect trades_left(ann, repair) == [:fabric]
  })
}

test "room runs out at exactly 10 MB, and deleting a question frees what it took" {
  set_time_limit(5m)
  play(() => {
    fay = joined("fay")
    asking =
      Server.questions.ask(Problem { title: "a", glider: "b", description: "c".repeat(4_998) })
    ids = List.filled_by(2_000, _ => fay.send(asking))
    is_full = "You've used up your room on the board."
    expect fay.send(asking) fails e and e.message == is_full

    problem = fay.send(Server.thread.get(ids[0])).problem
    fay.send(Server.questions.delete(ids[0], calls.Seen.of(problem)))
    _ = fay.send(asking)
    expect fay.send(asking) fails e and e.message == is_full
  })
}

test "one member answers a question up to 20 times, and it takes 200 answers in all" {
  set_time_limit(5m)
  play(() => {
    ann = joined("ann")
    rib = asked(ann)
    for number in 0..10 {
      author = joined("author{number}")
      for _ in 0..20 { _ = advised(author, rib, [:wood]) }
      expect advised(author, rib, [:wood]) fails e and e.message.contains("as often as you can")
      _ = advised(author, asked(author), [:wood])
    }

    expect advised(ann, rib, [:wood]) fails e
      and e.message == "This question has no room for more advice."
  })
}
