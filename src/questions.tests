import tasks
import test_tabs { css, open_tab }
import server/scenarios { TestClient, anonymous, kill, start, wait }
import ./account { join_by_form, joined, signed_in }
import ./advice { advised }
import ./board
import ./main { play }
import ./records { Content }
import ./thread

with scenarios

pub fn problem_titled(title: Str) -> Problem {
  Problem { title, glider: "Ka 8b", description: "It cracked in a field landing." }
}

// Returns the question's id.
pub fn asked(asker: TestClient, title: Str = "Cracked rib") -> Text {
  asker.send(Server.questions.ask(problem_titled(title)))
}

test "a new member asks a question, and finds it on the board" with test_tabs {
  play(() => {
    tab = open_tab("/")
    join_by_form(tab, "ann")
    expect tab.has_text(css("main"), "Nobody has asked anything yet.")
    tab.click("Ask a question")
    tab.type("Question", "Cracked rib")
    tab.type("Glider", "Ka 8b")
    tab.type("What's damaged?", " ")
    tab.click("Post question")
    expect tab.is_visible("Describe the damage in up to 5,000 characters.")

    tab.type("What's damaged?", "Rib 14 is split.")
    tab.click("Post question")
    expect tab.texts(css("h1")) == ["Cracked rib"] and tab.is_visible("Rib 14 is split.")
    expect tab.is_visible("Ka 8b · asked by ann on 1 Mar 2027")
    tab.click("Questions")
    expect tab.is_visible("Cracked rib")
  })
}

test "a question is posted once, even if it's sent again after the server is killed" {
  play(() => {
    ann = joined("ann")
    same_call = ann.with_header("idempotency-key", "k1")
    id = asked(same_call)
    kill()
    start([])
    expect asked(same_call) == id
    expect ann.send(Server.board.list()).listings.size == 1
  })
}

test "a visitor can't read or ask anything" {
  play(() => {
    id = asked(joined("ann"))
    expect anonymous().send(Server.board.list()) fails e and e.kind is :signed_out
    expect anonymous().send(Server.thread.get(id)) fails e and e.kind is :signed_out
    expect asked(anonymous()) fails e and e.kind is :signed_out
  })
}

const rib = problem_titled("Cracked rib")
const spar = problem_titled("Cracked spar")

test "the asker rewords a question, closes it, reopens it and deletes it" with test_tabs {
  play(() => {
    ann = joined("ann")
    tab = ann.open_tab("/questions/{asked(ann)}")
    tab.click("Edit question")
    tab.type("Question", "Cracked spar")
    tab.click("Save")
    expect tab.texts(css("h1")) == ["Cracked spar"]
    tab.click("Close question")
    expect not tab.is_visible("Post advice")
    tab.click("Reopen question")
    expect tab.is_visible("Post advice")
    tab.click("Delete question")
    tab.click("Delete")
    expect tab.address() == "/" and not tab.is_visible("Cracked spar")
  })
}

test "a leader can close someone else's question but not reword it, and a member can do neither" {
  play(() => {
    (id, bo, leader) = (asked(joined("ann")), joined("bo"), signed_in("admin"))
    expect bo.send(Server.thread.get(id)).allowed == [:read, :answer]
    expect bo.send(Server.questions.set_closed(id, true)) fails e and e.kind is :forbidden
    expect bo.send(Server.questions.delete(id, Seen.of(rib))) fails e and e.kind is :forbidden
    for other in [copy bo, copy leader] {
      expect other.send(Server.questions.reword(id, Edit.of(rib, spar))) fails e
        and e.kind is :forbidden
    }

    leader.send(Server.questions.set_closed(id, true))
    expect advised(bo, id, [:wood]) fails e and e.message.contains("has been closed")
  })
}

test "a question that has advice can't be reworded or deleted" {
  play(() => {
    ann = joined("ann")
    id = advised(joined("bo"), asked(ann), [:wood]).question_id
    expect ann.send(Server.thread.get(id)).allowed == [:read, :answer, :close, :add_photo]
    expect ann.send(Server.questions.reword(id, Edit.of(rib, spar))) fails e
      and e.message == "This question has advice now, so it has to stay as it was asked."
    expect ann.send(Server.questions.delete(id, Seen.of(rib))) fails e and e.kind is :forbidden
  })
}

test "when rewording races with advice, just one of them is saved" {
  play(() => {
    (ann, bo) = (joined("ann"), joined("bo"))
    id = asked(ann)
    advising = Server.advice.give(id, Seen.of(rib), Content { text: "Scarf it.", trades: [:wood] })
    simulate(only: [], () => {
      _ = tasks.map_index(2, i => {
        if i == 0 {
          ann.post_call(Server.questions.reword(id, Edit.of(rib, spar)))
        } else {
          bo.post_call(advising)
        }
      })
    })

    shown = ann.send(Server.thread.get(id))
    expect (shown.problem == spar) == shown.cards.is_empty()
  })
}

test "advice on a question that has since been reworded is refused" {
  play(() => {
    ann = joined("ann")
    id = asked(ann)
    _ = ann.send(Server.questions.reword(id, Edit.of(rib, spar)))
    advising = Server.advice.give(id, Seen.of(rib), Content { text: "Scarf it.", trades: [:wood] })
    expect joined("bo").send(advising) fails e
      and e.message == "The question has been reworded. Please read it again."
  })
}
