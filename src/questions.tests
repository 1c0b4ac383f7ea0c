import test_tabs { css, open_tab }
import server/scenarios { TestClient, anonymous, kill, start, wait }
import ./account { join_by_form, joined }
import ./board
import ./main { play }
import ./thread

with scenarios

pub fn problem_titled(title: Str) -> Problem {
  Problem { title, glider: "Ka 8b", description: "It cracked in a field landing." }
}

// Returns the question's id.
pub fn asked(asker: TestClient, title: Str = "Cracked rib") -> Text {
  asker.send(Server.questions.ask(problem_titled(title)))
}

test "a new member asks a question, and finds it on the board" with test_tabs {
  play(() => {
    tab = open_tab("/")
    join_by_form(tab, "ann")
    expect tab.has_text(css("main"), "Nobody has asked anything yet.")
    tab.click("Ask a question")
    tab.type("Question", "Cracked rib")
    tab.type("Glider", "Ka 8b")
    tab.type("What's damaged?", " ")
    tab.click("Post question")
    expect tab.is_visible("Describe the damage in up to 5,000 characters.")

    tab.type("What's damaged?", "Rib 14 is split.")
    tab.click("Post question")
    expect tab.texts(css("h1")) == ["Cracked rib"] and tab.is_visible("Rib 14 is split.")
    expect tab.is_visible("Ka 8b · asked by ann on 1 Mar 2027")
    tab.click("Questions")
    expect tab.is_visible("Cracked rib")
  })
}

test "a question is posted once, even if it's sent again after the server is killed" {
  play(() => {
    ann = joined("ann")
    same_call = ann.with_header("idempotency-key", "k1")
    id = asked(same_call)
    kill()
    start([])
    expect asked(same_call) == id
    expect ann.send(Server.board.list()).size == 1
  })
}

test "a visitor can't read or ask anything" {
  play(() => {
    id = asked(joined("ann"))
    expect anonymous().send(Server.board.list()) fails e and e.kind is :signed_out
    expect anonymous().send(Server.thread.get(id)) fails e and e.kind is :signed_out
    expect asked(anonymous()) fails e and e.kind is :signed_out
  })
}
