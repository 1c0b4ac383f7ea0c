import calls { Edit }
import test_tabs { BrowserTab, css }
import server/scenarios { TestClient, wait }
import ./account { joined }
import ./advice { advised, card_of, withdraw_advice }
import ./desk
import ./main { play }
import ./objections { object }
import ./qualifications { checker, disqualify }
import ./questions { asked }
import ./repairs { Club, checked_club }
import ./signatures { sign_for }
import ./thread

with scenarios

// Asks a question for each way that one can stand, and returns the asker's screen.
fn open_busy_board() -> BrowserTab {
  (ann, bo, cy) = (joined("ann"), joined("bo"), checker("cy", [:wood]))
  ann.send(Server.questions.set_closed(asked(ann, "Old skid"), true))

  rib = asked(ann, "Rib")
  object(cy, advised(bo, rib, [:metal], "Bolt it."), :wood)
  sign_for(cy, advised(bo, rib, [:wood], "Schäftung, at 1:15."), :wood)
  aileron = advised(bo, asked(ann, "Aileron"), [:wood, :fabric])
  object(checker("di", [:metal]), aileron, :metal)
  sign_for(cy, aileron, :wood)

  withdrawn = advised(bo, asked(ann, "Canopy"), [:wood], "Tape it.")
  sign_for(cy, withdrawn, :wood)
  withdraw_advice(bo, card_of(bo, withdrawn))
  _ = asked(ann, "Wheel")
  ann.open_tab("/")
}

fn titles(tab: BrowserTab) -> List<Text> {
  wait(1s)
  tab.texts(css(".link-rows a"))
}

fn tallies(tab: BrowserTab) -> Text { tab.texts(css(".tally")).join(" ") }

test "the board says how far each question has got, newest first" with test_tabs {
  play(() => {
    tab = open_busy_board()
    expect titles(tab) == ["Wheel", "Canopy", "Aileron", "Rib"]
    expect tab.texts(css(".marks .badge"))
      == ["No advice yet", "No advice yet", "Provisional", "Checked"]
    expect tab.texts(css(".trade-chip"))
      == ["Wood is covered", "Fabric is uncovered", "Objection open", "Wood is covered"]
    expect tab.texts(css(".subject small")).map(line => line.cut_last(' ').1 == "answers")
      == [false, false, false, true]
    expect tab.has_text(css(".link-rows"), "2 answers") and tallies(tab) == "4 2 1 1 1"

    disqualify("cy", :wood)
    wait(5s)
    expect tallies(tab) == "4 2 2 0 1"
  })
}

// The trades on the row of this member's newest question, which the board and For you both have.
fn trades_on_row(asker: TestClient) -> List<Trade> {
  row = copy asker.send(Server.board.list()).listings[0]
  expect asker.send(Server.desk.get()).questions[0] == row
  row.trades.map(it => it.trade)
}

fn trades_on_screen(member: TestClient, question_id: Str) -> List<List<Trade>> {
  member.send(Server.thread.get(question_id)).cards.map(card => card.slots.map(it => it.trade))
}

test "a question's row shows the advice that its screen has first" {
  play(() => {
    Club { ann, bo, fay, .. } = checked_club(has_fabric: false)
    skid = asked(ann, "Worn skid")
    _ = advised(bo, skid, [:wood, :fabric])
    splice = advised(bo, skid, [:cables])
    _ = advised(bo, skid, [:metal])
    expect trades_on_screen(ann, skid) == [[:cables], [:metal], [:wood, :fabric]]
    expect trades_on_row(ann) == [:cables]

    object(fay, splice, :cables)
    expect trades_on_screen(ann, skid) == [[:metal], [:wood, :fabric], [:cables]]
    expect trades_on_row(ann) == [:metal]
  })
}

test "each tab has its own questions" with test_tabs {
  play(() => {
    tab = open_busy_board()
    tab.click("No advice 2")
    expect titles(tab) == ["Wheel", "Canopy"]
    tab.click("Provisional 1")
    expect titles(tab) == ["Aileron"]
    tab.click("Checked 1")
    expect titles(tab) == ["Rib"]
    tab.click("Closed 1")
    tab.reload()
    expect titles(tab) == ["Old skid"]
  })
}

test "the search ignores case and umlauts, and looks in advice that isn't withdrawn"
    with test_tabs {
  play(() => {
    tab = open_busy_board()
    tab.type("Search", "SCHAFTUNG ka")
    expect titles(tab) == ["Rib"] and tallies(tab) == "1 0 0 1 0"
    tab.type("Search", "tape")
    expect titles(tab).is_empty() and tab.has_text(css("main"), "No questions match here.")
    tab.type("Search", "")
    tab.type("Trade", "wood")
    expect titles(tab) == ["Aileron", "Rib"]
  })
}

fn is_found(member: TestClient, search: Str) -> Bool {
  not member.send(Server.board.list(search: search)).listings.is_empty()
}

test "the search looks in a source too, and only its first 200 bytes count" {
  play(() => {
    Club { ann, bo, scarf, .. } = checked_club(has_fabric: false)
    was = card_of(bo, scarf).content
    change = Edit.of(was, records.Content { ..was, source: "Werkstattpraxis" })
    _ = bo.send(Server.advice.revise(scarf.id, change))
    expect is_found(ann, "werkstattpraxis rib") and not is_found(ann, "rib zzz")
    expect is_found(ann, "rib{" ".repeat(197)}zzz") and not is_found(ann, "rib{" ".repeat(196)}zzz")
  })
}

test "older questions are shown on request" with test_tabs {
  play(() => {
    ann = joined("ann")
    for number in 1..=26 { _ = asked(ann, "Rib {number}") }
    tab = ann.open_tab("/")
    expect titles(tab).last() == "Rib 2"
    tab.click("Show older questions")
    expect titles(tab).last() == "Rib 1" and not tab.is_visible("Show older questions")
  })
}
