// Starting a repair on a question's screen, and how its advice lists it.
import test_server
import test_tabs { BrowserTab, css }
import server/scenarios { becomes_true, wait }
import ./advice { Posted, advised, card_of, reword }
import ./handovers { hand_over }
import ./main { play }
import ./objections { object }
import ./repairs { Club, abandon, checked_club, finish, fleet, not_checked, started }
import ./signatures { sign_for }
import ./thread { labels, open_thread }
import ./questions

with scenarios, test_tabs

fn repairs_under(tab: BrowserTab, posted: Posted) -> List<Text> {
  rows: Text = "#advice-{posted.id} .repair-rows"
  tab.texts(css("{rows} a, {rows} .badge"))
}

test "a member starts a repair from checked advice, which then lists it" {
  play(() => {
    Club { ann, bo, ed, scarf, .. } = checked_club()
    other = advised(bo, scarf.question_id, [:wood], "Nail it.")
    object(ed, other, :wood, "Nails split spruce.")
    ann.send(Server.questions.set_closed(scarf.question_id, true))
    tab = open_thread(ann, scarf)
    expect tab.count(css(".repair-rows")) == 0
    tab.click("Start a repair")
    expect tab.texts(css("dialog .other-objection .written")) == ["Nails split spruce."]
    tab.type("Registration", "D/1234")
    tab.click("Start repair")
    expect tab.has_text(css("dialog"), "Enter up to 12 letters")
    tab.type("Registration", "d-1234")
    tab.click("Start repair")
    expect repairs_under(tab, scarf) == ["D-1234", "Under way"] and tab.count(css("dialog")) == 0
    expect repairs_under(tab, other).is_empty()
    expect tab.is_visible("Started by ann on 1 Mar 2027, from version 1")

    tab.click("D-1234")
    expect tab.texts(css("h1")) == ["Repairs to D-1234"]
  })
}

test "a question names the advice that has repairs, oldest first, wherever its cards are" {
  play(() => {
    Club { ann, bo, cy, ed, scarf, .. } = checked_club()
    _ = advised(bo, scarf.question_id, [:wood], "Nail it.")
    patch = advised(bo, scarf.question_id, [:wood], "Patch it.")
    sign_for(cy, patch, :wood)
    for posted in [copy patch, copy scarf] { _ = started(ann, posted) }
    object(ed, scarf, :wood)
    shown = ann.send(Server.thread.get(scarf.question_id))
    expect shown.cards[0].id == patch.id and shown.followed == [scarf.id, patch.id]
  })
}

test "advice's list of repairs names the present repairer" {
  play(() => {
    Club { ann, bo, scarf, .. } = checked_club()
    hand_over(ann, started(ann, scarf), "fay")
    expect open_thread(bo, scarf).texts(css(".repair-rows .subject > *"))
      == ["D-1234", "Handed over to fay · Started on 1 Mar 2027, from version 1"]
  })
}

test "a start is refused if the advice loses its check or is edited behind the dialog" {
  play(() => {
    Club { ann, bo, cy, di, scarf, .. } = checked_club()
    tab = open_thread(ann, scarf)
    tab.click("Start a repair")
    tab.type("Registration", "D-1234")
    di.send(Server.signatures.take_back(scarf.id, :fabric))
    expect becomes_true(5s, () => labels(tab) == ["Provisional"])
    tab.click("Start repair")
    expect tab.is_visible(not_checked)

    reword(bo, card_of(bo, scarf), "Scarf 1:20.")
    sign_for(cy, scarf, :wood)
    sign_for(di, scarf, :fabric)
    expect becomes_true(5s, () => labels(tab) == ["Checked"])
    for _ in 0..2 { tab.click("Start repair") }
    expect tab.has_text(css("dialog"), "This advice has been edited") and fleet(ann).is_empty()

    tab.click("Cancel")
    tab.click("Start a repair")
    tab.type("Registration", "D-1234")
    tab.click("Start repair")
    expect tab.is_visible("Started by ann on 1 Mar 2027, from version 2")
  })
}

test "advice lists its repairs in doubt first, then the newest, and more on request" {
  play(() => {
    Club { ann, ed, scarf, .. } = checked_club()
    finish(ann, started(ann, scarf, "D-1234"))
    for number in 1..=25 { abandon(ann, started(ann, scarf, "OE-{number}")) }
    object(ed, scarf, :wood)
    tab = open_thread(ann, scarf)
    expect repairs_under(tab, scarf)[..5]
      == ["D-1234", "Finished", "In doubt", "OE-25", "Abandoned"]
    expect tab.is_visible("These are 25 of 26 repairs.") and not tab.is_visible("OE-1")
    tab.click("Show more repairs")
    expect tab.is_visible("OE-1") and not tab.is_visible("Show more repairs")
  })
}

test "a list of repairs that can't be had says so in its place, until it can" {
  play(() => {
    Club { ann, bo, scarf, .. } = checked_club()
    _ = (started(ann, scarf), advised(bo, scarf.question_id, [:wood]))
    tab = bo.open_tab("/")
    tab.set_network(:lost_request(test_server.every_time), only: "/repair_lists/on_question")
    tab.click("Cracked rib")
    expect tab.texts(css(".repairs p")) == ["The list of repairs is loading…"]
    wait(10s)
    expect tab.texts(css("#advice-{scarf.id} .repairs p"))
      == ["This advice has repairs, but their list can't be loaded just now."]
    expect tab.count(css(".repairs")) == 1
    tab.set_network(:ok)
    expect becomes_true(30s, () => repairs_under(tab, scarf) == ["D-1234", "Under way"])
    expect tab.count(css(".repairs p")) == 0

    tab.set_network(:offline)
    expect becomes_true(1m, () => tab.texts(css(".repairs p")) == ["This list may be out of date."])
  })
}
