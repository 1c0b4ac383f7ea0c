// A dialog hides the words that it's about. So whatever the network does, and whatever else the
// page is saving, what's decided in it is only for the words that were there when it opened.
import calls { Edit }
import test_server { NetworkMode }
import test_tabs { BrowserTab, css }
import server/scenarios { TestClient, wait }
import ./account { joined, signed_in }
import ./advice { advised, card_of, reword }
import ./history
import ./main { play }
import ./objections { object }
import ./qualifications { checker, qualify }
import ./questions { asked, problem_titled }
import ./repairs { fleet }
import ./signatures { sign_for }
import ./thread { open_thread }

with scenarios, test_tabs

table Decision | opener: Str         | field: Str?             | button: Str {
  sign         | "Sign for wood"     | none                    | "Sign"
  lift         | "Lift my objection" | none                    | "Lift it"
  set_aside    | "Set aside"         | "Why doesn't it apply?" | "Set it aside"
  withdraw     | "Withdraw"          | none                    | "Withdraw for good"
  start        | "Start a repair"    | "Registration"          | "Start repair"
}

fn any_network() -> NetworkMode {
  each(:ok, :late_request(5s), :late_reply(5s), :lost_request(2), :lost_reply(1))
}

// Begins a save that has nothing to do with the decision.
fn begin_saving(tab: BrowserTab) {
  tab.set_network(any_network())
  tab.click("Close question")
}

fn was_told(tab: BrowserTab) -> Bool {
  tab.count(css("#notices, dialog"), showing: "since you") > 0
    or tab.count(css("#notices"), showing: "changed") > 0
}

test "what's decided about advice is only for the words that its dialog opened on" {
  set_time_limit(5m)
  play(() => {
    (lea, bo, cy) = (signed_in("admin"), joined("bo"), checker("cy", [:wood]))
    qualify("admin", :wood)
    (posted, decision) = (advised(bo, asked(bo), [:wood]), each(Decision.all))
    match decision {
      :lift => object(lea, posted, :wood)
      :set_aside => object(cy, posted, :wood)
      :start => sign_for(cy, posted, :wood)
      :sign | :withdraw => {}
    }

    tab = open_thread(lea, posted)
    begin_saving(tab)
    tab.click(decision.opener)
    if decision.field is some(label) { tab.type(label, "D-1234") }
    is_edited = each(true, false)
    if is_edited {
      reword(bo, card_of(bo, posted), "Just tape it.")
      if decision is :start { sign_for(cy, posted, :wood) }
    }

    saved_count = bo.send(Server.history.entries(posted.id)).size
    wait(each(0s, 20s))
    tab.click(decision.button)
    wait(20s)
    added = bo.send(Server.history.entries(posted.id)).size + fleet(bo).size - saved_count
    expect added == (if is_edited { 0 } else { 1 }) and was_told(tab) == is_edited
  })
}

test "a question is only deleted in the words that its dialog opened on" {
  set_time_limit(5m)
  play(() => {
    ann = joined("ann")
    id = asked(ann, "Rib")
    tab = signed_in("admin").open_tab("/questions/{id}")
    begin_saving(tab)
    tab.click("Delete question")
    is_edited = each(true, false)
    if is_edited {
      change = Edit.of(problem_titled("Rib"), problem_titled("Spar"))
      _ = ann.send(Server.questions.reword(id, change))
    }

    wait(each(0s, 20s))
    tab.click("Delete")
    wait(20s)
    expect (ann.post_call(Server.thread.get(id)).status() == 200) == is_edited
    expect was_told(tab) == is_edited
  })
}
