// A dialog hides the words that it's about. So whatever the network does, and whatever else the
// page is saving, what's decided in it is only for the words that were there when it opened.
import calls { Edit }
import test_server { NetworkMode }
import test_tabs { BrowserTab, css }
import server/scenarios { TestClient, wait }
import ../share/trades { Trade }
import ./account { joined, signed_in }
import ./advice { advised, card_of, reword }
import ./clearances { clear_trade }
import ./doubt { trades_left }
import ./history
import ./main { play }
import ./objections { object }
import ./qualifications { checker, qualify }
import ./questions { asked, problem_titled }
import ./repairs { Club, checked_club, fleet, started }
import ./signatures { sign_for }
import ./thread { open_thread }

with scenarios, test_tabs

table Decision | opener: Str         | field: Str?             | button: Str {
  sign         | "Sign for wood"     | none                    | "Sign"
  lift         | "Lift my objection" | none                    | "Lift it"
  set_aside    | "Set aside"         | "Why doesn't it apply?" | "Set it aside"
  withdraw     | "Withdraw"          | none                    | "Withdraw for good"
  start        | "Start a repair"    | "Registration"          | "Start repair"
}

fn any_network() -> NetworkMode {
  each(:ok, :late_request(5s), :late_reply(5s), :lost_request(2), :lost_reply(1))
}

// Begins a save that has nothing to do with the decision.
fn begin_saving(tab: BrowserTab) {
  tab.set_network(any_network())
  tab.click("Close question")
}

fn was_told(tab: BrowserTab) -> Bool {
  tab.count(css("#notices, dialog"), showing: "since you") > 0
    or tab.count(css("#notices"), showing: "changed") > 0
}

test "what's decided about advice is only for the words that its dialog opened on" {
  set_time_limit(5m)
  play(() => {
    (lea, bo, cy) = (signed_in("admin"), joined("bo"), checker("cy", [:wood]))
    qualify("admin", :wood)
    (posted, decision) = (advised(bo, asked(bo), [:wood]), each(Decision.all))
    match decision {
      :lift => object(lea, posted, :wood)
      :set_aside => object(cy, posted, :wood)
      :start => sign_for(cy, posted, :wood)
      :sign | :withdraw => {}
    }

    tab = open_thread(lea, posted)
    begin_saving(tab)
    tab.click(decision.opener)
    if decision.field is some(label) { tab.type(label, "D-1234") }
    is_edited = each(true, false)
    if is_edited {
      reword(bo, card_of(bo, posted), "Just tape it.")
      if decision is :start { sign_for(cy, posted, :wood) }
    }

    saved_count = bo.send(Server.history.entries(posted.id)).size
    wait(each(0s, 20s))
    tab.click(decision.button)
    wait(20s)
    added = bo.send(Server.history.entries(posted.id)).size + fleet(bo).size - saved_count
    expect added == (if is_edited { 0 } else { 1 }) and was_told(tab) == is_edited
  })
}

test "a question is only deleted in the words that its dialog opened on" {
  set_time_limit(5m)
  play(() => {
    ann = joined("ann")
    id = asked(ann, "Rib")
    tab = signed_in("admin").open_tab("/questions/{id}")
    begin_saving(tab)
    tab.click("Delete question")
    is_edited = each(true, false)
    if is_edited {
      change = Edit.of(problem_titled("Rib"), problem_titled("Spar"))
      _ = ann.send(Server.questions.reword(id, change))
    }

    wait(each(0s, 20s))
    tab.click("Delete")
    wait(20s)
    expect (ann.post_call(Server.thread.get(id)).status() == 200) == is_edited
    expect was_told(tab) == is_edited
  })
}

type Upset = objection | edit_by_author | signature_lost | wood_cleared | doubt_ended

// Whatever has happened, and however much of it the screen has had, nobody clears an alarm that
// their dialog neither showed nor counted.
test "a clearance is accepted just when its dialog has every alarm of the present doubt" (
  upsets: [Upset; 8],
  is_last_one_late: Bool,
) {
  set_time_limit(5m)
  play(() => {
    Club { ann, bo, cy, di, ed, scarf, .. } = checked_club()
    repair = started(ann, scarf)
    tab = di.open_tab("/aircraft/D-1234")
    var alarms = List<Text>(), left = List<Trade>(), has_kept_signature = true
    for i, upset in upsets[..] + [Upset.objection] {
      alarm_count = alarms.size
      match upset {
        :objection => {
          object(ed, scarf, :wood, "Fault {i}.")
          alarms.push("ed objected to the advice, as a checker of wood Fault {i}.")
        }
        :edit_by_author => {
          reword(bo, card_of(bo, scarf), "Scarf 1:{20 + i}.")
          alarms.push("bo edited the advice")
          has_kept_signature = false
        }
        :signature_lost => if has_kept_signature {
          cy.send(Server.signatures.take_back(scarf.id, :wood))
          alarms.push("cy took back their signature for wood")
          has_kept_signature = false
        }
        :wood_cleared | :doubt_ended => {
          if left.has(:wood) { clear_trade(cy, repair, :wood) }
          left.retain(it => it != :wood)
          if upset is :doubt_ended and left.has(:fabric) {
            clear_trade(di, repair, :fabric)
            left.clear()
            alarms.clear()
          }
        }
      }

      if alarms.size > alarm_count { left = [:wood, :fabric] }
    }

    wait(5s)
    tab.click("Clear fabric")
    if is_last_one_late { object(ed, scarf, :wood, "One more.") }
    wait(5s)
    shown = tab.texts(css("dialog li")).map(it => Text(it.cut_text(" Alarm · 1 Mar 2027").0))
    expect shown == alarms.reversed()
    tab.type("What did you find?", "It's tight.")
    tab.click("Clear it")
    expect trades_left(ann, repair).has(:fabric) == is_last_one_late
  })
}

test "an objection is about the version that its dialog opened on" {
  play(() => {
    Club { bo, ed, scarf, .. } = checked_club()
    tab = open_thread(ed, scarf)
    reword(bo, card_of(bo, scarf), "Scarf 1:20.")
    wait(5s)
    tab.click("Object")
    reword(bo, card_of(bo, scarf), "Just tape it.")
    wait(5s)
    tab.type("What's wrong or missing?", "Too steep.")
    tab.click("Raise objection")
    expect card_of(bo, scarf).objections.map(it => it.version) == [2]
  })
}

test "an edit that's drawn before the dialog opens stops a decision too, but not a start" {
  play(() => {
    (Club { bo, cy, di, lea, scarf, .. }, decision) = (checked_club(), each(Decision.all))
    qualify("admin", :wood)
    if decision is :lift { object(lea, scarf, :wood) }
    if decision is :set_aside { object(cy, scarf, :wood) }
    tab = open_thread(lea, scarf)
    reword(bo, card_of(bo, scarf), "Just tape it.")
    if decision is :start {
      sign_for(cy, scarf, :wood)
      sign_for(di, scarf, :fabric)
    }

    wait(5s)
    saved_count = bo.send(Server.history.entries(scarf.id)).size
    tab.click(decision.opener)
    if decision.field is some(label) { tab.type(label, "D-1234") }
    tab.click(decision.button)
    expect bo.send(Server.history.entries(scarf.id)).size == saved_count
    expect fleet(bo).size == (if decision is :start { 1 } else { 0 })
    expect was_told(tab) == (decision is not :start)
  })
}

// ## Answers that come late

table Form  | opener: Str      | field: Str                 | button: Str         | is_about_repair: Bool {
  object    | "Object"         | "What's wrong or missing?" | "Raise objection"   | false
  set_aside | "Set aside"      | "Why doesn't it apply?"    | "Set it aside"      | false
  start     | "Start a repair" | "Registration"             | "Start repair"      | false
  end       | "Abandon repair" | "Why?"                     | "Mark as abandoned" | true
  clear     | "Clear wood"     | "What did you find?"       | "Clear it"          | true
  hand_over | "Hand over"      | "New repairer"             | "Hand it over"      | true
}

// Has Lea send the form, which the server saves though no answer reaches her.
fn left_unanswered(form: Form) -> BrowserTab {
  Club { ann, ed, lea, scarf, .. } = checked_club()
  qualify("admin", :wood)
  _ = started(ann, scarf)
  if form is :set_aside | :clear { object(ed, scarf, :wood) }
  tab = if form.is_about_repair {
    lea.open_tab("/aircraft/D-1234")
  } else {
    open_thread(lea, scarf)
  }

  tab.click(form.opener)
  tab.type(form.field, "fay")
  if form is :hand_over { tab.click(css("[role=option]", text: "fay")) }
  tab.set_network(:lost_reply(test_server.every_time))
  tab.click(form.button)
  tab
}

test "a late answer closes a dialog that's been opened again, unless that's for one more" {
  set_time_limit(5m)
  play(() => {
    form = each(Form.all)
    tab = left_unanswered(form)
    wait(31s)  // Until then, a dialog that's saving can't be closed.
    tab.click("Cancel")
    tab.click(form.opener)

    // The one for handing over waits for its list of members, which waits for the answer.
    expect tab.count(css("dialog")) == (if form is :hand_over { 0 } else { 1 })
    tab.set_network(:ok)
    wait(40s)
    expect tab.count(css("dialog")) == (if form is :object | :start | :hand_over { 1 } else { 0 })
  })
}

// Stet only takes its warning back if the view that has the dialog's var also sends its form.
test "a reload leaves no warning about a clearance, an ending or a setting aside that was saved" {
  play(() => {
    tab = left_unanswered(each(Form.set_aside, :end, :clear))
    wait(2s)
    tab.set_network(:ok)
    tab.reload()
    wait(40s)
    expect not tab.has_text(css("#notices"), "Your last change may not have been saved")
  })
}
