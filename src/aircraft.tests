// What the screens of aircraft show, and what people do on them.
import test_tabs { BrowserTab, css }
import server/scenarios { TestClient, anonymous, becomes_true, wait }
import ./account { joined }
import ./advice { card_of, reword }
import ./clearances { clear_trade }
import ./doubt { cannot_finish, trades_left }
import ./handovers { hand_over, handed }
import ./main { play }
import ./objections { object }
import ./people { id_of }
import ./qualifications { disqualify, qualify }
import ./records { Registration }
import ./repairs { Club, Started, abandon, checked_club, finish, started }
import ./signatures { sign_for }

with scenarios, test_tabs

fn open_logbook(member: TestClient, repair: Started) -> BrowserTab {
  member.open_tab("/aircraft/{repair.registration}")
}

fn badges(tab: BrowserTab) -> List<Text> { tab.texts(css("article > header .badge")) }

test "the Aircraft screen lists those in doubt first, and then goes by registration" {
  play(() => {
    Club { ann, bo, ed, scarf, .. } = checked_club()
    tab = bo.open_tab("/")
    tab.click("Aircraft")
    expect tab.is_visible("Nobody has started a repair yet.")

    dropped: [Registration] = ["D-B", "d a", "DC", "D-5678", "OE-1"]
    for registration in dropped { abandon(ann, started(ann, scarf, registration)) }
    _ = started(ann, scarf, "oe 1")
    finish(ann, started(ann, scarf, "HB-2"))
    _ = started(ann, scarf, "hb2")
    object(ed, scarf, :wood)
    tab.reload()
    expect tab.texts(css("tbody a")) == ["HB-2", "OE-1", "D-5678", "D A", "D-B", "DC"]
    expect tab.texts(css("tbody .badge")) == ["2 repairs in doubt", "1 repair in doubt"]
    tab.click("OE-1")
    expect tab.texts(css("h1")) == ["Repairs to OE-1"]
    expect badges(tab) == ["Under way", "In doubt", "Abandoned"]
  })
}

test "an aircraft's page has all that a repair kept, and its repairer ends it there" {
  play(() => {
    Club { ann, bo, cy, di, ed, scarf, .. } = checked_club()
    was = card_of(bo, scarf).content
    _ = bo.send(Server.advice.revise(scarf.id, calls.Edit.of(was, Content {
      ..was,
      source: "p. 4",
    })))

    for (signer, trade) in [(cy, Trade.wood), (di, Trade.fabric), (ed, Trade.wood)] {
      sign_for(signer, scarf, trade)
    }

    repair = started(ann, scarf)
    expect open_logbook(bo, repair).count(css("article button")) == 0
    tab = open_logbook(ann, repair)
    expect tab.has_text(css(".started"), "Started by ann on 1 Mar 2027")
    expect tab.texts(css(".kept > h3, .kept > p, .kept li")) == [
      "bo's advice, as it was at the start (version 2)",
      "Scarf 1:15.",
      "Source: p. 4",
      "Wood: signed by cy on 1 Mar 2027 and ed on 1 Mar 2027",
      "Fabric: signed by di on 1 Mar 2027",
    ]

    tab.click("Finish repair")
    tab.type("What was done?", " ")
    tab.click("Mark as finished")
    expect tab.is_visible("Write a note, in up to 2,000 characters.")
    tab.type("What was done?", "Done.")
    tab.click("Mark as finished")
    expect badges(tab) == ["Finished"] and tab.count(css("article button, dialog")) == 0
    expect tab.has_text(css(".ending"), "Finished by ann on 1 Mar 2027") and tab.is_visible("Done.")
    tab.click("Cracked rib")
    expect tab.texts(css("h1")) == ["Cracked rib"]
  })
}

test "an alarm that comes while a repair is being finished stops that, but it can be abandoned" {
  play(() => {
    Club { ann, ed, scarf, .. } = checked_club()
    tab = open_logbook(ann, started(ann, scarf))
    tab.click("Finish repair")
    tab.type("What was done?", "Done.")
    object(ed, scarf, :wood)
    tab.click("Mark as finished")
    expect tab.is_visible(cannot_finish)
    tab.click("Cancel")
    expect becomes_true(
      5s,
      () => tab.texts(css("article footer button")) == ["Abandon repair", "Hand over"],
    )
    tab.click("Abandon repair")
    tab.type("Why?", "Cut out again.")
    tab.click("Mark as abandoned")
    expect badges(tab) == ["Abandoned", "In doubt"]
  })
}

test "a repair in doubt says who could clear each trade, and they do that on its page" {
  play(() => {
    Club { ann, cy, di, fay, scarf, .. } = checked_club()
    repair = started(ann, scarf)
    object(fay, scarf, :cables, "It chafes.")
    disqualify("di", :fabric)
    tab = open_logbook(cy, repair)
    expect tab.texts(css(".remaining p")) == [
      "Wood: cy or ed could clear it.",
      "Fabric: nobody can clear it. Ask the workshop leader.",
      "Control cables: fay could clear it.",
    ]
    expect tab.texts(css("article button")) == ["Clear wood"]
    tab.click("Clear wood")
    tab.type("What did you find?", "The joint holds.")
    tab.click("Clear it")
    expect tab.count(css(".remaining li")) == 2 and tab.count(css("article button")) == 0

    qualify("di", :fabric)
    clear_trade(di, repair, :fabric)
    clear_trade(fay, repair, :cables)
    expect becomes_true(5s, () => badges(tab) == ["Under way"])
    expect tab.texts(css(".entries p")) == [
      "fay objected to the advice, as a checker of control cables",
      "It chafes.",
      "cy cleared wood",
      "The joint holds.",
      "di cleared fabric",
      "It's sound.",
      "fay cleared control cables, which ended the doubt",
      "It's sound.",
    ]
  })
}

test "a clearance is refused if an alarm came behind its dialog, however often it's sent" {
  play(() => {
    Club { ann, bo, di, scarf, .. } = checked_club()
    repair = started(ann, scarf)
    di.send(Server.signatures.take_back(scarf.id, :fabric))
    tab = open_logbook(di, repair)
    tab.click("Clear fabric")
    tab.type("What did you find?", "It's tight.")
    reword(bo, card_of(bo, scarf), "Scarf 1:20.")
    expect becomes_true(5s, () => tab.count(css(".entries li")) == 2)
    for _ in 0..2 { tab.click("Clear it") }
    expect tab.has_text(css("dialog"), "This repair has a new alarm.")
    expect trades_left(ann, repair) == [:wood, :fabric]

    tab.click("Cancel")
    expect tab.texts(css(".entries p"))
      == ["di took back their signature for fabric", "bo edited the advice"]
    tab.click("Clear fabric")
    tab.type("What did you find?", "It's tight.")
    tab.click("Clear it")
    expect trades_left(ann, repair) == [:wood]
  })
}

fn alarms_in_dialog(tab: BrowserTab) -> List<Text> { tab.texts(css("dialog li p")) }

fn press_clear(tab: BrowserTab) {
  tab.type("What did you find?", "The scarf is long enough.")
  tab.click("Clear it")
}

const ed_objected = "ed objected to the advice, as a checker of wood"

test "the dialog for clearing shows the present doubt's alarms, newest first" {
  play(() => {
    Club { ann, bo, cy, di, ed, scarf, .. } = checked_club()
    repair = started(ann, scarf)
    object(ed, scarf, :wood, "The scarf is short.")
    tab = open_logbook(cy, repair)
    object(ed, scarf, :wood, "The glue is wrong too.")
    wait(5s)
    tab.click("Clear wood")
    both: List<Text> = [ed_objected, "The glue is wrong too.", ed_objected, "The scarf is short."]
    expect alarms_in_dialog(tab) == both
    expect tab.count(css("dialog li small"), showing: "1 Mar 2027") == 2

    reword(bo, card_of(bo, scarf), "Scarf 1:20.")
    wait(5s)
    press_clear(tab)
    expect tab.has_text(css("dialog"), "This repair has a new alarm.")
    tab.click("Cancel")
    tab.click("Clear wood")
    expect alarms_in_dialog(tab) == ["bo edited the advice"] + both
    press_clear(tab)
    clear_trade(di, repair, :fabric)

    object(ed, scarf, :wood, "It's cracked again.")
    wait(5s)
    tab.click("Clear wood")
    expect alarms_in_dialog(tab) == [ed_objected, "It's cracked again."]
  })
}

test "it shows 20 alarms and counts the rest, and opens on a phone with the newest in view" {
  set_time_limit(2m)
  play(() => {
    Club { ann, cy, ed, scarf, .. } = checked_club()
    (repair, count) = (started(ann, scarf), each(20, 21, 23))
    for number in 1..=count { object(ed, scarf, :wood, "Fault {number}.") }
    tab = open_logbook(cy, repair)
    tab.resize(360, 640)
    tab.click("Clear wood")
    expect tab.texts(css("dialog .written")) == List.filled_by(20, i => "Fault {count - i}.")
    expect tab.texts(css("dialog .more-alarms")) == match count {
      20 => []
      21 => ["The aircraft's page has 1 more alarm in this doubt."]
      else => ["The aircraft's page has 3 more alarms in this doubt."]
    }

    (frame, newest) = (tab.bounding_box(css("dialog")), tab.bounding_boxes(css("dialog li"))[0])
    expect 0.0 <= frame.y <= newest.y
      and newest.y + newest.height <= frame.y + frame.height <= 640.0
    press_clear(tab)
    expect trades_left(ann, repair) == [:fabric]
  })
}

fn choose_repairer(tab: BrowserTab, typed: Str, name: Str) {
  tab.type("New repairer", typed)
  tab.click(css("[role=option]", text: name))
}

test "its repairer hands a repair over by name, which its page and printout then show" {
  set_time_limit(2m)
  play(() => {
    (Club { ann, scarf, .. }, gus) = (checked_club(), joined("gus"))
    repair = started(ann, scarf)
    wait(24h)
    tab = open_logbook(ann, repair)
    expect not tab.is_visible("Handovers")
    tab.click("Hand over")
    expect tab.texts(css("[role=option]"))
      == ["bo", "cy", "di", "ed", "fay", "gus", "Workshop leader"]
    tab.type("New repairer", "ann")
    tab.click("Hand it over")
    expect tab.is_visible("Choose a member from the list.")
    choose_repairer(tab, "G", "gus")
    tab.click("Hand it over")
    expect becomes_true(5s, () => tab.count(css("article button, dialog")) == 0)
    expect open_logbook(gus, repair).texts(css("article button"))
      == ["Finish repair", "Abandon repair", "Hand over"]

    for is_printing in [false, true] {
      tab.set_printing(is_printing)
      expect badges(tab) == ["Under way"] and tab.is_visible("Handed over to gus")
      expect tab.has_text(css(".started"), "Started by ann on 1 Mar 2027")
      expect tab.is_visible("ann handed it from ann to gus")
      expect tab.has_text(css(".handovers small"), "2 Mar 2027")
    }
  })
}

test "a handover is refused if another came behind its dialog, however often it's sent" {
  play(() => {
    (Club { ann, lea, scarf, .. }, _, _) = (checked_club(), joined("gus"), joined("hal"))
    repair = started(ann, scarf)
    tab = open_logbook(lea, repair)
    tab.click("Hand over")
    choose_repairer(tab, "hal", "hal")
    hand_over(ann, repair, "gus")
    expect becomes_true(5s, () => tab.count(css(".handovers li")) == 1)
    for _ in 0..2 { tab.click("Hand it over") }
    expect tab.has_text(css("dialog"), "This repair has just been handed over.")
    expect handed(ann, repair) == [("ann", "ann", "gus")]

    tab.click("Cancel")
    tab.click("Hand over")
    expect tab.is_visible("Hand over gus's repair")
    choose_repairer(tab, "hal", "hal")
    tab.click("Hand it over")
    expect tab.texts(css(".handovers p"))
      == ["ann handed it from ann to gus", "Workshop leader handed it from gus to hal"]
  })
}

test "an aircraft's printout has the doubt and its reason, and no buttons" {
  set_time_limit(2m)
  play(() => {
    Club { ann, cy, ed, scarf, .. } = checked_club()
    repair = started(ann, scarf)
    finish(ann, repair)
    object(ed, scarf, :wood, "Wrong glue.")
    tab = open_logbook(cy, repair)
    tab.click("Clear wood")
    tab.set_printing(true)
    for line in [
      "Repairs to D-1234", "Finished", "In doubt", "Scarf 1:15.", "Done.", "Wrong glue.",
    ] {
      expect tab.is_visible(line)
    }

    expect tab.screen().contains("This is how things stood on 1 Mar 2027.")
    expect not ["Print", "Clear wood", "Clear it"].any(label => tab.is_visible(label))
  })
}

test "a repair in doubt can be reached, however many have been put in front of it" {
  set_time_limit(2m)
  play(() => {
    Club { ann, bo, cy, ed, scarf, .. } = checked_club()
    finish(ann, started(ann, scarf))
    for _ in 0..repairs_per_sheet { abandon(bo, started(bo, scarf)) }
    object(ed, scarf, :wood)
    tab = cy.open_tab("/desk")
    tab.click("D-1234")
    expect badges(tab) == ["Finished", "In doubt"]
    expect tab.texts(css(".sheets > *"))
      == ["These are repairs 201 to 201 of 201, newest first.", "Newest repairs"]

    tab.click("Newest repairs")
    expect badges(tab) == List.filled(200, "Abandoned")
    expect tab.texts(css(".sheets > *"))
      == ["These are repairs 1 to 200 of 201, newest first.", "Older repairs"]
    tab.click("Older repairs")
    expect badges(tab) == ["Finished", "In doubt"]
  })
}

test "each handover can be reached, however many a repair has" {
  set_time_limit(2m)
  play(() => {
    Club { ann, lea, scarf, .. } = checked_club()
    (repair, other) = (started(ann, scarf), [id_of(lea, "bo"), id_of(lea, "cy")])
    for number in 0..=handovers_per_repair {
      lea.send(Server.handovers.add(repair.id, calls.Seen.of(number), other[number % 2]))
    }

    tab = open_logbook(ann, repair)
    expect tab.is_visible("Handed over to bo") and tab.count(css(".handovers li")) == 1_000
    expect tab.texts(css(".sheets > *"))
      == ["These are handovers 1 to 1000 of 1001, oldest first.", "Later handovers"]
    tab.click("Later handovers")
    expect tab.texts(css(".handovers p")) == ["Workshop leader handed it from cy to bo"]
    expect tab.texts(css(".sheets > *"))
      == ["These are handovers 1001 to 1001 of 1001, oldest first.", "First handovers"]
    tab.click("First handovers")
    expect tab.texts(css(".handovers p"))[0] == "Workshop leader handed it from ann to bo"
  })
}

test "a visitor sees no aircraft or repair" {
  play(() => {
    Club { ann, scarf, .. } = checked_club()
    repair = started(ann, scarf)
    expect anonymous().send(Server.aircraft.list()) fails e and e.kind is :signed_out
    for tab in [anonymous().open_tab("/aircraft"), open_logbook(anonymous(), repair)] {
      expect tab.is_visible("Sign in") and not tab.has_text(css("body"), "1234")
    }
  })
}
