import tasks
import test_server
import test_tabs { css }
import server/scenarios { TestClient, becomes_true, served_routes, wait }
import ./account { joined, signed_in }
import ./advice { Posted, advised, card_of, reword, withdraw_advice }
import ./main { play }
import ./people { invited }
import ./qualifications { checker, disqualify }
import ./questions { asked }
import ./repairs { Club, checked_club, started }
import ./signatures { sign_for, sign_seen }
import ./thread { labels, open_thread, verdicts }

with scenarios

pub fn object(member: TestClient, posted: Posted, trade: Trade, reason: Str = "Too steep.") {
  member.send(Server.objections.raise(card_of(member, posted).version, trade, reason))
}

pub fn lift_objection(member: TestClient, posted: Posted, number: Int = 0) {
  member.send(Server.objections.lift(Seen.of(card_of(member, posted).version), number))
}

pub fn overrule(member: TestClient, posted: Posted, number: Int = 0) {
  seen = Seen.of(card_of(member, posted).version)
  member.send(Server.objections.set_aside(seen, number, "The manual allows it."))
}

test "signed advice is provisional until every objection has been closed" {
  play(() => {
    (bo, cy, di) = (joined("bo"), checker("cy", [:wood]), checker("di", [:wood, :fabric]))
    posted = advised(bo, asked(bo), [:wood])
    sign_for(cy, posted, :wood)
    object(di, posted, :wood)
    object(di, posted, :fabric, "This cuts the fabric, which isn't ticked.")
    expect card_of(bo, posted).standing is :objected
    lift_objection(di, posted, 1)
    expect card_of(bo, posted).standing is :objected
    overrule(signed_in("admin"), posted, 0)
    expect card_of(bo, posted).standing is :checked
  })
}

test "an objection outlasts an edit, and its checker's qualification" {
  play(() => {
    (bo, cy, di) = (joined("bo"), checker("cy", [:wood]), checker("di", [:wood]))
    posted = advised(bo, asked(bo), [:wood])
    object(di, posted, :wood)
    reword(bo, card_of(bo, posted), "Scarf it at 1:20.")
    sign_for(cy, posted, :wood)
    disqualify("di", :wood)
    expect card_of(bo, posted).standing is :objected
  })
}

test "a checker never has a signature beside their own open objection" {
  play(() => {
    (bo, cy) = (joined("bo"), checker("cy", [:wood, :fabric]))
    posted = advised(bo, asked(bo), [:wood])
    sign_for(cy, posted, :wood)
    object(cy, posted, each(:wood, :fabric))
    expect not card_of(cy, posted).slots[0].may_sign
    expect sign_for(cy, posted, :wood) fails e
      and e.message == "Lift your objection before you sign."
    overrule(signed_in("admin"), posted)
    expect card_of(bo, posted).standing is :uncovered
  })
}

test "only a checker objects, in a trade of theirs, to someone else's advice" {
  play(() => {
    (ann, bo, cy) = (joined("ann"), checker("bo", [:wood]), checker("cy", [:fabric]))
    posted = advised(bo, asked(ann), [:wood])
    expect [copy ann, copy bo, copy cy].map(it => card_of(it, posted).may_object_in)
      == [[], [], [:fabric]]
    for member in [ann, copy bo, copy cy] {
      expect object(member, posted, :wood) fails e and e.kind is :forbidden
    }

    withdraw_advice(bo, card_of(bo, posted))
    expect object(cy, posted, :fabric) fails e and e.message == "That advice has been withdrawn."
  })
}

test "another checker can't close an objection, and nor can the author, even as a leader" {
  play(() => {
    (leader, cy, di) = (signed_in("admin"), checker("cy", [:wood]), checker("di", [:wood]))
    posted = advised(leader, asked(leader), [:wood])
    object(cy, posted, :wood)
    for member in [leader, di] {
      shown = copy card_of(member, posted).objections[0]
      expect not shown.may_lift and not shown.may_set_aside
      expect lift_objection(member, posted) fails e and e.kind is :forbidden
      expect overrule(member, posted) fails e and e.kind is :forbidden
    }

    expect lift_objection(cy, posted, each(-1, 1)) fails e and e.kind is :not_found
    lift_objection(cy, posted)
    expect lift_objection(cy, posted) fails e and e.message == "That objection is already closed."
  })
}

test "an old screen can raise an objection, but can't close one" {
  play(() => {
    (bo, cy) = (joined("bo"), checker("cy", [:wood]))
    posted = advised(bo, asked(bo), [:wood])
    old_screen = card_of(cy, posted).version
    reword(bo, card_of(bo, posted), "Glue it.")
    cy.send(Server.objections.raise(old_screen, :wood, "Too steep."))
    expect card_of(bo, posted).objections[0].version == 1
    expect cy.send(Server.objections.lift(Seen.of(old_screen), 0)) fails e
      and e.code == "changed_elsewhere"

    made_up = Version { ..old_screen, number: each(0, 3) }
    expect cy.send(Server.objections.raise(made_up, :wood, "No.")) fails e and e.kind is :invalid
  })
}

test "when a signature and an objection race, both are kept" {
  play(() => {
    (bo, cy, di) = (joined("bo"), checker("cy", [:wood]), checker("di", [:wood]))
    posted = advised(bo, asked(bo), [:wood])
    simulate(only: [], () => {
      _ = tasks.map_index(2, i => {
        if i == 0 { sign_for(cy, posted, :wood) } else { object(di, posted, :wood) }
      })
    })

    expect card_of(bo, posted).standing is :objected and card_of(bo, posted).slots[0].is_covered
  })
}

// ## Through the page

test "a checker objects, sees the advice edited, lifts the objection and signs" with test_tabs {
  play(() => {
    (bo, cy) = (joined("bo"), checker("cy", [:wood, :fabric]))
    posted = advised(bo, asked(bo), [:fabric])
    tab = open_thread(cy, posted)
    tab.click("Object")
    expect tab.texts(css("option")) == ["Fabric", "Wood (not ticked)"]
    tab.type("What's wrong or missing?", " ")
    tab.click("Raise objection")
    expect tab.is_visible("Give a reason, in up to 2,000 characters.")

    tab.type("What's wrong or missing?", "The overlap is too small.")
    reword(bo, card_of(bo, posted), "Overlap it by 50 mm.")
    wait(5s)
    tab.click("Raise objection")
    expect tab.texts(css(".objection > :not(button)")) == [
      "cy objects",
      "The overlap is too small.",
      "Fabric · 1 Mar 2027 · about version 1, which has since been edited",
    ]

    tab.click("Lift my objection")
    tab.click("Lift it")

    // The edit came while this screen was open, so the first signature is stopped to say so.
    tab.click("Sign for fabric")
    tab.click("Sign")
    expect tab.has_text(css("#notices"), "has changed since") and labels(tab) == ["Provisional"]
    tab.click("Sign for fabric")
    tab.click("Sign")
    expect labels(tab) == ["Checked"]
  })
}

// These are all that a checker can't object without.
const needed_to_object: [Str] = [
  "/_calls/account/me", "/_calls/thread/get", "/_calls/objections/raise",
]

test "a checker can object while any other call can't be had, even one that's added later"
    with test_tabs {
  set_time_limit(2m)
  play(() => {
    Club { ann, ed, scarf, .. } = checked_club()
    _ = started(ann, scarf)
    paths = served_routes().map(it => it.1).filter(it => it.starts_with("/_calls/"))
    path = each(paths.filter(it => not needed_to_object.has(it)))
    tab = ed.open_tab("/account")
    tab.set_network(:lost_request(test_server.every_time), only: "POST {path}", optional: true)
    tab.visit("/questions/{scarf.question_id}")
    wait(10s)
    expect labels(tab) == ["Checked"]
    tab.click("Object")
    tab.type("What's wrong or missing?", "The scarf is short.")
    tab.click("Raise objection")
    expect becomes_true(10s, () => labels(tab) == ["Provisional"])
  })
}

test "a leader sets one of two objections aside, with a reason" with test_tabs {
  play(() => {
    (bo, cy, di) = (joined("bo"), checker("cy", [:wood]), checker("di", [:wood]))
    posted = advised(bo, asked(bo), [:wood])
    sign_for(di, posted, :wood)
    object(cy, posted, :wood, "Too steep.")
    object(cy, posted, :wood, "Wrong glue.")
    tab = open_thread(signed_in("admin"), posted)
    expect verdicts(tab) == ["2 objections are open."]
    tab.click(css(".objection:nth-of-type(2) button"))
    tab.type("Why doesn't it apply?", "The manual names that glue.")
    tab.click("Set it aside")
    expect verdicts(tab) == ["1 objection is open."]
    expect tab.texts(css(".objection .written")) == ["Too steep."]
  })
}

test "an objection to withdrawn advice is closed by the same people, and it stays withdrawn"
    with test_tabs {
  play(() => {
    ((bo, _), cy, di) = (invited("bo", :leader), checker("cy", [:wood]), checker("di", [:wood]))
    posted = advised(bo, asked(bo), [:wood])
    for _ in 0..2 { object(cy, posted, :wood) }
    withdraw_advice(bo, card_of(bo, posted))
    for member in [copy bo, di] {
      expect lift_objection(member, posted) fails e and e.kind is :forbidden
      expect overrule(member, posted) fails e and e.kind is :forbidden
    }

    overrule(signed_in("admin"), posted)
    tab = open_thread(cy, posted)
    tab.click("Lift my objection")
    expect tab.has_text(css("dialog"), "The advice stays withdrawn")
    tab.click("Lift it")
    expect tab.count(css(".objection")) == 0
    expect verdicts(tab) == ["Withdrawn by bo. Don't follow it."]
    tab.click("History of bo's advice")
    expect tab.texts(css(".deed"))[..3]
      == ["cy lifted their objection", "Workshop leader set an objection aside", "bo withdrew it"]
  })
}
