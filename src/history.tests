import test_tabs { css }
import server/scenarios { wait }
import ./account { joined, signed_in }
import ./advice { advised, card_of, reword, withdraw_advice }
import ./main { play }
import ./objections { lift_objection, object, overrule }
import ./qualifications { checker }
import ./questions { asked }
import ./signatures { sign_for }
import ./thread { open_thread }

test "the history has every step, and compares each edit with the one before"
    with scenarios, test_tabs {
  play(() => {
    (bo, cy) = (joined("bo"), checker("cy", [:wood]))
    rib = asked(bo)
    (posted, _) = (advised(bo, rib, [:wood], "Scarf it steeply"), advised(cy, rib, [:wood]))
    sign_for(cy, posted, :wood)
    reword(bo, card_of(bo, posted), "Scarf it gently")
    object(cy, posted, :wood, "How gently?")
    reword(bo, card_of(bo, posted), "Scarf it shallowly")
    lift_objection(cy, posted)
    sign_for(cy, posted, :wood)
    object(cy, posted, :wood, "Which glue?")
    overrule(signed_in("admin"), posted, 1)

    tab = open_thread(bo, posted)
    expect tab.is_visible("A leader has set 1 objection aside. The history says why.")
    tab.click("History of bo's advice")
    expect tab.texts(css(".deed")) == [
      "Workshop leader set an objection aside",
      "cy objected, as a checker of wood, which undid their signing",
      "cy signed for wood",
      "cy lifted their objection",
      "bo edited it",
      "cy objected, as a checker of wood",
      "bo edited it, which cleared 1 signature",
      "cy signed for wood",
      "bo gave this advice",
    ]
    expect tab.texts(css(".timeline del")) == ["gently", "steeply"]
    expect tab.texts(css(".timeline ins")) == ["shallowly", "gently"]
    expect tab.texts(css(".timeline blockquote")).filter(it => it.ends_with("?"))
      == ["Which glue?", "Which glue?", "How gently?", "How gently?"]
    expect tab.is_visible("Their reason: The manual allows it.")

    sign_for(cy, posted, :wood)
    cy.send(Server.signatures.take_back(posted.id, :wood))
    withdraw_advice(bo, card_of(bo, posted))
    wait(5s)
    expect tab.texts(css(".deed"))[..2]
      == ["bo withdrew it", "cy took back their signature for wood"]
  })
}
