// The warning that advice carries while an objection is open to its author's other advice.
import test_tabs { BrowserTab, css }
import server/scenarios { TestClient, becomes_true }
import ./account { joined, signed_in }
import ./advice { Posted, advised, card_of, withdraw_advice }
import ./main { play }
import ./objections { lift_objection, object, overrule }
import ./qualifications { checker }
import ./questions { asked }
import ./signatures { sign_for }
import ./thread { labels, open_thread }

with scenarios, test_tabs

// Has the author withdraw advice that was objected to and post its words again. Returns both
// pieces.
pub fn reposted(author: TestClient, objector: TestClient, question_id: Str) -> (Posted, Posted) {
  first = advised(author, question_id, [:wood], "Nail it.")
  object(objector, first, :wood, "Nails split spruce.")
  withdraw_advice(author, card_of(author, first))
  (first, advised(author, question_id, [:wood], "Nail it."))
}

fn warnings_on(tab: BrowserTab, posted: Posted) -> List<Text> {
  tab.texts(css("#advice-{posted.id} .body > .other-objection > *"))
}

const about_nails: [Text] = [
  "Warning: cy objects to other advice by bo",
  "Nails split spruce.",
  "Wood · 1 Mar 2027 · about a withdrawn answer to this question",
]

test "advice that's posted again warns its signer of the objection, and can still be checked" {
  play(() => {
    (ann, bo) = (joined("ann"), joined("bo"))
    (cy, di) = (checker("cy", [:wood]), checker("di", [:wood]))
    (first, second) = reposted(bo, cy, asked(ann))
    tab = open_thread(di, second)
    expect warnings_on(tab, second) == about_nails and warnings_on(tab, first).is_empty()
    tab.click("Sign for wood")
    expect tab.texts(css("dialog .other-objection > *")) == about_nails
    expect tab.is_focused(css("dialog h2"))
    tab.click("Sign")
    expect labels(tab) == ["Checked", "Provisional"] and warnings_on(tab, second) == about_nails

    sign_for(cy, second, :wood)
    for reader in [copy ann, copy bo, cy] {
      expect warnings_on(open_thread(reader, second), second) == about_nails
    }

    // Words aren't compared, so neither of these copies has a warning.
    by_ann = advised(ann, first.question_id, [:wood], "Nail it.")
    elsewhere = advised(bo, asked(ann), [:wood], "Nail it.")
    for posted in [by_ann, elsewhere] {
      expect warnings_on(open_thread(ann, posted), posted).is_empty()
    }
  })
}

test "a printout has the warning" {
  set_time_limit(2m)
  play(() => {
    ann = joined("ann")
    (_, second) = reposted(joined("bo"), checker("cy", [:wood]), asked(ann))
    tab = open_thread(ann, second)
    tab.set_printing(true)
    expect about_nails.all(line => tab.is_visible(line))
  })
}

test "a warning ends once its objection is lifted or set aside" {
  play(() => {
    (bo, cy) = (joined("bo"), checker("cy", [:wood]))
    (first, second) = reposted(bo, cy, asked(bo))
    tab = open_thread(bo, second)
    expect warnings_on(tab, second) == about_nails
    if each(true, false) { lift_objection(cy, first) } else { overrule(signed_in("admin"), first) }
    expect becomes_true(5s, () => warnings_on(tab, second).is_empty())
  })
}

test "older advice warns of each objection to newer advice, and stays checked" {
  play(() => {
    (bo, cy, di) = (joined("bo"), checker("cy", [:wood, :fabric]), checker("di", [:wood]))
    older = advised(bo, asked(bo), [:wood])
    newer = advised(bo, older.question_id, [:wood])
    sign_for(di, older, :wood)
    object(cy, newer, :wood, "Too steep.")
    object(di, newer, :wood, "Too short.")
    object(cy, newer, :fabric, "It cuts the fabric.")
    lift_objection(cy, newer, 0)

    tab = open_thread(bo, older)
    expect labels(tab) == ["Checked", "Provisional"] and warnings_on(tab, newer).is_empty()
    expect warnings_on(tab, older) == [
      "Warning: di objects to other advice by bo",
      "Too short.",
      "Wood · 1 Mar 2027 · about another answer to this question",
      "Warning: cy objects to other advice by bo",
      "It cuts the fabric.",
      "Fabric · 1 Mar 2027 · about another answer to this question",
    ]
  })
}

test "a warning that comes while a checker is confirming shows in their dialog" {
  play(() => {
    (bo, cy, di) = (joined("bo"), checker("cy", [:wood]), checker("di", [:wood]))
    older = advised(bo, asked(bo), [:wood])
    newer = advised(bo, older.question_id, [:wood])
    tab = open_thread(di, newer)
    tab.click(css("#advice-{newer.id} .slot button"))
    expect tab.count(css(".other-objection")) == 0
    object(cy, older, :wood, "Too steep.")
    expect becomes_true(5s, () => tab.has_text(css("dialog"), "Too steep."))
    tab.click("Cancel")
    expect tab.count(css("dialog, .stamp")) == 0
  })
}
