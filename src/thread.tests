// What the screen of one question shows, and what people do on it.
import test_tabs { BrowserTab, css }
import server/scenarios { TestClient, becomes_true, wait }
import ./account { joined, signed_in }
import ./advice { Posted, advised, card_of, reword, withdraw_advice }
import ./main { play }
import ./objections { object }
import ./qualifications { checker, qualify }
import ./questions { asked }
import ./signatures { sign_for }

with scenarios

pub fn open_thread(member: TestClient, posted: Posted) -> BrowserTab {
  member.open_tab("/questions/{posted.question_id}")
}

pub fn labels(tab: BrowserTab) -> List<Text> { tab.texts(css("article > header .badge")) }
pub fn verdicts(tab: BrowserTab) -> List<Text> { tab.texts(css(".verdict")) }

test "the asker sees checked advice first, and everything else is labeled provisional"
    with test_tabs {
  play(() => {
    (ann, bo, cy) = (joined("ann"), joined("bo"), checker("cy", [:wood, :fabric]))
    rib = asked(ann)
    withdrawn = advised(bo, rib, [:wood], "Tape it.")
    sign_for(cy, withdrawn, :wood)
    withdraw_advice(bo, card_of(bo, withdrawn))
    object(cy, advised(bo, rib, [:wood], "Nail it."), :wood)
    _ = advised(bo, rib, [:wood, :fabric], "Replace it.")
    sign_for(cy, advised(bo, rib, [:wood, :fabric], "Patch it."), :wood)
    sign_for(cy, advised(bo, rib, [:wood], "Scarf it."), :wood)

    tab = open_thread(ann, withdrawn)
    expect tab.texts(css("h2, article .body > .written"))[..7] == [
      "Checked advice", "Scarf it.", "Provisional advice", "Patch it.", "Replace it.", "Nail it.",
      "Tape it.",
    ]
    expect labels(tab) == ["Checked", "Provisional", "Provisional", "Provisional", "Provisional"]
    expect verdicts(tab) == [
      "Signed for every trade, with no open objection.",
      "Not yet covered: fabric.",
      "Not yet covered: wood and fabric.",
      "1 objection is open. Not yet covered: wood.",
      "Withdrawn by bo. Don't follow it.",
    ]
  })
}

test "an uncovered trade names who could sign, which is never the author or a lapsed checker"
    with test_tabs {
  play(() => {
    (bo, _, _) = (checker("bo", [:wood, :fabric]), checker("di", [:wood]), checker("cy", [:wood]))
    qualify("di", :fabric, until: "2027-03-01")
    wait(24h)
    tab = open_thread(bo, advised(bo, asked(bo), [:wood, :fabric]))
    expect tab.texts(css(".candidates")) == [
      "Uncovered. cy or di could sign.",
      "Uncovered, and nobody can sign. Ask the workshop leader.",
    ]
    expect not tab.is_visible("Sign for wood") and not tab.is_visible("Checked advice")
  })
}

test "advice is given, signed and edited, while the asker watches" with test_tabs {
  play(() => {
    (ann, bo, cy) = (joined("ann"), joined("bo"), checker("cy", [:wood]))
    address = "/questions/{asked(ann)}"
    (asker, author) = (ann.open_tab(address), bo.open_tab(address))
    author.type("How would you repair it?", "Scarf it.")
    author.click("Post advice")
    expect author.is_visible("Tick at least one trade.")
    author.click("Wood")
    author.set_network(:lost_reply(1))
    author.click("Post advice")
    wait(10s)
    expect labels(asker) == ["Provisional"] and author.value("How would you repair it?") == ""

    signer = cy.open_tab(address)
    signer.click("Sign for wood")
    signer.click("Sign")
    expect becomes_true(5s, () => labels(asker) == ["Checked"] and labels(author) == ["Checked"])
    expect asker.texts(css(".stamp strong, .stamp small")) == ["cy", "Signed 1 Mar 2027"]
    expect not asker.is_visible("Take back my signature for wood")

    author.click("Edit")
    expect author.has_text(css(".editor"), "Any change clears 1 signature,")
    author.type("Your advice", "Scarf it at 1:15.")
    author.click("Save")
    expect becomes_true(5s, () => labels(asker) == ["Provisional"])
    expect asker.count(css(".stamp")) == 0 and asker.is_visible("1 Mar 2027 · version 2")
  })
}

test "a checker is stopped if the advice changes while they're confirming" with test_tabs {
  play(() => {
    (bo, cy) = (joined("bo"), checker("cy", [:wood]))
    posted = advised(bo, asked(bo), [:wood])
    tab = open_thread(cy, posted)
    tab.click("Sign for wood")
    reword(bo, card_of(bo, posted), "Glue it.")
    wait(each(0s, 5s))  // The edit has reached their screen, or it hasn't yet.
    tab.click("Sign")
    expect tab.has_text(css("#notices"), "since") and tab.is_visible("Glue it.")
    expect card_of(bo, posted).standing is :uncovered
  })
}

test "a checker is stopped too if the edit comes while their own advice is being posted"
    with test_tabs {
  play(() => {
    (ann, bo, cy) = (joined("ann"), joined("bo"), checker("cy", [:wood]))
    posted = advised(bo, asked(ann), [:wood], "Scarf 1:15.")
    tab = open_thread(cy, posted)
    tab.type("How would you repair it?", "Replace it.")
    tab.click("Wood")
    tab.set_network(:late_request(5s))
    tab.click("Post advice")
    tab.click("Sign for wood")
    wait(1s)
    is_edited = each(true, false)
    if is_edited { reword(bo, card_of(bo, posted), "Just tape it.") }
    wait(20s)
    tab.click("Sign")
    if is_edited {
      expect tab.has_text(css("#notices"), "since") and tab.is_visible("Just tape it.")
      expect labels(tab) == ["Provisional", "Provisional"] and tab.count(css(".stamp")) == 0
      tab.click("Sign for wood")
      tab.click("Sign")
    }

    expect card_of(bo, posted).standing is :checked
  })
}

test "and if it comes while the reply to their signature for another trade is lost" with test_tabs {
  play(() => {
    (ann, bo, cy) = (joined("ann"), joined("bo"), checker("cy", [:wood, :fabric]))
    posted = advised(bo, asked(ann), [:wood, :fabric], "Scarf 1:15.")
    tab = open_thread(cy, posted)
    tab.click("Sign for wood")
    tab.set_network(:lost_reply(1))
    tab.click("Sign")
    tab.click("Sign for fabric")
    reword(bo, card_of(bo, posted), "Just tape it.")
    wait(20s)
    tab.click("Sign")
    expect tab.has_text(css("#notices"), "since")
    expect card_of(bo, posted).version.number == 2 and tab.count(css(".stamp")) == 0
  })
}

test "an edit that arrives late clears a signature that was given meanwhile" with test_tabs {
  play(() => {
    (bo, cy) = (joined("bo"), checker("cy", [:wood]))
    posted = advised(bo, asked(bo), [:wood])
    tab = open_thread(bo, posted)
    tab.click("Edit")
    expect not tab.has_text(css(".editor"), "Any change clears")
    tab.type("Your advice", "Glue it.")
    tab.set_network(:late_request(5s))
    tab.click("Save")
    sign_for(cy, posted, :wood)
    expect card_of(cy, posted).standing is :checked
    tab.set_network(:ok)
    wait(20s)
    expect tab.is_visible("Glue it.") and labels(tab) == ["Provisional"]
    expect tab.count(css(".stamp")) == 0
  })
}

test "an open screen stops saying Checked when the signer's last day ends" with test_tabs {
  play(() => {
    (bo, cy) = (joined("bo"), joined("cy"))
    qualify("cy", :wood, until: "2027-03-01")
    posted = advised(bo, asked(bo), [:wood])
    sign_for(cy, posted, :wood)
    wait(13h + 58m)
    tab = open_thread(bo, posted)
    expect labels(tab) == ["Checked"]
    wait(3m)
    expect labels(tab) == ["Provisional"] and tab.is_visible("No longer qualified")
  })
}

test "a checker takes back a signature, and the author withdraws the advice" with test_tabs {
  play(() => {
    (bo, cy) = (joined("bo"), checker("cy", [:wood]))
    posted = advised(bo, asked(bo), [:wood])
    sign_for(cy, posted, :wood)
    open_thread(cy, posted).click("Take back my signature for wood")
    tab = open_thread(bo, posted)
    expect verdicts(tab) == ["Not yet covered: wood."]
    tab.click("Withdraw")
    tab.click("Withdraw for good")
    expect verdicts(tab) == ["Withdrawn by bo. Don't follow it."] and not tab.is_visible("Edit")
  })
}

test "a printout has its date and its labels, and no buttons" with test_tabs {
  set_time_limit(2m)
  play(() => {
    bo = joined("bo")
    tab = open_thread(bo, advised(bo, asked(bo), [:wood]))
    tab.set_printing(true)
    expect tab.has_text(css("main"), "This is how things stood on 1 Mar 2027.")
    expect labels(tab) == ["Provisional"] and not tab.is_visible("Edit")
  })
}

test "a printout has the words that were signed, even while they're being edited" with test_tabs {
  set_time_limit(2m)
  play(() => {
    (bo, cy) = (joined("bo"), checker("cy", [:wood]))
    posted = advised(bo, asked(bo), [:wood], "Scarf it.")
    sign_for(cy, posted, :wood)
    tab = open_thread(bo, posted)
    tab.click("Edit")
    tab.type("Your advice", "Tape it.")
    tab.set_printing(true)
    expect labels(tab) == ["Checked"]
    expect tab.screen().contains("Scarf it.") and not tab.screen().contains("Tape it.")
    tab.set_printing(false)
    expect tab.value("Your advice") == "Tape it." and not tab.is_visible("Scarf it.")
  })
}

fn printout(tab: BrowserTab) -> Text {
  wait(1s)
  tab.set_printing(true)
  printed = tab.screen().replace(", disabled", "")  // Links are inert behind a dialog.
  tab.set_printing(false)
  printed
}

test "a printout is the same whatever is open or half typed on the screen" with test_tabs {
  set_time_limit(5m)
  play(() => {
    (leader, bo, cy) = (signed_in("admin"), joined("bo"), checker("cy", [:wood]))
    qualify("admin", :wood)
    (answered, unanswered) = (asked(leader), asked(leader))
    sign_for(cy, advised(leader, answered, [:wood]), :wood)
    object(cy, advised(bo, answered, [:wood]), :wood)

    (id, button, field): (Text, Str?, Str?) = each(
      (answered, none, "How would you repair it?"),
      (answered, "Edit", "Your advice"),
      (answered, "Object", "What's wrong or missing?"),
      (answered, "Set aside", "Why doesn't it apply?"),
      (answered, "Sign for wood", none),
      (answered, "History of bo's advice", none),
      (unanswered, "Edit question", "What's damaged?"),
    )

    tab = leader.open_tab("/questions/{id}")
    as_saved = printout(tab)
    if button is some(label) { tab.click(label) }
    if field is some(label) { tab.type(label, "Tape it.") }
    expect printout(tab) == as_saved
  })
}
