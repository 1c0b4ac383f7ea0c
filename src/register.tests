import test_tabs { css }
import server/scenarios { wait }
import ./account { joined, signed_in }
import ./main { play }
import ./qualifications { checker, disqualify, qualify }

with scenarios

test "a leader records a qualification, renews it and ends it" with test_tabs {
  play(() => {
    (_, tab) = (joined("bo"), signed_in("admin").open_tab("/checkers"))
    tab.click("Fabric for bo")
    tab.type("Last day, if there is one", "2027-02-01")
    tab.click("Save")
    expect tab.is_visible("That day has passed. Choose today or a later one.")
    tab.type("Last day, if there is one", "2027-03-20")
    tab.type("Based on", "Covering course")
    tab.click("Save")
    expect tab.texts(css("td .badge")) == ["Ends 20 Mar 2027"]
    expect tab.texts(css(".names")) == ["bo"]

    tab.click("Fabric for bo")
    tab.type("Last day, if there is one", "2029-03-20")
    tab.click("Save")
    expect tab.texts(css("td .badge")) == ["To 20 Mar 2029"]

    tab.click("Fabric for bo")
    tab.click("Qualified to check fabric")
    expect tab.has_text(css("dialog"), "Their signatures for fabric will stop counting.")
    tab.click("Save")
    expect tab.count(css("td .badge")) == 0
    expect tab.texts(css(".register-log span")) == [
      "bo no longer checks fabric",
      "bo may check fabric to 20 Mar 2029 (Covering course)",
      "bo may check fabric to 20 Mar 2027 (Covering course)",
    ]
  })
}

test "a qualification needs neither a last day nor a basis" with test_tabs {
  play(() => {
    (_, tab) = (joined("bo"), signed_in("admin").open_tab("/checkers"))
    tab.click("Wood for bo")
    tab.click("Save")
    expect tab.texts(css("td .badge")) == ["Qualified"]
  })
}

test "a member sees each trade's checkers, not counting one who has lapsed" with test_tabs {
  play(() => {
    ann = joined("ann")
    expect ann.open_tab("/checkers").has_text(css("main"), "hasn't recorded any checkers yet")
    _ = (checker("cy", [:wood]), checker("bo", [:wood, :fabric]))
    qualify("cy", :metal, until: "2027-03-01")
    wait(24h)

    tab = ann.open_tab("/checkers")
    expect tab.texts(css(".checker-name")) == ["bo", "cy"]
    expect tab.texts(css("tbody tr:nth-child(2) td"))
      == ["cy", "Qualified", "", "", "", "Ended 1 Mar 2027", "", ""]
    expect tab.texts(css(".trade-depths .status"))[..5]
      == ["2 checkers", "No checker", "Only 1 checker", "No checker", "No checker"]
    expect tab.texts(css(".names")) == ["bo cy", "bo"]
    expect tab.count(css("td button")) == 0
  })
}

test "a form that was left open doesn't restore what another leader has ended" with test_tabs {
  play(() => {
    (_, tab) = (checker("bo", [:wood]), signed_in("admin").open_tab("/checkers"))
    tab.click("Wood for bo")
    disqualify("bo", :wood)
    wait(5s)
    tab.click("Save")
    expect tab.count(css("td .badge")) == 0
  })
}
