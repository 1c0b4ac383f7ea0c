import test_server
import test_tabs { css }
import server/scenarios { becomes_true, wait }
import ./account { joined, signed_in }
import ./advice { advised, card_of, withdraw_advice }
import ./handovers { hand_over }
import ./main { play }
import ./objections { object }
import ./qualifications { checker, disqualify, qualify }
import ./questions { asked }
import ./repairs { Club, checked_club, started }
import ./signatures { sign_for }

with scenarios

test "each list shows 25, says how many it has, and gives 25 more on request" with test_tabs {
  set_time_limit(2m)
  play(() => {
    (bo, cy) = (joined("bo"), checker("cy", [:wood]))
    titles = List.filled_by(51, i => "Rib {i + 1}")
    for title in titles[..25] { _ = advised(bo, asked(cy, title), [:wood]) }
    tab = cy.open_tab("/desk")
    expect tab.texts(css(".duty-sign a")) == titles[..25] and tab.count(css("main button")) == 0

    for title in titles[25..] { _ = advised(bo, asked(cy, title), [:wood]) }
    tab.reload()
    expect tab.texts(css(".duty-sign a")) == titles[..25] and tab.texts(css("nav .count")) == ["51"]
    expect tab.texts(css(".group .row > *")) == [
      "These are 25 of 51 answers.",
      "Show more answers",
      "These are 25 of 51 questions.",
      "Show more questions",
    ]

    tab.click("Show more answers")
    expect tab.texts(css(".duty-sign a")) == titles[..50]
    expect tab.texts(css(".my-questions a")) == titles.reversed()[..25]
    tab.click("Show more questions")
    expect tab.texts(css(".my-questions a")) == titles.reversed()[..50]
    tab.click("Show more answers")
    expect tab.texts(css(".duty-sign a")) == titles and not tab.is_visible("Show more answers")
  })
}

test "asking for more of one duty leaves the others as they are" with test_tabs {
  set_time_limit(2m)
  play(() => {
    (lea, bo) = (signed_in("admin"), joined("bo"))
    qualify("admin", :wood)
    for _ in 0..26 { _ = advised(bo, asked(bo), [:wood, :metal]) }
    tab = lea.open_tab("/desk")
    tab.click(css(".duty-recruit button"))
    expect tab.count(css(".duty-sign li")) == 25 and tab.count(css(".duty-recruit li")) == 26
    expect tab.texts(css("nav .count")) == ["52"]
  })
}

test "the header says that the count is unknown while it can't be had" with test_tabs {
  play(() => {
    (bo, cy) = (joined("bo"), checker("cy", [:wood]))
    _ = advised(bo, asked(bo), [:wood])
    tab = cy.open_tab("/")
    expect tab.texts(css("nav .count")) == ["1"]
    if each(true, false) {
      tab.set_network(:lost_request(test_server.every_time), only: "/desk/job_count")
      tab.reload()
    } else {
      tab.set_network(:offline)
    }

    wait(40s)
    expect tab.texts(css("nav .count")) == ["?"]
      and tab.name_of(css("nav .count")) == "count unknown"
    tab.set_network(:ok)
    expect becomes_true(30s, () => tab.texts(css("nav .count")) == ["1"])
  })
}

test "a job to settle names the first 25 such objections, and counts them all" with test_tabs {
  play(() => {
    (bo, cy) = (joined("bo"), checker("cy", [:wood]))
    posted = advised(bo, asked(bo), [:wood])
    for _ in 0..26 { object(cy, posted, :wood) }
    disqualify("cy", :wood)
    expect signed_in("admin").open_tab("/desk").texts(css(".stranded"))
      == List<Text>.filled(25, "cy objected, and isn't qualified to check wood today.")
        + ["These are 25 of 26 such objections."]
  })
}

test "a repair in doubt is on its present repairer's For you, with its question's title"
    with test_tabs {
  play(() => {
    (Club { ann, bo, cy, ed, scarf, .. }, gus) = (checked_club(), joined("gus"))
    splice = advised(bo, asked(ann, "Worn skid"), [:wood])
    sign_for(cy, splice, :wood)
    hand_over(ann, started(ann, scarf), "gus")
    _ = started(gus, splice)
    for posted in [scarf, splice] { object(ed, posted, :wood) }
    expect gus.open_tab("/desk").texts(css(".repairs-in-doubt .subject > *")) == [
      "D-1234",
      "Cracked rib",
      "Handed over to gus · Started on 1 Mar 2027, from version 1",
      "D-1234",
      "Worn skid",
      "Started by gus on 1 Mar 2027, from version 1",
    ]
    expect ann.open_tab("/desk").is_visible("Nothing is waiting for you.")
  })
}

test "repairs in doubt come first on For you, and are counted" with test_tabs {
  play(() => {
    Club { ann, bo, cy, scarf, .. } = checked_club()
    _ = advised(bo, scarf.question_id, [:wood])
    for number in 1..=26 { _ = started(ann, scarf, "D-{number}") }
    withdraw_advice(bo, card_of(bo, scarf))
    tab = cy.open_tab("/desk")
    expect tab.texts(css("main h2")) == ["Repairs in doubt", "Waiting for your signature"]
    expect tab.texts(css("nav .count")) == ["27"] and tab.count(css(".repairs-in-doubt li")) == 25
    tab.click("Show more repairs")
    expect tab.texts(css(".repairs-in-doubt a")) == List.filled_by(26, i => "D-{i + 1}")
    tab.click("D-26")
    expect tab.texts(css("h1")) == ["Repairs to D-26"]
    expect not ann.open_tab("/desk").is_visible("Nothing is waiting for you.")
  })
}
