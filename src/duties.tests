import test_tabs { css }
import server/scenarios { TestClient, kill, move_clock, start }
import ./account { joined, signed_in }
import ./advice { advised, card_of, reword, withdraw_advice }
import ./cards { reposted }
import ./clearances { clear_trade }
import ./desk
import ./main { play }
import ./objections { lift_objection, object, overrule }
import ./people { id_of, invited }
import ./qualifications { checker, disqualify, qualify }
import ./questions { asked }
import ./repairs { Club, checked_club, finish, started }
import ./signatures { sign_for }

with scenarios

fn jobs_of(member: TestClient) -> List<(Duty, List<Trade>)> {
  member.send(Server.desk.get()).jobs.map(job => (job.duty, job.trades))
}

test "a checker's desk has just the uncovered trades that they could sign for" with test_tabs {
  play(() => {
    (bo, cy, di) = (joined("bo"), checker("cy", [:wood, :fabric]), checker("di", [:wood]))
    sign_for(di, advised(bo, asked(bo, "Rib"), [:wood, :fabric, :metal]), :wood)
    _ = advised(bo, asked(bo, "Aileron"), [:wood, :fabric])
    _ = advised(cy, asked(cy, "Their own"), [:wood])
    withdraw_advice(bo, card_of(bo, advised(bo, asked(bo, "Withdrawn"), [:wood])))
    closed = advised(bo, asked(bo, "Closed"), [:wood]).question_id
    bo.send(Server.questions.set_closed(closed, true))
    cy.send(Server.questions.set_closed(asked(cy, "Their own, closed"), true))

    tab = cy.open_tab("/desk")
    expect tab.texts(css(".duty-sign a, .duty-sign .trade-chip"))
      == ["Rib", "Fabric", "Aileron", "Wood", "Fabric"]
    expect tab.texts(css(".my-questions a")) == ["Their own"]
      and tab.texts(css("nav .count")) == ["2"]

    tab.click("Rib")
    tab.click("Sign for fabric")
    tab.click("Sign")
    expect tab.texts(css("nav .count")) == ["1"]
    expect bo.open_tab("/desk").is_visible("Nothing is waiting for you.")
  })
}

test "an objection goes to the author, and comes back to its checker after an edit" {
  play(() => {
    (bo, cy, di) = (joined("bo"), checker("cy", [:wood]), checker("di", [:wood]))
    posted = advised(bo, asked(bo), [:wood])
    object(cy, posted, :wood)
    expect jobs_of(bo) == [(:mend, [:wood])] and jobs_of(cy).is_empty() and jobs_of(di).is_empty()
    reword(bo, card_of(bo, posted), "Scarf it at 1:20.")
    expect jobs_of(bo).is_empty()
      and jobs_of(cy) == [(:recheck, [:wood])]
      and jobs_of(di).is_empty()
    lift_objection(cy, posted)
    expect jobs_of(cy) == [(:sign, [:wood])] and jobs_of(di) == [(:sign, [:wood])]
  })
}

test "an objection from an old screen goes to the author too, until their next edit" {
  play(() => {
    (bo, cy) = (joined("bo"), checker("cy", [:wood]))
    posted = advised(bo, asked(bo), [:wood])
    old_screen = card_of(cy, posted).version
    reword(bo, card_of(bo, posted), "Scarf it at 1:15, please.")
    cy.send(Server.objections.raise(old_screen, :wood, "Too steep."))
    expect jobs_of(bo) == [(:mend, [:wood])] and jobs_of(cy) == [(:recheck, [:wood])]
    reword(bo, card_of(bo, posted), "Scarf it at 1:20.")
    expect jobs_of(bo).is_empty()
  })
}

test "advice that's posted again goes to its objector, until they sign, object or lift"
    with test_tabs {
  play(() => {
    (ann, bo) = (joined("ann"), joined("bo"))
    (cy, di) = (checker("cy", [:wood]), checker("di", [:wood]))
    (first, second) = reposted(bo, cy, asked(ann))
    sign_for(di, second, :wood)
    sign_for(di, advised(ann, first.question_id, [:wood], "Nail it."), :wood)
    sign_for(di, advised(bo, asked(ann), [:wood], "Nail it."), :wood)
    expect jobs_of(cy) == [(:compare, [:wood])] and jobs_of(di).is_empty()

    tab = cy.open_tab("/desk")
    expect tab.texts(css(".duty-compare h2, .duty-compare a"))
      == ["New or edited since you objected to its author's other advice", "Cracked rib"]
    expect tab.attribute(css(".duty-compare a"), "href")
      == "/questions/{second.question_id}#advice-{second.id}"

    match each("sign", "object", "lift") {
      "sign" => sign_for(cy, second, :wood)
      "object" => object(cy, second, :wood)
      else => lift_objection(cy, first)
    }

    expect jobs_of(cy).is_empty()
  })
}

test "older advice goes to an objector once it's edited, and until the question is closed" {
  play(() => {
    (ann, bo) = (joined("ann"), joined("bo"))
    (cy, di) = (checker("cy", [:wood]), checker("di", [:wood]))
    older = advised(bo, asked(ann), [:wood])
    newer = advised(bo, older.question_id, [:wood])
    sign_for(di, older, :wood)
    object(cy, newer, :wood)
    expect jobs_of(cy).is_empty()

    // What counts is which came first, whatever the clock says.
    kill()
    move_clock(each(0s, -1h))
    start([])
    reword(bo, card_of(bo, older), "Scarf it at 1:20.")
    expect jobs_of(cy) == [(:sign, [:wood]), (:compare, [:wood])]

    // A later objection doesn't hide it.
    object(cy, newer, :wood)
    expect jobs_of(cy) == [(:sign, [:wood]), (:compare, [:wood])]
    ann.send(Server.questions.set_closed(older.question_id, true))
    expect jobs_of(cy).is_empty() and card_of(cy, older).warns_of == [newer.id]
  })
}

test "a leader is told when the only checker of a trade is the author" {
  play(() => {
    (bo, cy, leader) = (checker("bo", [:wood]), checker("cy", [:fabric]), signed_in("admin"))
    _ = advised(bo, asked(bo), [:wood, :fabric])
    expect jobs_of(leader) == [(:recruit, [:wood])] and jobs_of(cy) == [(:sign, [:fabric])]
    qualify("cy", :wood)
    expect jobs_of(leader).is_empty()
  })
}

test "a leader is asked to settle an objection whose checker has left, edited or not"
    with test_tabs {
  play(() => {
    ((lea, _), bo) = (invited("lea", :leader), joined("bo"))
    (cy, di) = (checker("cy", [:wood]), checker("di", [:wood]))
    posted = advised(bo, asked(bo), [:wood])
    object(di, posted, :wood)
    expect jobs_of(lea).is_empty()
    lea.send(Server.people.set_disabled(id_of(lea, "di"), true))
    expect jobs_of(lea) == [(:settle, [:wood])]
    reword(bo, card_of(bo, posted), "Scarf it at 1:20.")
    expect jobs_of(bo).is_empty() and jobs_of(cy).is_empty()

    tab = lea.open_tab("/desk")
    expect tab.texts(css(".duty-settle h2, .duty-settle a, .stranded")) == [
      "Objections whose checker is no longer qualified",
      "Cracked rib",
      "di objected, and isn't qualified to check wood today.",
    ]

    expect card_of(bo, posted).standing is :objected
    overrule(lea, posted)
    expect jobs_of(lea).is_empty()
  })
}

test "an objection goes to a leader after its checker's last day, until they're qualified again" {
  play(() => {
    (leader, bo, di) = (signed_in("admin"), joined("bo"), checker("di", [:fabric]))
    qualify("di", :wood, until: "2027-03-01")
    object(di, advised(bo, asked(bo), [:wood]), :wood)
    move_clock(13h + 58m)
    expect jobs_of(leader).is_empty()
    move_clock(3m)
    expect jobs_of(leader) == [(:settle, [:wood])]
    qualify("di", :wood)
    expect jobs_of(leader).is_empty()
  })
}

test "a leader sees each such objection, unless the advice is theirs, withdrawn or on a closed question"
    with test_tabs {
  play(() => {
    (leader, bo) = (signed_in("admin"), joined("bo"))
    (cy, di) = (checker("cy", [:wood, :fabric]), checker("di", [:wood]))
    (listed, own) = (advised(bo, asked(bo, "Rib"), [:wood]), advised(leader, asked(bo), [:wood]))
    (withdrawn, closed) = (advised(bo, asked(bo), [:wood]), advised(bo, asked(bo), [:wood]))
    for posted in [copy listed, own, copy withdrawn, copy closed] { object(di, posted, :wood) }
    for trade in [Trade.wood, :fabric] { object(cy, listed, trade) }
    withdraw_advice(bo, card_of(bo, withdrawn))
    bo.send(Server.questions.set_closed(closed.question_id, true))
    for name in ["cy", "di"] { disqualify(name, :wood) }

    expect leader.open_tab("/desk").texts(css(".duty-settle a, .stranded")) == [
      "Rib",
      "di objected, and isn't qualified to check wood today.",
      "cy objected, and isn't qualified to check wood today.",
    ]
  })
}

// ## Repairs in doubt

// The names of those who have a repair on For you.
pub fn alerted(club: Club) -> List<Text> {
  Club { ann, bo, cy, di, ed, fay, lea, .. } = club
  everyone: List<(Text, TestClient)> = [
    ("ann", ann),
    ("bo", bo),
    ("cy", cy),
    ("di", di),
    ("ed", ed),
    ("fay", fay),
    ("lea", lea),
  ]
  var names = List<Text>()
  for (name, member) in everyone {
    if member.send(Server.desk.get()).repairs.count > 0 { names.push(name) }
  }

  names
}

test "a repair in doubt goes to its repairer, the leaders and those who could clear what remains" {
  play(() => {
    club = checked_club()
    Club { ann, cy, di, ed, scarf, .. } = club
    qualify("bo", :wood)
    repair = started(ann, scarf)
    finish(ann, repair)
    ann.send(Server.questions.set_closed(scarf.question_id, true))
    expect alerted(club).is_empty()
    object(ed, scarf, :wood, "Wrong glue.")
    expect alerted(club) == ["ann", "cy", "di", "ed", "lea"]
    lift_objection(ed, scarf)
    clear_trade(cy, repair, :wood)
    expect alerted(club) == ["ann", "di", "lea"]
    clear_trade(di, repair, :fabric)
    expect alerted(club).is_empty()
  })
}
