import time
import server/scenarios { TestClient, wait }
import ./account { joined, signed_in }
import ./main { play }
import ./people { id_of, invited }
import ./register { Validity }

with scenarios

// Has the first leader record a qualification, whose last day is written as 2027-03-01.
pub fn qualify(name: Str, trade: Trade, until: Str = "") {
  record(name, trade, Qualification { last_day: time.Date.parse(until), basis: "" })
}

pub fn disqualify(name: Str, trade: Trade) { record(name, trade, none) }

fn record(name: Str, trade: Trade, wanted: Qualification?) {
  leader = signed_in("admin")
  id = id_of(leader, name)
  checker = leader.send(Server.register.checkers()).first_where(it => it.id == id)
  saved = checker?.held.first_where(it => it.trade == trade)?.qualification
  _ = leader.send(Server.qualifications.set(id, trade, Edit.of(saved, wanted)))
}

// Returns a new member who is qualified for these trades, with no last day.
pub fn checker(name: Str, trades: [Trade]) -> TestClient {
  member = joined(name)
  for trade in trades { qualify(name, trade) }
  member
}

const open_ended = Qualification { last_day: none, basis: "" }

fn validities(member: TestClient) -> List<Validity> {
  member.send(Server.register.checkers()).flat_map(it => it.held.map(held => held.validity))
}

test "a qualification lasts to the end of its last day in Berlin" {
  play(() => {
    bo = joined("bo")
    qualify("bo", :wood, until: "2027-03-01")
    qualify("bo", :fabric, until: "2027-03-31")
    qualify("bo", :metal, until: "2027-04-01")
    wait(13h + 50m)  // It's about 23:50 there.
    expect validities(bo) == [:ending_soon, :ending_soon, :current]
    wait(15m)
    expect validities(bo) == [:lapsed, :ending_soon, :ending_soon]
  })
}

test "a last day that has passed is refused" {
  play(() => {
    _ = joined("bo")
    expect qualify("bo", :wood, until: "2027-02-28") fails e
      and e.message == "That day has passed. Choose today or a later one."
  })
}

test "a member can't record a qualification, even if they're a checker" {
  play(() => {
    (bo, leader) = (checker("bo", [:wood]), signed_in("admin"))
    setting = Server.qualifications.set(id_of(leader, "bo"), :fabric, Edit.of(none, open_ended))
    expect bo.send(setting) fails e and e.kind is :forbidden
  })
}

test "a leader's old screen can't bring back a qualification that has been ended" {
  play(() => {
    (bo, leader) = (checker("bo", [:wood]), signed_in("admin"))
    disqualify("bo", :wood)
    change = Edit<Qualification?>.of(open_ended, Qualification { ..open_ended, basis: "Course" })
    expect leader.send(Server.qualifications.set(id_of(leader, "bo"), :wood, change)) fails e
      and e.code == "changed_elsewhere"
    expect validities(bo).is_empty()
  })
}

test "disabling an account ends its qualifications, and enabling it doesn't bring them back" {
  play(() => {
    (_, leader) = (checker("bo", [:wood, :fabric]), signed_in("admin"))
    bo_id = id_of(leader, "bo")
    leader.send(Server.people.set_disabled(bo_id, true))
    expect leader.send(Server.qualifications.set(bo_id, :wood, Edit.of(none, open_ended))) fails e
      and e.message == "Their account is disabled. Enable it first."

    leader.send(Server.people.set_disabled(bo_id, false))
    expect validities(leader).is_empty()
    expect leader.send(Server.register.log()).map(line => (line.trade, line.qualification is none))
      == [(:fabric, true), (:wood, true), (:fabric, false), (:wood, false)]
  })
}

test "withdrawing an invitation ends its qualifications" {
  play(() => {
    leader = signed_in("admin")
    leader.send(Server.people.invite("cy", "cy@example.com", :member))
    qualify("cy", :wood)
    leader.send(Server.people.withdraw(id_of(leader, "cy")))
    newest = copy leader.send(Server.register.log())[0]
    expect newest.qualification is none and newest.person == "A former member"
  })
}
