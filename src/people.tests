import test_tabs { css }
import server/scenarios { TestClient, anonymous, checkpoint, consistently, kill, start }
import ../share/joining { anyone_may_join }
import ./account { join_as, mailed_code, name_is_taken, signed_in }
import ./advice { advised, card_of }
import ./main { play }
import ./people
import ./questions { asked }
import ./reset
import ./roles { Role }

// Returns someone whom the first leader has invited, and their account's id.
pub fn invited(name: Str, role: Role = :member) -> (TestClient, Text) {
  (admin, since) = (signed_in("admin"), checkpoint())
  admin.send(Server.people.invite(name, "{name}@example.com", role))
  anonymous().send(Server.reset.set_password(mailed_code(name, since), "a-password"))
  (signed_in(name), id_of(admin, name))
}

pub fn id_of(leader: TestClient, name: Str) -> Text {
  everyone = leader.send(Server.people.list())
  copy (everyone.first_where(it => it.email == "{name}@example.com") else panic("not listed")).id
}

test "a leader invites another leader, demotes them, and disables them" with scenarios, test_tabs {
  play(() => {
    (office, since) = (signed_in("admin").open_tab("/account"), checkpoint())
    office.click("People")
    office.click("Invite someone")
    office.type("Their name", "ann")
    office.type("Their email", "ann@example.com")
    office.type("Their role", "leader")
    office.click("Invite")
    anonymous().send(Server.reset.set_password(mailed_code("ann", since), "a-password"))

    ann = signed_in("ann")
    expect ann.send(Server.people.list()).size == 2
    office.click("Change ann@example.com")
    office.click("Make member")
    expect ann.send(Server.people.list()) fails e and e.kind is :forbidden
    office.click("Change ann@example.com")
    office.click("Disable account")
    office.click("Disable")
    expect ann.send(Server.people.list()) fails e and e.kind is :signed_out
  })
}

test "a member can't invite anyone, give a role or disable an account" with scenarios, test_tabs {
  play(() => {
    ((ann, ann_id), (_, bo_id)) = (invited("ann"), invited("bo"))
    inviting = Server.people.invite("cy", "cy@example.com", :member)
    expect ann.send(inviting) fails e and e.kind is :forbidden
    expect ann.send(Server.people.set_role(ann_id, :leader)) fails e and e.kind is :forbidden
    expect ann.send(Server.people.set_disabled(bo_id, true)) fails e and e.kind is :forbidden
    expect not ann.open_tab("/").is_visible("People")
  })
}

test "a leader can disable another, even the first, but not themselves" with scenarios {
  play(() => {
    ((ann, ann_id), first) = (invited("ann", :leader), signed_in("admin"))
    ann.send(Server.people.set_disabled(id_of(ann, "admin"), true))
    expect first.send(Server.people.list()) fails e and e.kind is :signed_out
    expect ann.send(Server.people.set_disabled(ann_id, true)) fails e and e.kind is :forbidden
  })
}

test "the first leader puts in their real name, and a member can't change theirs"
    with scenarios, test_tabs {
  play(() => {
    tab = signed_in("admin").open_tab("/people")
    tab.click("Change admin@example.com")
    expect not tab.is_visible("Disable account")
    tab.click("Correct name")
    tab.type("Name", "Greta Lindner")
    tab.click("Save")
    expect tab.has_text(css(".account-link"), "Greta Lindner")

    (bo, bo_id) = invited("bo")
    expect bo.send(Server.people.rename(bo_id, Edit.of("bo", "Greta Lindner"))) fails e
      and e.kind is :forbidden
  })
}

test "a leader can't invite or rename anyone to a name that's taken" with scenarios, test_tabs {
  play(() => {
    ((lea, _), _, (_, cy_id)) = (invited("lea", :leader), invited("bo"), invited("cy"))
    if each(false, true) { lea.send(Server.people.set_disabled(cy_id, true)) }
    (tab, since) = (lea.open_tab("/people"), checkpoint())
    tab.click("Invite someone")
    tab.type("Their name", "CY")
    tab.type("Their email", "other@example.com")
    tab.click("Invite")
    expect tab.has_text(css("dialog"), name_is_taken)
    tab.click("Cancel")
    expect consistently(20s, () => since.outgoing_calls("MAIL").is_empty())

    tab.click("Change bo@example.com")
    tab.click("Correct name")
    tab.type("Name", "Cy")
    tab.click("Save")
    expect tab.has_text(css("dialog"), name_is_taken)
    tab.type("Name", "BO")
    tab.click("Save")
    expect lea.send(Server.people.list()).map(it => it.name).sorted()
      == ["BO", "Workshop leader", "cy", "lea"]
  })
}

test "an invitation holds its name until it's withdrawn, and can be sent again" with scenarios {
  play(() => {
    lea = signed_in("admin")
    for _ in 0..2 {
      lea.send(Server.people.invite("Fay", "fay@example.com", :member))
    }

    inviting_another = Server.people.invite("Fay", "other@example.com", :member)
    expect lea.send(inviting_another) fails e and e.message == name_is_taken
    if anyone_may_join { expect join_as("Fay", "other").contains(name_is_taken) }

    lea.send(Server.people.withdraw(id_of(lea, "fay")))
    if anyone_may_join {
      expect join_as("Fay", "other").status() == 200
    } else {
      lea.send(inviting_another)
    }
  })
}

// Only ADMIN_EMAIL can still give two accounts one name, as older data may have.
test "a new ADMIN_EMAIL adds a leader whose name is taken, and both accounts go on working"
    with scenarios {
  play(() => {
    kill()
    start(["ADMIN_EMAIL=second@example.com"])
    (second, name) = (signed_in("second"), "Workshop leader")
    expect second.send(Server.people.list()).map(it => (it.name, it.role))
      == [(name, :leader), (name, :leader)]

    id = id_of(second, "admin")
    second.send(Server.people.set_role(id, :member))
    for author in [signed_in("admin"), copy second] {
      expect card_of(author, advised(author, asked(author), [:wood])).author == name
    }

    expect second.send(Server.people.rename(id, Edit.of(name, name))) == name
    expect second.send(Server.people.rename(id, Edit.of(name, "WORKSHOP LEADER"))) fails e
      and e.message == name_is_taken
    expect second.send(Server.people.rename(id, Edit.of(name, "Greta"))) == "Greta"
  })
}
