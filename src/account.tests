// Scenes get their users from `joined`, `signed_in` and `join_by_form`, and from people.tests.
import tasks
import test_tabs { BrowserTab, css, open_tab }
import server/scenarios {
  Checkpoint, Reply, TestClient, anonymous, as_user, becomes_true, checkpoint, last_as_reply,
}
import ./main { play }
import ./people { invited }

// `Server.FILE.NAME(…)` makes the call that the page would. A client's `send` sends it and returns
// the result, or fails as it would on the page. `post_call` returns the whole reply.
pub fn joined(name: Str) -> TestClient {
  if not anyone_may_join { return invited(name).0 }
  since = checkpoint()
  _ = post_join(name, none)
  as_user(name).with_login(post_join(name, mailed_code(name, since)))
}

fn post_join(name: Str, code: Text?) -> Reply { post_join_as(name, name, code) }

fn post_join_as(name: Str, mailbox: Str, code: Text?) -> Reply {
  anonymous().post_call(Server.account.join(name, "{mailbox}@example.com", "a-password", code))
}

fn code_for(mailbox: Str) -> Text {
  since = checkpoint()
  _ = post_join(mailbox, none)
  mailed_code(mailbox, since)
}

// Goes through both steps of joining, and returns the last reply.
pub fn join_as(name: Str, mailbox: Str) -> Reply { post_join_as(name, mailbox, code_for(mailbox)) }

pub const name_is_taken = "That name is taken. Try adding an initial."

// Returns the code in the newest mail to them, which starts with that or with a link that ends in
// it.
pub fn mailed_code(name: Str, since: Checkpoint) -> Text {
  to_them: Text = "MAIL {name.lower_ascii()}@example.com"
  expect becomes_true(20s, () => not since.outgoing_calls(to_them).is_empty())
  line = copy last_as_reply(since.outgoing_calls(to_them)).body.lines()[0]
  Text(line.cut('#').1 else line)
}

// The settings in `play` add a workshop leader, who is `signed_in("admin")`.
pub fn signed_in(name: Str) -> TestClient {
  signing_in = Server.account.sign_in("{name}@example.com", "a-password")
  as_user(name).with_login(anonymous().post_call(signing_in))
}

pub fn join_by_form(tab: BrowserTab, name: Str) {
  if not anyone_may_join {
    _ = invited(name)
    return sign_in_by_form(tab, name, "a-password")
  }

  tab.click("Create an account")
  tab.type("Email", "{name}@example.com")
  tab.type("Name", name)
  tab.type("Password", "a-password")
  since = checkpoint()
  tab.click("Join")
  tab.type("Code", mailed_code(name, since))
  tab.click("Join")
}

pub fn sign_in_by_form(tab: BrowserTab, name: Str, password: Str) {
  tab.type("Email", "{name}@example.com")
  tab.type("Password", password)
  tab.click("Sign in")
}

test "signing in takes the right password, which its owner can change" with scenarios, test_tabs {
  play(() => {
    (_, tab) = (joined("ann"), open_tab("/"))
    sign_in_by_form(tab, "ann", "a-wrong-one")
    expect tab.is_visible("Those details don't match an account.")
    sign_in_by_form(tab, "ann", "a-password")
    tab.visit("/account")
    tab.type("Current password", "a-password")
    tab.type("New password", "another-password")
    tab.click("Change password")
    expect tab.is_visible("Your password has been changed.")
  })
}

test "nobody joins without the code that was mailed to their address" with scenarios {
  play(() => {
    since = checkpoint()
    _ = post_join("ann", none)
    code = if anyone_may_join { mailed_code("ann", since) } else { "" }
    refusal = if anyone_may_join { "That code is wrong" } else { "You need an invitation" }
    expect post_join("bo", code).contains(refusal)
    expect anonymous().send(Server.account.sign_in("bo@example.com", "a-password")) fails _
  })
}

// ## Names

test "names are the same in any case and spacing, but not with other accents" {
  same = ["JÖRG MÜLLER", " jörg  MÜLLER ", "Jörg\u{a0}\tMüller\n", "Jo\u{308}rg Mu\u{308}ller"]
  expect same.all(it => records.name_key(it) == records.name_key("Jörg Müller"))
  others = ["Jorg Muller", "Jörg K. Müller", "JörgMüller", "Müller Jörg"]
  expect others.all(it => records.name_key(it) != records.name_key("Jörg Müller"))
  expect records.name_key("Strauß") == records.name_key("STRAUSS")
}

test "only someone with the right code is told that a name is taken" with scenarios {
  if not anyone_may_join { return }
  play(() => {
    expect join_as("Jörg Müller", "first").status() == 200
    for code in [none, some("aaaa-bbbb-cccc")] {
      (taken, free) = (post_join_as(" jörg  MÜLLER ", "a", code), post_join_as("Uwe", "b", code))
      expect (taken.status(), taken.body) == (free.status(), free.body)
    }

    expect join_as(" jörg  MÜLLER ", "second").contains(name_is_taken)
    expect anonymous().send(Server.account.sign_in("second@example.com", "a-password")) fails _
    expect join_as("Jörg K. Müller", "second").status() == 200
    expect join_as("Jorg Muller", "third").status() == 200
    expect signed_in("admin").send(Server.people.list()).map(it => it.name).sorted()
      == ["Jorg Muller", "Jörg K. Müller", "Jörg Müller", "Workshop leader"]
  })
}

test "someone whose name is taken chooses another, with the same code" with scenarios, test_tabs {
  if not anyone_may_join { return }
  play(() => {
    _ = join_as("Uwe", "first")
    tab = open_tab("/")
    join_by_form(tab, "uwe")
    expect tab.is_visible(name_is_taken) and tab.is_focused("Name")
    tab.type("Name", "Uwe K.")
    tab.click("Join")
    expect tab.has_text(css(".account-link"), "Uwe K.")
  })
}

test "of two people who finish joining under one name at once, just one gets in" with scenarios {
  if not anyone_may_join { return }
  play(() => {
    (admin, mailboxes) = (signed_in("admin"), ["first", "second"])
    codes = mailboxes.map(it => code_for(it))
    simulate(only: [], () => {
      replies = tasks.map_index(2, i => post_join_as("Uwe", mailboxes[i], codes[i]))
      expect replies.count(it => it.status() == 200) == 1
      expect replies.count(it => it.contains(name_is_taken)) == 1
    })

    expect admin.send(Server.people.list()).map(it => it.name).sorted()
      == ["Uwe", "Workshop leader"]
  })
}
