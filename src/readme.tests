// README.md's example, step by step.
import test_tabs { css, open_tab }
import server/scenarios { becomes_true, checkpoint }
import ./account { mailed_code, sign_in_by_form }
import ./main { play }
import ./thread { labels }

with scenarios, test_tabs

test "README.md's example leads from a new server to checked advice" {
  play(() => {
    leader = open_tab("/")
    sign_in_by_form(leader, "admin", "a-password")
    leader.click("Checkers")
    leader.click("Wood for Workshop leader")
    leader.click("Save")

    bo = open_tab("/", browser: "private")
    bo.click("Create an account")
    bo.type("Email", "bo@example.com")
    bo.type("Name", "Bo")
    bo.type("Password", "another-password")
    since = checkpoint()
    bo.click("Join")
    bo.type("Code", mailed_code("bo", since))
    bo.click("Join")

    bo.click("Ask a question")
    bo.type("Question", "Cracked rib")
    bo.type("Glider", "Ka 8b")
    bo.type("What's damaged?", "It split.")
    bo.click("Post question")
    bo.type("How would you repair it?", "Scarf 1:15.")
    bo.click("Wood")
    bo.click("Post advice")
    expect labels(bo) == ["Provisional"]

    leader.click(css("nav a[href='/desk']"))
    leader.click("Cracked rib")
    leader.click("Sign for wood")
    leader.click("Sign")
    expect labels(leader) == ["Checked"] and becomes_true(5s, () => labels(bo) == ["Checked"])
  })
}
