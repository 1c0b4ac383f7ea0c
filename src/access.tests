import calls { Edit }
import server/access_test { Customer }
import server/scenarios { TestClient, anonymous }
import server/two_worlds
import ./account { joined, signed_in }
import ./advice { Posted, advised, card_of, reword, withdraw_advice }
import ./main { play }
import ./objections { lift_objection, object, overrule }
import ./people { invited }
import ./photos { add_photo }
import ./qualifications { checker, qualify }
import ./questions { asked }
import ./records { Qualification }
import ./signatures { sign_for }

// This finds each export by itself, and fails if a member can see or change what's another's, or
// use what's only for leaders. The list has what the whole club shares.
test "each route keeps users apart" with scenarios {
  set_time_limit(5m)
  access_test.run(play, set_up_users, [
    :shared("/_calls/account/join"),
    :shared("/_calls/reset/*"),
    :shared("/_calls/advice/give"),
    :shared("/_calls/board/*"),
    :shared("/_calls/desk/*"),
    :shared("/_calls/history/*"),
    :shared("/_calls/objections/raise"),
    :shared("/_calls/register/*"),
    :shared("/_calls/signatures/sign"),
    :shared("/_calls/thread/*"),
    :shared("/photos/*"),
  ])
}

// The test above lets a `:shared` route send anything. This one plays a scene twice, changing only
// a secret, and fails if any route then sends an outsider something different.
test "only leaders can tell what a member's email address is" with scenarios {
  set_time_limit(5m)
  two_worlds.run(play, worlds => {
    (admin, (bo, _)) = (signed_in("admin"), invited("bo"))
    _ = worlds.secretly_either(
      owner: admin,
      outsiders: [bo, anonymous()],
      () => admin.post_call(Server.people.invite("Ann", "ann@example.com", :member)),
      () => admin.post_call(Server.people.invite("Ann", "amy@example.com", :member)),
    )

    // As a checker, Ann is in the register, and is named under Bo's advice.
    ann = copy (admin.send(Server.people.list()).first_where(it => it.name == "Ann") else never)
    qualified = Edit<Qualification?>.of(none, Qualification { last_day: none })
    _ = admin.send(Server.qualifications.set(ann.id, :wood, qualified))
    question_id = advised(bo, asked(bo), [:wood]).question_id
    add_photo(bo, question_id)
    add_photo(anonymous(), question_id) catch _ {}
  })
}

// This is called for each of two users, on one server. If the test can't make an export work, it
// prints a line to add here, and a release waits for that.
fn set_up_users(name: Str) -> Customer {
  (user, signed_out, admin) = (joined(name), joined("old-{name}"), signed_in("admin"))
  expect signed_out.post("/_calls/sign_out", "").status() == 204
  (leaver, leaver_id) = invited("left-{name}", :leader)
  inspector = checker("inspector-{name}", [:wood])
  posted = take_part(user, inspector, name)
  qualify(name, :fabric)
  overrule(admin, posted, 1)
  Customer {
    people: [user, inspector],
    staff: [copy admin],
    staff_only: ["/_calls/objections/set_aside", "/_calls/people/*", "/_calls/qualifications/*"],
    refused: [(signed_out, "/_calls/account/me")],
    leavers: [(leaver, admin.new_call(Server.people.set_disabled(leaver_id, true)))],
  }
}

// The test can't make up these calls, so it copies them.
fn take_part(member: TestClient, inspector: TestClient, name: Str) -> Posted {
  question_id = asked(member, "{name}'s rib")
  add_photo(member, question_id)
  kept = advised(member, question_id, [:wood], "{name} would glue it.")
  reword(member, card_of(member, kept), "{name} would scarf it.")
  sign_for(inspector, kept, :wood)
  inspector.send(Server.signatures.take_back(kept.id, :wood))
  for _ in 0..2 { object(inspector, kept, :wood, "{name} is wrong.") }
  lift_objection(inspector, kept, 0)
  dropped = advised(member, question_id, [:wood], "{name} would tape it.")
  withdraw_advice(member, card_of(member, dropped))
  kept
}
