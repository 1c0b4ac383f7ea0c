import calls { Edit, Seen }
import server/access_test { Customer }
import server/scenarios { Reply, TestClient, anonymous, as_user, checkpoint }
import server/two_worlds
import ./account { joined, mailed_code, signed_in }
import ./advice { Posted, advised, card_of, reword, withdraw_advice }
import ./aircraft
import ./clearances { clear_trade }
import ./handovers { hand_to_chosen }
import ./main { play }
import ./objections { lift_objection, object, overrule }
import ./people { id_of, invited }
import ./photos { add_photo }
import ./qualifications { checker, qualify }
import ./questions { asked }
import ./records { Qualification }
import ./repairs { finish, record_of, started }
import ./reset
import ./signatures { sign_for }
import ./thread

// This finds each export by itself, and fails if a member can see or change what's another's, or
// use what's only for leaders. The list has what the whole club shares.
test "each route keeps users apart" with scenarios {
  set_time_limit(5m)
  access_test.run(play, set_up_users, [
    :shared("/_calls/account/join"),
    :shared("/_calls/reset/*"),
    :shared("/_calls/advice/give"),
    :shared("/_calls/aircraft/*"),
    :shared("/_calls/board/*"),
    :shared("/_calls/clearances/clear"),
    :shared("/_calls/desk/*"),
    :shared_reply("POST /_calls/handovers/candidates"),
    :shared("/_calls/history/*"),
    :shared("/_calls/objections/raise"),
    :shared("/_calls/register/*"),
    :shared("/_calls/repair_lists/*"),
    :shared("/_calls/repairs/start"),
    :shared("/_calls/signatures/sign"),
    :shared("/_calls/thread/*"),
    :shared("/photos/*"),
  ])
}

// The test above lets a `:shared` route send anything. This one plays a scene twice, changing only
// a secret, and fails if any route then sends an outsider something different.
test "only leaders can tell what a member's email address is" with scenarios {
  set_time_limit(5m)
  two_worlds.run(play, worlds => {
    (admin, (bo, _)) = (signed_in("admin"), invited("bo"))
    _ = worlds.secretly_either(
      owner: admin,
      outsiders: [bo, anonymous()],
      () => admin.post_call(Server.people.invite("Ann", "ann@example.com", :member)),
      () => admin.post_call(Server.people.invite("Ann", "amy@example.com", :member)),
    )

    // As a checker, Ann is in the register, and is named under Bo's advice.
    ann = copy (admin.send(Server.people.list()).first_where(it => it.name == "Ann") else never)
    qualified = Edit<Qualification?>.of(none, Qualification { last_day: none })
    _ = admin.send(Server.qualifications.set(ann.id, :wood, qualified))
    question_id = advised(bo, asked(bo), [:wood]).question_id
    add_photo(bo, question_id)
    add_photo(anonymous(), question_id) catch _ {}
  })
}

// The test would try the passwords that a scene has used, and whoever has one is no outsider.
const signing_in: [Str] = ["POST /_calls/account/sign_in"]

test "nor does anything that a member has done give their address away" with scenarios {
  set_time_limit(5m)
  two_worlds.run(play, except: signing_in, worlds => {
    (admin, (bo, _)) = (signed_in("admin"), invited("bo"))
    _ = worlds.secretly_either(
      owner: admin,
      outsiders: [copy bo, anonymous()],
      () => enroll_ann(admin, "ann"),
      () => enroll_ann(admin, "amy"),
    )

    listed = admin.send(Server.people.list()).first_where(it => it.name == "Ann") else never

    qualified = Edit<Qualification?>.of(none, Qualification { last_day: none })
    _ = admin.send(Server.qualifications.set(listed.id, :wood, qualified))
    posted = advised(bo, asked(bo), [:wood])
    add_photo(bo, posted.question_id)
    add_photo(anonymous(), posted.question_id) catch _ {}

    // Ann asks, advises, objects and signs, so a refusal about any of those could name her.
    login = anonymous().post_call(Server.account.sign_in(listed.email, "a-password"))
    ann = as_user("ann").with_login(login)
    anns = advised(ann, asked(ann), [:wood])
    object(ann, posted, :wood)
    signed = advised(bo, anns.question_id, [:wood])
    sign_for(ann, signed, :wood)

    // She also has a repair, which her own objection puts in doubt. Bo has one that she's had.
    (repair, bos) = (started(ann, signed), started(bo, signed, "D-5678"))
    hand_to_chosen(bo, bos, "Ann")
    hand_to_chosen(ann, bos, "bo")
    object(ann, signed, :wood)
    _ = record_of(bo, repair)
    expect record_of(anonymous(), repair) fails e and e.kind is :signed_out
    expect finish(bo, repair) fails e and e.kind is :forbidden
    expect clear_trade(bo, repair, :wood) fails e and e.kind is :forbidden
    meddle(bo, anns)
    expect lift_objection(bo, posted) fails e and e.kind is :forbidden
    path = first_photo(bo, posted.question_id)
    expect bo.get(path).status() == 200 and anonymous().get(path).status() == 401
  })
}

fn first_photo(member: TestClient, question_id: Str) -> Text {
  "/photos/{question_id}/{member.send(Server.thread.get(question_id)).photos[0].id}"
}

fn enroll_ann(admin: TestClient, mailbox: Str) -> Reply {
  since = checkpoint()
  reply = admin.post_call(Server.people.invite("Ann", "{mailbox}@example.com", :member))
  anonymous().send(Server.reset.set_password(mailed_code(mailbox, since), "a-password"))
  reply
}

// These are all refused. Their inputs have to agree, so the test can't make them up.
fn meddle(member: TestClient, posted: Posted) {
  seen = card_of(member, posted)
  expect sign_for(member, posted, :wood) fails e and e.kind is :forbidden
  expect object(member, posted, :wood) fails e and e.kind is :forbidden
  expect reword(member, seen, "Glue it.") fails e and e.kind is :forbidden
  expect withdraw_advice(member, seen) fails e and e.kind is :forbidden
  expect member.send(Server.signatures.take_back(posted.id, :wood)) fails e and e.kind is :invalid
  expect add_photo(member, posted.question_id) fails e and e.kind is :forbidden
}

test "a visitor can't tell that anything has happened in the workshop" with scenarios {
  set_time_limit(5m)
  two_worlds.run(play, except: signing_in, worlds => {
    (ann, (cy, _)) = (joined("ann"), invited("cy"))
    _ = worlds.secretly(owner: ann, outsiders: [anonymous()], () => {
      qualify("cy", :wood)
      ann.post_call(Server.thread.get(take_part(ann, cy, "ann").question_id))
    })

    expect anonymous().send(Server.aircraft.get("D-1234")) fails e and e.kind is :signed_out
  })
}

// This is called for each of two users, on one server. If the test can't make an export work, it
// prints a line to add here, and a release waits for that.
fn set_up_users(name: Str) -> Customer {
  (user, signed_out, admin) = (joined(name), joined("old-{name}"), signed_in("admin"))
  expect signed_out.post("/_calls/sign_out", "").status() == 204
  (leaver, leaver_id) = invited("left-{name}", :leader)
  inspector = checker("inspector-{name}", [:wood])
  posted = take_part(user, inspector, name)
  qualify(name, :fabric)
  sound = advised(user, posted.question_id, [:wood], "{name} would splice it.")
  sign_for(inspector, sound, :wood)
  handed = started(user, sound, "D-5678")
  user.send(Server.handovers.add(handed.id, Seen.of(0), id_of(admin, "old-{name}")))
  overrule(admin, posted, 1)
  Customer {
    people: [user, inspector],
    staff: [copy admin],
    staff_only: ["/_calls/objections/set_aside", "/_calls/people/*", "/_calls/qualifications/*"],
    refused: [(signed_out, "/_calls/account/me")],
    leavers: [(leaver, admin.new_call(Server.people.set_disabled(leaver_id, true)))],
  }
}

// The test can't make up these calls, so it copies them.
fn take_part(member: TestClient, inspector: TestClient, name: Str) -> Posted {
  question_id = asked(member, "{name}'s rib")
  add_photo(member, question_id)
  kept = advised(member, question_id, [:wood], "{name} would glue it.")
  reword(member, card_of(member, kept), "{name} would scarf it.")
  sign_for(inspector, kept, :wood)
  repair = started(member, kept)
  finish(member, repair, "{name} is done.")
  _ = record_of(member, repair)
  inspector.send(Server.signatures.take_back(kept.id, :wood))
  for _ in 0..2 { object(inspector, kept, :wood, "{name} is wrong.") }
  lift_objection(inspector, kept, 0)
  clear_trade(inspector, repair, :wood, "{name}'s repair is sound.")
  dropped = advised(member, question_id, [:wood], "{name} would tape it.")
  withdraw_advice(member, card_of(member, dropped))
  kept
}
