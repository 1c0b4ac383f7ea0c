// Who may do what. Queries and mutations get their rows from these functions, and don't test the
// user themselves. The screens ask the same `…_refusal` functions, so they offer only what the
// server would allow.
import calls
import time
import server/backend { Tx, User }
import server/members { Member }
import ../share/trades { Trade }
import ./records { Advice, Objection, Outcome, Question, Repair }
import ./roles
import ./room
import ./standing
import ./state { State }
import ./workshop_time

// Who is calling, and on which day. Only this module can make one.
pub check Actor {
  pub readonly id: Text,
  pub readonly is_leader: Bool,
  pub readonly today: time.Date,
}

// For a query.
pub fn viewer(user: User, now: Moment) -> Actor {
  Actor { id: user.id, is_leader: is_leader(user), today: workshop_time.day_of(now) }
}

// For a mutation. It reads `tx`, as the rules do, so that a proof can connect the two.
pub fn actor(tx: Tx) -> Actor {
  Actor {
    id: tx.user_id,
    is_leader: roles.with_rank(tx.role) is :leader,
    today: workshop_time.day_of(tx.now),
  }
}

pub fn is_leader(user: User) -> Bool { roles.with_rank(user.role) is :leader }

pub fn refuse_if(refusal: Str?) {
  if refusal is some(reason) { fail calls.forbidden(reason) }
}

// ## Room

// Call this before saving a member's question, advice, edit, repair or handover. An objection needs
// no room.
pub fn check_room(db: State, who: Actor) {
  if db.room_taken_by(who.id) >= room.bytes_per_member {
    fail calls.forbidden("You've used up your room on the board.")
  }
}

pub fn check_room_on_question(db: State, who: Actor, question_id: Str) {
  if db.advice_count_by(who.id, question_id) >= room.advice_per_author {
    fail calls.forbidden(
      "You've answered this question as often as you can. Edit an answer instead."
    )
  }

  if db.advice_count(question_id) >= room.advice_per_question {
    fail calls.forbidden("This question has no room for more advice.")
  }
}

// ## Questions

pub type QuestionAction = read | answer | reword | delete | close | add_photo | remove_photo

// Returns the question if `who` may do `action` to it.
pub fn question(db: State, who: Actor, id: Str, action: QuestionAction) -> Question {
  saved = db.questions.get(id) else fail calls.not_found("That question isn't on the board.")
  refuse_if(question_refusal(db, who, id, saved, action))
  saved
}

pub fn question_refusal(
  db: State,
  who: Actor,
  id: Str,
  saved: Question,
  action: QuestionAction,
) -> Str? {
  is_asker = saved.asker_id == who.id
  match action {
    :answer if saved.is_closed => "This question has been closed, so it takes no more advice."
    :reword | :add_photo if not is_asker => "Only the person who asked can change a question."
    :delete | :close | :remove_photo if not is_asker and not who.is_leader =>
      "Only the person who asked, or a leader, can do that."
    :reword | :delete if db.has_advice(id) =>
      "This question has advice now, so it has to stay as it was asked."
    :remove_photo if db.has_advice(id) and not who.is_leader =>
      "The advice may rest on this photo, so only a leader can remove it."
    else => none
  }
}

// ## Advice

pub type AdviceAction = read | revise | withdraw

// Returns the advice if `who` may do `action` to it.
pub fn advice(db: State, who: Actor, id: Str, action: AdviceAction) -> Advice {
  saved = db.advice.get(id) else fail calls.not_found("That advice isn't on the board.")
  refuse_if(advice_refusal(who, saved, action))
  saved
}

pub fn advice_refusal(who: Actor, saved: Advice, action: AdviceAction) -> Str? {
  advice_table(action, saved.is_withdrawn(), saved.author_id == who.id, who.is_leader)
}

// The first row that matches wins.
table advice_table(
  action: AdviceAction,
  is_withdrawn: Bool,
  is_author: Bool,
  is_leader: Bool,
) -> Str? {
  :read     | _    | _     | _     => none
  _         | true | _     | _     => "That advice has been withdrawn."
  :revise   | _    | false | _     => "Only its author can edit advice."
  :withdraw | _    | false | false => "Only its author or a leader can withdraw advice."
  _         | _    | _     | _     => none
}

// ## Checking

pub fn signing_refusal(db: State, who: Actor, saved: Advice, trade: Trade) -> Text? {
  if saved.is_withdrawn() { return "That advice has been withdrawn." }
  if saved.author_id == who.id { return "You can't sign your own advice." }
  if not saved.content.trades.has(trade) {
    return "This advice doesn't have {trade.word()} ticked."
  }

  if not db.is_qualified(who.id, trade, who.today) {
    return "You aren't currently qualified to check {trade.word()}."
  }

  if saved.is_signed_by(who.id, trade) { return "You've already signed for {trade.word()}." }
  if saved.is_opposed_by(who.id) { return "Lift your objection before you sign." }
  none
}

pub fn objecting_refusal(db: State, who: Actor, saved: Advice, trade: Trade) -> Text? {
  if saved.is_withdrawn() { return "That advice has been withdrawn." }
  if saved.author_id == who.id { return "This is your own advice, so edit it or withdraw it." }
  if not db.is_qualified(who.id, trade, who.today) {
    return "You aren't currently qualified to check {trade.word()}."
  }

  none
}

pub type ClosingAction = lift | set_aside

pub fn closing_refusal(
  who: Actor,
  saved: Advice,
  objection: Objection,
  action: ClosingAction,
) -> Str? {
  claim if result is none {
    objection.closing is none
      and who.id != saved.author_id
      and (who.id == objection.objector_id or who.is_leader)
  }

  if not objection.is_open() { return "That objection is already closed." }
  if saved.author_id == who.id { return "You can't close an objection to your own advice." }
  closing_table(action, objection.objector_id == who.id, who.is_leader)
}

table closing_table(action: ClosingAction, is_objector: Bool, is_leader: Bool) -> Str? {
  :lift      | true  | _     => none
  :lift      | false | _     => "Only the checker who objected can lift an objection."
  :set_aside | true  | _     => "This is your own objection, so lift it instead."
  :set_aside | false | true  => none
  :set_aside | false | false => "Only a leader can set an objection aside."
}

// ## Repairs

pub fn repair(db: State, id: Str) -> Repair {
  db.repairs.get(id) else fail calls.not_found("That repair isn't on record.")
}

pub fn starting_refusal(db: State, who: Actor, saved: Advice) -> Str? {
  if standing.of(db, saved, who.today) is :checked { return none }
  "This advice isn't checked, so no repair can start on it."
}

// `remaining` are the trades that have to be cleared, from doubt.stet.
pub fn ending_refusal(
  db: State,
  who: Actor,
  id: Str,
  saved: Repair,
  remaining: [Trade],
  outcome: Outcome,
) -> Str? {
  if db.repairer_of(id, saved) != who.id and not who.is_leader {
    return "Only its repairer or a leader can end a repair."
  }

  if saved.ending is not none { return "That repair has already ended." }
  if outcome is :finished and not remaining.is_empty() {
    return "This repair is in doubt, so it can't be finished until it's cleared."
  }

  none
}

pub fn handing_refusal(db: State, who: Actor, id: Str, saved: Repair) -> Str? {
  if db.repairer_of(id, saved) != who.id and not who.is_leader {
    return "Only its repairer or a leader can hand a repair over."
  }

  if saved.ending is not none { return "That repair has already ended." }
  none
}

pub fn may_be_handed_repairs(member: Member) -> Bool { not member.disabled and not member.invited }

pub fn clearing_refusal(
  db: State,
  who: Actor,
  id: Str,
  saved: Repair,
  remaining: [Trade],
  trade: Trade,
) -> Text? {
  // Someone who has handed it over may still have done the work.
  if db.has_been_repairer(who.id, id, saved) { return "You can't clear your own repair." }
  if db.advice.read(saved.advice_id, it => it.author_id == who.id) == true {
    return "You can't clear a repair that followed your own advice."
  }

  if not db.is_qualified(who.id, trade, who.today) {
    return "You aren't currently qualified to check {trade.word()}."
  }

  if not remaining.has(trade) {
    return "This repair doesn't need clearing for {trade.word()}."
  }

  none
}
