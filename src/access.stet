// Who may do what. Queries and mutations get their rows from these functions, and don't test the
// user themselves. The screens ask the same `…_refusal` functions, so they offer only what the
// server would allow.
import calls
import time
import server/backend { Tx, User }
import ../share/trades { Trade }
import ./records { Advice, Question }
import ./roles
import ./state { State }
import ./workshop_time

// Who is calling, and on which day. Only this module can make one.
pub check Actor {
  pub readonly id: Text,
  pub readonly is_leader: Bool,
  pub readonly today: time.Date,
}

// For a query.
pub fn viewer(user: User, now: Moment) -> Actor {
  Actor { id: user.id, is_leader: is_leader(user), today: workshop_time.day_of(now) }
}

// For a mutation. It reads `tx`, as the rules do, so that a proof can connect the two.
pub fn actor(tx: Tx) -> Actor {
  Actor {
    id: tx.user_id,
    is_leader: roles.with_rank(tx.role) is :leader,
    today: workshop_time.day_of(tx.now),
  }
}

pub fn is_leader(user: User) -> Bool { roles.with_rank(user.role) is :leader }

pub fn refuse_if(refusal: Str?) {
  if refusal is some(reason) { fail calls.forbidden(reason) }
}

// ## Questions

// Every member may read every question.
pub fn question(db: State, id: Str) -> Question {
  db.questions.get(id) else fail calls.not_found("That question isn't on the board.")
}

// ## Advice

pub type AdviceAction = read | revise | withdraw

// Returns the advice if `who` may do `action` to it.
pub fn advice(db: State, who: Actor, id: Str, action: AdviceAction) -> Advice {
  saved = db.advice.get(id) else fail calls.not_found("That advice isn't on the board.")
  refuse_if(advice_refusal(who, saved, action))
  saved
}

pub fn advice_refusal(who: Actor, saved: Advice, action: AdviceAction) -> Str? {
  advice_table(action, saved.is_withdrawn(), saved.author_id == who.id, who.is_leader)
}

// The first row that matches wins.
table advice_table(
  action: AdviceAction,
  is_withdrawn: Bool,
  is_author: Bool,
  is_leader: Bool,
) -> Str? {
  :read     | _    | _     | _     => none
  _         | true | _     | _     => "That advice has been withdrawn."
  :revise   | _    | false | _     => "Only its author can edit advice."
  :withdraw | _    | false | false => "Only its author or a leader can withdraw advice."
  _         | _    | _     | _     => none
}

// ## Checking

pub fn signing_refusal(db: State, who: Actor, saved: Advice, trade: Trade) -> Text? {
  if saved.is_withdrawn() { return "That advice has been withdrawn." }
  if saved.author_id == who.id { return "You can't sign your own advice." }
  if not saved.content.trades.has(trade) {
    return "This advice doesn't have {trade.word()} ticked."
  }

  if not db.is_qualified(who.id, trade, who.today) {
    return "You aren't currently qualified to check {trade.word()}."
  }

  if saved.is_signed_by(who.id, trade) { return "You've already signed for {trade.word()}." }
  none
}
