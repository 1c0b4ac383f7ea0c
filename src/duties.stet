// Who is asked to do what on For you. desk.stet counts these, and sends the first of them.
import ../share/trades { Trade }
import ./access { Actor }
import ./history
import ./records { Advice, Objection }
import ./repair_walks
import ./standing
import ./state { State }

// Visits each repair in doubt that's waiting for this member, with its id and the trades that
// remain. Unlike a job, it waits even if its question is closed or its advice withdrawn.
pub fn each_repair_for(db: State, viewer: Actor, visit: fn(Str, [Trade])) {
  repair_walks.each_repair_in_doubt(db, (id, saved, remaining) => {
    is_theirs = viewer.is_leader
      or db.repairer_of(id, saved) == viewer.id
      or remaining.any(
        trade => access.clearing_refusal(db, viewer, id, saved, remaining, trade) is none
      )
    if is_theirs { visit(id, remaining) }
  })
}

// A job is one of these duties, on one piece of advice.
pub type Duty =
  | sign     // They could cover a trade that's uncovered.
  | recheck  // There's a newer version than the one that they objected to.
  | compare  // It warns of their objection to other advice, and was given or edited since.
  | mend     // Their own advice has an objection, and they haven't edited it since.
  | recruit  // They're a leader, and nobody is able to cover a trade.
  | settle   // They're a leader, and an open objection's checker isn't qualified in its trade.

// Visits each of this member's jobs, oldest first, with its advice's id and the trades that it's
// about.
pub fn each_job_for(db: State, viewer: Actor, visit: fn(Str, Advice, Duty, [Trade])) {
  // These are found once, and not for each piece of advice.
  (objected, checkers) = (first_objections_by(db, viewer), checkers_today(db, viewer))
  for row in db.advice.all() {
    id = row.key()
    row.read(advice => {
      is_closed = db.questions.read(advice.question_id, it => it.is_closed)
        else panic("a question that has advice is never deleted")
      if advice.is_withdrawn() or is_closed { return }
      for duty in Duty.all {
        trades = Trade.all.filter(trade => match duty {
          :sign => should_sign(db, viewer, advice, trade)
          :recheck => should_recheck(viewer, advice, trade)
          :compare => should_compare(db, viewer, id, advice, trade, objected)
          :mend => should_mend(db, viewer, id, advice, trade)
          :recruit => should_recruit(db, viewer, advice, trade, checkers)
          :settle => should_settle(db, viewer, advice, trade)
        })

        if not trades.is_empty() { visit(id, advice, duty, trades) }
      }
    })
  }
}

// ## Finding a signer

fn should_sign(db: State, viewer: Actor, advice: Advice, trade: Trade) -> Bool {
  awaits_signature(db, viewer, advice, trade)
    and access.signing_refusal(db, viewer, advice, trade) is none
}

fn should_recruit(
  db: State,
  viewer: Actor,
  advice: Advice,
  trade: Trade,
  checkers: Checkers,
) -> Bool {
  viewer.is_leader
    and awaits_signature(db, viewer, advice, trade)
    and not checkers.any(it => it.0 == trade and it.1 != advice.author_id)
}

// Nobody is asked to sign while an objection is open, since the edit that mends it would clear
// their signature.
fn awaits_signature(db: State, viewer: Actor, advice: Advice, trade: Trade) -> Bool {
  advice.content.trades.has(trade)
    and standing.of(db, advice, viewer.today) is :uncovered
    and not standing.is_covered(db, advice, trade, viewer.today)
}

// Each qualification that's valid today, with its holder's id.
type Checkers = List<(Trade, Text)>

fn checkers_today(db: State, viewer: Actor) -> Checkers {
  db.qualifications.all().keys().filter_map(((person_id, name)) => {
    trade = try Trade.from_name(name)
    if db.is_qualified(person_id, trade, viewer.today) { some((trade, person_id)) } else { none }
  })
}

// ## Following up an objection

fn should_mend(db: State, viewer: Actor, id: Str, advice: Advice, trade: Trade) -> Bool {
  if advice.author_id != viewer.id { return false }
  latest =
    advice.objections.find_last_where(it => it.is_open() and it.trade == trade) else return false
  age = advice.objections.size - 1 - latest
  age < history.objections_since_edit(db, id)
}

fn should_recheck(viewer: Actor, advice: Advice, trade: Trade) -> Bool {
  advice.objections.any(it => {
    it.trade == trade
      and it.is_open()
      and it.objector_id == viewer.id
      and it.version < advice.version
  })
}

fn should_settle(db: State, viewer: Actor, advice: Advice, trade: Trade) -> Bool {
  viewer.is_leader
    and advice.author_id != viewer.id
    and advice.objections.any(it => it.trade == trade and is_stranded(db, viewer, it))
}

// Whether it's open, and its checker isn't qualified today in its trade.
pub fn is_stranded(db: State, viewer: Actor, objection: Objection) -> Bool {
  objection.is_open() and not db.is_qualified(objection.objector_id, objection.trade, viewer.today)
}

fn should_compare(
  db: State,
  viewer: Actor,
  id: Str,
  advice: Advice,
  trade: Trade,
  objected: FirstObjections,
) -> Bool {
  objected.get((advice.question_id, advice.author_id, trade)) is some(raising)
    and not advice.signatures.any(it => it.signer_id == viewer.id)
    and not advice.is_opposed_by(viewer.id)
    and raising < history.last_writing(db, id)
}

// The id of the history's entry for one checker's oldest open objection, by question, author and
// trade.
type FirstObjections = Map<(Text, Text, Trade), Text>

fn first_objections_by(db: State, viewer: Actor) -> FirstObjections {
  var found: FirstObjections = Map()
  for row in db.advice.all() {
    if not row.read(advice => advice.is_opposed_by(viewer.id)) { continue }
    (advice, raisings) = (row.value(), history.raisings(db, row.key()))
    for number, objection in advice.objections {
      if objection.objector_id != viewer.id or not objection.is_open() { continue }
      raising = raisings.get(number) else panic("each objection has an entry in the history")
      edit oldest =
        found.get_or_insert((advice.question_id, advice.author_id, objection.trade), raising)
      if raising < oldest { oldest = raising }
    }
  }

  found
}
