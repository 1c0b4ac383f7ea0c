// What's waiting for one member.
import server/backend { Now, User }
import ../share/lists { rows_at_a_time }
import ../share/trades { Trade }
import ./access { Actor }
import ./account { name_of }
import ./board { Listing }
import ./doubt
import ./history
import ./records { Advice, Objection }
import ./repair_lists { Lines, Shortlist }
import ./standing
import ./state { State }

pub type Duty =
  | sign     // They could cover a trade that's uncovered.
  | recheck  // There's a newer version than the one that they objected to.
  | compare  // It warns of their objection to other advice, and was given or edited since.
  | mend     // Their own advice has an objection, and they haven't edited it since.
  | recruit  // They're a leader, and nobody is able to cover a trade.
  | settle   // They're a leader, and an open objection's checker isn't qualified in its trade.

// `trades` are the ones that the duty is about. Only a job to settle has any `stranded`, which are
// the first of `stranded_count`.
pub data Job {
  duty: Duty,
  advice_id: Text,
  question_id: Text,
  title: Text,
  author: Text,
  given_at: Moment,
  trades: List<Trade>,
  stranded: List<Stranded>,
  stranded_count: Int,
}

// An open objection whose checker isn't qualified today in its trade.
pub data Stranded { objector: Text, trade: Trade }

// The start of each list, and how many it has in all. The repairs in doubt and the jobs are oldest
// first, and `questions` are the member's open ones, newest first.
pub data Desk {
  repairs: Lines,
  jobs: List<Job>,
  job_counts: Map<Duty, Int>,
  questions: List<Listing>,
  question_count: Int,
}

// `limit` is how many of the repairs to give, and `job_limits` how many jobs of each duty.
export query get(
  user: User,
  now: Now,
  db: State,
  limit: Size = rows_at_a_time,
  job_limits: Map<Duty, Size> = Map(),
  question_limit: Size = rows_at_a_time,
) -> Desk {
  viewer = access.viewer(user, now)
  var repairs = Shortlist(:oldest_first, limit)
  each_repair_for(db, viewer, (id, remaining) => repairs.add(id, remaining))

  var jobs = List<Job>(), job_counts = Map<Duty, Int>()
  each_job_for(db, viewer, (id, advice, duty, trades) => {
    edit count = job_counts.get_or_insert(duty, 0)
    count += 1
    if count <= (job_limits.get(duty) else rows_at_a_time) {
      jobs.push(job(db, viewer, id, advice, duty, trades))
    }
  })

  var open_ids = List<Text>()
  for row in db.questions.all_with_key(it => it.asker, viewer.id).reversed() {
    if not row.read(it => it.is_closed) { open_ids.push(row.key()) }
  }

  Desk {
    repairs: repairs.lines(db, has_titles: true),
    jobs,
    job_counts,
    questions: open_ids[..min(question_limit, open_ids.size)].map(
      id => board.listing(db, viewer, id)
    ),
    question_count: open_ids.size,
  }
}

// Every screen asks for this, so it holds none of what it counts.
export query job_count(user: User, now: Now, db: State) -> Int {
  viewer = access.viewer(user, now)
  var count = 0
  each_repair_for(db, viewer, (_, _) => { count += 1 })
  each_job_for(db, viewer, (_, _, _, _) => { count += 1 })
  count
}

// Unlike a job, a repair in doubt is listed even if its question is closed or its advice withdrawn.
fn each_repair_for(db: State, viewer: Actor, visit: fn(Str, [Trade])) {
  doubt.each_repair_in_doubt(db, (id, saved, remaining) => {
    is_theirs = viewer.is_leader
      or db.repairer_of(id, saved) == viewer.id
      or remaining.any(
        trade => access.clearing_refusal(db, viewer, id, saved, remaining, trade) is none
      )
    if is_theirs { visit(id, remaining) }
  })
}

// Visits each job, oldest first, with its advice's id.
fn each_job_for(db: State, viewer: Actor, visit: fn(Str, Advice, Duty, [Trade])) {
  (doubts, checkers) = (doubts_of(db, viewer), checkers_today(db, viewer))
  for row in db.advice.all() {
    id = row.key()
    row.read(advice => {
      is_closed = db.questions.read(advice.question_id, it => it.is_closed)
        else panic("a question that has advice is never deleted")
      if advice.is_withdrawn() or is_closed { return }
      for duty in Duty.all {
        trades =
          Trade.all.filter(trade => is_owed(db, viewer, doubts, checkers, id, advice, duty, trade))
        if not trades.is_empty() { visit(id, advice, duty, trades) }
      }
    })
  }
}

// Each qualification that's valid today, with its holder's id. These are found once, and not for
// each piece of advice.
type Checkers = List<(Trade, Text)>

fn checkers_today(db: State, viewer: Actor) -> Checkers {
  db.qualifications.all().keys().filter_map(((person_id, name)) => {
    trade = try Trade.from_name(name)
    if db.is_qualified(person_id, trade, viewer.today) { some((trade, person_id)) } else { none }
  })
}

fn job(db: State, viewer: Actor, id: Str, advice: Advice, duty: Duty, trades: [Trade]) -> Job {
  left_open = if duty is :settle { stranded(db, viewer, advice) } else { [] }
  Job {
    duty,
    advice_id: id,
    question_id: advice.question_id,
    title: repair_lists.title_of(db, id),
    author: name_of(db, advice.author_id),
    given_at: advice.given_at,
    trades,
    stranded: left_open[..min(rows_at_a_time, left_open.size)],
    stranded_count: left_open.size,
  }
}

fn is_owed(
  db: State,
  viewer: Actor,
  doubts: Doubts,
  checkers: Checkers,
  id: Str,
  advice: Advice,
  duty: Duty,
  trade: Trade,
) -> Bool {
  objections = advice.objections.filter(it => it.is_open() and it.trade == trade)
  match duty {
    :sign => awaits_signature(db, viewer, advice, trade)
      and access.signing_refusal(db, viewer, advice, trade) is none
    :recheck => objections.any(it => it.objector_id == viewer.id and it.version < advice.version)
    :compare => doubts.get((advice.question_id, advice.author_id, trade)) is some(raising)
      and not advice.signatures.any(it => it.signer_id == viewer.id)
      and not is_opposed_by(viewer, advice)
      and raising < history.last_writing(db, id)
    :mend => advice.author_id == viewer.id
      and not objections.is_empty()
      and has_new_objection(db, id, advice, trade)
    :recruit => viewer.is_leader
      and awaits_signature(db, viewer, advice, trade)
      and not checkers.any(it => it.0 == trade and it.1 != advice.author_id)
    :settle => viewer.is_leader
      and advice.author_id != viewer.id
      and objections.any(it => is_stranded(db, viewer, it))
  }
}

fn is_stranded(db: State, viewer: Actor, objection: Objection) -> Bool {
  objection.is_open() and not db.is_qualified(objection.objector_id, objection.trade, viewer.today)
}

fn stranded(db: State, viewer: Actor, advice: Advice) -> List<Stranded> {
  advice.objections
    .filter(it => is_stranded(db, viewer, it))
    .map(it => Stranded { objector: name_of(db, it.objector_id), trade: it.trade })
}

// The id of the history's entry for one checker's oldest open objection, by question, author and
// trade.
type Doubts = Map<(Text, Text, Trade), Text>

fn doubts_of(db: State, viewer: Actor) -> Doubts {
  var doubts: Doubts = Map()
  for row in db.advice.all() {
    if not row.read(advice => is_opposed_by(viewer, advice)) { continue }
    (advice, raisings) = (row.value(), history.raisings(db, row.key()))
    for number, objection in advice.objections {
      if objection.objector_id != viewer.id or not objection.is_open() { continue }
      raising = raisings.get(number) else panic("each objection has an entry in the history")
      edit oldest =
        doubts.get_or_insert((advice.question_id, advice.author_id, objection.trade), raising)
      if raising < oldest { oldest = raising }
    }
  }

  doubts
}

fn is_opposed_by(viewer: Actor, advice: Advice) -> Bool {
  advice.objections.any(it => it.objector_id == viewer.id and it.is_open())
}

// Whether an objection is open in this trade that no edit has followed.
fn has_new_objection(db: State, id: Str, advice: Advice, trade: Trade) -> Bool {
  new_count = history.objections_since_edit(db, id)
  any age, it in advice.objections.reversed() {
    age < new_count and it.is_open() and it.trade == trade
  }
}

// Nobody is asked to sign while an objection is open, since the edit that mends it would clear
// their signature.
fn awaits_signature(db: State, viewer: Actor, advice: Advice, trade: Trade) -> Bool {
  advice.content.trades.has(trade)
    and standing.of(db, advice, viewer.today) is :uncovered
    and not standing.is_covered(db, advice, trade, viewer.today)
}
