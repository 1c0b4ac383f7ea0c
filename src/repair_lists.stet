// Short lists of repairs, which lead to their aircraft's pages. One member can start thousands, so
// a screen asks for only as many as it shows.
import server/backend { Now, User }
import ../share/lists { rows_at_a_time }
import ../share/trades { Trade }
import ./access
import ./account { name_of }
import ./records { Outcome }
import ./repair_walks
import ./state { State }

// `outcome` is none while it's under way, and it's in doubt while any trade remains. `title` is its
// question's, and is none where that question is already on the screen.
pub data Line {
  key id: Text,
  aircraft_key: Text,
  registration: Text,
  title: Text?,
  repairer: Text,
  is_handed_over: Bool,
  started_at: Moment,
  version: Int,
  outcome: Outcome?,
  remaining: List<Trade>,
}

// `shown` are the first of `count` repairs.
pub data Lines { shown: List<Line> = [], count: Int = 0 }

pub data OnAdvice { advice_id: Text, lines: Lines }

// Gives up to `limit` repairs for each piece of a question's advice that has any. Those in doubt
// come first, and then the newest.
export query on_question(
  user: User,
  now: Now,
  db: State,
  question_id: Text,
  limit: Size = rows_at_a_time,
) -> List<OnAdvice> {
  _ = access.question(db, access.viewer(user, now), question_id, :read)
  var found = List<OnAdvice>()
  for advice_id in db.advice_ids_on(question_id) {
    if not db.has_repairs(advice_id) { continue }
    var shortlist = Shortlist(:doubts_then_newest, limit)
    repair_walks.each_repair_on(db, advice_id, (id, _, remaining) => shortlist.add(id, remaining))
    found.push(OnAdvice { advice_id, lines: shortlist.lines(db) })
  }

  found
}

// One repair's id, and the trades that remain.
data Verdict { id: Text, remaining: List<Trade> }

pub type Order = oldest_first | doubts_then_newest

// Counts any number of repairs, but holds at most twice as many as it will give.
pub type Shortlist { order: Order, limit: Size, kept: List<Verdict> = [], count: Int = 0 }

pub fn Shortlist.new(order: Order, limit: Size) -> Shortlist { Shortlist { order, limit } }

pub fn Shortlist.add(edit self, id: Str, remaining: [Trade]) {
  @count += 1
  @kept.push(Verdict { id, remaining })
  if @kept.size > 2 * Int(@limit) { @trim() }
}

fn Shortlist.trim(edit self) {
  @kept.sort_by(it => it.id[..])
  if @order is :doubts_then_newest {
    @kept.reverse()
    @kept.sort_by(it => it.remaining.is_empty())
  }

  @kept.truncate(@limit)
}

pub fn Shortlist.lines(edit self, db: State, has_titles: Bool = false) -> Lines {
  @trim()
  Lines { shown: @kept.map(it => line(db, it, has_titles)), count: @count }
}

fn line(db: State, verdict: Verdict, has_title: Bool) -> Line {
  saved = db.repairs.get(verdict.id) else panic("only saved repairs are listed")
  Line {
    id: verdict.id,
    aircraft_key: saved.aircraft_key,
    registration: db.registration_of(saved),
    title: if has_title { title_of(db, saved.advice_id) } else { none },
    repairer: name_of(db, db.repairer_of(verdict.id, saved)),
    is_handed_over: db.handover_count(verdict.id) > 0,
    started_at: saved.started_at,
    version: saved.version,
    outcome: saved.ending?.outcome,
    remaining: verdict.remaining,
  }
}

fn title_of(db: State, advice_id: Str) -> Text {
  question_id =
    db.advice.read(advice_id, it => copy it.question_id) else panic("advice is never erased")
  db.title_of(question_id)
}
