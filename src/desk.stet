// For you: the first of each list that's waiting for one member, and its count. duties.stet says
// what's waiting.
import server/backend { Now, User }
import ../share/lists { rows_at_a_time }
import ../share/trades { Trade }
import ./access { Actor }
import ./account { name_of }
import ./board { Listing }
import ./duties { Duty }
import ./records { Advice }
import ./repair_lists { Lines, Shortlist }
import ./state { State }

// `trades` are the ones that the duty is about. Only a job to settle has any `stranded`, which are
// the first of `stranded_count`.
pub data Job {
  duty: Duty,
  advice_id: Text,
  question_id: Text,
  title: Text,
  author: Text,
  given_at: Moment,
  trades: List<Trade>,
  stranded: List<Stranded>,
  stranded_count: Int,
}

// An open objection whose checker isn't qualified today in its trade.
pub data Stranded { objector: Text, trade: Trade }

// The start of each list, and how many it has in all. The repairs in doubt and the jobs are oldest
// first, and `questions` are the member's open ones, newest first.
pub data Desk {
  repairs: Lines,
  jobs: List<Job>,
  job_counts: Map<Duty, Int>,
  questions: List<Listing>,
  question_count: Int,
}

// `limit` is how many of the repairs to give, and `job_limits` how many jobs of each duty.
export query get(
  user: User,
  now: Now,
  db: State,
  limit: Size = rows_at_a_time,
  job_limits: Map<Duty, Size> = Map(),
  question_limit: Size = rows_at_a_time,
) -> Desk {
  viewer = access.viewer(user, now)
  var repairs = Shortlist(:oldest_first, limit)
  duties.each_repair_for(db, viewer, (id, remaining) => repairs.add(id, remaining))

  var jobs = List<Job>(), job_counts = Map<Duty, Int>()
  duties.each_job_for(db, viewer, (id, advice, duty, trades) => {
    edit count = job_counts.get_or_insert(duty, 0)
    count += 1
    if count <= (job_limits.get(duty) else rows_at_a_time) {
      jobs.push(job(db, viewer, id, advice, duty, trades))
    }
  })

  var open_ids = List<Text>()
  for row in db.questions.all_with_key(it => it.asker, viewer.id).reversed() {
    if not row.read(it => it.is_closed) { open_ids.push(row.key()) }
  }

  Desk {
    repairs: repairs.lines(db, has_titles: true),
    jobs,
    job_counts,
    questions: open_ids[..min(question_limit, open_ids.size)].map(
      id => board.listing(db, viewer, id)
    ),
    question_count: open_ids.size,
  }
}

// Every screen asks for this, so it holds none of what it counts.
export query job_count(user: User, now: Now, db: State) -> Int {
  viewer = access.viewer(user, now)
  var count = 0
  duties.each_repair_for(db, viewer, (_, _) => { count += 1 })
  duties.each_job_for(db, viewer, (_, _, _, _) => { count += 1 })
  count
}

fn job(db: State, viewer: Actor, id: Str, advice: Advice, duty: Duty, trades: [Trade]) -> Job {
  left_open = if duty is :settle { stranded(db, viewer, advice) } else { [] }
  Job {
    duty,
    advice_id: id,
    question_id: advice.question_id,
    title: db.title_of(advice.question_id),
    author: name_of(db, advice.author_id),
    given_at: advice.given_at,
    trades,
    stranded: left_open[..min(rows_at_a_time, left_open.size)],
    stranded_count: left_open.size,
  }
}

fn stranded(db: State, viewer: Actor, advice: Advice) -> List<Stranded> {
  advice.objections
    .filter(it => duties.is_stranded(db, viewer, it))
    .map(it => Stranded { objector: name_of(db, it.objector_id), trade: it.trade })
}
