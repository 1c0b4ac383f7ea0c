// The list of questions, with its search and its filters. All of it leaves out withdrawn advice.
import text_search
import time
import server/backend { Now, User }
import ../share/trades { Trade }
import ./access { Actor }
import ./account { name_of }
import ./records { Question }
import ./standing { Standing }
import ./state { State }
import ./workshop_time

// How far a question has got.
pub type Progress = unanswered | provisional | checked

spec fn has_checked_advice(db: State, question_id: Str, today: time.Date) -> Bool {
  any id: Text {
    db.advice.row(id) is some(advice)
      and advice.question_id == question_id
      and standing.of(db, advice, today) is :checked
  }
}

// The board's tabs.
pub type Shelf = open | unanswered | provisional | checked | closed

// The first row that matches wins.
table is_on(shelf: Shelf, is_closed: Bool, progress: Progress) -> Bool {
  :closed      | true | _            => true
  _            | true | _            => false
  :open        | _    | _            => true
  :unanswered  | _    | :unanswered  => true
  :provisional | _    | :provisional => true
  :checked     | _    | :checked     => true
  _            | _    | _            => false
}

// `trades` and `has_objection` are about the advice that the question's screen shows first.
pub data Listing {
  key id: Text,
  title: Text,
  glider: Text,
  asker: Text,
  asked_at: Moment,
  progress: Progress,
  advice_count: Int,
  trades: List<TradeMark>,
  has_objection: Bool,
}

pub data TradeMark { key trade: Trade, is_covered: Bool }

// How many questions match the search on one shelf.
pub data Tally { shelf: Shelf, count: Int }

pub data Found { listings: List<Listing>, has_more: Bool, tallies: List<Tally> }

// There's one for every question that matches, so it leaves out the question's words.
data Match { id: Text, is_closed: Bool, progress: Progress }

fn Match.is_on(self, shelf: Shelf) -> Bool { is_on(shelf, @is_closed, @progress) }

// Gives the newest `limit` questions on one shelf that have every word of `search`.
export query list(
  user: User,
  now: Now,
  db: State,
  shelf: Shelf = :open,
  search: Text = "",
  trade: Trade? = none,
  limit: Size = 25,
) -> Found {
  claim succeeds and every listed in result.listings {
    (listed.progress is :checked) == has_checked_advice(db, listed.id, workshop_time.day_of(now))
  }

  viewer = access.viewer(user, now)
  matches = matching(db, search, trade, viewer.today)
  on_shelf = matches.filter(it => it.is_on(shelf))
  Found {
    listings: on_shelf[..min(limit, on_shelf.size)].map(it => listing(db, viewer, it.id)),
    has_more: on_shelf.size > limit,
    tallies: Shelf.all.map(each_shelf => Tally {
      shelf: each_shelf,
      count: matches.count(it => it.is_on(each_shelf)),
    }),
  }
}

fn matching(db: State, search: Str, trade: Trade?, today: time.Date) -> List<Match> {
  is_searching = not search.is_blank()
  var matches = List<Match>()
  for row in db.questions.all().reversed() {
    (id, question) = (row.key(), row.value())
    advice = advice_in_force(db, id, today, with_words: is_searching)
    if trade is some(wanted) and not advice.any(it => it.has_ticked(wanted)) { continue }
    if is_searching and not has_words(question, advice, search) { continue }
    matches.push(Match { id, is_closed: question.is_closed, progress: progress_of(advice) })
  }

  matches
}

// A longer search is cut short, so that it can't keep the server busy.
const max_search_bytes = 200

fn has_words(question: Question, advice: [Glance], search: Str) -> Bool {
  problem = question.problem
  answers = advice.map(it => it.words[..]).join(" ")
  text = text_search.fold("{problem.title} {problem.glider} {problem.description} {answers}")
  text_search.fold(search.first_bytes(max_search_bytes))
    .words()
    .list()
    .all(word => text.contains(word))
}

pub fn listing(db: State, viewer: Actor, id: Str) -> Listing {
  claim result.id == id
  claim (result.progress is :checked) == has_checked_advice(db, id, viewer.today)

  question = db.questions.get(id) else panic("only saved questions are listed")
  advice = advice_in_force(db, id, viewer.today, with_words: false)
  first = advice.min_by(it => it.rank())
  Listing {
    id,
    title: question.problem.title,
    glider: question.problem.glider,
    asker: name_of(db, question.asker_id),
    asked_at: question.asked_at,
    progress: progress_of(advice),
    advice_count: advice.size,
    trades: first?.trades else [],
    has_objection: first?.standing is some(:objected),
  }
}

fn progress_of(advice: [Glance]) -> Progress {
  claim (result is :checked) == any it in advice { it.standing is :checked }

  if advice.is_empty() { return :unanswered }
  if advice.any(it => it.standing is :checked) { :checked } else { :provisional }
}

// ## A question's advice

// All that the board holds of one piece of advice. Its objections have no limit, so a question's
// advice may be too large to hold at once. `words` is empty unless it's being searched.
data Glance { standing: Standing, trades: List<TradeMark>, words: Text }

fn Glance.has_ticked(self, trade: Trade) -> Bool { @trades.any(it => it.trade == trade) }

fn Glance.rank(self) -> standing.Rank {
  standing.rank(@standing, @trades.count(it => not it.is_covered))
}

// Gives the advice that isn't withdrawn, oldest first.
fn advice_in_force(
  db: State,
  question_id: Str,
  today: time.Date,
  with_words: Bool,
) -> List<Glance> {
  db.advice_ids_on(question_id)
    .map(id => glance(db, id, today, with_words))
    .filter(it => it.standing is not :withdrawn)
}

fn glance(db: State, id: Str, today: time.Date, with_words: Bool) -> Glance {
  claim db.advice.row(id) is some(advice) and result.standing == standing.of(db, advice, today)

  db.advice.read(id, advice => Glance {
    standing: standing.of(db, advice, today),
    trades: advice.content.trades.map(trade => TradeMark {
      trade,
      is_covered: standing.is_covered(db, advice, trade, today),
    }),
    words: if with_words { "{advice.content.text} {advice.content.source}" } else { "" },
  }) else panic("only saved advice is listed")
}
