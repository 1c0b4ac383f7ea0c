// The register of checkers, which every member may read.
import fields
import text_search
import time
import server/backend { Now, User }
import ../share/trades { Trade }
import ./access
import ./account { name_of }
import ./records { Qualification }
import ./roles { Role }
import ./state { database, State }
import ./workshop_time

// A qualification that's about to run out is flagged for this many days.
const warning_days = 30

pub type Validity = current | ending_soon | lapsed
pub data Held { trade: Trade, qualification: Qualification, validity: Validity }

// Only a leader gets the `email`, which tells two people of the same name apart.
pub data Checker { key id: Text, name: Text, email: Text, held: List<Held> }

pub Checker is fields.Fields

pub data LogLine {
  key id: Text,
  at: Moment,
  leader: Text,
  person: Text,
  trade: Trade,
  qualification: Qualification?,
}

// Gives everyone who has a qualification, by name. A leader also gets the other members, after
// them.
export query checkers(user: User, now: Now) -> List<Checker> {
  claim if succeeds and user.role < Role.leader.rank() {
    every checker in result { checker.email == "" }
  }

  (db, today, is_leader) = (database.state(), workshop_time.day_of(now), access.is_leader(user))
  var found = List<Checker>()
  for member in database.members().list().items {
    invariant is_leader or every checker in found { checker.email == "" }

    held = held_by(db, member.id, today)
    if held.is_empty() and (member.disabled or not is_leader) { continue }
    email = if is_leader { member.name } else { "" }
    found.push(Checker { id: member.id, name: name_of(db, member.id), email, held })
  }

  found.sorted_by(checker => (checker.held.is_empty(), text_search.fold(checker.name)))
}

fn held_by(db: State, person_id: Str, today: time.Date) -> List<Held> {
  Trade.all.filter_map(trade => {
    qualification = try db.qualifications.get((person_id, trade.name))
    Held { trade, qualification, validity: validity_on(today, qualification) }
  })
}

fn validity_on(today: time.Date, qualification: Qualification) -> Validity {
  if not qualification.is_valid_on(today) { return :lapsed }
  last_day = qualification.last_day else return :current
  if last_day.day_number() - today.day_number() <= warning_days { :ending_soon } else { :current }
}

// Gives the newest changes first.
export query log(_user: User, db: State) -> List<LogLine> {
  db.register_log.all().reversed().map(row => {
    entry = row.value()
    LogLine {
      id: row.key(),
      at: entry.at,
      leader: name_of(db, entry.leader_id),
      person: name_of(db, entry.person_id),
      trade: entry.trade,
      qualification: entry.qualification,
    }
  })
}
