// Recording who may check each trade.
import calls { Edit }
import server/backend { Staff, Tx }
import ../share/trades { Trade }
import ./records { Qualification, RegisterEntry }
import ./rules/register_rules
import ./state { State }
import ./workshop_time

// Records, changes or ends one person's qualification for one trade. None ends it.
// allow(mass-assignment): a leader is meant to set every field of a qualification.
export mutation set(
  _: Staff,
  edit db: State,
  edit tx: Tx,
  person_id: Text,
  trade: Trade,
  change: Edit<Qualification?>,
) -> Qualification? {
  claim if succeeds { db.qualifications.row((person_id, trade.name)) == result }
  claim db.qualifications.differs_only_at(old db.qualifications, (person_id, trade.name))

  saved = db.qualifications.get((person_id, trade.name))
  wanted = change.over(saved)
  if wanted == saved { return saved }

  if wanted is some(qualification) { check_can_record(tx, person_id, qualification) }
  save(edit db, edit tx, person_id, trade, wanted)
  wanted
}

fn check_can_record(tx: Tx, person_id: Str, qualification: Qualification) {
  member = tx.members.get(person_id) else fail calls.not_found("That person has no account.")
  if member.disabled {
    fail calls.invalid("Their account is disabled. Enable it first.")
  }

  if not qualification.is_valid_on(workshop_time.day_of(tx.now)) {
    fail calls.invalid("That day has passed. Choose today or a later one.", field: "last_day")
  }
}

// For someone who has left, so that their signatures stop counting.
pub fn end_all(edit db: State, edit tx: Tx, person_id: Str) {
  claim every trade: Trade { db.qualifications.row((person_id, trade.name)) is none }

  for trade in Trade.all {
    invariant db.register_log.has_same_origin(old db.register_log)
    invariant db.qualifications.has_same_origin(old db.qualifications)
    invariant has_logged_each_ending(old db, db)
    invariant has_logged_only_endings(old db, db, tx.user_id, tx.now)

    if db.qualifications.has((person_id, trade.name)) {
      save(edit db, edit tx, person_id, trade, none)
    }
  }
}

// The proofs of the two rules about the register's log need these, to follow the loop above.
spec fn has_logged_each_ending(before: State, after: State) -> Bool {
  every key: (Text, Text) {
    identical(after.qualifications.row(key), before.qualifications.row(key))
      or register_rules.is_logged(before, after, key)
  }
}

spec fn has_logged_only_endings(before: State, after: State, leader_id: Str, at: Moment) -> Bool {
  every id: Text {
    identical(after.register_log.row(id), before.register_log.row(id))
      or (before.register_log.row(id) is none
        and after.register_log.row(id) is some(entry)
        and entry.leader_id == leader_id
        and entry.at == at
        and entry.qualification is none
        and before.qualifications.row((entry.person_id, entry.trade.name)) is not none
        and after.qualifications.row((entry.person_id, entry.trade.name)) is none)
  }
}

fn save(edit db: State, edit tx: Tx, person_id: Str, trade: Trade, qualification: Qualification?) {
  match qualification {
    some(recorded) => db.qualifications.put((person_id, trade.name), recorded)
    none => db.qualifications.remove((person_id, trade.name))
  }

  entry = RegisterEntry { at: tx.now, leader_id: tx.user_id, person_id, trade, qualification }
  db.register_log.insert(tx.new_id(), entry)
}
