// All that has happened to a piece of advice, which every member may read.
import server/backend { Now, Tx, User }
import ./access
import ./account { name_of }
import ./alarm_mail
import ./records { Content, Deed, Event, ReasonPlace }
import ./state { State }

// Call this with each change to advice. `State.rules` refuses one that leaves it out, or
// whose deed isn't what happened.
pub fn note(
  edit db: State,
  edit tx: Tx,
  advice_id: Str,
  version: Int,
  take deed: Deed,
  reason_place: ReasonPlace? = none,
) {
  event = Event { at: tx.now, actor_id: tx.user_id, version, deed, reason_place }
  alarm_mail.follow_up(edit db, advice_id, event)
  db.history.insert((advice_id, tx.new_id()), event)
}

// How many of the advice's objections came after its last edit. An objection's own version can't
// tell, since one from an old screen names an earlier one.
pub fn objections_since_edit(db: State, advice_id: Str) -> Int {
  var count = 0
  for row in db.history.all().under(advice_id).reversed() {
    match row.value().deed {
      :edited(_, _) => break
      :objected(_, _, _) => count += 1
      else => {}
    }
  }

  count
}

// The id of the entry that gave the advice its present words. Unlike times, these ids never tie,
// and they keep their order if the clock is set back.
pub fn last_writing(db: State, advice_id: Str) -> Text {
  for row in db.history.all().under(advice_id).reversed() {
    if row.read(event => event.deed is :gave(_) | :edited(_, _)) { return row.key().1 }
  }

  panic("advice is given with an entry in its history")
}

// The id of the entry that raised each of the advice's objections, in their order.
pub fn raisings(db: State, advice_id: Str) -> List<Text> {
  var ids = List<Text>()
  for row in db.history.all().under(advice_id) {
    if row.read(event => event.deed is :objected(_, _, _)) { ids.push(row.key().1) }
  }

  ids
}

// Only an edit has `earlier`, which is what the advice said until then.
pub data Entry {
  key id: Text,
  at: Moment,
  actor: Text,
  version: Int,
  deed: Deed,
  earlier: Content?,
}

// Gives the newest entries first.
export query entries(user: User, now: Now, db: State, advice_id: Text) -> List<Entry> {
  advice = access.advice(db, access.viewer(user, now), advice_id, :read)
  var found = List<Entry>(), wording: Content? = none
  for row in db.history.all().under(advice_id) {
    event = row.value()
    Event { at, actor_id, version, .. } = event
    deed = event.full_deed(advice)
    earlier = if deed is :edited(_, _) { wording } else { none }
    found.push(Entry { id: row.key().1, at, actor: name_of(db, actor_id), version, deed, earlier })
    if deed is :gave(content) | :edited(content, _) { wording = content }
  }

  found.reversed()
}
