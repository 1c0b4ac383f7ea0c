// Goes through repairs without listing them. There may be too many for that, and a full server has
// only a megabyte or two for a query.
import ../share/trades { Trade }
import ./doubt
import ./records { Repair }
import ./state { State }

// Visits each repair on one piece of advice, with its id and the trades that remain.
pub fn each_repair_on(db: State, advice_id: Str, visit: fn(Str, Repair, [Trade])) {
  if not db.has_repairs(advice_id) { return }
  story = doubt.story_of(db, advice_id)
  for row in db.repairs.all_with_key(it => it.advice, advice_id) {
    row.read(repair => visit(row.key(), repair, story.remaining(repair)))
  }
}

// Visits every repair that's in doubt in the same way, one piece of advice at a time.
pub fn each_repair_in_doubt(db: State, visit: fn(Str, Repair, [Trade])) {
  for row in db.advice.all() {
    each_repair_on(db, row.key(), (id, repair, remaining) => {
      if not remaining.is_empty() { visit(id, repair, remaining) }
    })
  }
}
