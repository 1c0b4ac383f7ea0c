// Each aircraft's record of repairs, which every member may read.
import calls
import fields
import text_search
import time
import server/backend { Now, User }
import ../share/registrations
import ../share/trades { Trade }
import ./access { Actor }
import ./account { name_of }
import ./doubt { Story }
import ./doubt_claims
import ./records { Advice, Content, Deed, Outcome, Repair }
import ./repair_walks
import ./standing
import ./state { State }

pub data Summary { key key: Text, registration: Text, repair_count: Int, doubt_count: Int }

pub Summary is fields.Fields

// Gives every aircraft, with those that have a repair in doubt first, and then by registration.
export query list(_user: User, db: State) -> List<Summary> {
  var doubt_counts = Map<Text, Int>()
  repair_walks.each_repair_in_doubt(db, (_, repair, _) => {
    doubt_counts.get_or_insert(repair.aircraft_key, 0) += 1
  })

  var fleet = db.aircraft.all().map(row => Summary {
    key: row.key(),
    registration: row.value(),
    repair_count: db.repairs.count_by(it => it.aircraft, row.key()),
    doubt_count: doubt_counts.get(row.key()) else 0,
  })

  fleet.sort_by(it => it.doubt_count == 0)
  fleet
}

// One sheet of an aircraft's `count` repairs, newest first. The next sheet begins at `older_id`.
pub data Logbook {
  registration: Text,
  count: Int,
  newer_count: Int,
  older_id: Text?,
  repairs: List<Record>,
  as_of: time.Date,
}

// One repair in full. `content` and `signatures` are those that it kept, and its `handovers` and
// `entries` are oldest first. The former leave out `skipped_handovers`, and may end early. It's in
// doubt while any trade remains.
pub data Record {
  key id: Text,
  starter: Text,
  repairer: Text,
  started_at: Moment,
  question_id: Text,
  title: Text,
  advice_id: Text,
  author: Text,
  version: Int,
  content: Content,
  signatures: List<KeptSignature>,
  handover_count: Int,
  skipped_handovers: Size,
  handovers: List<ShownHandover>,
  ending: ShownEnding?,
  entries: List<Entry>,
  latest_alarm: Int?,
  remaining: List<Remaining>,
  may_end_as: List<Outcome>,
  may_hand_over: Bool,
}

pub data ShownHandover { by: Text, from: Text, to: Text, at: Moment }

pub data Entry { actor: Text, at: Moment, happening: Happening }

// All but the last are alarms.
pub type Happening =
  | objected(trade: Trade, reason: Text)
  | edited
  | withdrew
  | took_back(Trade)
  | cleared(trade: Trade, note: Text, ends_doubt: Bool)

// `candidates` are the names of those who could clear it.
pub data Remaining { key trade: Trade, candidates: List<Text>, may_clear: Bool }

pub data ShownEnding { outcome: Outcome, ender: Text, at: Moment, note: Text }

pub data KeptSignature { trade: Trade, signer: Text, signed_at: Moment }

// Gives the newest repairs. If `repair_id` isn't among those, it gives the sheet that begins there.
// That repair's handovers begin after the first `skipped`.
export query get(
  user: User,
  now: Now,
  db: State,
  registration: Text,
  repair_id: Text? = none,
  skipped: Size = 0,
) -> Logbook {
  claim if succeeds {
    every shown in result.repairs { doubt_claims.shows_repair(shown, db) }
  }

  (viewer, key) = (access.viewer(user, now), registrations.key_of(registration))
  name = db.aircraft.get(key) else fail calls.not_found("No repair is recorded on that aircraft.")
  ids = db.repairs.all_with_key(it => it.aircraft, key).reversed().keys()
  var first: Size = 0, repairs = sheet_of(db, viewer, ids, repair_id, skipped)
  if ids.find_where(id => id == repair_id) is some(wanted) and wanted >= repairs.size {
    first = wanted
    repairs = sheet_of(db, viewer, ids[wanted..], repair_id, skipped)
  }

  Logbook {
    registration: name,
    count: ids.size,
    newer_count: first,
    older_id: ids.get(first + repairs.size),
    repairs,
    as_of: viewer.today,
  }
}

// A real aircraft's repairs fit on one sheet. But anyone can add thousands, and none is erased, so
// without these a stranger could make its page too large to send, for good.
const repairs_per_sheet = 200
const bytes_per_sheet = 2_000_000
const handovers_per_repair = 1_000

// For an alarm's or a clearance's name and time, or a handover's time.
const bytes_per_entry = 200

// Gives the first of these repairs, and at least one.
fn sheet_of(
  db: State,
  viewer: Actor,
  ids: [Text],
  repair_id: Text?,
  skipped: Size,
) -> List<Record> {
  claim if succeeds {
    every shown in result { doubt_claims.shows_repair(shown, db) }
  }

  var sheet = List<Record>(), bytes_left = i128(bytes_per_sheet)
  for id in ids {
    shown = record(db, viewer, id, access.repair(db, id), if id == repair_id { skipped } else { 0 })
    size = rough_size(shown)
    sheet.push(shown)
    if sheet.size == repairs_per_sheet or size >= bytes_left { break }
    bytes_left -= size
  }

  sheet
}

fn rough_size(shown: Record) -> i128 {
  claim result >= 0

  kept = i128(shown.content.text.size) + (shown.ending?.note.size else 0)
  handed = shown.handovers.sum(it => i128(it.by.size) + it.from.size + it.to.size + bytes_per_entry)
  kept + handed + shown.entries.sum(entry => match entry.happening {
    :objected(_, words) | :cleared(_, words, _) => i128(words.size) + bytes_per_entry
    else => i128(bytes_per_entry)
  })
}

fn record(db: State, viewer: Actor, id: Str, saved: Repair, skipped_handovers: Size) -> Record {
  claim if succeeds and identical(db.repairs.row(id), some(saved)) {
    doubt_claims.shows_repair(result, db)
  }

  followed = access.advice(db, viewer, saved.advice_id, :read)
  story = doubt.story_of(db, saved.advice_id)
  remaining = story.remaining(saved)
  Record {
    id,
    starter: name_of(db, saved.starter_id),
    repairer: name_of(db, db.repairer_of(id, saved)),
    started_at: saved.started_at,
    question_id: followed.question_id,
    title: access.question(db, viewer, followed.question_id, :read).problem.title,
    advice_id: saved.advice_id,
    author: name_of(db, followed.author_id),
    version: saved.version,
    content: db.words_at(saved.advice_id, saved.writing_id) else panic("the history only grows"),
    signatures: saved.signatures.map(it => KeptSignature {
      trade: it.trade,
      signer: name_of(db, it.signer_id),
      signed_at: it.signed_at,
    }),
    handover_count: db.handover_count(id),
    skipped_handovers,
    handovers: handovers_after(db, id, skipped_handovers),
    ending: saved.ending.map(it => ShownEnding {
      outcome: it.outcome,
      ender: name_of(db, it.ender_id),
      at: it.at,
      note: it.note,
    }),
    entries: entries(db, story, followed, saved),
    latest_alarm: story.latest_alarm(saved),
    remaining: remaining.map(
      trade => still_to_clear(db, viewer, followed, id, saved, remaining, trade)
    ),
    may_end_as: Outcome.all.filter(
      it => access.ending_refusal(db, viewer, id, saved, remaining, it) is none
    ),
    may_hand_over: access.handing_refusal(db, viewer, id, saved) is none,
  }
}

fn handovers_after(db: State, id: Str, skipped: Int) -> List<ShownHandover> {
  sheet = db.handovers.all().under(id).from((id, skipped)).limit(handovers_per_repair).values()
  sheet.map(it => ShownHandover {
    by: name_of(db, it.by_id),
    from: name_of(db, it.from_id),
    to: name_of(db, it.to_id),
    at: it.at,
  })
}

fn still_to_clear(
  db: State,
  viewer: Actor,
  followed: Advice,
  id: Str,
  saved: Repair,
  remaining: [Trade],
  trade: Trade,
) -> Remaining {
  claim result.trade == trade

  candidates = standing.candidates(db, followed, trade, viewer.today)
    .filter(person_id => not db.has_been_repairer(person_id, id, saved))
    .map(person_id => name_of(db, person_id))
  Remaining {
    trade,
    candidates: candidates.sorted_by(name => text_search.fold(name)),
    may_clear: access.clearing_refusal(db, viewer, id, saved, remaining, trade) is none,
  }
}

// These go by the advice's history and not by the clock, which may tie or be set back.
fn entries(db: State, story: Story, followed: Advice, saved: Repair) -> List<Entry> {
  var found: List<(Int, Entry)> = saved.clearances.map(it => {
    happening = Happening.cleared(it.trade, it.note, it.ends_doubt)
    (Int(it.history_size), Entry { actor: name_of(db, it.checker_id), at: it.at, happening })
  })

  var alarms_left = story.alarms(saved)
  for number, row in db.history.all().under(saved.advice_id) {
    if alarms_left.last() != number { continue }
    _ = alarms_left.pop()
    entry = row.read(event => Entry {
      actor: name_of(db, event.actor_id),
      at: event.at,
      happening: as_alarm(event.full_deed(followed)),
    })

    found.push((number, entry))
  }

  found.sorted_by(it => it.0).map(it => it.1)
}

fn as_alarm(deed: Deed) -> Happening {
  match deed {
    :objected(trade, reason, _) => :objected(trade, reason)
    :edited(_, _) => :edited
    :withdrew => :withdrew
    :took_back(trade) => :took_back(trade)
    :gave(_) | :signed(_) | :lifted(_) | :set_aside(_, _) => panic("that deed raises no alarm")
  }
}
