// Advice as a member sees it, with what they may do about it.
import text_search
import ../share/trades { Trade }
import ./access { Actor }
import ./account { name_of }
import ./advice { Version }
import ./card_claims
import ./records { Advice, Content, Signature }
import ./standing { Standing }
import ./state { State }

// `warns_of` has the ids of the author's other advice on the question whose open objections this
// card has to show. Those are on their own cards, and aren't sent again with each warning, since
// there's no limit to them.
pub data Card {
  key id: Text,
  version: Version,
  author: Text,
  given_at: Moment,
  content: Content,
  standing: Standing,
  slots: List<Slot>,
  objections: List<OpenObjection>,
  warns_of: List<Text>,
  set_aside_count: Int,
  withdrawn_by: Text?,
  may_revise: Bool,
  may_withdraw: Bool,
  may_object_in: List<Trade>,
  may_start_repair: Bool,
}

// The place to sign for one ticked trade. `candidates` are the names of those who could.
pub data Slot {
  key trade: Trade,
  is_covered: Bool,
  stamps: List<Stamp>,
  candidates: List<Text>,
  may_sign: Bool,
}

// A signature. It stays in view once its signer is no longer qualified, but doesn't count.
pub data Stamp { signer: Text, signed_at: Moment, counts: Bool, is_mine: Bool }

// An objection that's still open. `version` is the one that it was about.
pub data OpenObjection {
  key number: Int,
  trade: Trade,
  objector: Text,
  reason: Text,
  raised_at: Moment,
  version: Int,
  may_lift: Bool,
  may_set_aside: Bool,
}

// Gives a question's advice in the order of `standing.rank`. Ties go to the older.
pub fn for_question(db: State, viewer: Actor, question_id: Str) -> List<Card> {
  claim result.size == db.advice_on(question_id).size
  claim card_claims.lists_question(result, db, question_id, viewer.today)
  claim card_claims.has_checked_first(result)

  rows = db.advice_on(question_id)
  var cards = rows.map(((id, saved)) => card(db, viewer, id, saved, warnings(rows, id, saved)))
  cards.sort_by(it => standing.rank(it.standing, it.slots.count(slot => not slot.is_covered)))
  cards
}

// `rows` are all of the question's advice.
fn warnings(rows: [(Text, Advice)], id: Str, saved: Advice) -> List<Text> {
  claim every other_id: Text {
    result.has(other_id)
      == (saved.withdrawn_by is none and other_id != id and any row in rows {
        row.0 == other_id and is_opposed_advice_by(saved.author_id, row.1)
      })
  }

  if saved.is_withdrawn() { return [] }
  rows.filter_map(row => {
    if row.0 != id and is_opposed_advice_by(saved.author_id, row.1) { some(row.0) } else { none }
  })
}

fn is_opposed_advice_by(author_id: Str, saved: Advice) -> Bool {
  saved.author_id == author_id and saved.objections.any(it => it.is_open())
}

fn card(db: State, viewer: Actor, id: Str, saved: Advice, take warns_of: List<Text>) -> Card {
  claim result.id == id and card_claims.shows_advice(result, db, saved, viewer.today)
  claim result.warns_of == warns_of

  Card {
    id,
    version: Version { advice_id: id, number: saved.version },
    author: name_of(db, saved.author_id),
    given_at: saved.given_at,
    content: saved.content,
    standing: standing.of(db, saved, viewer.today),
    slots: saved.content.trades.map(trade => slot(db, viewer, saved, trade)),
    objections: open_objections(db, viewer, saved),
    warns_of,
    set_aside_count: saved.objections.count(it => it.closing?.overruled_because is not none),
    withdrawn_by: saved.withdrawn_by.map(person_id => name_of(db, person_id)),
    may_revise: access.advice_refusal(viewer, saved, :revise) is none,
    may_withdraw: access.advice_refusal(viewer, saved, :withdraw) is none,
    may_object_in: Trade.all.filter(it => access.objecting_refusal(db, viewer, saved, it) is none),
    may_start_repair: access.starting_refusal(db, viewer, saved) is none,
  }
}

fn slot(db: State, viewer: Actor, saved: Advice, trade: Trade) -> Slot {
  claim result.trade == trade and card_claims.shows_trade(result, db, saved, viewer.today)

  candidates = standing.candidates(db, saved, trade, viewer.today).map(id => name_of(db, id))
  Slot {
    trade,
    is_covered: standing.is_covered(db, saved, trade, viewer.today),
    stamps: saved.signatures
      .filter(it => it.trade == trade)
      .map(it => stamp(db, viewer, saved, it)),
    candidates: candidates.sorted_by(name => text_search.fold(name)),
    may_sign: access.signing_refusal(db, viewer, saved, trade) is none,
  }
}

fn stamp(db: State, viewer: Actor, saved: Advice, signature: Signature) -> Stamp {
  Stamp {
    signer: name_of(db, signature.signer_id),
    signed_at: signature.signed_at,
    counts: standing.counts(db, saved, signature, viewer.today),
    is_mine: signature.signer_id == viewer.id,
  }
}

fn open_objections(db: State, viewer: Actor, saved: Advice) -> List<OpenObjection> {
  claim card_claims.lists_open_objections(result, db, saved.objections)

  var shown = List<OpenObjection>()
  for number, objection in saved.objections {
    if not objection.is_open() { continue }
    shown.push(OpenObjection {
      number,
      trade: objection.trade,
      objector: name_of(db, objection.objector_id),
      reason: objection.reason,
      raised_at: objection.raised_at,
      version: objection.version,
      may_lift: access.closing_refusal(viewer, saved, objection, :lift) is none,
      may_set_aside: access.closing_refusal(viewer, saved, objection, :set_aside) is none,
    })
  }

  shown
}
