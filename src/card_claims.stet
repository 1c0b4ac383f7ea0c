// What it means for cards to tell the truth about the saved advice. Only claims use these, and
// `thread.get` is proved to meet them.
import time
import ../share/trades { Trade }
import ./account { name_of }
import ./cards { Card, OpenObjection, Slot, Stamp }
import ./records { Advice, Objection, Signature }
import ./standing
import ./state { State }

// Each piece of the question's advice is there once, and nothing else is.
pub spec fn lists_question(shown: [Card], db: State, question_id: Str, today: time.Date) -> Bool {
  (every card in shown {
    db.advice.row(card.id) is some(saved)
      and saved.question_id == question_id
      and shows_advice(card, db, saved, today)
      and has_its_warnings(card, db, saved)
  })
    and (every id: Text {
      if db.advice.row(id)?.question_id == question_id {
        any card in shown { card.id == id }
      }
    })
    and (every i, card in shown {
      every j in 0..i { shown[j].id != card.id }
    })
}

// Advice that isn't withdrawn warns of just those other pieces, by its author and on its question,
// that have an open objection.
pub spec fn has_its_warnings(card: Card, db: State, saved: Advice) -> Bool {
  every id: Text {
    card.warns_of.has(id)
      == (saved.withdrawn_by is none
        and id != card.id
        and db.advice.row(id) is some(other)
        and other.author_id == saved.author_id
        and other.question_id == saved.question_id
        and any objection in other.objections { objection.closing is none })
  }
}

// An author can't shake off an objection by posting again: its reason can be read on each piece of
// theirs that still stands, or on a card which that piece warns of.
pub spec fn loses_no_objection(shown: [Card], db: State) -> Bool {
  every card in shown {
    every id: Text {
      if card.standing is not :withdrawn
          and db.advice.row(card.id) is some(saved)
          and db.advice.row(id) is some(opposed)
          and opposed.question_id == saved.question_id
          and opposed.author_id == saved.author_id
          and opposed.objections.any(it => it.closing is none) {
        (id == card.id or card.warns_of.has(id)) and any source in shown {
          source.id == id and lists_open_objections(source.objections, db, opposed.objections)
        }
      }
    }
  }
}

pub spec fn has_checked_first(shown: [Card]) -> Bool {
  every i in 1..shown.size {
    if shown[i].standing is :checked { shown[i - 1].standing is :checked }
  }
}

// A signature is sent with the card's `version`, so that has to go with the words beside it.
pub spec fn shows_advice(card: Card, db: State, saved: Advice, today: time.Date) -> Bool {
  card.content == saved.content
    and card.version.advice_id == card.id
    and card.version.number == saved.version
    and card.author == name_of(db, saved.author_id)
    and card.standing == standing.of(db, saved, today)
    and card.withdrawn_by == saved.withdrawn_by.map(id => name_of(db, id))
    and lists_open_objections(card.objections, db, saved.objections)
    and card.slots.size == saved.content.trades.size
    and every i, slot in card.slots {
      slot.trade == saved.content.trades[i] and shows_trade(slot, db, saved, today)
    }
}

pub spec fn shows_trade(slot: Slot, db: State, saved: Advice, today: time.Date) -> Bool {
  signatures = saved.signatures.filter(it => it.trade == slot.trade)
  slot.is_covered == standing.has_second_signature(db, saved, slot.trade, today)
    and names_candidates(slot.candidates, db, saved, slot.trade, today)
    and slot.stamps.size == signatures.size
    and every i, stamp in slot.stamps { shows_signature(stamp, db, saved, signatures[i], today) }
}

// Everyone who could cover the trade is named, and nobody else is.
pub spec fn names_candidates(
  names: [Text],
  db: State,
  saved: Advice,
  trade: Trade,
  today: time.Date,
) -> Bool {
  (every id: Text {
    if standing.could_cover(db, saved, id, trade, today) { names.has(name_of(db, id)) }
  })
    and (every name in names {
      any id: Text {
        standing.could_cover(db, saved, id, trade, today) and name_of(db, id) == name
      }
    })
}

spec fn shows_signature(
  stamp: Stamp,
  db: State,
  saved: Advice,
  signature: Signature,
  today: time.Date,
) -> Bool {
  stamp.signer == name_of(db, signature.signer_id)
    and stamp.signed_at == signature.signed_at
    and stamp.counts == standing.could_cover(db, saved, signature.signer_id, signature.trade, today)
}

// An objection is closed by its `number`, so that has to go with the reason beside it.
pub spec fn lists_open_objections(shown: [OpenObjection], db: State, saved: [Objection]) -> Bool {
  (every note in shown {
    saved.get(note.number) is some(objection)
      and objection.closing is none
      and note.reason == objection.reason
      and note.trade == objection.trade
      and note.version == objection.version
      and note.objector == name_of(db, objection.objector_id)
  })
    and (every number, objection in saved {
      if objection.closing is none {
        any note in shown { note.number == number }
      }
    })
}
