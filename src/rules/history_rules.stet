// How the history has to follow the advice.
import ../records { Advice, Event, ReasonPlace, Signature }
import ../state { State }

pub fn has_each_change(before: State, after: State) -> Bool {
  after.advice.all_changes(before.advice, (id, _, _) => {
    after.history.count_under(id) == before.history.count_under(id) + 1
  })
}

pub fn is_true(before: State, after: State, user_id: Str, at: Moment) -> Bool {
  after.history.all_changes(before.history, (key, was, now) => {
    (none, some(event)) = (was, now) else return true
    later = after.advice.get(key.0) else return false
    event.actor_id == user_id
      and event.at == at
      and event.version == later.version
      and (event.reason_place is none or event.deed is :objected(_, _, _))
      and match before.advice.get(key.0) {
        none => event.deed == :gave(later.content) and later.objections.is_empty()
        some(earlier) => tells_of(event, earlier, later)
      }
  })
}

// Whether the deed was done, and nothing else was.
fn tells_of(event: Event, earlier: Advice, later: Advice) -> Bool {
  actor_id = event.actor_id
  match event.deed {
    :gave(_) => false
    :edited(content, signatures_cleared) => content != earlier.content
      and signatures_cleared == earlier.signatures.size
      and later == Advice { ..earlier, content, version: later.version, signatures: [] }
    :signed(trade) => later == Advice {
      ..earlier,
      signatures: earlier.signatures
        + [Signature { trade, signer_id: actor_id, signed_at: event.at }],
    }
    :took_back(trade) => earlier.is_signed_by(actor_id, trade)
      and later == Advice {
        ..earlier,
        signatures: earlier.signatures.filter(it => it.signer_id != actor_id or it.trade != trade),
      }
    :objected(trade, reason, signatures_taken_back) => later.objections.last() is some(raised)
      and raised.trade == trade
      and ((event.reason_place is none and raised.reason == reason)
        or event.reason_place
          == ReasonPlace { number: earlier.objections.size, size: raised.reason.size })
      and raised.raised_at == event.at
      and signatures_taken_back == earlier.signatures.count(it => it.signer_id == actor_id)
      and later == Advice {
        ..earlier,
        signatures: earlier.signatures.filter(it => it.signer_id != actor_id),
        objections: earlier.objections + [raised],
      }
    :lifted(reason) => closes_one(earlier, later, reason, because: none)
    :set_aside(reason, because) => closes_one(earlier, later, reason, because)
    :withdrew => earlier.withdrawn_by is none
      and later == Advice { ..earlier, withdrawn_by: actor_id }
  }
}

fn closes_one(earlier: Advice, later: Advice, reason: Str, because: Str?) -> Bool {
  later == Advice { ..earlier, objections: later.objections }
    and later.objections.size == earlier.objections.size
    and any number, closed in later.objections {
      earlier.objections[number].closing is none
        and closed.closing is some(closing)
        and closing.overruled_because == because
        and closed.reason == reason
        and every i, other in later.objections { i == number or other == earlier.objections[i] }
    }
}
