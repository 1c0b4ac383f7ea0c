// One piece of advice as a member sees it, with what they may do about it.
import ./access { Actor }
import ./account { name_of }
import ./advice { Version }
import ./records { Advice, Content }
import ./state { State }

pub data Card {
  key id: Text,
  version: Version,
  author: Text,
  given_at: Moment,
  content: Content,
  withdrawn_by: Text?,
  may_revise: Bool,
  may_withdraw: Bool,
}

pub fn card(db: State, viewer: Actor, id: Str, saved: Advice) -> Card {
  Card {
    id,
    version: Version { advice_id: id, number: saved.version },
    author: name_of(db, saved.author_id),
    given_at: saved.given_at,
    content: saved.content,
    withdrawn_by: saved.withdrawn_by.map(person_id => name_of(db, person_id)),
    may_revise: access.advice_refusal(viewer, saved, :revise) is none,
    may_withdraw: access.advice_refusal(viewer, saved, :withdraw) is none,
  }
}
