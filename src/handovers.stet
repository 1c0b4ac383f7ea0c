// Handing a repair over to another member.
import calls { Seen }
import text_search
import server/backend { Now, Tx, User }
import ./access
import ./account { name_of }
import ./records { Handover }
import ./roles { Role }
import ./room
import ./state { database, State }

// `seen` is how many handovers their screen showed, which differs even if it has been handed back.
export mutation add(edit db: State, edit tx: Tx, id: Text, seen: Seen<Int>, to_id: Text) {
  claim succeeds
    == ((old db).repairs.row(id) is some(was)
      and was.ending is none
      and ((old db).repairer_of(id, was) == tx.user_id or tx.role >= Role.leader.rank())
      and seen.value == (old db).handover_count(id)
      and (old db).room_taken_by(tx.user_id) < room.bytes_per_member
      and to_id != (old db).repairer_of(id, was)
      and (old tx).members.get(to_id) is some(receiver)
      and not receiver.disabled
      and not receiver.invited)

  // Its last handover is then to the person who was chosen, which makes them its repairer.
  claim if succeeds {
    db.handovers.count_in(:under(id)) == seen.value + 1
      and db.handovers.row((id, seen.value))?.to_id == to_id
  }

  // So it raises no alarm, ends no doubt and leaves no mail to send.
  claim if succeeds { identical(db, State { ..old db, handovers: db.handovers }) }

  (who, saved) = (access.actor(tx), access.repair(db, id))
  access.refuse_if(access.handing_refusal(db, who, id, saved))
  (number, from_id) = (db.handover_count(id), db.repairer_of(id, saved))
  if seen.value != number {
    fail calls.invalid("This repair has just been handed over. Please look, and then begin again.")
      .with_code("changed_elsewhere")
  }

  access.check_room(db, who)
  if to_id == from_id {
    fail calls.invalid("They're already its repairer.", field: "to_id")
  }

  if not (tx.members.get(to_id) is some(member) and access.may_be_handed_repairs(member)) {
    fail calls.invalid("That account can't be handed a repair.", field: "to_id")
  }

  history_size = db.history_size(saved.advice_id)
  db.handovers.insert((id, number), Handover {
    by_id: tx.user_id,
    from_id,
    to_id,
    at: tx.now,
    history_size,
  })
}

pub data Candidate { id: Text, name: Text }

// Gives those whom the caller could hand this repair to, by name.
export query candidates(user: User, now: Now, id: Text) -> List<Candidate> {
  db = database.state()
  saved = access.repair(db, id)
  access.refuse_if(access.handing_refusal(db, access.viewer(user, now), id, saved))
  repairer_id = db.repairer_of(id, saved)
  database.members()
    .list().items
    .filter(it => it.id != repairer_id and access.may_be_handed_repairs(it))
    .map(it => Candidate { id: it.id, name: name_of(db, it.id) })
    .sorted_by(it => text_search.fold(it.name))
}
