// Starting a repair on checked advice, and ending it.
import calls { Seen }
import server/backend { Tx }
import ../share/registrations
import ./access
import ./advice { Version }
import ./doubt
import ./doubt_claims
import ./history
import ./records { Ending, Note, Outcome, Registration, Repair }
import ./roles { Role }
import ./room
import ./standing
import ./state { State }
import ./workshop_time

// `seen` is the version that they had read when they began. Returns the repair's id.
export mutation start(
  edit db: State,
  edit tx: Tx,
  seen: Seen<Version>,
  registration: Registration,
) -> Text {
  spec today = workshop_time.day_of(old tx.now)
  claim succeeds
    == ((old db).advice.row(seen.value.advice_id) is some(was)
      and was.version == seen.value.number
      and standing.of(old db, was, today) is :checked
      and (old db).room_taken_by(tx.user_id) < room.bytes_per_member
      and (old db).count_under_way(registrations.key_of(registration), seen.value.advice_id) == 0)
  claim if succeeds {
    db.repairs.row(result) is some(started)
      and started.aircraft_key == registrations.key_of(registration)
      and started.advice_id == seen.value.advice_id
      and started.version == seen.value.number
  }

  (who, advice_id) = (access.actor(tx), seen.value.advice_id)
  saved = access.advice(db, who, advice_id, :read)
  advice.check_version(seen, saved)
  access.refuse_if(access.starting_refusal(db, who, saved))
  access.check_room(db, who)
  aircraft_key = registrations.key_of(registration)
  if db.count_under_way(aircraft_key, advice_id) > 0 {
    fail calls.invalid(
      "That aircraft already has a repair under way on this advice.",
      field: "registration",
    )
  }

  writing_id = history.last_writing(db, advice_id)
  if db.words_at(advice_id, writing_id) != saved.content {
    panic("the history's last writing has the advice's present words")
  }

  if not db.aircraft.has(aircraft_key) {
    db.aircraft.insert(aircraft_key, registration.upper_ascii())
  }

  id = tx.new_id()
  db.repairs.insert(id, Repair {
    aircraft_key,
    advice_id,
    starter_id: tx.user_id,
    started_at: tx.now,
    history_size: db.history_size(advice_id),
    version: saved.version,
    writing_id,
    trades: saved.content.trades,
    signatures: saved.signatures.filter(it => standing.counts(db, saved, it, who.today)),
  })

  id
}

export mutation end(edit db: State, edit tx: Tx, id: Text, outcome: Outcome, note: Note) {
  claim succeeds
    == ((old db).repairs.row(id) is some(was)
      and was.ending is none
      and ((old db).repairer_of(id, was) == tx.user_id or tx.role >= Role.leader.rank())
      and (outcome is :abandoned or not doubt_claims.is_in_doubt(old db, was)))
  claim if succeeds {
    db.repairs.row(id)?.ending is some(ending) and ending.outcome == outcome and ending.note == note
  }

  saved = access.repair(db, id)
  remaining = doubt.story_of(db, saved.advice_id).remaining(saved)
  access.refuse_if(access.ending_refusal(db, access.actor(tx), id, saved, remaining, outcome))
  history_size = db.history_size(saved.advice_id)
  ending = Ending { outcome, ender_id: tx.user_id, at: tx.now, history_size, note }
  db.repairs.put(id, Repair { ..saved, ending })
}
