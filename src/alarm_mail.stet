// The mail that says that a repair has fallen into doubt. A change to advice saves one small row,
// whether or not it has repairs, and those are found later. So no number of them can hold up an
// objection.
import error
import json { Json }
import smtp
import server/jobs
import server/mail
import server/saved_state { Tx }
import ./doubt
import ./mail_settings
import ./records { Event, Repair }
import ./roles
import ./state { database, State }

// Call this with each entry in the history of advice, before it's saved. It can't add the search
// itself, since a job is too large for a server whose memory is full.
pub fn follow_up(edit db: State, advice_id: Str, event: Event) {
  if doubt.mark_of(event) is :signed(_, _) | :other { return }
  db.follow_ups.put((advice_id, db.history_size(advice_id)), event.at)
}

// Runs until the server stops. A row that there's no room to follow up is tried until there is.
pub fn run_follow_ups() {
  jobs.when_due(database, db => db.follow_ups.times(it => it.due), begin_search)
}

fn begin_search(edit db: State, edit tx: Tx, entry: (Text, Int)) {
  (advice_id, number) = entry
  db.follow_ups.remove(entry)
  if db.has_repairs(advice_id) {
    Searches {}.add(edit tx, advice_id, Search { advice_id, number })
  }
}

// ## Finding whom to tell

// Looks for the repairs that one entry in the history put in doubt, among those that were started
// later than `after_id`.
data Search { advice_id: Text, number: Int, after_id: Text = "" }

Search is Json { is_saved = true }

data Searches {}

Searches is jobs.Queue {
  name = "alarm searches"
  Value = Search
}

// A search that finds this many leaves the rest to another, so that each saves little.
const repairs_per_search = 100

// Runs until the server stops. A search only fails for lack of room, which may last for weeks.
pub fn run_searches() {
  Searches {}.run(database, :exact, find_fallen, address_letters, jobs.Options {
    give_up: :not_ever,
  })
}

fn find_fallen(job: jobs.Job<Search>) -> List<Text> {
  (db, search) = (database.state(), job.value)
  story = doubt.story_of(db, search.advice_id)
  var ids = List<Text>()
  for row in db.repairs.all_with_key(it => it.advice, search.advice_id).after(search.after_id) {
    if row.read(repair => story.begins_doubt(repair, search.number)) { ids.push(row.key()) }
    if ids.size == repairs_per_search { break }
  }

  ids
}

fn address_letters(edit db: State, edit tx: Tx, search: Search, repair_ids: List<Text>) {
  last_id = repair_ids.last() else return
  members = tx.members.list().items.filter(it => not it.disabled)
  for repair_id in repair_ids {
    repair = db.repairs.get(repair_id) else panic("a repair is never erased")
    repairer_id = repairer_at(db, repair_id, repair, search.number)
    for member in members {
      if member.id == repairer_id or roles.with_rank(member.role) is :leader {
        // The queue takes each starter in turn, so one's many repairs can't delay another's.
        Letters {}.add(edit tx, repair.starter_id, Letter { repair_id, member_id: member.id })
      }
    }
  }

  if repair_ids.size == repairs_per_search {
    Searches {}.add(edit tx, search.advice_id, Search { ..search, after_id: last_id })
  }
}

// Who had the repair when this entry was made, since a search may be late.
fn repairer_at(db: State, id: Str, repair: Repair, number: Int) -> Text {
  for row in db.handovers.all().under(id).reversed() {
    handover = row.value()
    if handover.history_size <= number { return handover.to_id }
  }

  repair.starter_id
}

// ## Sending

data Letter { repair_id: Text, member_id: Text }

Letter is Json { is_saved = true }

data Letters {}

Letters is jobs.Queue {
  name = "alarm letters"
  Value = Letter
}

// Runs until the server stops.
pub fn send_letters() { Letters {}.run_calls(database, :one_peer, send) }

// If this fails, as it does while mail isn't set up, it's tried again for three days.
fn send(job: jobs.Job<Letter>) {
  member = database.members().get(job.value.member_id) else return
  if member.disabled { return }

  (db, id) = (database.state(), job.value.repair_id)
  repair = db.repairs.get(id) else panic("a repair is never erased")
  registration = db.registration_of(repair)
  (mailer, site_url) = (mail_settings.mailer(), mail_settings.site_url())
  link: Href = "{site_url}/aircraft/{repair.aircraft_key}?repair={id}#repair-{id}"
  address = smtp.Address.parse_international(member.name)
    else fail jobs.give_up(error.other("that account has no email address"))

  message = smtp.Mail {
    sender: smtp.Mailbox { name: "", address: mailer.sender },
    to: [smtp.Mailbox { name: "", address }],
    subject: "A repair on {registration} is in doubt",
    text: """
      A repair on {registration} has fallen into doubt, so someone must look at the aircraft.
      Its record says why, and who could clear it:

      {link}

      """,
  }

  with mail.Transport = mailer.relay {
    jobs.require_sent(mail.try_send(job.idempotency_key, message))
  }
}
