// The server's routes.
import server/backend
import server/http
import server/verbs { Verbs }
import ./account
import ./account_mail
import ./advice
import ./aircraft
import ./alarm_mail
import ./board
import ./clearances
import ./desk
import ./handovers
import ./history
import ./objections
import ./people
import ./photos
import ./qualifications
import ./questions
import ./register
import ./repair_lists
import ./repairs
import ./reset
import ./signatures
import ./state { database }
import ./thread

// To keep one user from filling the server, add `calls_per_tenant` (`stet doc OVERLOAD`).
pub fn config() -> http.Config {
  http.Config {
    logged_params: ["id"],  // The log shows each mutation's id, so it mustn't be a secret.
  }
}

// A file's add_routes serves its queries and mutations.
pub fn add(edit router: backend.Router) {
  account.add_routes(edit router)
  advice.add_routes(edit router)
  aircraft.add_routes(edit router)
  board.add_routes(edit router)
  clearances.add_routes(edit router)
  desk.add_routes(edit router)
  handovers.add_routes(edit router)
  history.add_routes(edit router)
  objections.add_routes(edit router)
  people.add_routes(edit router)
  photos.add_routes(edit router)
  qualifications.add_routes(edit router)
  questions.add_routes(edit router)
  register.add_routes(edit router)
  repair_lists.add_routes(edit router)
  repairs.add_routes(edit router)
  reset.add_routes(edit router)
  signatures.add_routes(edit router)
  thread.add_routes(edit router)
  router.stream("GET /photos/:question_id/:id", photos.send)
  backend.add_sign_out(edit router, database)
  router.background(() => account_mail.send_codes(database))
  router.background(() => account_mail.send_links(database))
  router.background(() => alarm_mail.run_follow_ups())
  router.background(() => alarm_mail.run_searches())
  router.background(() => alarm_mail.send_letters())
}

// Says who sent each request.
pub fn identify(request: backend.Credentials) -> backend.Identity {
  backend.identify(request, database.members())
}
