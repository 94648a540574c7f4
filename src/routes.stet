// The server's routes.
import server/backend
import server/http
import ./account
import ./account_mail
import ./answers
import ./bench
import ./board
import ./careers
import ./handbook
import ./handover
import ./lessons
import ./people
import ./questions
import ./queue
import ./remarks
import ./reset
import ./skills
import ./state { database }
import ./threads
import ./timeline
import ./timetable

pub fn config() -> http.Config {
  http.Config {
    logged_params: ["id"],  // The log shows each mutation's id, so it mustn't be a secret.
  }
}

// A file's add_routes serves its queries and mutations.
pub fn add(edit router: backend.Router) {
  account.add_routes(edit router)
  answers.add_routes(edit router)
  bench.add_routes(edit router)
  board.add_routes(edit router)
  careers.add_routes(edit router)
  handbook.add_routes(edit router)
  handover.add_routes(edit router)
  lessons.add_routes(edit router)
  people.add_routes(edit router)
  questions.add_routes(edit router)
  queue.add_routes(edit router)
  remarks.add_routes(edit router)
  reset.add_routes(edit router)
  skills.add_routes(edit router)
  threads.add_routes(edit router)
  timeline.add_routes(edit router)
  timetable.add_routes(edit router)
  backend.add_sign_out(edit router, database)
  router.background(() => account_mail.send_codes(database))
  router.background(() => account_mail.send_links(database))
}

// Says who sent each request.
pub fn identify(request: backend.Credentials) -> backend.Identity {
  backend.identify(request, database.members())
}
