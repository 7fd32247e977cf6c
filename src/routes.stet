// The server's routes.
import server/backend
import server/http
import ./absence
import ./account
import ./account_mail
import ./game_list
import ./game_view
import ./lobby
import ./moves
import ./people
import ./reset
import ./seating
import ./state { database }

pub fn config() -> http.Config {
  http.Config {
    logged_params: ["id"],  // The log shows each mutation's id, so it mustn't be a secret.
  }
}

// A file's add_routes serves its queries and mutations.
pub fn add(edit router: backend.Router) {
  absence.add_routes(edit router)
  account.add_routes(edit router)
  game_list.add_routes(edit router)
  game_view.add_routes(edit router)
  lobby.add_routes(edit router)
  moves.add_routes(edit router)
  people.add_routes(edit router)
  reset.add_routes(edit router)
  seating.add_routes(edit router)
  backend.add_sign_out(edit router, database)
  router.background(() => account_mail.send_codes(database))
  router.background(() => account_mail.send_links(database))
}

// Says who sent each request.
pub fn identify(request: backend.Credentials) -> backend.Identity {
  backend.identify(request, database.members())
}
