// The server's routes.
import server/backend
import server/http
import ./account
import ./games
import ./guests
import ./moves
import ./parties
import ./scores
import ./state { database }
import ./topics

pub fn config() -> http.Config {
  http.Config {
    calls_per_tenant: 32,   // so that one user can't keep the server busy
    logged_params: ["id"],  // The log shows each mutation's id, so it mustn't be a secret.
  }
}

// A file's add_routes serves its queries and mutations.
pub fn add(edit router: backend.Router) {
  account.add_routes(edit router)
  games.add_routes(edit router)
  guests.add_routes(edit router)
  moves.add_routes(edit router)
  parties.add_routes(edit router)
  scores.add_routes(edit router)
  topics.add_routes(edit router)
  backend.add_sign_out(edit router, database)
}

// Says who sent each request.
pub fn identify(request: backend.Credentials) -> backend.Identity {
  backend.identify(request, database.members())
}
