// Who may see and do what. Queries and mutations get their rows from these functions, and don't
// test the user themselves.
import calls
import server/backend { User }
import ./game { Candidate, Game }
import ./invitation_code
import ./state { Party, Seat, State }

// ## Parties

// A stranger gets the same answer as they would if there were no such party.
pub fn party(db: State, user: User, party_id: Str) -> Party {
  claim if succeeds { db.seats.row((party_id, user.id)) is not none }

  if db.seats.has((party_id, user.id)) and db.parties.get(party_id) is some(found) { return found }
  fail calls.not_found("This party has ended, or you aren't on its guest list.")
}

pub fn is_host(user: User, of_party: Party) -> Bool { of_party.host_id == user.id }

pub fn hosted_party(db: State, user: User, party_id: Str) -> Party {
  found = party(db, user, party_id)
  if not is_host(user, found) { fail calls.forbidden("Only the host can do that.") }
  found
}

// The ids of the parties whose guest lists have this user, newest first.
pub fn party_ids(db: State, user: User) -> List<Text> {
  db.seats.all_with_key(it => it.guest, user.id).keys().map(key => key.0).reversed()
}

// The code is all the permission that this takes. It returns the party's id too.
pub fn inviting_party(db: State, typed_code: Str) -> (Text, Party) {
  db.parties.find(it => it.code, invitation_code.tidy(typed_code))
    else fail calls.invalid("No party has that code. Ask your host for a new one.", field: "code")
}

// A guest may change their own seat, and the host anyone's.
pub fn seat(db: State, user: User, party_id: Str, guest_id: Str) -> Seat {
  _ = if guest_id == user.id { party(db, user, party_id) } else { hosted_party(db, user, party_id) }
  db.seats.get((party_id, guest_id)) else fail calls.invalid("They've already left the party.")
}

// ## Games

// An onlooker joined after the game began or is sitting it out, or else it went on without them.
pub type Role = insider | latecomer | onlooker
pub type Move = pick | ask_for_more | guess

pub fn role(user: User, of_game: Game) -> Role {
  if user.id == of_game.latecomer_id { return :latecomer }
  if of_game.insider_ids.has(user.id) { :insider } else { :onlooker }
}

table move_refusal(move: Move, mover: Role) -> Str? {
  :pick                   | :insider   => none
  :pick                   | _          => "Only this game's insiders can pick."
  :ask_for_more or :guess | :latecomer => none
  :ask_for_more           | _          => "Only the latecomer can ask for another round."
  :guess                  | _          => "Only the latecomer can name the elephant."
}

// Each of the party's games with its number, oldest first.
pub fn games(db: State, user: User, party_id: Str) -> List<(Int, Game)> {
  claim succeeds == db.has_guest(party_id, user.id)
  claim if succeeds {
    every listed in result {
      db.games.row((party_id, listed.0)) is some(saved) and identical(saved, listed.1)
    }
  }

  // None is left out or listed twice, which the scores rely on.
  claim if succeeds {
    every number: Int {
      db.games.row((party_id, number)) is none or any listed in result { listed.0 == number }
    }
  }

  claim if succeeds { result.all_distinct(listed => listed.0) }

  _ = party(db, user, party_id)
  keys = db.games.keys_in(:under(party_id))
  prove every key in keys { key.0 == party_id }
  prove keys.all_distinct(key => key.1)
  keys.map(key => (key.1, db.games.get(key) else never))
}

pub fn game(db: State, user: User, party_id: Str, number: Int) -> Game {
  _ = party(db, user, party_id)
  db.games.get((party_id, number)) else fail calls.not_found("This party has had no such game.")
}

pub fn game_to_move_in(db: State, user: User, party_id: Str, number: Int, move: Move) -> Game {
  found = game(db, user, party_id, number)
  if move_refusal(move, role(user, found)) is some(reason) { fail calls.forbidden(reason) }
  found
}

// Returns none if this user may not know the elephant yet. An onlooker may not, or the latecomer
// could join again under another name.
pub fn elephant(db: State, user: User, party_id: Str, number: Int) -> Candidate? {
  claim if result is not none {
    db.seats.row((party_id, user.id)) is not none
      and db.games.row((party_id, number)) is some(saved)
      and (saved.insider_ids.has(user.id) or saved.status is :guessed(_))
  }

  // Those who may know it are told the truth.
  claim if db.seats.row((party_id, user.id)) is not none
      and db.games.row((party_id, number)) is some(saved)
      and (saved.insider_ids.has(user.id) or saved.status is :guessed(_)) {
    result == db.saved_elephant(party_id, number)
  }

  // Whatever else is true of them, the latecomer isn't shown the elephant before they've guessed.
  claim if db.games.row((party_id, number)) is some(saved) and saved.latecomer_id == user.id {
    result is none or saved.status is :guessed(_)
  }

  if not db.seats.has((party_id, user.id)) { return none }
  found = try db.games.get((party_id, number))
  if role(user, found) is not :insider and found.status is not :guessed(_) { return none }
  db.read_elephant(party_id, number)
}
