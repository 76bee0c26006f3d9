// Who may see and do what. Queries and mutations get their rows from these functions, and don't
// test the user themselves.
import calls
import server/backend { User }
import ./invitation_code
import ./state { Party, Seat, State }

// A stranger gets the same answer as they would if there were no such party.
pub fn party(db: State, user: User, party_id: Str) -> Party {
  claim if succeeds { db.seats.row((party_id, user.id)) is not none }

  if db.seats.has((party_id, user.id)) and db.parties.get(party_id) is some(found) { return found }
  fail calls.not_found("This party has ended, or you aren't on its guest list.")
}

pub fn is_host(user: User, of_party: Party) -> Bool { of_party.host_id == user.id }

pub fn hosted_party(db: State, user: User, party_id: Str) -> Party {
  found = party(db, user, party_id)
  if not is_host(user, found) { fail calls.forbidden("Only the host can do that.") }
  found
}

// The ids of the parties whose guest lists have this user, newest first.
pub fn party_ids(db: State, user: User) -> List<Text> {
  db.seats.all_with_key(it => it.guest, user.id).keys().map(key => key.0).reversed()
}

// The code is all the permission that this takes. It returns the party's id too.
pub fn inviting_party(db: State, typed_code: Str) -> (Text, Party) {
  db.parties.find(it => it.code, invitation_code.tidy(typed_code))
    else fail calls.invalid("No party has that code. Ask your host for a new one.", field: "code")
}

// A guest may change their own seat, and the host anyone's.
pub fn seat(db: State, user: User, party_id: Str, guest_id: Str) -> Seat {
  _ = if guest_id == user.id { party(db, user, party_id) } else { hosted_party(db, user, party_id) }
  db.seats.get((party_id, guest_id)) else fail calls.invalid("They've already left the party.")
}
