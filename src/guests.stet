// Joining a party, and the changes to its guest list.
import calls
import server/backend { Tx, User }
import ../share/limits { max_guests, max_parties }
import ./access
import ./account
import ./invitation_code
import ./names
import ./parties
import ./state { Party, Seat, State, UserName }

pub data Invitation { party_name: Text, host: Text, guest_count: Int, is_accepted: Bool }

export query invitation(user: User, db: State, code: Text) -> Invitation {
  // It's from a party that has this code now, so one that has been changed shows nothing.
  claim if succeeds {
    any id: Text {
      db.parties.row(id) is some(saved)
        and saved.code == invitation_code.tidy(code)
        and result.party_name == saved.name
        and result.host == db.names.row(saved.host_id)
    }
  }

  (id, party) = access.inviting_party(db, code)
  Invitation {
    party_name: party.name,
    host: account.name_of(db, party.host_id),
    guest_count: db.seats.count_under(id),
    is_accepted: db.seats.has((id, user.id)),
  }
}

// Returns the party's id. Joining again leaves the guest list as it is. `name` is a new one, for
// all of their parties. It comes in the same call so that a refusal changes neither.
export mutation join(
  user: User,
  edit db: State,
  edit tx: Tx,
  code: Text,
  name: UserName? = none,
) -> Text {
  // The rules let anyone seat themselves, so only this says that it takes the party's code.
  claim if succeeds {
    (old db).parties.row(result)?.code == invitation_code.tidy(code)
      and db.has_guest(result, user.id)
      and db.seats.differs_only_at(old db.seats, (result, user.id))
  }

  claim if succeeds {
    db.names.row(user.id) == if name is none { old db.names.row(user.id) } else { name }
  }

  claim if succeeds { names.has_no_new_namesakes(db, old db) }

  (id, _) = access.inviting_party(db, code)

  // A name that would do nowhere is refused before the party is said to be full.
  if name is some(wanted) { names.check_legible_if_new(db, user.id, wanted) }
  if not db.seats.has((id, user.id)) {
    admit(edit db, id, user.id, name else account.name_of(db, user.id), tx.now)
  }

  if name is some(wanted) { names.change(edit db, user.id, wanted) }
  id
}

// `name` is the one that they'll have there. It's tested last, since another wouldn't make room.
pub fn admit(edit db: State, party_id: Str, guest_id: Str, name: Str, now: Moment) {
  if db.seats.count_under(party_id) >= max_guests {
    fail calls.invalid("That party is full. It has room for {max_guests}.")
  }

  if db.seats.count_by(it => it.guest, guest_id) >= max_parties {
    fail calls.invalid("You're already at {max_parties} parties. Leave or end one to make room.")
  }

  names.check_free(db, party_id, guest_id, name)
  db.seats.insert((party_id, guest_id), Seat { joined_at: now })
}

export mutation set_sitting_out(
  user: User,
  edit db: State,
  party_id: Text,
  guest_id: Text,
  is_sitting_out: Bool,
) {
  seat = access.seat(db, user, party_id, guest_id)
  db.seats.put((party_id, guest_id), Seat { ..seat, is_sitting_out })
}

export mutation leave(user: User, edit db: State, party_id: Text) {
  check_may_go(db, party_id, access.party(db, user, party_id), user.id)
  db.seats.remove((party_id, user.id))
}

// The guest knows the invitation code, so the party gets a new one.
export mutation remove(user: User, edit db: State, party_id: Text, guest_id: Text) {
  party = access.hosted_party(db, user, party_id)
  _ = access.seat(db, user, party_id, guest_id)
  check_may_go(db, party_id, party, guest_id)
  db.seats.remove((party_id, guest_id))
  db.parties.put(party_id, Party { ..party, code: parties.unused_code(db) })
}

export mutation make_host(user: User, edit db: State, party_id: Text, guest_id: Text) {
  party = access.hosted_party(db, user, party_id)
  _ = access.seat(db, user, party_id, guest_id)
  db.parties.put(party_id, Party { ..party, host_id: guest_id })
}

fn check_may_go(db: State, party_id: Str, party: Party, guest_id: Str) {
  if guest_id == party.host_id {
    fail calls.invalid("A party needs its host. Make someone else the host first.")
  }

  if db.game_in_progress(party_id) is some(current) and current.has_player(guest_id) {
    fail calls.invalid("Nobody leaves in the middle of their game. The host can call it off.")
  }
}
