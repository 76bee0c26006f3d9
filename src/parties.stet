// Throwing a party, looking at one, and ending it.
import calls { Edit }
import server/backend { Tx, User }
import ./access
import ./account
import ./guests
import ./invitation_code
import ./state { Party, State }

pub type PartyName = state.PartyName

pub data PartyCard { key id: Text, name: Text, host: Text, guest_count: Int }

pub data Guest { key id: Text, name: Text, is_host: Bool, is_me: Bool, is_sitting_out: Bool }

// `guests` is in the order that they arrived.
pub data PartyView {
  id: Text,
  name: PartyName,
  code: Text,
  is_host: Bool,
  topic_count: Int,
  guests: List<Guest>,
}

export query mine(user: User, db: State) -> List<PartyCard> {
  claim if succeeds {
    every card in result { db.has_guest(card.id, user.id) }
  }

  access.party_ids(db, user).map(id => {
    party = access.party(db, user, id)
    host = account.name_of(db, party.host_id)
    PartyCard { id, name: party.name, host, guest_count: db.seats.count_under(id) }
  })
}

export query show(user: User, db: State, id: Text) -> PartyView {
  claim succeeds == db.has_guest(id, user.id)

  // It's this party's own name and code, since another's code would let the guest in there.
  claim if succeeds {
    db.parties.row(id) is some(saved)
      and (result.id, result.name, result.code) == (id, saved.name, saved.code)
      and result.guests.all(guest => db.has_guest(id, guest.id))
  }

  party = access.party(db, user, id)
  guests = db.guest_list(id).map(((guest_id, seat)) => Guest {
    id: guest_id,
    name: account.name_of(db, guest_id),
    is_host: guest_id == party.host_id,
    is_me: guest_id == user.id,
    is_sitting_out: seat.is_sitting_out,
  })

  PartyView {
    id,
    name: party.name,
    code: party.code,
    is_host: access.is_host(user, party),
    topic_count: party.topics.size,
    guests,
  }
}

export mutation create(user: User, edit db: State, edit tx: Tx, name: PartyName) -> Text {
  id = tx.new_id()
  db.parties.insert(id, Party { name, host_id: user.id, code: unused_code(db) })
  guests.admit(edit db, id, user.id, account.name_of(db, user.id), tx.now)
  id
}

export mutation rename(user: User, edit db: State, id: Text, name: Edit<PartyName>) -> PartyName {
  party = access.hosted_party(db, user, id)
  new_name = name.over(party.name)
  db.parties.put(id, Party { ..party, name: new_name })
  new_name
}

// Shuts out whoever has the old code and isn't a guest.
export mutation change_code(user: User, edit db: State, id: Text) {
  claim succeeds
    == ((old db).has_guest(id, user.id) and (old db).parties.row(id)?.host_id == user.id)
  claim if succeeds {
    (old db).parties.row(id) is some(was)
      and db.parties.row(id) is some(now)
      and now.code != was.code
      and identical(now, Party { ..was, code: now.code })
  }

  // Nothing else changes, so a game plays on.
  claim db.parties.differs_only_at(old db.parties, id)
  claim identical((db.names, db.seats, db.games), old (db.names, db.seats, db.games))

  party = access.hosted_party(db, user, id)
  db.parties.put(id, Party { ..party, code: unused_code(db) })
}

// Deletes the party for everyone, with its games and scores.
export mutation end(user: User, edit db: State, id: Text) {
  _ = access.hosted_party(db, user, id)
  db.parties.remove(id)
  _ = db.seats.remove_range(:under(id))
  db.remove_games(id)
}

pub fn unused_code(db: State) -> Text {
  claim every id: Text { db.parties.row(id)?.code != result }

  loop {
    code = invitation_code.draw()
    if db.parties.find(it => it.code, code) is none { return code }
  }
}
