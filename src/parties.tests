import server/scenarios { TestClient, anonymous }
import ./account { signed_up }
import ./main { play }
import ./moves { party_in_play }

// Ann hosts, and Bo and Cy are her guests.
pub data Gathering { id: Text, code: Text, ann: TestClient, bo: TestClient, cy: TestClient }

pub fn gather() -> Gathering {
  (ann, bo, cy) = (signed_up("Ann"), signed_up("Bo"), signed_up("Cy"))
  id = ann.send(Server.parties.create("Supper"))
  code = ann.send(Server.parties.show(id)).code
  for guest in [copy bo, copy cy] { _ = guest.send(Server.guests.join(code)) }
  Gathering { id, code, ann, bo, cy }
}

// Signs someone up, and has them join the party.
pub fn Gathering.new_guest(self, name: Str) -> TestClient {
  guest = signed_up(name)
  _ = guest.send(Server.guests.join(@code))
  guest
}

pub fn Gathering.guest(self, name: Str) -> Guest {
  guests = @ann.send(Server.parties.show(@id)).guests
  guests.first_where(guest => guest.name == name) else panic("{name} isn't a guest")
}

pub fn Gathering.names(self) -> List<Text> {
  @ann.send(Server.parties.show(@id)).guests.map(guest => guest.name)
}

test "throwing a party takes an account" with scenarios {
  play(() => {
    expect not signed_up("ann").send(Server.parties.create("Supper")).is_empty()
    expect anonymous().send(Server.parties.create("Supper")) fails e and e.kind is :signed_out
  })
}

test "people see the parties that they're in, newest first, and no others" with scenarios {
  play(() => {
    party = gather()
    _ = party.bo.send(Server.parties.create("Brunch"))
    cards = party.bo.send(Server.parties.mine())
    expect cards.map(card => "{card.name} {card.host} {card.guest_count}")
      == ["Brunch Bo 1", "Supper Ann 3"]
    expect party.cy.send(Server.parties.mine()).size == 1
    expect signed_up("Di").send(Server.parties.show(party.id)) fails e and e.kind is :not_found
  })
}

test "only the host renames a party or ends it, which leaves other parties alone" with scenarios {
  play(() => {
    party = party_in_play()
    _ = party.bo.send(Server.parties.create("Brunch"))
    renaming = Server.parties.rename(party.id, Edit.of("Supper", "Dinner"))
    expect party.bo.send(renaming) fails e and e.kind is :forbidden
    expect party.ann.send(renaming) == "Dinner"

    expect party.bo.send(Server.parties.end(party.id)) fails e and e.kind is :forbidden
    party.ann.send(Server.parties.end(party.id))
    expect party.bo.send(Server.parties.mine()).map(card => card.name) == ["Brunch"]
    expect party.bo.send(Server.guests.join(party.code)) fails e and e.kind is :invalid
    expect party.bo.send(Server.moves.pick(party.id, 1, 1, 0)) fails e
      and e.message.contains("This party has ended")
  })
}

test "someone can be at 50 parties, and has to leave one to throw or join another" with scenarios {
  set_time_limit(2m)
  play(() => {
    (party, di) = (gather(), signed_up("Di"))
    ids = List.filled_by(50, i => di.send(Server.parties.create("Party {i}")))
    for call in [Server.parties.create("One more"), Server.guests.join(party.code)] {
      expect di.send(call) fails e and e.message.contains("50 parties")
    }

    di.send(Server.parties.end(ids[0]))
    for _ in 0..2 { expect di.send(Server.guests.join(party.code)) == party.id }
    expect di.send(Server.parties.mine()).size == 50
  })
}
