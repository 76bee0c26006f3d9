import server/scenarios { TestClient, anonymous }
import ./account { joined }
import ./main { play }
import ./guests

// Ann hosts, and Bo and Cy are her guests.
pub data Gathering { id: Text, code: Text, ann: TestClient, bo: TestClient, cy: TestClient }

pub fn gather() -> Gathering {
  (ann, bo, cy) = (joined("Ann"), joined("Bo"), joined("Cy"))
  id = ann.send(Server.parties.create("Supper"))
  code = ann.send(Server.parties.show(id)).code
  for guest in [copy bo, copy cy] { _ = guest.send(Server.guests.join(code)) }
  Gathering { id, code, ann, bo, cy }
}

pub fn Gathering.guest(self, name: Str) -> Guest {
  guests = @ann.send(Server.parties.show(@id)).guests
  guests.first_where(guest => guest.name == name) else panic("{name} isn't a guest")
}

test "throwing a party takes an account" with scenarios {
  play(() => {
    expect not joined("ann").send(Server.parties.create("Supper")).is_empty()
    expect anonymous().send(Server.parties.create("Supper")) fails e and e.kind is :signed_out
  })
}

test "people see the parties that they're in, newest first, and no others" with scenarios {
  play(() => {
    party = gather()
    _ = party.bo.send(Server.parties.create("Brunch"))
    cards = party.bo.send(Server.parties.mine())
    expect cards.map(card => "{card.name} {card.host} {card.guest_count}")
      == ["Brunch Bo 1", "Supper Ann 3"]
    expect party.cy.send(Server.parties.mine()).size == 1
    expect joined("Di").send(Server.parties.show(party.id)) fails e and e.kind is :not_found
  })
}
