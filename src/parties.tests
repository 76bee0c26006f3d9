import server/scenarios { anonymous }
import ./account { joined }
import ./main { play }

test "throwing a party takes an account" with scenarios {
  play(() => {
    expect not joined("ann").send(Server.parties.create("Supper")).is_empty()
    expect anonymous().send(Server.parties.create("Supper")) fails e and e.kind is :signed_out
  })
}
