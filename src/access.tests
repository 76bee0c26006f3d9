import server/access_test { Customer }
import server/scenarios
import ./account { joined }
import ./main { play }
import ./parties
import ./guests
import ./topics

// This fails if anyone can see or change another party. It finds each export by itself.
test "each route keeps parties apart" with scenarios {
  set_time_limit(5m)
  access_test.run(play, set_up_party, [
    :shared("/_calls/account/join"),

    // An invitation works for whoever has its code.
    :shared("/_calls/guests/invitation /_calls/guests/join"),
  ])
}

// This is called for each of two parties, on one server.
fn set_up_party(name: Str) -> Customer {
  (host, guest, leaver) = (joined(name), joined("guest-{name}"), joined("left-{name}"))
  signed_out = joined("old-{name}")
  expect signed_out.post("/_calls/sign_out", "").status() == 204

  id = host.send(Server.parties.create("Party of {name}"))
  host.send(Server.topics.change(id, List.filled_by(8, i => "Topic {i} of {name}"), []))
  code = host.send(Server.parties.show(id)).code
  for friend in [copy guest, copy leaver] { _ = friend.send(Server.guests.join(code)) }
  guests = host.send(Server.parties.show(id)).guests
  Customer {
    people: [copy host, guest],
    refused: [(signed_out, "/_calls/account/my_name")],
    leavers: [(leaver, host.new_call(Server.guests.remove(id, guests[2].id)))],
  }
}
