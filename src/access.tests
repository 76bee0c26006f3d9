import server/access_test { Customer }
import server/request_search
import server/scenarios { TestClient }
import ./account { signed_up }
import ./main { play }
import ./parties
import ./guests
import ./topics
import ./moves

// This fails if anyone can see or change another party. It finds each export by itself.
test "each route keeps parties apart" with scenarios {
  set_time_limit(5m)
  access_test.run(play, set_up_party, [
    :shared("/_calls/account/join"),

    // An invitation works for whoever has its code.
    :shared("/_calls/guests/invitation /_calls/guests/join"),
  ])
}

// This sends generated requests in any order, and fails if one panics or breaks a rule.
test "no request breaks a rule" (seed: request_search.Seed) with scenarios {
  set_time_limit(10m)
  request_search.run(play, seed, set_up_party)
}

// This is called for each of two parties, on one server.
fn set_up_party(name: Str) -> Customer {
  (host, bo, cy) = (signed_up(name), signed_up("bo-{name}"), signed_up("cy-{name}"))
  leaver = signed_up("left-{name}")
  signed_out = signed_up("old-{name}")
  expect signed_out.post("/_calls/sign_out", "").status() == 204

  id = host.send(Server.parties.create("Party of {name}"))
  host.send(Server.topics.change(id, List.filled_by(8, i => "Topic {i} of {name}"), []))
  host.send(Server.topics.change_starters(id, "Topic 0 of {name}", ["Starter of {name}"], []))
  code = host.send(Server.parties.show(id)).code
  for friend in [copy bo, copy cy] { _ = friend.send(Server.guests.join(code)) }

  // The leaver is there for every move, so that the test can try each one after they're removed.
  _ = leaver.send(Server.guests.join(code))
  leaver_id = copy host.send(Server.parties.show(id)).guests[3].id
  leaver.send(Server.guests.set_sitting_out(id, leaver_id, true))
  play_games(host, bo, cy, id)
  shuffle_guests(host, bo, id)
  cy.send(Server.guests.leave(id))
  host.send(Server.parties.change_code(id))
  _ = cy.send(Server.guests.join(host.send(Server.parties.show(id)).code))
  di = signed_up("di-{name}")
  go_on_without_di(host, di, id)

  Customer {
    people: [copy host, bo, cy, di],
    refused: [(signed_out, "/_calls/account/my_name")],
    leavers: [(leaver, host.new_call(Server.guests.remove(id, leaver_id)))],
  }
}

// The host is the latecomer in one game that's guessed, and one that's called off.
fn play_games(host: TestClient, bo: TestClient, cy: TestClient, id: Str) {
  host_id = copy host.send(Server.parties.show(id)).guests[0].id
  host.send(Server.moves.start(id, host_id))
  for round in 1..=2 {
    if round > 1 { host.send(Server.moves.ask_for_more(id, 1, round - 1)) }
    bo.send(Server.moves.pick(id, 1, round, 0))
    cy.send(Server.moves.pick(id, 1, round, 1))
  }

  host.send(Server.moves.guess(id, 1, 2, 0))
  host.send(Server.moves.start(id, host_id))
  host.send(Server.moves.call_off(id, 2))
}

// This takes a third insider, so Di joins for one game.
fn go_on_without_di(host: TestClient, di: TestClient, id: Str) {
  _ = di.send(Server.guests.join(host.send(Server.parties.show(id)).code))
  everyone = host.send(Server.parties.show(id)).guests
  di_id = everyone[4].id
  host.send(Server.moves.start(id, everyone[0].id))
  host.send(Server.moves.go_on_without(id, 3, 1, di_id))
  host.send(Server.moves.call_off(id, 3))
  di.send(Server.guests.set_sitting_out(id, di_id, false))
}

// Bo sits out and hosts for a moment, and everything is then as it was.
fn shuffle_guests(host: TestClient, bo: TestClient, id: Str) {
  everyone = host.send(Server.parties.show(id)).guests
  for is_sitting_out in [true, false] {
    bo.send(Server.guests.set_sitting_out(id, everyone[1].id, is_sitting_out))
  }

  host.send(Server.guests.make_host(id, everyone[1].id))
  bo.send(Server.guests.make_host(id, everyone[0].id))
}
