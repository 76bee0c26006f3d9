// Each of these plays one party on two servers that draw different elephants, and fails if any
// route then sends something different to someone who may not know. That covers what the proofs
// take on trust, such as the routing, the JSON and the headers.
import calls { Edit }
import system
import server/scenarios { Reply, TestClient, anonymous, kill }
import server/two_worlds
import server/two_worlds { Worlds }
import ../share/limits { candidate_count }
import ./account { UserName, signed_up }
import ./guests
import ./main
import ./moves { goes_on_without, picks, ready_party, start_game, tallies_seen_by }
import ./parties { Gathering }
import ./scores { finish_game }
import ./topics { give, three_of }

with scenarios

// Decides the draw of the elephant, and leaves the deal and the invitation codes to chance.
shared type RiggedDraw { elephant: Int }

RiggedDraw is Random {
  fn below(edit self, n: Int) -> Int {
    if n == candidate_count { @elephant } else { Random.below(n) }
  }

  forward bytes
}

fn rigged_main() -> u8 {
  with Random = RiggedDraw { elephant: Env.get("ELEPHANT")?.to_int() else 0 } { main.main() }
}

fn play_rigged(scene: fn()) { scenarios.run(rigged_main, scene) }

fn rig(elephant: Candidate) {
  kill()
  scenarios.start(["ELEPHANT={elephant}"])
}

// Later games have the same elephant in both worlds.
fn start_with(elephant: Candidate, party: Gathering, latecomer: Str) -> Reply {
  rig(elephant)
  reply = party.ann.post_call(Server.moves.start(party.id, party.guest(latecomer).id))
  rig(3)
  reply
}

fn seat_di_out(di: TestClient, party: Gathering) {
  _ = di.send(Server.guests.join(party.code))
  di.send(Server.guests.set_sitting_out(party.id, party.guest("Di").id, true))
}

// Bo is an insider. The secret is kept from the latecomer, from Di, who is sitting out, from Ed,
// who isn't a guest, and from a visitor. Half of the topics have starters, and the deck fills in.
fn secret_game(edit worlds: Worlds, latecomer_name: Str) -> Gathering {
  (party, di) = (ready_party(), signed_up("Di"))
  for number in 0..6 { give(party, "Topic {number}", three_of("Starter {number}.")) }
  seat_di_out(di, party)
  latecomer = if latecomer_name == "Ann" { copy party.ann } else { copy party.cy }
  outsiders = [latecomer, copy di, signed_up("Ed"), anonymous()]
  _ = worlds.secretly_either(
    owner: party.bo,
    outsiders: outsiders,
    () => start_with(0, party, latecomer_name),
    () => start_with(7, party, latecomer_name),
  )

  // two_worlds only tries the writes that it can get to work, so the rest are sent here.
  for call in [Server.moves.ask_for_more(party.id, 1, 1), Server.guests.leave(party.id)] {
    for outsider in outsiders { _ = outsider.post_call(call) }
  }

  seat_di_out(di, party)
  party
}

test "nothing gives the elephant away while a round is open, even a guess that comes too soon" {
  set_time_limit(5m)
  two_worlds.run(play_rigged, worlds => {
    party = secret_game(edit worlds, "Cy")
    picks(party.bo, party, 1)
    expect party.cy.send(Server.moves.guess(party.id, 1, 1, 0)) fails _
  })
}

test "nothing gives the elephant away to a late host, through all six rounds" {
  set_time_limit(5m)

  // The guess is meant to reveal it.
  two_worlds.run(play_rigged, except: ["POST /_calls/moves/guess"], worlds => {
    party = secret_game(edit worlds, "Ann")
    for round in 1..=6 {
      if round > 1 {
        party.ann.send(Server.moves.ask_for_more(party.id, 1, round - 1))
      }

      picks(party.bo, party, 1)
      picks(party.cy, party, 2)
    }
  })
}

test "nothing gives the elephant away to a late host who goes on without someone" {
  set_time_limit(5m)

  // The guess is meant to reveal it.
  two_worlds.run(play_rigged, except: ["POST /_calls/moves/guess"], worlds => {
    party = ready_party()
    (di, _) = (party.new_guest("Di"), party.new_guest("Ed"))
    _ = worlds.secretly_either(
      owner: party.bo,
      outsiders: [copy party.ann],
      () => start_with(0, party, "Ann"),
      () => start_with(7, party, "Ann"),
    )

    picks(party.bo, party, 1)
    for insider in [copy party.cy, di] { picks(insider, party, 3) }
    goes_on_without("Ed", party)
    expect tallies_seen_by(party.ann, party) == ["0* 1 0* 2"]
  })
}

test "a game that's called off doesn't give its elephant away, in later deals or in the scores" {
  set_time_limit(5m)

  // Ann knows the elephant, and it's her call that deals the next game.
  two_worlds.run(play_rigged, worlds => {
    party = secret_game(edit worlds, "Cy")
    picks(party.ann, party, 1)
    picks(party.bo, party, 2)
    party.ann.send(Server.moves.call_off(party.id, 1))
    expect party.cy.send(Server.moves.guess(party.id, 1, 1, 0)) fails _
    expect party.cy.send(Server.moves.ask_for_more(party.id, 1, 1)) fails _

    start_game(party, "Cy")
    finish_game(party, party.cy, [copy party.ann, copy party.bo], 2, true)
    start_game(party, "Bo")
  })
}

// TLS hides what a reply says from someone on the same Wi-Fi, but not its size. The latecomer tries
// a name for each candidate, and a compressor would treat the one that matches differently.
test "the size of what an insider is sent doesn't give the elephant away" {
  play_rigged(() => {
    party = ready_party(topic_count: 0)
    long_topics = List.filled_by(8, i => "{i}" + "x".repeat(79))
    party.ann.send(Server.topics.change(party.id, long_topics, []))
    start_game(party, "Cy")

    var sizes = List<Int>()
    for candidate in 0..candidate_count {
      bait = UserName("\":{candidate},\"")
      name = party.cy.send(Server.account.my_name())
      _ = party.cy.send(Server.account.rename(Edit.of(name, bait)))
      bo = party.bo.with_header("accept-encoding", "gzip")
      sizes.push(bo.post_call(Server.games.latest(party.id)).bytes().size)
    }

    expect sizes == List.filled(candidate_count, sizes[0])
  })
}
