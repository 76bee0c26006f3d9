import sim
import tasks
import server/backend { fake_user }
import server/scenarios { TestClient, kill, wait }
import ./account { signed_up }
import ./games { GameView }
import ./main { play }
import ./parties { Gathering, gather }
import ./topics { three_of }
import ./guests
import ./state { supper }

// Returns a party that has enough guests and topics for a game.
pub fn ready_party(topic_count: Int = 12) -> Gathering {
  party = gather()
  party.ann.send(Server.topics.change(party.id, List.filled_by(topic_count, i => "Topic {i}"), []))
  party
}

pub fn start_game(party: Gathering, latecomer: Str) {
  party.ann.send(Server.moves.start(party.id, party.guest(latecomer).id))
}

// Returns a party in the first round of its first game, at which Cy is late.
pub fn party_in_play() -> Gathering {
  party = ready_party()
  start_game(party, "Cy")
  party
}

// The same, with Di as a third insider.
pub fn four_in_play() -> (Gathering, TestClient) {
  party = ready_party()
  di = party.new_guest("Di")
  start_game(party, "Cy")
  (party, di)
}

// Returns a party in its first round, and its fourth and fifth guests, Di and Ed.
pub fn five_in_play(latecomer: Str = "Cy") -> (Gathering, TestClient, TestClient) {
  party = ready_party()
  (di, ed) = (party.new_guest("Di"), party.new_guest("Ed"))
  start_game(party, latecomer)
  (party, di, ed)
}

pub fn seen_by(guest: TestClient, party: Gathering) -> GameView {
  guest.send(Server.games.latest(party.id)) else panic("there's been no game")
}

// Has the guest pick in the latest round.
pub fn picks(guest: TestClient, party: Gathering, choice: Choice) {
  seen = seen_by(guest, party)
  guest.send(Server.moves.pick(party.id, seen.number, seen.rounds.size, choice))
}

pub fn elephant_known_to(guest: TestClient, party: Gathering) -> Candidate {
  seen_by(guest, party).elephant else panic("they aren't in the know")
}

test "a game needs its host, eight topics, three players and no other game" with scenarios {
  play(() => {
    party = ready_party(topic_count: 7)
    expect start_game(party, "Cy") fails e and e.message.contains("at least 8 topics")
    party.ann.send(Server.topics.change(party.id, ["Eighth"], []))

    bo_id = party.guest("Bo").id
    party.bo.send(Server.guests.set_sitting_out(party.id, bo_id, true))
    expect start_game(party, "Cy") fails e and e.message == "A game needs 3 players."
    expect start_game(party, "Bo") fails e and e.message.contains("is sitting out")
    party.bo.send(Server.guests.set_sitting_out(party.id, bo_id, false))

    expect party.bo.send(Server.moves.start(party.id, bo_id)) fails e and e.kind is :forbidden
    start_game(party, "Cy")
    expect start_game(party, "Bo") fails e and e.message == "A game is already going."
  })
}

test "the latecomer hears two rounds, names the elephant, and everyone scores" with scenarios {
  play(() => {
    party = party_in_play()
    elephant = elephant_known_to(party.ann, party)
    expect elephant == elephant_known_to(party.bo, party)
    for round in 1..=2 {
      if round == 2 { party.cy.send(Server.moves.ask_for_more(party.id, 1, 1)) }
      picks(party.ann, party, 2)
      expect seen_by(party.cy, party).rounds[round - 1].tallies is none
      picks(party.bo, party, round)
    }

    heard = seen_by(party.cy, party)
    expect heard.rounds.map(round => (round.tallies else []).map(tally => tally.votes))
      == [[0, 1, 1, 0], [0, 0, 2, 0]]
    expect heard.elephant is none and heard.peanuts == 0
    party.cy.send(Server.moves.guess(party.id, 1, 2, elephant))
    for guest in [copy party.ann, copy party.bo, copy party.cy] {
      expect seen_by(guest, party).elephant == elephant and seen_by(guest, party).peanuts == 7
    }
  })
}

test "each move is refused to those whose move it isn't" with scenarios {
  play(() => {
    party = party_in_play()
    (onlooker, stranger) = (party.new_guest("Di"), signed_up("Ed"))
    for guest in [copy party.cy, copy onlooker] {
      expect picks(guest, party, 0) fails e and e.message == "Only this game's insiders can pick."
    }

    picks(party.ann, party, 0)
    picks(party.bo, party, 0)
    for call in [Server.moves.guess(party.id, 1, 1, 0), Server.moves.ask_for_more(party.id, 1, 1)] {
      expect party.ann.send(call) fails e and e.message.contains("Only the latecomer")
      expect onlooker.send(call) fails e and e.message.contains("Only the latecomer")
      expect stranger.send(call) fails e and e.kind is :not_found
    }

    expect party.cy.send(Server.moves.call_off(party.id, 1)) fails e and e.kind is :forbidden
  })
}

test "an onlooker can leave a game, but a player can't until it's called off" with scenarios {
  play(() => {
    party = party_in_play()
    (leaving, onlooker) = (Server.guests.leave(party.id), party.new_guest("Di"))
    onlooker.send(leaving)
    expect party.cy.send(leaving) fails e and e.message.contains("middle of their game")
    expect party.ann.send(Server.guests.remove(party.id, party.guest("Bo").id)) fails _
    party.ann.send(Server.moves.call_off(party.id, 1))
    expect picks(party.bo, party, 0) fails e and e.message == "The host has called this game off."
    party.cy.send(leaving)
  })
}

test "a removed guest can't look at a game that they played, or move in it" with scenarios {
  play(() => {
    party = party_in_play()
    party.ann.send(Server.moves.call_off(party.id, 1))
    party.ann.send(Server.guests.remove(party.id, party.guest("Bo").id))
    expect party.bo.send(Server.games.show(party.id, 1)) fails e and e.kind is :not_found
    for call in [
      Server.moves.pick(party.id, 1, 1, 0),
      Server.moves.ask_for_more(party.id, 1, 1),
      Server.moves.guess(party.id, 1, 1, 0),
      Server.moves.call_off(party.id, 1),
      Server.moves.go_on_without(party.id, 1, 1, party.guest("Ann").id),
      Server.guests.leave(party.id),
      Server.guests.make_host(party.id, party.guest("Cy").id),
    ] {
      expect party.bo.send(call) fails e and e.kind is :not_found
    }
  })
}

test "a party has room for 500 games" {
  set_time_limit(2m)
  var db = supper()
  ann = fake_user("ann")
  for number in 1..=500 {
    start(ann, edit db, "p", "cy")
    call_off(ann, edit db, "p", number)
  }

  expect start(ann, edit db, "p", "cy") fails calls.CallError(e) and e.message.contains("500 games")
}

// ## Going on without someone

// Has Ann go on without this guest, in the latest round.
pub fn goes_on_without(name: Str, party: Gathering) {
  (seen, id) = (seen_by(party.ann, party), party.guest(name).id)
  party.ann.send(Server.moves.go_on_without(party.id, seen.number, seen.rounds.size, id))
}

// Each round's tallies, with a star on those that are highlighted.
pub fn tallies_seen_by(guest: TestClient, party: Gathering) -> List<Text> {
  seen_by(guest, party).rounds.map(round => {
    tallies = round.tallies else return "open"
    tallies.map(tally => "{tally.votes}{if tally.is_neglected { "*" } else { "" }}").join(" ")
  })
}

test "a late host goes on without an insider, who then sits out and only watches" with scenarios {
  play(() => {
    (party, di, ed) = five_in_play(latecomer: "Ann")
    picks(party.bo, party, 1)
    for insider in [copy party.cy, copy di] { picks(insider, party, 3) }
    goes_on_without("Ed", party)
    expect party.guest("Ed").is_sitting_out and seen_by(ed, party).role is :onlooker
    for guest in [copy party.ann, ed] {
      expect tallies_seen_by(guest, party) == ["0* 1 0* 2"]
      expect seen_by(guest, party).elephant is none
    }

    party.ann.send(Server.guests.remove(party.id, party.guest("Ed").id))
  })
}

test "the host can go on without herself, and then without another as she watches" with scenarios {
  play(() => {
    (party, di, _) = five_in_play()
    for name in ["Ann", "Ed"] { goes_on_without(name, party) }
    expect goes_on_without("Di", party) fails e and e.message.contains("needs two insiders")
    expect not party.guest("Di").is_sitting_out
    for insider in [copy party.bo, di] { picks(insider, party, 2) }
    expect tallies_seen_by(party.ann, party) == ["0* 0* 2 0*"]
  })
}

test "a request to go on that's refused says why, and changes nothing" with scenarios {
  play(() => {
    (party, di, ed) = five_in_play()
    _ = party.new_guest("Flo")
    for insider in [copy party.ann, copy party.bo, di, ed] { picks(insider, party, 0) }
    party.cy.send(Server.moves.ask_for_more(party.id, 1, 1))
    picks(party.bo, party, 1)
    expect_refusal(party, party.bo, 2, "Ed", "Only the host can do that.")
    expect_refusal(party, party.ann, 2, "Bo", "Their pick is in")
    expect_refusal(party, party.ann, 2, "Cy", "They aren't an insider")
    expect_refusal(party, party.ann, 2, "Flo", "They aren't an insider")
    expect_refusal(party, party.ann, 1, "Ed", "This is round 2.")
    party.ann.send(Server.moves.call_off(party.id, 1))
    expect_refusal(party, party.ann, 2, "Ed", "called this game off")

    // Nor does it land in the next game, which is in that round.
    start_game(party, "Cy")
    expect_refusal(party, party.ann, 1, "Ed", "called this game off")
  })
}

fn expect_refusal(party: Gathering, sender: TestClient, round: Int, name: Str, reason: Str) {
  (game, guest_list) = (seen_by(party.ann, party), party.ann.send(Server.parties.show(party.id)))
  expect sender.send(Server.moves.go_on_without(party.id, 1, round, party.guest(name).id)) fails e
    and e.message.contains(reason)
  expect seen_by(party.ann, party) == game
  expect party.ann.send(Server.parties.show(party.id)) == guest_list
}

// ## The draw

// Whether these counts could be from equal chances. A fair draw fails less than once in a billion.
pub fn looks_fair(counts: [Int]) -> Bool {
  (expected, freedom) = (F64(counts.sum()) / F64(counts.size), F64(counts.size - 1))
  var chi_square = 0.0
  for count in counts {
    chi_square += (F64(count) - expected) * (F64(count) - expected) / expected
  }

  chi_square < freedom + 9.2 * freedom.sqrt() + 42.0
}

expect looks_fair([510, 490, 500, 480, 520, 505, 495, 500])
expect not looks_fair([700, 470, 470, 470, 470, 470, 475, 475])

test "each position and each topic is as likely to be the elephant, whatever the order dealt" {
  set_time_limit(2m)
  (ann, before) = (fake_user("ann"), supper())
  pool = topics.pool(ann, before, "p").map(topic => copy topic.text)
  var by_position = [0; 8], by_topic = [0; 8], by_first_candidate_and_position = [0; 64]
  for _ in 0..4000 {
    var db = copy before
    start(ann, edit db, "p", "cy")
    seen = games.show(ann, db, "p", 1)
    position = seen.elephant else panic("Ann is an insider")
    topic_numbers = seen.candidates.filter_map(candidate => pool.find(candidate))
    by_position[position] += 1
    by_topic[topic_numbers[position]] += 1
    by_first_candidate_and_position[topic_numbers[0] * 8 + position] += 1
  }

  expect looks_fair(by_position) and looks_fair(by_topic)
  expect looks_fair(by_first_candidate_and_position)
}

test "a topic is as likely to be a candidate with starters as without, and only those give any" {
  set_time_limit(2m)
  var before = supper(), by_topic = [0; 16]
  (ann, pool) = (fake_user("ann"), List.filled_by(16, i => "Topic {i}"))
  topics.change(ann, edit before, "p", pool, [])
  for topic in pool[8..] {
    topics.change_starters(ann, edit before, "p", topic, three_of(topic), [])
  }

  for _ in 0..1000 {
    var db = copy before
    start(ann, edit db, "p", "cy")
    seen = games.show(ann, db, "p", 1)
    for candidate in seen.candidates { by_topic[pool.find(candidate) else never] += 1 }
    for starter in seen.rounds[0].starters.filter(it => it.starts_with("Topic")) {
      expect seen.candidates.has(starter[..starter.size - 1])
    }
  }

  expect looks_fair(by_topic)
}

// ## Races and failures
// A scene is too long for `simulate` to try more than a dozen orders, so each race takes a seed,
// and gets another order for each.

test "of eight guesses that are sent at once, only one counts" (_order: sim.Seed) with scenarios {
  set_time_limit(2m)
  play(() => {
    party = party_in_play()
    picks(party.ann, party, 0)
    picks(party.bo, party, 0)
    simulate(only: [], () => {
      replies = tasks.map_index(8, i => party.cy.post_call(Server.moves.guess(party.id, 1, 1, i)))
      accepted = replies.find_where(reply => reply.status() == 200) else panic("all were refused")
      expect replies.count(reply => reply.contains("The one guess has been made")) == 7
      expect seen_by(party.cy, party).status == :guessed(accepted)
    })
  })
}

test "picks that are sent at once both count, and two asks bring one round" (_order: sim.Seed)
    with scenarios {
  set_time_limit(2m)
  play(() => {
    party = party_in_play()
    insiders = [copy party.ann, copy party.bo]
    simulate(only: [], () => {
      _ = tasks.map_index(2, i => insiders[i].post_call(Server.moves.pick(party.id, 1, 1, i)))
      _ = tasks.map_index(2, _ => party.cy.post_call(Server.moves.ask_for_more(party.id, 1, 1)))
      rounds = seen_by(party.cy, party).rounds
      expect rounds.size == 2
      expect (rounds[0].tallies else []).map(tally => tally.votes) == [1, 1, 0, 0]
    })
  })
}

test "if Ed picks just as Ann goes on without him, just one of them counts" (_order: sim.Seed)
    with scenarios {
  set_time_limit(2m)
  play(() => {
    (party, di, ed) = five_in_play()
    for insider in [copy party.ann, copy party.bo] { picks(insider, party, 0) }
    picks(di, party, 1)
    rivals = [
      ed.new_call(Server.moves.pick(party.id, 1, 1, 2)),
      party.ann.new_call(Server.moves.go_on_without(party.id, 1, 1, party.guest("Ed").id)),
    ]
    replies = simulate(only: [], () => tasks.map(rivals, call => call.send()))
    is_out = replies[1].status() == 200
    expect replies.map(reply => reply.status()) == if is_out { [403, 200] } else { [200, 400] }
    expect is_out or replies[1].contains("Their pick is in")
    expect party.guest("Ed").is_sitting_out == is_out
    for guest in [copy party.ann, copy party.bo, copy party.cy, di, ed] {
      expect tallies_seen_by(guest, party) == [if is_out { "2 1 0* 0*" } else { "2 1 1 0*" }]
      expect seen_by(guest, party).absentees.size == if is_out { 1 } else { 0 }
    }
  })
}

test "going on is saved once and whole, even if the server crashes or its disk fails"
    with scenarios {
  play(() => {
    (party, _, _) = five_in_play()
    going_on = Server.moves.go_on_without(party.id, 1, 1, party.guest("Ed").id)
    same_call = party.ann.with_header("idempotency-key", "going-on")
    _ = simulate(() => same_call.post_call(going_on))
    expect party.guest("Ed").is_sitting_out == (seen_by(party.bo, party).absentees.size == 1)
    same_call.send(going_on)
    expect party.guest("Ed").is_sitting_out and seen_by(party.bo, party).absentees.size == 1
  })
}

test "a guess is saved once, even if the server crashes or its disk fails" with scenarios {
  play(() => {
    party = party_in_play()
    picks(party.ann, party, 0)
    picks(party.bo, party, 0)
    right_guess = Server.moves.guess(party.id, 1, 1, elephant_known_to(party.ann, party))
    same_call = party.cy.with_header("idempotency-key", "the-guess")
    _ = simulate(() => same_call.post_call(right_guess))
    same_call.send(right_guess)
    expect seen_by(party.bo, party).peanuts == 10
  })
}

test "a game carries on where it was after a restart, a day later" with scenarios {
  play(() => {
    party = party_in_play()
    picks(party.ann, party, 3)
    as_it_was = seen_by(party.ann, party)
    kill()
    wait(24h)
    scenarios.start([])
    expect seen_by(party.ann, party) == as_it_was
    picks(party.bo, party, 3)
    expect seen_by(party.cy, party).rounds[0].tallies is not none
  })
}
