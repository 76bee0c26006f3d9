// What a game keeps secret, and from whom.
import server/scenarios { TestClient, anonymous }
import server/two_worlds
import ./guests
import ./main { play }
import ./moves {
  elephant_known_to, four_in_play, party_in_play, picks, ready_party, seen_by, start_game,
}

test "neither a late host nor an onlooker is shown the elephant before the guess" with scenarios {
  play(() => {
    party = ready_party()
    start_game(party, "Ann")
    onlooker = party.new_guest("Di")
    picks(party.bo, party, 0)
    picks(party.cy, party, 1)
    for guest in [copy party.ann, copy onlooker] {
      expect guest.send(Server.games.show(party.id, 1)).elephant is none
    }

    party.ann.send(Server.moves.guess(party.id, 1, 1, 0))
    expect seen_by(onlooker, party).elephant == elephant_known_to(party.bo, party)
  })
}

test "a game that's called off never shows the latecomer its elephant" with scenarios {
  play(() => {
    party = party_in_play()
    party.ann.send(Server.moves.call_off(party.id, 1))
    start_game(party, "Bo")
    expect party.cy.send(Server.games.show(party.id, 1)).elephant is none
  })
}

// With a fair draw, 120 games would miss a position about once in a million runs.
test "the elephant can be at any position among the candidates" with scenarios {
  set_time_limit(2m)
  play(() => {
    party = ready_party()
    var positions = Set<Int>()
    for number in 1..=120 {
      start_game(party, "Cy")
      positions.add(elephant_known_to(party.ann, party))
      party.ann.send(Server.moves.call_off(party.id, number))
      if positions.size == 8 { break }
    }

    expect positions.size == 8
  })
}

// Each of these plays a scene twice, changing only a secret, and fails if any route then sends an
// outsider something different.
test "nobody can tell what an insider has picked while the round is open" with scenarios {
  set_time_limit(5m)

  // With three insiders, no outsider's one pick brings the tallies, which are meant to differ.
  two_worlds.run(play, worlds => {
    (party, di) = four_in_play()
    outsiders = [copy party.ann, copy party.bo, copy party.cy, anonymous()]
    _ = worlds.secretly_either(
      owner: di,
      outsiders: outsiders,
      () => di.post_call(Server.moves.pick(party.id, 1, 1, 0)),
      () => di.post_call(Server.moves.pick(party.id, 1, 1, 3)),
    )

    // two_worlds only tries the writes that it can get to work, so the rest are sent here.
    for call in [
      Server.guests.remove(party.id, party.guest("Di").id),
      Server.moves.ask_for_more(party.id, 1, 1),
      Server.moves.guess(party.id, 1, 1, 0),
    ] {
      for outsider in outsiders { expect outsider.send(call) fails _ }
    }
  })
}

test "the tallies don't show who picked what, even once the game is over" with scenarios {
  set_time_limit(5m)
  two_worlds.run(play, worlds => {
    (party, di) = four_in_play()
    picks(party.ann, party, 1)
    _ = worlds.secretly_either(
      owner: di,
      outsiders: [copy party.ann, copy party.cy],
      () => {
        party.bo.send(Server.moves.pick(party.id, 1, 1, 3))
        di.post_call(Server.moves.pick(party.id, 1, 1, 0))
      },
      () => {
        party.bo.send(Server.moves.pick(party.id, 1, 1, 0))
        di.post_call(Server.moves.pick(party.id, 1, 1, 3))
      },
    )

    party.cy.send(Server.moves.ask_for_more(party.id, 1, 1))
    for insider in [copy party.ann, copy party.bo, di] { picks(insider, party, 1) }
    party.cy.send(Server.moves.guess(party.id, 1, 2, 0))
  })
}
