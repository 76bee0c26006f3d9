import server/scenarios { TestClient }
import ./guests
import ./main { play }
import ./moves { elephant_known_to, picks, ready_party, seen_by, start_game }
import ./parties { Gathering }
import ./topics

// Plays the game that has just begun. The latecomer guesses after this many rounds.
pub fn finish_game(
  party: Gathering,
  latecomer: TestClient,
  insiders: [TestClient],
  rounds: Int,
  is_right: Bool,
) {
  number = seen_by(latecomer, party).number
  for round in 1..=rounds {
    if round > 1 {
      latecomer.send(Server.moves.ask_for_more(party.id, number, round - 1))
    }

    for insider in insiders { picks(insider, party, 0) }
  }

  elephant = elephant_known_to(insiders[0], party)
  guess = if is_right { elephant } else { (elephant + 1) % 8 }
  latecomer.send(Server.moves.guess(party.id, number, rounds, guess))
}

fn next_latecomer(party: Gathering) -> Text? {
  party.ann.send(Server.scores.board(party.id)).next_latecomer_id
}

test "each guest has the peanuts of the games that they played in" with scenarios {
  play(() => {
    party = ready_party()
    start_game(party, "Cy")
    di = party.new_guest("Di")
    finish_game(party, party.cy, [copy party.ann, copy party.bo], 1, true)
    party.bo.send(Server.guests.set_sitting_out(party.id, party.guest("Bo").id, true))
    start_game(party, "Di")
    finish_game(party, di, [copy party.ann, copy party.cy], 3, true)
    start_game(party, "Ann")
    finish_game(party, party.ann, [copy party.cy, copy di], 1, false)

    scores = di.send(Server.scores.board(party.id))
    expect scores.results.map(game => "{game.number} {game.latecomer} {game.rounds} {game.peanuts}")
      == ["3 Ann 1 0", "2 Di 3 5", "1 Cy 1 10"]
    expect ["Ann", "Bo", "Cy", "Di"].map(name => scores.peanuts_by_guest.get(party.guest(name).id))
      == [15, 10, 15, 5]
  })
}

test "the turn to be late goes round, and a game that's called off isn't a turn" with scenarios {
  play(() => {
    party = ready_party()
    start_game(party, "Cy")
    party.ann.send(Server.moves.call_off(party.id, 1))
    expect next_latecomer(party) == party.guest("Cy").id
    expect party.ann.send(Server.scores.board(party.id)).results.is_empty()

    start_game(party, "Cy")
    finish_game(party, party.cy, [copy party.ann, copy party.bo], 1, false)
    expect next_latecomer(party) == party.guest("Bo").id
    party.bo.send(Server.guests.set_sitting_out(party.id, party.guest("Bo").id, true))
    expect next_latecomer(party) == party.guest("Ann").id
  })
}

test "a revealed elephant isn't a candidate again while there are eight others" with scenarios {
  play(() => {
    party = ready_party(topic_count: 12)
    var revealed = List<Text>()
    for _ in 0..5 {
      start_game(party, "Cy")
      expect not seen_by(party.cy, party).candidates.any(topic => revealed.has(topic))
      finish_game(party, party.cy, [copy party.ann, copy party.bo], 1, false)
      revealed.push(party.cy.send(Server.scores.board(party.id)).results[0].elephant)
    }
  })
}

test "a revealed elephant is still left out once it's been retyped in capitals" with scenarios {
  play(() => {
    party = ready_party(topic_count: 9)
    start_game(party, "Cy")
    finish_game(party, party.cy, [copy party.ann, copy party.bo], 1, false)
    revealed = copy party.cy.send(Server.scores.board(party.id)).results[0].elephant
    retyped = revealed.upper_ascii()
    party.ann.send(Server.topics.change(party.id, [copy retyped], [revealed]))
    for number in 2..=6 {
      start_game(party, "Cy")
      expect not seen_by(party.cy, party).candidates.has(retyped)
      party.ann.send(Server.moves.call_off(party.id, number))
    }
  })
}
