// Whole games whose candidates have starters of their own.
import server/scenarios { kill }
import ../main { play }
import ../moves { seen_by, start_game }
import ../parties { Gathering, gather }
import ../scores { finish_game }
import ../starters { by_theme }
import ../topics { give, lettered_party, letters, three_of }

with scenarios

// Plays out the game that Cy is late for, and returns each round's starters.
fn six_rounds(party: Gathering) -> List<List<Text>> {
  finish_game(party, party.cy, [copy party.ann, copy party.bo], 6, true)
  seen_by(party.cy, party).rounds.map(round => copy round.starters)
}

fn is_from_deck(starter: Str) -> Bool { by_theme.any(theme => theme.has(starter)) }

fn in_order(rounds: [List<Text>]) -> List<Text> { rounds.flat_map(round => copy round).sorted() }

test "a game from the lettered pool deals each letter once in every two rounds" {
  play(() => {
    party = lettered_party()
    start_game(party, "Cy")
    rounds = six_rounds(party)
    for pair in rounds.chunks(2) {
      expect in_order(pair).map(starter => Text(starter[..1])) == letters
    }

    expect in_order(rounds) == letters.flat_map(letter => three_of(letter))
  })
}

test "a shared starter is dealt once, and the deck fills in without repeating one" {
  play(() => {
    party = gather()
    party.ann.send(Server.topics.change(party.id, letters, []))
    give(party, "A", three_of("A"))
    for (topic, starter) in [("B", "Nice day"), ("C", "nice day"), ("D", "How's work?")] {
      give(party, topic, [starter])
    }

    start_game(party, "Cy")
    rounds = six_rounds(party)
    expect rounds.map(round => round.count(starter => three_of("A").has(starter)))
      == [1, 1, 1, 0, 0, 0]
    expect rounds.map(round => round.count(starter => starter.lower_ascii() == "nice day"))
      == [1, 0, 0, 0, 0, 0]
    expect rounds.map(round => round.count(starter => starter == "How's work?"))
      == [1, 0, 0, 0, 0, 0]
    expect rounds.map(round => round.count(it => it != "How's work?" and is_from_deck(it)))
      == [1, 3, 3, 4, 4, 4]
  })
}

test "a game keeps the starters that it began with, and changes apply from the next" {
  play(() => {
    party = lettered_party()
    start_game(party, "Cy")
    party.ann.send(Server.topics.change_starters(party.id, "A", three_of("X"), three_of("A")))
    party.ann.send(Server.topics.change(party.id, ["J"], ["B"]))
    kill()
    scenarios.start([])
    expect in_order(six_rounds(party)) == letters.flat_map(letter => three_of(letter))

    start_game(party, "Cy")
    rounds = six_rounds(party)
    expect in_order(rounds).filter(starter => not is_from_deck(starter))
      == (letters[2..] + ["X"]).flat_map(letter => three_of(letter))
    expect rounds.map(round => round.count(starter => is_from_deck(starter))) == [0, 0, 0, 0, 0, 3]
  })
}
