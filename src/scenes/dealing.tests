// Whole games whose candidates have starters of their own, and the look back at them.
import test_tabs { BrowserTab, css }
import server/scenarios { TestClient, kill }
import ../games
import ../guests
import ../main { play }
import ../moves { elephant_known_to, picks, seen_by, start_game }
import ../parties { Gathering, gather }
import ../scores { finish_game }
import ../deck { by_theme }
import ../topics { give, lettered_party, letters, three_of }
import ./helpers { at_party, standings }

with scenarios, test_tabs

// Plays out the game that Cy is late for, and returns each round's starters.
fn six_rounds(party: Gathering) -> List<List<Text>> {
  finish_game(party, party.cy, [copy party.ann, copy party.bo], 6, true)
  seen_by(party.cy, party).rounds.map(round => copy round.starters)
}

fn is_from_deck(starter: Str) -> Bool { by_theme.any(theme => theme.has(starter)) }

fn in_order(rounds: [List<Text>]) -> List<Text> { rounds.flat_map(round => copy round).sorted() }

// Opens the look back at the latest game.
fn look_back(guest: TestClient, party: Gathering) -> BrowserTab {
  tab = at_party(guest, party)
  tab.click("Look back at the tallies")
  tab
}

// Each starter on the screen, with the topics that are named under it, in order.
fn named_under(tab: BrowserTab) -> Map<Text, List<Text>> {
  var named = Map<Text, List<Text>>()
  for index, starter in tab.texts(css(".words")) {
    owners = tab.texts(css("[data-round='{index / 4 + 1}'] li:nth-of-type({index % 4 + 1}) .owner"))
    named[starter] = owners.map(owner => owner.replace("The elephant: ", "")).sorted()
  }

  named
}

test "a game from the lettered pool deals each letter once in every two rounds" {
  play(() => {
    party = lettered_party()
    start_game(party, "Cy")
    rounds = six_rounds(party)
    for pair in rounds.chunks(2) {
      expect in_order(pair).map(starter => Text(starter[..1])) == letters
    }

    expect in_order(rounds) == letters.flat_map(letter => three_of(letter))
  })
}

test "a shared starter is dealt once, and the deck fills in without repeating one" {
  play(() => {
    party = gather()
    party.ann.send(Server.topics.change(party.id, letters, []))
    give(party, "A", three_of("A"))
    for (topic, starter) in [("B", "Nice day"), ("C", "nice day"), ("D", "How's work?")] {
      give(party, topic, [starter])
    }

    start_game(party, "Cy")
    rounds = six_rounds(party)
    expect rounds.map(round => round.count(starter => three_of("A").has(starter)))
      == [1, 1, 1, 0, 0, 0]
    expect rounds.map(round => round.count(starter => starter.lower_ascii() == "nice day"))
      == [1, 0, 0, 0, 0, 0]
    expect rounds.map(round => round.count(starter => starter == "How's work?"))
      == [1, 0, 0, 0, 0, 0]
    expect rounds.map(round => round.count(it => it != "How's work?" and is_from_deck(it)))
      == [1, 3, 3, 4, 4, 4]

    named = named_under(look_back(party.bo, party))
    expect named.size == 24
    for starter, owners in named {
      expected: List<Text> = match starter {
        "A1" | "A2" | "A3" => ["A"]
        "Nice day" | "nice day" => ["B", "C"]
        "How's work?" => ["D"]
        else => []
      }

      expect (starter, owners) == (starter, expected)
    }
  })
}

test "a game keeps the starters that it began with, and changes apply from the next" {
  play(() => {
    party = lettered_party()
    start_game(party, "Cy")
    party.ann.send(Server.topics.change_starters(party.id, "A", three_of("X"), three_of("A")))
    party.ann.send(Server.topics.change(party.id, ["J"], ["B"]))
    kill()
    scenarios.start([])
    expect in_order(six_rounds(party)) == letters.flat_map(letter => three_of(letter))
    expect named_under(look_back(party.cy, party)).get("B1") == ["B"]

    start_game(party, "Cy")
    rounds = six_rounds(party)
    expect in_order(rounds).filter(starter => not is_from_deck(starter))
      == (letters[2..] + ["X"]).flat_map(letter => three_of(letter))
    expect rounds.map(round => round.count(starter => is_from_deck(starter))) == [0, 0, 0, 0, 0, 3]
  })
}

// Fails if any query gives this guest one of the lettered pool's starters that the first game
// hasn't dealt.
fn expect_only_dealt(guest: TestClient, party: Gathering) {
  dealt =
    in_order(guest.send(Server.games.show(party.id, 1)).rounds.map(round => copy round.starters))
  undealt = letters.flat_map(letter => three_of(letter)).filter(starter => not dealt.has(starter))
  expect undealt.size == 16
  for reply in [
    guest.post_call(Server.games.latest(party.id)),
    guest.post_call(Server.games.show(party.id, 1)),
    guest.post_call(Server.scores.board(party.id)),
    guest.post_call(Server.parties.show(party.id)),
    guest.post_call(Server.parties.mine()),
    guest.post_call(Server.guests.invitation(party.code)),
    guest.post_call(Server.topics.pool(party.id)),
  ] {
    expect not undealt.any(starter => reply.contains("\"{starter}\""))
  }
}

test "a starter's topic is named only after the guess, and an undealt one is never sent" {
  play(() => {
    party = lettered_party()
    start_game(party, "Cy")
    di = party.new_guest("Di")
    guests = [copy party.bo, copy party.cy, copy di]
    for round in 1..=2 {
      if round == 2 { party.cy.send(Server.moves.ask_for_more(party.id, 1, 1)) }
      for insider in [copy party.ann, copy party.bo] { picks(insider, party, 0) }
    }

    for guest in guests {
      expect_only_dealt(guest, party)
      expect seen_by(guest, party).rounds.all(round => round.owners is none)
      expect guest.open_tab("/parties/{party.id}/games/1").count(css(".owner")) == 0
    }

    elephant = elephant_known_to(party.bo, party)
    party.cy.send(Server.moves.guess(party.id, 1, 2, elephant))
    for guest in guests { expect_only_dealt(guest, party) }
    tab = look_back(di, party)
    named = named_under(tab)
    expect named.all((starter, owners) => owners == [Text(starter[..1])])
    expect in_order(named.values()) == letters
    expect tab.texts(css(".of-elephant"))
      == ["The elephant: {seen_by(di, party).candidates[elephant]}"]

    tab.visit("/parties/{party.id}?tab=scores")
    expect standings(tab) == ["Ann 7", "Bo 7", "Cy 7", "Di 0"]

    start_game(party, "Cy")
    for insider in [copy party.ann, copy party.bo, copy di] { picks(insider, party, 0) }
    party.ann.send(Server.moves.call_off(party.id, 2))
    for guest in guests {
      expect seen_by(guest, party).rounds[0].owners is none
      expect named_under(look_back(guest, party)).values() == [[], [], [], []]
    }
  })
}
