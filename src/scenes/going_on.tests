// Going on without someone, as the host, the one who wandered off and everyone else see it.
import test_tabs { BrowserTab, css }
import server/scenarios { TestClient, kill, wait }
import ../guests
import ../main { play }
import ../moves {
  elephant_known_to, five_in_play, goes_on_without, party_in_play, picks, seen_by, start_game,
}
import ../parties { Gathering }
import ../scores { finish_game }
import ./helpers { absences, at_party, standings }

with scenarios, test_tabs

// The round's tallies as they're drawn, with a star on each that's highlighted.
fn drawn(tab: BrowserTab, round: Int) -> Text {
  card = "[data-round='{round}']"
  (starters, highlighted) =
    (tab.texts(css("{card} .words")), tab.texts(css("{card} .neglected .words")))
  votes = tab.texts(css("{card} .votes"))
  List
    .filled_by(
      votes.size,
      i => "{votes[i].cut(' ').0}{if highlighted.has(starters[i]) { "*" } else { "" }}",
    )
    .join(" ")
}

fn offers(tab: BrowserTab) -> List<Text> { tab.texts(css(".go-on button")) }

test "the host backs out and then confirms, and the game is played out without Ed" {
  play(() => {
    (party, di, ed) = five_in_play()
    tabs =
      [copy party.ann, copy party.bo, copy party.cy, copy ed].map(guest => at_party(guest, party))
    ann = tabs[0]
    expect offers(ann) == ["Ann", "Bo", "Di", "Ed"].map(name => "Go on without {name}")
    for insider in [copy party.ann, copy party.bo] { picks(insider, party, 0) }
    picks(di, party, 1)
    wait(2s)
    expect tabs.map(tab => offers(tab)) == [["Go on without Ed"], [], [], []]

    as_it_was = seen_by(party.ann, party)
    ann.click("Go on without Ed")
    ann.click("Keep waiting")
    expect seen_by(party.ann, party) == as_it_was and not party.guest("Ed").is_sitting_out
    ann.click("Go on without Ed")
    ann.click("Go on without them")
    wait(2s)
    for tab in tabs {
      expect drawn(tab, 1) == "2 1 0* 0*" and offers(tab) == []
      expect absences(tab) == ["The game went on without Ed from round 1."]
    }

    party.cy.send(Server.moves.ask_for_more(party.id, 1, 1))
    for insider in [copy party.ann, copy party.bo, di] { picks(insider, party, 3) }
    party.cy.send(Server.moves.guess(party.id, 1, 2, elephant_known_to(party.ann, party)))
    wait(2s)
    ann.click("Scores")
    expect standings(ann) == ["Ann 7", "Bo 7", "Cy 7", "Di 7", "Ed 0"]
    expect party.guest("Ed").is_sitting_out
    start_game(party, "Cy")
    expect seen_by(ed, party).insiders.map(insider => insider.name) == ["Ann", "Bo", "Di"]
  })
}

test "a host who is late or watching is offered it too" {
  is_late = each(true, false)
  play(() => {
    (party, di, _) = five_in_play(latecomer: if is_late { "Ann" } else { "Cy" })
    flo = party.new_guest("Flo")
    if not is_late {
      party.ann.send(Server.guests.make_host(party.id, party.guest("Flo").id))
    }

    picks(party.bo, party, 1)
    for insider in [if is_late { copy party.cy } else { copy party.ann }, di] {
      picks(insider, party, 3)
    }

    tab = at_party(if is_late { copy party.ann } else { flo }, party)
    tab.click("Go on without Ed")
    tab.click("Go on without them")
    expect drawn(tab, 1) == "0* 1 0* 2" and not tab.is_visible("Peek at the elephant")
  })
}

test "with two insiders, the host is told why she can't go on without one" {
  play(() => {
    party = party_in_play()
    tab = at_party(party.ann, party)
    expect offers(tab) == [] and tab.has_text(css(".board"), "A game needs two insiders")
  })
}

test "if he picks while she's being asked, he plays on and she's told why, even a round later" {
  (has_moved_on, reason) = each((false, "Their pick is in"), (true, "This is round 2."))
  play(() => {
    (party, di, ed) = five_in_play()
    for insider in [copy party.ann, copy party.bo] { picks(insider, party, 0) }
    picks(di, party, 1)
    ann = at_party(party.ann, party)
    ann.click("Go on without Ed")
    picks(ed, party, 2)
    if has_moved_on { party.cy.send(Server.moves.ask_for_more(party.id, 1, 1)) }
    wait(2s)
    ann.click("Go on without them")
    expect ann.has_text(css("body"), reason)
    expect drawn(ann, 1) == "2 1 1 0*" and absences(ann) == []
    expect not party.guest("Ed").is_sitting_out
  })
}

test "a request whose reply is lost is sent again, and counts once" {
  play(() => {
    (party, _, _) = five_in_play()
    ann = at_party(party.ann, party)
    ann.click("Go on without Ed")
    ann.set_network(:lost_reply(1))
    ann.click("Go on without them")
    wait(1m)
    expect absences(ann) == ["The game went on without Ed from round 1."]
    expect not ann.has_text(css("body"), "aren't an insider")
  })
}

test "earlier tallies stay as they were, through a restart and in the look back" {
  play(() => {
    (party, di, ed) = five_in_play()
    for choice, insider in [copy party.ann, copy party.bo, copy di, copy ed] {
      picks(insider, party, choice)
    }

    party.cy.send(Server.moves.ask_for_more(party.id, 1, 1))
    picks(party.ann, party, 0)
    goes_on_without("Ed", party)
    cy = at_party(party.cy, party)
    expect cy.is_visible("Still to pick: Bo, Di.") and drawn(cy, 2) == ""

    kill()
    scenarios.start([])
    picks(party.bo, party, 1)
    picks(di, party, 2)
    cy.reload()
    expect_both_rounds(cy)
    party.cy.send(Server.moves.guess(party.id, 1, 2, 0))
    for guest in [copy party.cy, ed] {
      tab = at_party(guest, party)
      expect absences(tab) == ["The game went on without Ed from round 2."]
      tab.click("Look back at the tallies")
      expect_both_rounds(tab)
    }
  })
}

fn expect_both_rounds(tab: BrowserTab) {
  expect (drawn(tab, 1), drawn(tab, 2)) == ("1* 1* 1* 1*", "1 1 1 0*")
  expect absences(tab) == ["The game went on without Ed from round 2."]
  for (round, share) in [(1, "25%"), (2, "33%")] {
    bar = css("[data-round='{round}'] li:first-child .bar")
    expect (tab.attribute(bar, "style") else "").contains(share)
  }
}

test "someone who comes back only watches, plays the next game, and is named after leaving" {
  play(() => {
    (party, di, ed) = five_in_play()
    others = [copy party.ann, copy party.bo, di]
    goes_on_without("Ed", party)
    tab = at_party(ed, party)
    expect_to_watch(tab, ed, party)
    tab.click("Guests")
    tab.click("Options for Ed")
    tab.click("Play from the next game")
    tab.click("Game")
    expect not party.guest("Ed").is_sitting_out
    expect_to_watch(tab, ed, party)

    finish_game(party, party.cy, others, 1, true)
    start_game(party, "Cy")
    wait(2s)
    expect tab.count(css("button.starter")) == 4 and absences(tab) == []

    goes_on_without("Ed", party)
    ed.send(Server.guests.leave(party.id))
    finish_game(party, party.cy, others, 2, true)
    look_back = party.bo.open_tab("/parties/{party.id}/games/2")
    expect absences(look_back) == ["The game went on without Ed from round 1."]
  })
}

fn expect_to_watch(tab: BrowserTab, ed: TestClient, party: Gathering) {
  expect tab.is_visible("The game went on without you")
  expect absences(tab) == ["The game went on without Ed from round 1."]
  expect not tab.is_visible("Peek at the elephant") and tab.count(css("button.starter")) == 0
  expect picks(ed, party, 0) fails e and e.message == "Only this game's insiders can pick."
}

test "leaving and joining again doesn't get someone back into the game" {
  play(() => {
    (party, _, ed) = five_in_play()
    goes_on_without("Ed", party)
    ed.send(Server.guests.leave(party.id))
    _ = ed.send(Server.guests.join(party.code))
    expect_to_watch(at_party(ed, party), ed, party)
  })
}
