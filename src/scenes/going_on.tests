// Going on without someone, as the host, the one who wandered off and everyone else see it.
import test_tabs { BrowserTab, css }
import server/scenarios { TestClient, kill, wait }
import ../guests
import ../main { play }
import ../moves { elephant_known_to, five_in_play, goes_on_without, picks, seen_by, start_game }
import ../parties { Gathering }
import ../scores { finish_game }
import ./playing { at_party }

with scenarios, test_tabs

// The round's tallies as they're drawn, with a star on each that's highlighted.
fn drawn(tab: BrowserTab, round: Int) -> Text {
  card = "[data-round='{round}']"
  (starters, highlighted) =
    (tab.texts(css("{card} .words")), tab.texts(css("{card} .neglected .words")))
  votes = tab.texts(css("{card} .votes"))
  List
    .filled_by(
      votes.size,
      i => "{votes[i].cut(' ').0}{if highlighted.has(starters[i]) { "*" } else { "" }}",
    )
    .join(" ")
}

fn absences(tab: BrowserTab) -> List<Text> { tab.texts(css(".absence")) }

test "earlier tallies stay as they were, through a restart and in the look back" {
  play(() => {
    (party, di, ed) = five_in_play()
    for choice, insider in [copy party.ann, copy party.bo, copy di, copy ed] {
      picks(insider, party, choice)
    }

    party.cy.send(Server.moves.ask_for_more(party.id, 1, 1))
    picks(party.ann, party, 0)
    goes_on_without("Ed", party)
    cy = at_party(party.cy, party)
    expect cy.is_visible("Still to pick: Bo, Di.") and drawn(cy, 2) == ""

    kill()
    scenarios.start([])
    picks(party.bo, party, 1)
    picks(di, party, 2)
    cy.reload()
    expect_both_rounds(cy)
    party.cy.send(Server.moves.guess(party.id, 1, 2, 0))
    for guest in [copy party.cy, ed] {
      tab = at_party(guest, party)
      expect absences(tab) == ["The game went on without Ed from round 2."]
      tab.click("Look back at the tallies")
      expect_both_rounds(tab)
    }
  })
}

fn expect_both_rounds(tab: BrowserTab) {
  expect (drawn(tab, 1), drawn(tab, 2)) == ("1* 1* 1* 1*", "1 1 1 0*")
  expect absences(tab) == ["The game went on without Ed from round 2."]
  for (round, share) in [(1, "25%"), (2, "33%")] {
    bar = css("[data-round='{round}'] li:first-child .bar")
    expect (tab.attribute(bar, "style") else "").contains(share)
  }
}

test "someone who comes back only watches, plays the next game, and is named after leaving" {
  play(() => {
    (party, di, ed) = five_in_play()
    others = [copy party.ann, copy party.bo, di]
    goes_on_without("Ed", party)
    tab = at_party(ed, party)
    expect_to_watch(tab, ed, party)
    tab.click("Guests")
    tab.click("Options for Ed")
    tab.click("Play from the next game")
    tab.click("Game")
    expect not party.guest("Ed").is_sitting_out
    expect_to_watch(tab, ed, party)

    finish_game(party, party.cy, others, 1, true)
    start_game(party, "Cy")
    wait(2s)
    expect tab.count(css("button.starter")) == 4 and absences(tab) == []

    goes_on_without("Ed", party)
    ed.send(Server.guests.leave(party.id))
    finish_game(party, party.cy, others, 2, true)
    look_back = party.bo.open_tab("/parties/{party.id}/games/2")
    expect absences(look_back) == ["The game went on without Ed from round 1."]
  })
}

fn expect_to_watch(tab: BrowserTab, ed: TestClient, party: Gathering) {
  expect tab.is_visible("The game went on without you")
  expect absences(tab) == ["The game went on without Ed from round 1."]
  expect not tab.is_visible("Peek at the elephant") and tab.count(css("button.starter")) == 0
  expect picks(ed, party, 0) fails e and e.message == "Only this game's insiders can pick."
}

test "leaving and joining again doesn't get someone back into the game" {
  play(() => {
    (party, _, ed) = five_in_play()
    goes_on_without("Ed", party)
    ed.send(Server.guests.leave(party.id))
    _ = ed.send(Server.guests.join(party.code))
    expect_to_watch(at_party(ed, party), ed, party)
  })
}
