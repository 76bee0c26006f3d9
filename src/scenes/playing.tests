// A game, as each of its players sees it.
import test_tabs { css }
import server/scenarios { wait }
import ../main { play }
import ../moves { four_in_play, party_in_play, picks, ready_party, seen_by, start_game }
import ../parties { Gathering }
import ./helpers { at_party, elephant_topic }

with scenarios, test_tabs

fn latest_starters(party: Gathering) -> List<Text> {
  copy (seen_by(party.ann, party).rounds.last() else never).starters
}

test "an insider peeks at the elephant, and nobody else can" {
  play(() => {
    party = party_in_play()
    onlooker = party.new_guest("Di")
    (bo, topic) = (at_party(party.bo, party), elephant_topic(party))
    expect bo.is_visible("Don't tell Cy") and bo.texts(css(".secret")) != [copy topic]
    bo.click("Peek at the elephant")
    expect bo.texts(css(".secret")) == [copy topic]
    bo.click("Hide the elephant")
    expect bo.texts(css(".secret")) != [copy topic]

    for tab in [at_party(party.cy, party), at_party(onlooker, party)] {
      expect not tab.is_visible("Peek at the elephant") and tab.count(css("button.starter")) == 0
    }
  })
}

test "a reload covers the elephant again" {
  play(() => {
    party = party_in_play()
    ann = at_party(party.ann, party)
    ann.click("Peek at the elephant")
    expect ann.texts(css(".secret")) == [elephant_topic(party)]
    ann.reload()
    expect ann.texts(css(".secret")) == ["You're in on the secret"]
  })
}

test "an insider, an onlooker and the latecomer are each told whom the game is waiting for" {
  play(() => {
    party = party_in_play()
    (bo, cy) = (at_party(party.bo, party), at_party(party.cy, party))
    di = at_party(party.new_guest("Di"), party)
    expect di.is_visible("Cy has just walked in")
      and di.is_visible("You know no more than they do.")

    bo.click(latest_starters(party)[0])
    wait(2s)
    expect bo.is_visible("Still to pick: Ann. You can change your mind until everyone has.")
    expect di.texts(css(".waiting")) == ["Still to pick: Ann."]

    picks(party.ann, party, 0)
    wait(2s)
    thinking = "Cy is thinking. Keep a straight face."
    expect bo.is_visible(thinking) and di.is_visible(thinking)
    expect cy.is_visible("Name it for 10") and not cy.is_visible(thinking)
  })
}

test "the tallies appear with the last pick, and the least picked are highlighted" {
  play(() => {
    (party, di) = four_in_play()
    (ann, cy, starters) =
      (at_party(party.ann, party), at_party(party.cy, party), latest_starters(party))
    ann.click(starters[0])
    ann.click(starters[3])
    expect ann.texts(css("[aria-pressed=true]")) == [copy starters[3]]
    picks(party.bo, party, 1)
    wait(2s)
    expect cy.is_visible("Still to pick: Di.") and cy.count(css(".votes")) == 0

    picks(di, party, 3)
    wait(2s)
    for tab in [ann, cy] {
      expect tab.texts(css(".words")) == starters
      expect tab.texts(css(".votes")) == ["0 votes", "1 vote", "0 votes", "2 votes"]
      expect tab.texts(css(".neglected .words")) == [copy starters[0], copy starters[2]]
    }

    expect (cy.attribute(css("li:nth-child(4) .bar"), "style") else "").contains("66%")
    expect ann.count(css("li:nth-child(4) .mine")) == 1 and ann.count(css(".mine")) == 1
    expect cy.count(css(".mine")) == 0
  })
}

test "when every starter has a vote, those with the fewest are still highlighted" {
  play(() => {
    party = ready_party()
    friends = ["Di", "Ed", "Flo", "Gus"].map(name => party.new_guest(name))
    start_game(party, "Cy")
    for insider in [copy party.ann, copy party.bo] { picks(insider, party, 1) }
    for i, choice in [0, 2, 2, 3] { picks(friends[i], party, choice) }

    (tab, starters) = (at_party(party.cy, party), latest_starters(party))
    expect tab.texts(css(".votes")) == ["1 vote", "2 votes", "2 votes", "1 vote"]
    expect tab.texts(css(".neglected .words")) == [copy starters[0], copy starters[3]]
    expect tab.count(css(".neglected .avoided")) == 2 and tab.count(css(".avoided")) == 2
  })
}

test "a pick that can't be sent goes back, and the insider is told" {
  play(() => {
    party = party_in_play()
    tab = at_party(party.bo, party)
    tab.set_network(:offline)
    tab.click(latest_starters(party)[0])
    expect tab.count(css("[aria-pressed=true]")) == 1
    wait(1m)
    expect tab.count(css("[aria-pressed=true]")) == 0
    expect tab.has_text(css("body"), "The server can't be reached")
  })
}

test "a change of mind that arrives after the tallies doesn't change them" {
  play(() => {
    party = party_in_play()
    (bo, starters) = (at_party(party.bo, party), latest_starters(party))
    bo.click(starters[0])
    bo.set_network(:late_request(3s))
    bo.click(starters[1])
    picks(party.ann, party, 0)
    wait(5s)
    expect bo.has_text(css("body"), "it's too late to change your pick")
    expect bo.texts(css(".votes")) == ["2 votes", "0 votes", "0 votes", "0 votes"]
  })
}

test "someone who is on another tab is told when the game is waiting for them" {
  play(() => {
    party = party_in_play()
    (bo, cy) = (at_party(party.bo, party), at_party(party.cy, party))
    for tab in [bo, cy] { tab.click("Guests") }
    expect bo.is_visible("Your move") and not cy.is_visible("Your move")
    picks(party.ann, party, 0)
    picks(party.bo, party, 0)
    wait(2s)
    expect cy.is_visible("Your move") and not bo.is_visible("Your move")
    expect cy.title() == "Your move · Supper" and bo.title() == "Supper"
  })
}
