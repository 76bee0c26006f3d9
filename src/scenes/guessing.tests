// The latecomer's decisions, and the reveal.
import test_tabs { BrowserTab, css }
import server/scenarios { wait }
import ../main { play }
import ../moves { party_in_play, picks, seen_by, start_game }
import ../parties { Gathering }
import ../topics { lettered_party }
import ./helpers { at_party, elephant_topic }

with scenarios, test_tabs

// Ann and Bo pick these starters, and the pages catch up.
fn tally(party: Gathering, anns: Int, bos: Int) {
  picks(party.ann, party, anns)
  picks(party.bo, party, bos)
  wait(2s)
}

fn name_it(tab: BrowserTab, topic: Str, peanuts: Int) {
  tab.click(topic)
  tab.click("Name it for {peanuts}")
  tab.click("Say it out loud")
}

fn wrong_topic(party: Gathering) -> Text {
  elephant = elephant_topic(party)
  seen_by(party.cy, party).candidates.first_where(topic => topic != elephant) else never
}

test "the latecomer asks for a second round, guesses right, and everyone sees it" {
  play(() => {
    party = party_in_play()
    (bo, cy, elephant) =
      (at_party(party.bo, party), at_party(party.cy, party), elephant_topic(party))
    expect cy.count(css(".candidate")) == 8 and cy.count(css(".decision")) == 0
    expect bo.texts(css(".candidate")) == cy.texts(css(".candidate"))
    tally(party, 0, 0)
    expect cy.is_disabled("Name it for 10") and bo.count(css(".decision")) == 0
    cy.click("Another round, for 7")
    expect cy.is_visible("Playing for 7 peanuts each") and cy.count(css(".decision")) == 0
    expect cy.texts(css(".stakes .lost")) == ["10"] and cy.texts(css(".stakes .current")) == ["7"]

    tally(party, 1, 2)
    expect cy.texts(css(".tallies h3")) == ["Round 2", "Round 1"]
    expect cy.texts(css(".votes")).map(votes => Text(votes[..1])).join("") == "01102000"
    name_it(cy, elephant, 7)
    wait(2s)
    expect cy.is_visible("You got it after 2 rounds! Every player gets 7 peanuts.")
    expect bo.is_visible("Cy got it after 2 rounds! Every player gets 7 peanuts.")
    expect bo.texts(css(".verdict h2")) == [elephant]
  })
}

test "a wrong guess shows the real elephant, and scores nothing" {
  play(() => {
    party = party_in_play()
    (cy, wrong) = (at_party(party.cy, party), wrong_topic(party))
    tally(party, 0, 1)
    name_it(cy, wrong, 10)
    expect cy.texts(css(".verdict h2")) == [elephant_topic(party)]
    expect cy.is_visible("You blurted out “{wrong}” after 1 round. No peanuts for anyone.")
  })
}

test "ruling a candidate out unchooses it, and Not yet keeps the guess" {
  play(() => {
    party = party_in_play()
    (cy, wrong) = (at_party(party.cy, party), wrong_topic(party))
    tally(party, 0, 1)
    cy.click(wrong)
    cy.click("Name it for 10")
    cy.click("Not yet")
    expect seen_by(party.cy, party).status is :playing

    cy.click("Rule out {wrong}")
    expect cy.is_disabled("Name it for 10")
    cy.click("Guests")
    cy.click("Game Your move")
    expect cy.texts(css(".ruled-out .candidate")) == [copy wrong]
    cy.click("Bring back {wrong}")
    expect cy.count(css(".ruled-out")) == 0
  })
}

test "a reload brings back the candidates that were ruled out" {
  play(() => {
    party = lettered_party()
    start_game(party, "Cy")
    cy = at_party(party.cy, party)
    cy.click("Rule out A")
    expect cy.texts(css(".ruled-out .candidate")) == ["A"]
    cy.reload()
    expect cy.count(css(".candidate")) == 8 and cy.count(css(".ruled-out")) == 0
  })
}

test "after the sixth round, the latecomer can only guess" {
  play(() => {
    party = party_in_play()
    cy = at_party(party.cy, party)
    for next_prize in [7, 5, 3, 2, 1] {
      tally(party, 0, 1)
      cy.click("Another round, for {next_prize}")
    }

    tally(party, 0, 1)
    expect cy.texts(css(".decision button")) == ["Name it for 1"]
    expect Set.of(cy.texts(css(".words"))).size == 24
    expect party.cy.send(Server.moves.ask_for_more(party.id, 1, 6)) fails e
      and e.message.contains("last round")
  })
}

test "a lost reply costs the latecomer neither a second round nor their guess" {
  play(() => {
    party = party_in_play()
    cy = at_party(party.cy, party)
    tally(party, 0, 1)
    cy.set_network(:lost_reply(1), only: "/_calls/moves/ask_for_more")
    cy.click("Another round, for 7")
    wait(20s)
    tally(party, 0, 1)
    cy.set_network(:lost_reply(1), only: "/_calls/moves/guess")
    name_it(cy, elephant_topic(party), 7)
    wait(20s)
    expect cy.has_text(css(".outcome"), "7 peanuts") and not cy.has_text(css("body"), "one guess")
  })
}

test "a guess for ten isn't taken for seven, if another device asks for a round first" {
  play(() => {
    party = party_in_play()
    cy = at_party(party.cy, party)
    tally(party, 0, 1)
    cy.set_network(:late_request(5s), only: "/_calls/moves/guess")
    name_it(cy, elephant_topic(party), 10)
    party.cy.send(Server.moves.ask_for_more(party.id, 1, 1))
    tally(party, 0, 1)
    wait(5s)
    expect seen_by(party.cy, party).status is :playing
    expect cy.has_text(css("body"), "The conversation has moved on. This is round 2.")
  })
}
