// The scores and past games, as the page shows them.
import test_tabs { css }
import server/scenarios
import ../guests
import ../main { play }
import ../moves { ready_party, seen_by, start_game }
import ../scores { finish_game }
import ./helpers { at_party, standings }

with scenarios, test_tabs

test "the score sheet and the guest list add up three games" {
  play(() => {
    party = ready_party()
    start_game(party, "Cy")
    finish_game(party, party.cy, [copy party.ann, copy party.bo], 4, true)
    di = party.new_guest("Di")
    start_game(party, "Di")
    finish_game(party, di, [copy party.ann, copy party.bo, copy party.cy], 2, true)
    start_game(party, "Bo")
    finish_game(party, party.bo, [copy party.ann, copy party.cy, copy di], 1, false)
    lost = seen_by(party.ann, party)
    :guessed(guess) = lost.status else panic("Bo has guessed")
    elephant = copy lost.candidates[lost.elephant else never]

    tab = at_party(party.ann, party)
    expect tab.value("Who's late?") == party.guest("Ann").id
    tab.click("Guests")
    expect tab.texts(css(".guests small"))
      == ["10 peanuts", "10 peanuts", "10 peanuts", "7 peanuts"]

    tab.click("Scores")
    expect tab.texts(css(".stats dd")) == ["10", "2 of 3", "Di", "After 2 rounds"]
    cells = tab.texts(css("tbody td"))
    expect cells[..5] == [copy elephant, "Bo", copy lost.candidates[guess], "1", "0"]
    expect cells[6..10] == ["Di", "Spot on", "2", "7"]
    expect cells[11..] == ["Cy", "Spot on", "4", "3"]

    tab.click(cells[10])
    expect tab.is_visible("Cy got it after 4 rounds! Every player gets 3 peanuts.")
    expect tab.texts(css(".tallies h3")) == ["Round 1", "Round 2", "Round 3", "Round 4"]
  })
}

test "the Scores tab lists the guests, highest first, and ties in the guest list's order" {
  play(() => {
    party = ready_party()
    abe = party.new_guest("Abe")
    tab = party.bo.open_tab("/parties/{party.id}?tab=scores")
    expect standings(tab) == ["Ann 0", "Bo 0", "Cy 0", "Abe 0"]

    start_game(party, "Cy")
    finish_game(party, party.cy, [copy party.ann, copy party.bo, copy abe], 2, true)
    party.ann.send(Server.guests.set_sitting_out(party.id, party.guest("Ann").id, true))
    start_game(party, "Cy")
    finish_game(party, party.cy, [copy party.bo, copy abe], 1, true)
    party.cy.send(Server.guests.leave(party.id))
    _ = party.new_guest("Di")
    tab.reload()
    expect standings(tab) == ["Bo 17", "Abe 17", "Ann 7", "Di 0"]
  })
}

test "a game that's going or was called off has no result, and its replay no elephant" {
  play(() => {
    party = ready_party()
    start_game(party, "Cy")
    tab = party.cy.open_tab("/parties/{party.id}/games/1")
    expect tab.texts(css(".verdict h2")) == ["Nobody has mentioned it yet"]
    party.ann.send(Server.moves.call_off(party.id, 1))
    tab.reload()
    expect tab.texts(css(".verdict h2")) == ["Let's never speak of it"]
    tab.click("Back to the party")
    tab.click("Scores")
    expect tab.has_text(css(".empty"), "No elephant has been revealed yet.")
  })
}
