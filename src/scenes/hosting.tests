// Starting a game and calling one off, through the page.
import test_tabs { css }
import server/scenarios { wait }
import ../guests
import ../main { play }
import ../moves { party_in_play, seen_by }
import ../parties { gather }

with scenarios, test_tabs

test "the lobby says what a game still needs, and only the host is offered the start" {
  play(() => {
    party = gather()
    party.cy.send(Server.guests.set_sitting_out(party.id, party.guest("Cy").id, true))
    (ann, bo) =
      (party.ann.open_tab("/parties/{party.id}"), party.bo.open_tab("/parties/{party.id}"))
    expect ann.texts(css(".needs li")) == ["2 players, and it takes 3", "0 topics, and it takes 8"]
    ann.click("Add topics")
    ann.click("Office party")
    ann.click("On to the game")
    expect not ann.is_visible("Start the game")

    _ = party.new_guest("Di")
    wait(2s)
    expect bo.texts(css(".needs li")) == ["3 players", "12 topics"]
    expect bo.is_visible("Waiting for Ann to start the game.")
      and not bo.is_visible("Start the game")
    ann.click("Start the game")
    expect seen_by(party.ann, party).latecomer == "Di"
  })
}

test "only the host is offered to call a game off" {
  play(() => {
    party = party_in_play()
    expect not party.bo.open_tab("/parties/{party.id}").is_visible("Call this game off")
    tab = party.ann.open_tab("/parties/{party.id}")
    tab.click("Call this game off")
    tab.click("Call it off")
    expect tab.is_visible("Start the game")
  })
}
