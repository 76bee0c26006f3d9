// The host's choice of latecomer.
import test_tabs { BrowserTab, css }
import server/scenarios { TestClient, wait }
import ../account { joined }
import ../guests
import ../main { play }
import ../moves { ready_party, seen_by }
import ../parties { Gathering }
import ../scores { finish_game }
import ./playing { at_party }

with scenarios, test_tabs

fn party_of_four() -> (Gathering, TestClient) {
  (party, di) = (ready_party(), joined("Di"))
  _ = di.send(Server.guests.join(party.code))
  (party, di)
}

fn expect_listed(tab: BrowserTab, party: Gathering, name: Str) {
  expect (name, tab.value("Who's late?")) == (name, party.guest(name).id)
}

test "her choice lasts through changes of tab, until its game starts or they sit out" {
  play(() => {
    (party, di) = party_of_four()
    tab = at_party(party.ann, party)
    expect_listed(tab, party, "Di")
    tab.type("Who's late?", "Bo")
    for title in ["Topics", "Guests", "Scores", "Game"] { tab.click(title) }
    expect_listed(tab, party, "Bo")
    tab.click("Start the game")
    expect seen_by(party.ann, party).latecomer == "Bo"

    finish_game(party, party.bo, [copy party.ann, copy party.cy, di], 1, true)
    wait(2s)
    expect_listed(tab, party, "Di")
    tab.type("Who's late?", "Cy")
    for control in ["Guests", "Options for Cy", "Sit out from the next game", "Game"] {
      tab.click(control)
    }

    expect_listed(tab, party, "Di")
  })
}
