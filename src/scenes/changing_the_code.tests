// The host changes the invitation code, through the page.
import test_tabs { BrowserTab, css }
import server/scenarios { becomes_true, kill, start, wait }
import ../account { signed_up }
import ../guests
import ../main { play }
import ../moves { elephant_known_to, party_in_play, picks }
import ../parties { Gathering, gather }
import ../scores
import ../topics

with scenarios, test_tabs

const no_party = "No party has that code. Ask your host for a new one."

fn shown_code(tab: BrowserTab) -> Text { copy tab.texts(css(".code"))[0] }

fn saved_code(party: Gathering) -> Text { party.ann.send(Server.parties.show(party.id)).code }

test "a guest who has left is kept out by a new code, even after a restart" {
  address = each("", "?tab=guests")
  play(() => {
    party = gather()
    di = party.new_guest("Di")
    di.send(Server.guests.leave(party.id))
    link = di.open_tab("/join/{party.code}")
    ann = party.ann.open_tab("/parties/{party.id}{address}")
    bo = party.bo.open_tab("/parties/{party.id}{address}")
    expect not bo.is_visible("Change the code")
    ann.click("Change the code")
    expect ann.has_text(css("dialog"), "The old code and link will stop working.")
    ann.click("Change it")

    code = shown_code(ann)
    expect code != party.code and code.replace("-", "").size == 12
    expect becomes_true(5s, () => shown_code(bo) == code)
    ann.click("Copy the link")
    expect (ann.copied() else "").ends_with("/join/{code}")

    // Even an invitation that was already open stops showing the party.
    expect becomes_true(5s, () => link.is_visible(no_party))
    link.reload()
    expect link.is_visible(no_party) and not link.screen().contains("Supper")
    link.visit("/")
    link.type("Invitation code", party.code)
    link.click("Join")
    expect link.is_visible(no_party)
    expect signed_up("Ed").send(Server.guests.join(code)) == party.id

    kill()
    start([])
    expect di.send(Server.guests.join(party.code)) fails e and e.message == no_party
    expect di.send(Server.guests.invitation(party.code)) fails e and e.message == no_party
    expect signed_up("Flo").send(Server.guests.join(code)) == party.id
    expect party.names() == ["Ann", "Bo", "Cy", "Ed", "Flo"]
  })
}

test "only the host changes the code, once she has confirmed, and a game plays on" {
  play(() => {
    party = party_in_play()
    for insider in [copy party.ann, copy party.bo] { picks(insider, party, 0) }
    party.cy.send(Server.moves.ask_for_more(party.id, 1, 1))
    picks(party.ann, party, 1)
    pool = party.ann.send(Server.topics.pool(party.id))

    bo = party.bo.open_tab("/parties/{party.id}?tab=guests")
    expect shown_code(bo) == party.code and not bo.is_visible("Change the code")
    expect party.bo.send(Server.parties.change_code(party.id)) fails e and e.kind is :forbidden
    ann = party.ann.open_tab("/parties/{party.id}?tab=guests")
    ann.click("Change the code")
    ann.click("Cancel")
    expect saved_code(party) == party.code
    ann.click("Change the code")
    ann.click("Change it")
    expect saved_code(party) != party.code

    picks(party.bo, party, 1)
    party.cy.send(Server.moves.guess(party.id, 1, 2, elephant_known_to(party.bo, party)))
    expect party.ann.send(Server.scores.board(party.id)).peanuts_by_guest.values() == [7, 7, 7]
    expect party.ann.send(Server.topics.pool(party.id)) == pool
  })
}

test "a change whose reply is lost is made once, so a code that's been read out keeps working" {
  play(() => {
    party = gather()
    ann = party.ann.open_tab("/parties/{party.id}")
    ann.set_network(:lost_reply(1), only: "/_calls/parties/change_code")
    ann.click("Change the code")
    ann.click("Change it")
    code = saved_code(party)
    wait(20s)
    expect code != party.code and saved_code(party) == code and shown_code(ann) == code
  })
}
