// Whatever people write wraps, and can be read in full.
import test_tabs { BrowserTab, css }
import server/scenarios { wait }
import ../account { signed_up }
import ../guests
import ../main { play }
import ../moves { elephant_known_to, picks, start_game }
import ../parties { Gathering, PartyName, gather }
import ../scores { finish_game }
import ../topics { give, letters }
import ./helpers { at_party }

with scenarios, test_tabs

test "starters with long words stay in their buttons, and a long name stays in the scores" {
  set_time_limit(2m)
  play(() => {
    (party, name) = (gather(), "W".repeat(30))
    starters: List<Text> = [
      "Seen #ThrowbackThursdayWeddingEditionForever?",
      "Did you have a nice time at the wedding last week?".replace(" ", "\u{a0}"),
      "W".repeat(80),
      "Tea?",
    ]
    party.ann.send(Server.topics.change(party.id, letters, []))
    for position, starter in starters { give(party, letters[position], [copy starter]) }
    latecomer = party.new_guest(name)
    start_game(party, name)

    bo = at_party(party.bo, party)
    bo.resize(each(390, 1100), 800)
    expect bo.texts(css("button.starter")).map(text => text.replace("\u{a0}", " ")).sorted()
      == starters.map(text => text.replace("\u{a0}", " ")).sorted()
    expect not bo.overflows_horizontally(css("button.starter"))
    expect not bo.overflows_horizontally(css("html"))

    finish_game(party, latecomer, [copy party.ann, copy party.bo, copy party.cy], 1, true)
    wait(2s)
    bo.click("Scores")
    expect bo.texts(css(".stats dd")).has(name)
    expect not bo.overflows_horizontally(css(".stats dd"))
    expect not bo.overflows_horizontally(css("html"))
  })
}

// ## Every screen

// The longest text of its kind, with nowhere to break.
fn unbroken(mark: Str, length: Int) -> Text { mark + "W".repeat(length - mark.size) }

// Text for screen readers is meant to be wider than its box.
const boxes = "html, :is(button, a, label, p, li, dd, td, h1, h2, h3, .card):not(.sr-only)"

fn expect_whole(tabs: [BrowserTab]) {
  wait(2s)
  for tab in tabs {
    expect (tab.address(), tab.overflows_horizontally(css(boxes))) == (tab.address(), false)
  }
}

test "with the longest words everywhere, nothing spills out of its box on any screen" {
  set_time_limit(5m)
  width = each(390, 1100)
  play(() => {
    (ann, bo, cy, di) = (
      signed_up(unbroken("a", 30)),
      signed_up(unbroken("b", 30)),
      signed_up(unbroken("c", 30)),
      signed_up(unbroken("d", 30)),
    )
    id = ann.send(Server.parties.create(PartyName(unbroken("", 60))))
    party = Gathering { id, code: ann.send(Server.parties.show(id)).code, ann, bo, cy }
    for guest in [copy bo, copy cy, copy di] { _ = guest.send(Server.guests.join(party.code)) }
    ann.send(Server.topics.change(id, letters.map(letter => unbroken(letter, 80)), []))
    for letter in letters {
      give(party, unbroken(letter, 80), [unbroken("{letter}1", 80)])
    }

    tabs = [at_party(ann, party), at_party(cy, party)]
    for tab in tabs { tab.resize(width, 800) }
    expect_whole(tabs)

    start_game(party, unbroken("c", 30))
    picks(ann, party, 0)
    wait(2s)
    tabs[0].click("Peek at the elephant")
    expect_whole(tabs)
    for insider in [copy bo, copy di] { picks(insider, party, 1) }
    expect_whole(tabs)
    cy.send(Server.moves.guess(id, 1, 1, elephant_known_to(ann, party)))
    expect_whole(tabs)

    for title in ["Guests", "Scores", "Topics"] {
      tabs[0].click(title)
      expect_whole(tabs[..1])
    }

    for address in ["/parties/{id}/games/1", "/join/{party.code}", "/", "/account"] {
      tabs[0].visit(address)
      expect_whole(tabs[..1])
    }
  })
}
