// Whatever people write wraps, and can be read in full.
import test_tabs { BrowserTab, css }
import server/scenarios { wait }
import ../account { signed_up, signed_up_as }
import ../guests
import ../main { play }
import ../moves { elephant_known_to, picks, ready_party, start_game }
import ../parties { Gathering, PartyName, gather }
import ../scores { finish_game }
import ../topics { give, letters }
import ./helpers { absences, at_party, enter_topic, open_topics, refusals, toggle_starters }

with scenarios, test_tabs

fn expect_to_fit(tab: BrowserTab) {
  wait(2s)
  expect not tab.overflows_horizontally(css("html"))
}

// ## Before a game

test "a refusal with the longest names fits on a phone" {
  play(() => {
    (host, namesake) = (signed_up("W".repeat(30)), signed_up_as("W".repeat(30), "another"))
    id = host.send(Server.parties.create(PartyName("W".repeat(60))))
    tab = namesake.open_tab("/join/{host.send(Server.parties.show(id)).code}")
    tab.resize(390, 800)
    tab.click("Join the party")
    expect refusals(tab).size == 1 and not tab.overflows_horizontally(css("html"))
  })
}

test "a long topic wraps on a phone" {
  play(() => {
    tab = open_topics(gather())
    tab.resize(390, 800)
    for topic in ["Yes, ".repeat(16), "x".repeat(81)] { enter_topic(tab, topic) }
    expect not tab.overflows_horizontally(css(".chip"))
    expect not tab.overflows_horizontally(css("html"))
  })
}

test "a phone shows how many starters each topic has, however long they are" {
  play(() => {
    (party, long) = (gather(), "x".repeat(80))
    party.ann.send(Server.topics.change(party.id, [copy long, "The wig", "The will"], []))
    give(party, long, [copy long, "Two"])
    give(party, "The will", ["One"])
    tab = open_topics(party)
    tab.resize(390, 800)
    expect tab.texts(css(".count")) == ["2 starters", "0 starters", "1 starter"]
    toggle_starters(tab, long)
    expect not tab.overflows_horizontally(css(".topic-starters"))
    expect not tab.overflows_horizontally(css("html"))
  })
}

// ## In a game

test "the longest names and topics fit a phone, on every screen of a game" {
  set_time_limit(2m)
  play(() => {
    (party, name) = (ready_party(topic_count: 0), "W".repeat(30))
    long_topics = List.filled_by(8, i => "{i}" + "W".repeat(79))
    party.ann.send(Server.topics.change(party.id, long_topics, []))
    late = party.new_guest(name)
    tab = at_party(party.ann, party)
    tab.resize(390, 800)
    expect_to_fit(tab)

    start_game(party, name)
    expect_to_fit(tab)
    for insider in [copy party.ann, copy party.bo, copy party.cy] { picks(insider, party, 0) }
    expect_to_fit(tab)
    late.send(Server.moves.guess(party.id, 1, 1, (elephant_known_to(party.ann, party) + 1) % 8))
    expect_to_fit(tab)
    expect not tab.overflows_horizontally(css(".reveal"))
    tab.click("Guests")
    expect_to_fit(tab)
  })
}

test "the longest name fits a phone, in the offer, the question and what's said afterwards" {
  set_time_limit(2m)
  play(() => {
    (party, name) = (ready_party(), "W".repeat(30))
    _ = party.new_guest(name)
    start_game(party, "Cy")
    tab = at_party(party.ann, party)
    tab.resize(360, 800)
    expect_to_fit(tab)
    expect not tab.overflows_horizontally(css(".go-on"))
    tab.click("Go on without {name}")
    expect not tab.overflows_horizontally(css("dialog[open]"))
    tab.click("Go on without them")
    expect_to_fit(tab)
    finish_game(party, party.cy, [copy party.ann, copy party.bo], 1, true)
    expect_to_fit(tab)
    expect absences(tab).size == 1 and not tab.overflows_horizontally(css(".reveal"))
  })
}

test "starters with long words stay in their buttons, and a long name stays in the scores" {
  set_time_limit(2m)
  play(() => {
    (party, name) = (gather(), "W".repeat(30))
    starters: List<Text> = [
      "Seen #ThrowbackThursdayWeddingEditionForever?",
      "Did you have a nice time at the wedding last week?".replace(" ", "\u{a0}"),
      "W".repeat(80),
      "Tea?",
    ]
    party.ann.send(Server.topics.change(party.id, letters, []))
    for position, starter in starters { give(party, letters[position], [copy starter]) }
    latecomer = party.new_guest(name)
    start_game(party, name)

    bo = at_party(party.bo, party)
    bo.resize(each(390, 1100), 800)
    expect bo.texts(css("button.starter")).map(text => text.replace("\u{a0}", " ")).sorted()
      == starters.map(text => text.replace("\u{a0}", " ")).sorted()
    expect not bo.overflows_horizontally(css("button.starter"))
    expect not bo.overflows_horizontally(css("html"))

    finish_game(party, latecomer, [copy party.ann, copy party.bo, copy party.cy], 1, true)
    wait(2s)
    bo.click("Scores")
    expect bo.texts(css(".stats dd")).has(name)
    expect not bo.overflows_horizontally(css(".stats dd"))
    expect not bo.overflows_horizontally(css("html"))
  })
}

// ## Every screen

// The longest text of its kind, with nowhere to break.
fn unbroken(mark: Str, length: Int) -> Text { mark + "W".repeat(length - mark.size) }

// Text for screen readers is meant to be wider than its box.
const boxes = "html, :is(button, a, label, p, li, dd, td, h1, h2, h3, .card):not(.sr-only)"

fn expect_whole(tabs: [BrowserTab]) {
  wait(2s)
  for tab in tabs {
    expect (tab.address(), tab.overflows_horizontally(css(boxes))) == (tab.address(), false)
  }
}

test "with the longest words everywhere, nothing spills out of its box on any screen" {
  set_time_limit(5m)
  width = each(390, 1100)
  play(() => {
    (ann, bo, cy, di) = (
      signed_up(unbroken("a", 30)),
      signed_up(unbroken("b", 30)),
      signed_up(unbroken("c", 30)),
      signed_up(unbroken("d", 30)),
    )
    id = ann.send(Server.parties.create(PartyName(unbroken("", 60))))
    party = Gathering { id, code: ann.send(Server.parties.show(id)).code, ann, bo, cy }
    for guest in [copy bo, copy cy, copy di] { _ = guest.send(Server.guests.join(party.code)) }
    ann.send(Server.topics.change(id, letters.map(letter => unbroken(letter, 80)), []))
    for letter in letters {
      give(party, unbroken(letter, 80), [unbroken("{letter}1", 80)])
    }

    tabs = [at_party(ann, party), at_party(cy, party)]
    for tab in tabs { tab.resize(width, 800) }
    expect_whole(tabs)

    start_game(party, unbroken("c", 30))
    picks(ann, party, 0)
    wait(2s)
    tabs[0].click("Peek at the elephant")
    expect_whole(tabs)
    for insider in [copy bo, copy di] { picks(insider, party, 1) }
    expect_whole(tabs)
    cy.send(Server.moves.guess(id, 1, 1, elephant_known_to(ann, party)))
    expect_whole(tabs)

    for title in ["Guests", "Scores", "Topics"] {
      tabs[0].click(title)
      expect_whole(tabs[..1])
    }

    for address in ["/parties/{id}/games/1", "/join/{party.code}", "/", "/account"] {
      tabs[0].visit(address)
      expect_whole(tabs[..1])
    }
  })
}
