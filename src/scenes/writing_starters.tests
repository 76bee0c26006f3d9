// The host's starters for each topic, through the page.
import test_tabs { BrowserTab, css }
import server/scenarios { kill }
import ../../share/topic_packs { Pack }
import ../main { play }
import ../parties { Gathering, gather }
import ../topics { give, lettered_party, letters, saved_pool, starters_of, three_of }
import ./helpers {
  correct_topic, enter_starter, enter_topic, in_an_outage, open_topics, red_starters,
  toggle_starters, twenty_seconds_apart,
}

with scenarios, test_tabs

// The pool has just "The wig", and its starters are open.
fn at_the_wig() -> (Gathering, BrowserTab) {
  party = gather()
  tab = open_topics(party)
  enter_topic(tab, "The wig")
  toggle_starters(tab, "The wig")
  (party, tab)
}

test "the host pastes and types starters, and a repeat, a long one and a fourth aren't saved" {
  play(() => {
    (party, tab) = at_the_wig()
    expect tab.texts(css(".count")) == ["0 starters"]
    expect tab.has_text(
      css(".topic-starters"),
      "would be a blunder if this topic were the elephant",
    )
    pasted = "Windy out, isn't it?\nwindy out,  isn't it?\nWho's your barber?"
    tab.paste("Starters for The wig", pasted)
    two: List<Text> = ["Windy out, isn't it?", "Who's your barber?"]
    expect starters_of(party, "The wig") == two and tab.texts(css(".own-starter")) == two

    enter_starter(tab, "The wig", "x".repeat(81))
    expect red_starters(tab) == ["x".repeat(81)] and starters_of(party, "The wig") == two
    expect tab.has_text(css(".alert"), "A starter can have 80 characters")
    tab.click(css(".own-starter.danger"))
    for key in ["backspace", "enter"] { tab.press(key) }
    three = two + ["x".repeat(80)]
    expect red_starters(tab).is_empty() and starters_of(party, "The wig") == three

    enter_starter(tab, "The wig", "Hats off!")
    expect red_starters(tab) == ["Hats off!"] and tab.texts(css(".count")) == ["3 starters"]
    expect tab.has_text(css(".alert"), "A topic holds 3 starters")

    kill()
    scenarios.start([])
    expect starters_of(party, "The wig") == three
    expect party.bo.send(Server.topics.pool(party.id)) fails e and e.kind is :forbidden
    expect party.bo.send(Server.topics.change_starters(party.id, "The wig", [], three)) fails e
      and e.kind is :forbidden
  })
}

test "a repeat takes no room, and a red fourth starter is saved once there's room" {
  play(() => {
    (party, tab) = at_the_wig()
    tab.paste("Starters for The wig", "One\nONE\nTwo\n\nThree; or so\ntwo\nFour")
    expect starters_of(party, "The wig") == ["One", "Two", "Three; or so"]
    expect red_starters(tab) == ["Four"]

    tab.click(css(".own-starter", text: "One"))
    enter_starter(tab, "The wig", "Uno")
    expect starters_of(party, "The wig") == ["Two", "Three; or so", "Uno"]
    tab.click("Remove: Two")
    expect starters_of(party, "The wig") == ["Three; or so", "Uno", "Four"]
    expect tab.count(css(".danger")) == 0
  })
}

test "a starter that didn't reach the server stays red, when closed and through other changes" {
  play(() => {
    (party, tab) = at_the_wig()
    in_an_outage(tab, () => {
      enter_starter(tab, "The wig", "Hats off!")
      toggle_starters(tab, "The wig")
    })

    expect red_starters(tab) == ["Hats off!"] and tab.texts(css(".count")) == ["0 starters"]
    for title in ["Guests", "Topics"] { tab.click(title) }
    correct_topic(tab, "The wig", "The toupee")
    expect red_starters(tab) == ["Hats off!"] and starters_of(party, "The toupee") == []
    tab.click("Try again")
    expect starters_of(party, "The toupee") == ["Hats off!"] and red_starters(tab).is_empty()
  })
}

test "a starter that's typed and removed in an outage doesn't come back" {
  play(() => {
    party = lettered_party()
    tab = open_topics(party)
    toggle_starters(tab, "D")
    tab.click("Remove: D3")
    twenty_seconds_apart(
      tab,
      () => enter_starter(tab, "D", "Oops"),
      () => tab.click("Remove: Oops"),
    )

    expect tab.texts(css(".own-starter")) == ["D1", "D2"] and tab.count(css(".danger")) == 0
    expect starters_of(party, "D") == ["D1", "D2"]
  })
}

test "a starter's red removal waits for a change to that topic's starters, and not to the pool" {
  play(() => {
    party = lettered_party()
    tab = open_topics(party)
    toggle_starters(tab, "A")
    in_an_outage(tab, () => tab.click("Remove: A1"))
    expect red_starters(tab) == ["A1"]

    enter_topic(tab, "Pear")
    expect saved_pool(party) == letters + ["Pear"]
    expect red_starters(tab) == ["A1"] and starters_of(party, "A") == three_of("A")

    enter_starter(tab, "A", "Tea?")
    expect starters_of(party, "A") == ["A2", "A3", "Tea?"] and tab.count(css(".danger")) == 0
  })
}

test "each open topic has its own field, and the arrows stay among its starters" {
  play(() => {
    party = lettered_party()
    tab = open_topics(party)
    for topic in ["A", "B"] { toggle_starters(tab, topic) }
    tab.click("Starters for B")
    for key in ["left", "home", "delete"] { tab.press(key) }
    expect starters_of(party, "B") == ["B2", "B3"] and starters_of(party, "A") == three_of("A")
    expect tab.is_focused("Starters for B") and saved_pool(party).size == 8
  })
}

test "a pack can be added for its starters, when the pool already has all of its topics" {
  play(() => {
    party = gather()
    party.ann.send(Server.topics.change(party.id, Pack.dinner_party.topics(), []))
    give(party, "The hosts are getting divorced", ["Mine"])
    tab = open_topics(party)
    tab.click("Dinner party")
    expect tab.texts(css(".count")) == ["1 starter"] + List<Text>.filled(11, "3 starters")
    expect tab.is_visible("12 of 60") and tab.is_disabled("Dinner party")
  })
}
