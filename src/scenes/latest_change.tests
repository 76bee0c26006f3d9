// The host's latest change is saved or shown in red, whenever an outage ends.
import test_tabs { BrowserTab, css }
import server/scenarios { wait }
import ../main { play }
import ../topics { lettered_party, letters, starters_of, three_of }
import ./hosting { enter_topic, open_topics, saved_pool }
import ./unsaved_topics { in_an_outage, red_topics }
import ./writing_starters { correct_topic, enter_starter, toggle }

with scenarios, test_tabs

// The page gives up on a change after 30 s, so the outage may end between the two.
fn twenty_seconds_apart(tab: BrowserTab, first: fn(), second: fn()) {
  tab.set_network(:offline)
  first()
  wait(20s)
  second()
  wait(each(15s, 5s, 2m))
  tab.set_network(:ok)
  wait(1m)
}

test "of two corrections in an outage, the later one wins and has the starters" {
  play(() => {
    party = lettered_party()
    tab = open_topics(party)
    twenty_seconds_apart(
      tab,
      () => correct_topic(tab, "A", "Aple"),
      () => correct_topic(tab, "Aple", "Apple"),
    )

    enter_topic(tab, "Pear")
    expect saved_pool(party) == letters[1..] + ["Apple", "Pear"]
    expect starters_of(party, "Apple") == three_of("A") and tab.count(css(".danger")) == 0
  })
}

test "a topic that's typed and removed in an outage doesn't come back" {
  play(() => {
    party = lettered_party()
    tab = open_topics(party)
    twenty_seconds_apart(tab, () => enter_topic(tab, "Oops"), () => tab.click("Remove: Oops"))
    expect tab.texts(css(".topic")) == letters and tab.count(css(".danger")) == 0

    enter_topic(tab, "Pear")
    expect saved_pool(party) == letters + ["Pear"]
  })
}

test "a starter that's typed and removed in an outage doesn't come back" {
  play(() => {
    party = lettered_party()
    tab = open_topics(party)
    toggle(tab, "D")
    tab.click("Remove: D3")
    twenty_seconds_apart(
      tab,
      () => enter_starter(tab, "D", "Oops"),
      () => tab.click("Remove: Oops"),
    )

    expect tab.texts(css(".own-starter")) == ["D1", "D2"] and tab.count(css(".danger")) == 0
    expect starters_of(party, "D") == ["D1", "D2"]
  })
}

test "a lost correction is red, even if the pool still has its words" {
  play(() => {
    party = lettered_party()
    tab = open_topics(party)
    in_an_outage(tab, () => {
      correct_topic(tab, "A", "Apple")
      correct_topic(tab, "B", "A")
    })

    expect red_topics(tab) == ["Apple", "A"] and saved_pool(party) == letters
    tab.click("Try again")
    expect saved_pool(party) == letters[2..] + ["Apple", "A"]
    expect starters_of(party, "Apple") == three_of("A") and starters_of(party, "A") == three_of("B")
  })
}

test "a lost removal is red, until it's tried again or discarded" {
  play(() => {
    party = lettered_party()
    tab = open_topics(party)
    in_an_outage(tab, () => tab.click("Remove: A"))
    expect red_topics(tab) == ["A"] and saved_pool(party) == letters
    expect tab.has_text(css(".pool .alert"), "One that's crossed out is still to be removed.")

    (button, left) = each(("Try again", letters[1..]), ("Discard the red ones", letters[..]))
    tab.click(button)
    expect saved_pool(party) == left and tab.texts(css(".topic")) == left
    expect tab.count(css(".danger")) == 0
  })
}
