// A corrected topic keeps its starters, however many tries it takes.
import test_tabs { BrowserTab, css }
import server/scenarios
import ../main { play }
import ../topics { lettered_party, starters_of, three_of }
import ./hosting { enter_topic, open_topics, saved_pool }
import ./unsaved_topics { in_an_outage, red_topics }
import ./writing_starters { correct_topic }

with scenarios, test_tabs

fn open_and_leave(tab: BrowserTab, topic: Str) {
  tab.click(css(".topic", text: topic))
  tab.click(css(".pool h2"))
}

test "a lost correction keeps the starters when it's made again, or its original is opened" {
  play(() => {
    party = lettered_party()
    tab = open_topics(party)
    in_an_outage(tab, () => correct_topic(tab, "B", "Kiwi"))
    expect tab.texts(css(".topic")).has("B") and red_topics(tab) == ["Kiwi"]

    if each("made again", "opened") == "made again" {
      correct_topic(tab, "B", "Kiwi")
    } else {
      open_and_leave(tab, "B")
      if tab.is_visible("Try again") { tab.click("Try again") }
    }

    expect saved_pool(party) == ["A", "C", "D", "E", "F", "G", "H", "Kiwi"]
    expect starters_of(party, "Kiwi") == three_of("B") and tab.count(css(".danger")) == 0
  })
}

test "a correction that's too long still replaces its original, once that has been opened" {
  play(() => {
    party = lettered_party()
    tab = open_topics(party)
    correct_topic(tab, "B", "x".repeat(81))
    open_and_leave(tab, "B")
    correct_topic(tab, "x".repeat(81), "Kiwi")
    expect starters_of(party, "Kiwi") == three_of("B") and starters_of(party, "B") is none

    correct_topic(tab, "Kiwi", "C")
    expect saved_pool(party).size == 7 and starters_of(party, "C") == three_of("C")
  })
}
