// The host's starters for each topic, through the page.
import test_tabs { BrowserTab, css }
import server/scenarios
import ../main { play }
import ../topics { lettered_party, starters_of, three_of }
import ./hosting { open_topics, saved_pool }
import ./unsaved_topics { in_an_outage }

with scenarios, test_tabs

fn correct_topic(tab: BrowserTab, topic: Str, correction: Str) {
  tab.click(css(".topic", text: topic))
  tab.type(css("#topic-field"), correction)
  tab.press("enter")
}

test "a topic keeps its starters through a correction that's slow, too long or lost" {
  play(() => {
    party = lettered_party()
    tab = open_topics(party)
    match each("slow", "too long", "lost") {
      "slow" => {
        tab.set_network(:late_request(3s))
        correct_topic(tab, "A", "Aple")
        correct_topic(tab, "Aple", "Apple")
        scenarios.wait(30s)
      }
      "too long" => {
        correct_topic(tab, "A", "x".repeat(81))
        correct_topic(tab, "x".repeat(81), "Apple")
      }
      else => {
        in_an_outage(tab, () => correct_topic(tab, "A", "Apple"))
        tab.click("Try again")
      }
    }

    expect saved_pool(party).size == 8 and starters_of(party, "Apple") == three_of("A")
  })
}

test "two corrections that are saved together each keep their own starters" {
  play(() => {
    party = lettered_party()
    tab = open_topics(party)
    in_an_outage(tab, () => correct_topic(tab, "A", "Apple"))
    correct_topic(tab, "B", "A")
    expect starters_of(party, "Apple") == three_of("A") and starters_of(party, "A") == three_of("B")
    expect saved_pool(party).size == 8
  })
}
