// A corrected topic keeps its starters, however many tries it takes.
import test_tabs { BrowserTab, css }
import server/scenarios
import ../main { play }
import ../parties { Gathering }
import ../topics { lettered_party, saved_pool, starters_of, three_of }
import ./helpers { correct_topic, enter_topic, in_an_outage, open_topics, red_topics, topic_field }

with scenarios, test_tabs

fn open_and_leave(tab: BrowserTab, topic: Str) {
  tab.click(css(".topic", text: topic))
  tab.click(css(".pool h2"))
}

test "a lost correction keeps the starters when it's made again, or its original is opened" {
  play(() => {
    party = lettered_party()
    tab = open_topics(party)
    in_an_outage(tab, () => correct_topic(tab, "B", "Kiwi"))
    expect tab.texts(css(".topic")).has("B") and red_topics(tab) == ["Kiwi"]
    expect tab.screen().contains("can't be reached")

    if each("made again", "opened") == "made again" {
      correct_topic(tab, "B", "Kiwi")
    } else {
      open_and_leave(tab, "B")
      if tab.is_visible("Try again") { tab.click("Try again") }
    }

    expect saved_pool(party) == ["A", "C", "D", "E", "F", "G", "H", "Kiwi"]
    expect starters_of(party, "Kiwi") == three_of("B") and tab.count(css(".danger")) == 0
    expect not tab.screen().contains("can't be reached")
  })
}

test "a correction that's too long still replaces its original, once that has been opened" {
  play(() => {
    party = lettered_party()
    tab = open_topics(party)
    correct_topic(tab, "B", "x".repeat(81))
    open_and_leave(tab, "B")
    correct_topic(tab, "x".repeat(81), "Kiwi")
    expect starters_of(party, "Kiwi") == three_of("B") and starters_of(party, "B") is none

    correct_topic(tab, "Kiwi", "C")
    expect saved_pool(party).size == 7 and starters_of(party, "C") == three_of("C")
  })
}

test "a topic keeps its starters if it's one line of a list that's pasted over it" {
  play(() => {
    party = lettered_party()
    tab = open_topics(party)
    tab.click(css(".topic", text: "B"))
    tab.press("ctrl+a")
    tab.paste(topic_field(), "Kiwi\nB")
    expect starters_of(party, "B") == three_of("B") and starters_of(party, "Kiwi") == []
  })
}

test "a topic keeps its starters if it's corrected into one that's only red" {
  play(() => {
    party = lettered_party()
    tab = open_topics(party)
    in_an_outage(tab, () => enter_topic(tab, "Kiwi"))
    correct_topic(tab, "B", "Kiwi")
    expect starters_of(party, "Kiwi") == three_of("B") and saved_pool(party).size == 8
  })
}

// ## Any number of tries

// How a try is worded, compared with the one before.
type Wording = same | in_capitals | new | too_long

// `original` is the saved topic that has the starters, and `latest` is her newest wording of it.
type Chip = original | latest
type Act = correct(Chip, Wording) | open(Chip) | add_another | change_tab
data Try { act: Act, is_offline: Bool }

fn Wording.after(self, latest: Text, number: Int) -> Text {
  match self {
    :same => latest
    :in_capitals => latest.upper_ascii()
    :new => "Kiwi {number}"
    :too_long => "Kiwi {number}" + "!".repeat(80)
  }
}

// Returns her newest wording.
fn make_try(tab: BrowserTab, act: Act, number: Int, original: Text, latest: Text) -> Text {
  match act {
    :correct(chip, wording) => {
      correction = wording.after(latest, number)
      correct_topic(tab, if chip is :original { original } else { latest }, correction)
      return correction
    }
    :open(chip) => open_and_leave(tab, if chip is :original { original } else { latest })
    :add_another => enter_topic(tab, "Pear {number}")
    :change_tab => for title in ["Guests", "Topics"] { tab.click(title) }
  }

  latest
}

fn holders(party: Gathering) -> List<Text> {
  saved_pool(party).filter(topic => starters_of(party, topic) == three_of("B"))
}

test "whatever the tries, one topic has the starters, and in the end it's the last wording" (
  tries: [Try; 4],
) {
  set_time_limit(5m)
  play(() => {
    party = lettered_party()
    tab = open_topics(party)
    var original = "B", latest = "Kiwi"
    in_an_outage(tab, () => correct_topic(tab, original, latest))
    for number, next in tries {
      (act, was) = (next.act, copy latest)
      if next.is_offline and act is not :change_tab {
        in_an_outage(tab, () => { latest = make_try(tab, act, number, original, was) })
      } else {
        latest = make_try(tab, act, number, original, was)
      }

      expect holders(party) == [copy if red_topics(tab).has(latest) { original } else { latest }]
      original = holders(party)[0]
    }

    correct_topic(tab, latest, "Lime")
    expect holders(party) == ["Lime"] and not saved_pool(party).has(original)
  })
}
