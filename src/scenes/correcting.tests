// Correcting a topic. unsaved_changes.tests has generated mixes of that and other changes.
import test_server
import test_tabs { BrowserTab, css }
import server/scenarios { wait }
import ../main { play }
import ../moves { ready_party }
import ../parties { Gathering, gather }
import ../topics { lettered_party, letters, saved_pool, starters_of, three_of }
import ./helpers {
  correct_topic, enter_starter, enter_topic, in_an_outage, open_topics, red_starters, red_topics,
  three_topics, toggle_starters, topic_field, twenty_seconds_apart,
}

with scenarios, test_tabs

fn open_and_leave(tab: BrowserTab, topic: Str) {
  tab.click(css(".topic", text: topic))
  tab.click(css(".pool h2"))
}

// ## In the field

test "a topic that's being corrected stays saved, and Escape puts it back" {
  play(() => {
    (party, tab) = three_topics()
    tab.click(css(".topic", text: "Two"))
    expect tab.value(topic_field()) == "Two" and tab.is_focused(topic_field())
    expect tab.texts(css(".topic")) == ["One", "Three"]
    tab.type(topic_field(), "Deux")
    expect saved_pool(party) == ["One", "Two", "Three"]

    tab.press("escape")
    expect tab.value(topic_field()) == "" and tab.texts(css(".topic")) == ["One", "Two", "Three"]
    expect saved_pool(party) == ["One", "Two", "Three"]
  })
}

test "a topic that's corrected to nothing, or to a repeat, is removed" {
  play(() => {
    (party, tab) = three_topics()
    correct_topic(tab, "Two", each("", "One", "ONE"))
    expect saved_pool(party) == ["One", "Three"] and tab.texts(css(".topic")) == ["One", "Three"]
  })
}

test "removing one topic keeps the correction of another" {
  play(() => {
    (party, tab) = three_topics()
    tab.click(css(".topic", text: "Three"))
    tab.type(topic_field(), "Trois")
    tab.click("Remove: One")
    expect saved_pool(party) == ["Two", "Trois"] and tab.is_focused(topic_field())
  })
}

test "a correction can add a comma" {
  play(() => {
    party = gather()
    tab = open_topics(party)
    enter_topic(tab, "Lee is out on bail")
    tab.click(css(".topic"))
    enter_topic(tab, "Lee is out on bail, again")
    expect saved_pool(party) == ["Lee is out on bail, again"]
  })
}

// ## Pasting over a topic

test "a list that's pasted over a topic takes its place" {
  play(() => {
    party = gather()
    tab = open_topics(party)
    enter_topic(tab, "Café 🐘")
    tab.click(css(".topic"))
    tab.press("ctrl+a")
    tab.paste(topic_field(), "Yes, tea\nNo, coffee")
    expect saved_pool(party) == ["Yes, tea", "No, coffee"] and tab.value(topic_field()) == ""
  })
}

test "the first line of a list that's pasted over a topic gets its starters" {
  play(() => {
    party = lettered_party()
    tab = open_topics(party)
    tab.click(css(".topic", text: "B"))
    tab.press("ctrl+a")
    tab.paste(topic_field(), "Kiwi\nLime")
    expect saved_pool(party) == ["A", "C", "D", "E", "F", "G", "H", "Kiwi", "Lime"]
    expect starters_of(party, "Kiwi") == three_of("B") and starters_of(party, "Lime") == []
  })
}

test "a topic keeps its starters if it's one line of a list that's pasted over it" {
  play(() => {
    party = lettered_party()
    tab = open_topics(party)
    tab.click(css(".topic", text: "B"))
    tab.press("ctrl+a")
    tab.paste(topic_field(), "Kiwi\nB")
    expect starters_of(party, "B") == three_of("B") and starters_of(party, "Kiwi") == []
  })
}

// ## Its starters

test "a topic keeps its starters through a correction that's slow, too long or lost" {
  play(() => {
    party = lettered_party()
    tab = open_topics(party)
    match each("slow", "too long", "lost") {
      "slow" => {
        tab.set_network(:late_request(3s))
        correct_topic(tab, "A", "Aple")
        correct_topic(tab, "Aple", "Apple")
        wait(30s)
      }
      "too long" => {
        correct_topic(tab, "A", "x".repeat(81))
        correct_topic(tab, "x".repeat(81), "Apple")
      }
      else => {
        in_an_outage(tab, () => correct_topic(tab, "A", "Apple"))
        tab.click("Try again")
      }
    }

    expect saved_pool(party).size == 8 and starters_of(party, "Apple") == three_of("A")
  })
}

test "two corrections that are saved together each keep their own starters" {
  play(() => {
    party = lettered_party()
    tab = open_topics(party)
    in_an_outage(tab, () => correct_topic(tab, "A", "Apple"))
    correct_topic(tab, "B", "A")
    expect starters_of(party, "Apple") == three_of("A") and starters_of(party, "A") == three_of("B")
    expect saved_pool(party).size == 8
  })
}

test "starters follow a correction, and an out-of-date screen can't bring their topic back" {
  play(() => {
    party = lettered_party()
    party.ann.send(Server.topics.change_starters(party.id, "D", [], ["D3"]))
    (tab, stale) = (open_topics(party), open_topics(party))
    correct_topic(tab, "A", "Apple")
    correct_topic(tab, "B", "c")
    expect saved_pool(party).size == 7 and starters_of(party, "Apple") == three_of("A")
    expect starters_of(party, "C") == three_of("C")

    wait(2s)
    toggle_starters(stale, "D")
    stale.set_network(:offline)
    tab.click("Remove: D")
    enter_starter(stale, "D", "D4")
    stale.set_network(:ok)
    wait(30s)
    expect starters_of(party, "D") is none and red_starters(stale) == ["D4"]
    expect stale.has_text(css(".topic-starters"), "“D” is no longer in the pool")

    enter_topic(stale, "D")
    expect starters_of(party, "D") == [] and red_starters(stale).is_empty()
  })
}

test "a topic keeps its starters if it's corrected into one that's only red" {
  play(() => {
    party = lettered_party()
    tab = open_topics(party)
    in_an_outage(tab, () => enter_topic(tab, "Kiwi"))
    correct_topic(tab, "B", "Kiwi")
    expect starters_of(party, "Kiwi") == three_of("B") and saved_pool(party).size == 8
  })
}

test "a starter follows a correction that's on its way, and is red if its topic was removed" {
  play(() => {
    party = lettered_party()
    tab = open_topics(party)
    toggle_starters(tab, "A")
    tab.click("Remove: A3")
    tab.set_network(:offline)
    correction = each("Apple", "")
    correct_topic(tab, "A", correction)
    enter_starter(tab, "A", "Tea?")
    tab.set_network(:ok)
    wait(30s)
    if correction.is_empty() {
      expect red_starters(tab) == ["Tea?"] and saved_pool(party) == letters[1..]
    } else {
      expect starters_of(party, "Apple") == ["A1", "A2", "Tea?"]
    }
  })
}

test "a starter's removal is red if its topic was corrected on another device" {
  play(() => {
    party = lettered_party()
    stale = open_topics(party)
    toggle_starters(stale, "A")
    stale.set_network(:offline)
    stale.click("Remove: A1")
    party.ann.send(
      Server.topics.change(
        party.id,
        ["Apple"],
        ["A"],
        Map.of(["Apple"], it => (Text(it), Text("A"))),
      )
    )
    stale.set_network(:ok)
    wait(30s)
    expect red_starters(stale) == ["A1"]
    stale.click("Discard them")
    expect stale.count(css(".danger")) == 0
  })
}

// ## A correction that's red

test "a lost correction keeps the starters when it's made again, or its original is opened" {
  play(() => {
    party = lettered_party()
    tab = open_topics(party)
    in_an_outage(tab, () => correct_topic(tab, "B", "Kiwi"))
    expect tab.texts(css(".topic")).has("B") and red_topics(tab) == ["Kiwi"]
    expect tab.screen().contains("can't be reached")

    if each("made again", "opened") == "made again" {
      correct_topic(tab, "B", "Kiwi")
    } else {
      open_and_leave(tab, "B")
      if tab.is_visible("Try again") { tab.click("Try again") }
    }

    expect saved_pool(party) == ["A", "C", "D", "E", "F", "G", "H", "Kiwi"]
    expect starters_of(party, "Kiwi") == three_of("B") and tab.count(css(".danger")) == 0
    expect not tab.screen().contains("can't be reached")
  })
}

test "a correction that's too long still replaces its original, once that has been opened" {
  play(() => {
    party = lettered_party()
    tab = open_topics(party)
    correct_topic(tab, "B", "x".repeat(81))
    open_and_leave(tab, "B")
    correct_topic(tab, "x".repeat(81), "Kiwi")
    expect starters_of(party, "Kiwi") == three_of("B") and starters_of(party, "B") is none

    correct_topic(tab, "Kiwi", "C")
    expect saved_pool(party).size == 7 and starters_of(party, "C") == three_of("C")
  })
}

test "a correction that's too long outlasts a change of tab, and so does its original" {
  play(() => {
    party = ready_party(topic_count: 1)
    tab = open_topics(party)
    tab.click(css(".topic"))
    enter_topic(tab, "x".repeat(81))
    for title in ["Guests", "Topics"] { tab.click(title) }
    expect saved_pool(party) == ["Topic 0"] and red_topics(tab) == ["x".repeat(81)]

    tab.click(css(".topic.danger"))
    enter_topic(tab, "Shorter")
    expect saved_pool(party) == ["Shorter"] and tab.texts(css(".topic")) == ["Shorter"]
  })
}

test "a failure after a change of tab loses nothing, and what's unsaved can be discarded" {
  play(() => {
    party = ready_party(topic_count: 1)
    tab = open_topics(party)
    in_an_outage(tab, () => {
      tab.click(css(".topic"))
      enter_topic(tab, "A correction")
      tab.click("Guests")
    })

    tab.click("Topics")
    expect red_topics(tab) == ["A correction"]
    tab.click("Discard the red ones")
    expect saved_pool(party) == ["Topic 0"] and tab.texts(css(".topic")) == ["Topic 0"]
  })
}

test "a topic that's corrected twice stays until its latest correction is saved" {
  play(() => {
    party = ready_party(topic_count: 1)
    tab = open_topics(party)
    in_an_outage(tab, () => {
      tab.click(css(".topic"))
      enter_topic(tab, "First try")
    })

    correct_topic(tab, "Topic 0", "x".repeat(81))
    expect saved_pool(party) == ["Topic 0", "First try"] and red_topics(tab) == ["x".repeat(81)]
  })
}

test "a red correction becomes a new topic if its original is corrected to other words" {
  play(() => {
    party = lettered_party()
    tab = open_topics(party)
    in_an_outage(tab, () => correct_topic(tab, "B", "Kiwi"))
    expect red_topics(tab) == ["Kiwi"]

    correct_topic(tab, "B", "Lime")
    expect saved_pool(party) == ["A", "C", "D", "E", "F", "G", "H", "Kiwi", "Lime"]
    expect starters_of(party, "Lime") == three_of("B") and starters_of(party, "Kiwi") == []
    expect tab.count(css(".danger")) == 0
  })
}

test "a lost correction is red, even if the pool still has its words" {
  play(() => {
    party = lettered_party()
    tab = open_topics(party)
    in_an_outage(tab, () => {
      correct_topic(tab, "A", "Apple")
      correct_topic(tab, "B", "A")
    })

    expect red_topics(tab) == ["Apple", "A"] and saved_pool(party) == letters
    tab.click("Try again")
    expect saved_pool(party) == letters[2..] + ["Apple", "A"]
    expect starters_of(party, "Apple") == three_of("A") and starters_of(party, "A") == three_of("B")
  })
}

test "a correction waits in red, and isn't merged, if the topic that gave up its words stays" {
  play(() => {
    party = lettered_party()
    tab = open_topics(party)
    in_an_outage(tab, () => {
      correct_topic(tab, "A", "Apple")
      correct_topic(tab, "B", "A")
    })

    tab.click("Remove: Apple")
    expect red_topics(tab) == ["A"] and saved_pool(party) == letters
    expect tab.has_text(css(".pool .alert"), "One that reads the same as another waits")
    tab.click(css(".topic:not(.danger)", text: "A"))
    enter_topic(tab, "a")
    expect starters_of(party, "a") == three_of("A") and red_topics(tab) == ["A"]
    correct_topic(tab, "a", "Apricot")
    expect starters_of(party, "Apricot") == three_of("A")
    expect starters_of(party, "A") == three_of("B")
  })
}

test "a correction that turns red while it's open still replaces its original" {
  play(() => {
    party = lettered_party()
    tab = open_topics(party)
    in_an_outage(tab, () => {
      correct_topic(tab, "A", "Aple")
      tab.click(css(".topic", text: "Aple"))
    })

    enter_topic(tab, "Apple")
    expect saved_pool(party) == letters[1..] + ["Apple"] and red_topics(tab).is_empty()
    expect starters_of(party, "Apple") == three_of("A")
  })
}

// ## A second correction, while the first is on its way

test "of two corrections in an outage, the later one wins and has the starters" {
  play(() => {
    party = lettered_party()
    tab = open_topics(party)
    twenty_seconds_apart(
      tab,
      () => correct_topic(tab, "A", "Aple"),
      () => correct_topic(tab, "Aple", "Apple"),
    )

    enter_topic(tab, "Pear")
    expect saved_pool(party) == letters[1..] + ["Apple", "Pear"]
    expect starters_of(party, "Apple") == three_of("A") and tab.count(css(".danger")) == 0
  })
}

test "the later correction wins if the earlier was saved, and the page was never told" {
  play(() => {
    party = lettered_party()
    tab = open_topics(party)
    tab.set_network(:lost_reply(test_server.every_time))
    correct_topic(tab, "A", "Aple")
    wait(20s)
    correct_topic(tab, "Aple", "Apple")
    wait(each(15s, 30s, 2m))
    tab.set_network(:ok)
    wait(1m)
    enter_topic(tab, "Pear")
    expect saved_pool(party) == letters[1..] + ["Apple", "Pear"]
    expect starters_of(party, "Apple") == three_of("A")
  })
}

test "later changes win if a correction may have been saved, and the screen is out of date" {
  play(() => {
    party = lettered_party()
    tab = open_topics(party)
    toggle_starters(tab, "A")
    tab.set_network(:lost_reply(test_server.every_time), only: "/_calls/topics/")
    correct_topic(tab, "A", "Aple")
    wait(90s)
    tab.click("Remove: A1")
    correct_topic(tab, "Aple", "Apple")
    tab.set_network(:ok)
    wait(1m)
    expect saved_pool(party) == letters[1..] + ["Apple"]
    expect starters_of(party, "Apple") == ["A2", "A3"]
  })
}

// ## Any number of tries

// How a try is worded, compared with the one before.
type Wording = same | in_capitals | new | too_long

// `original` is the saved topic that has the starters, and `latest` is her newest wording of it.
type Chip = original | latest
type Act = correct(Chip, Wording) | open(Chip) | add_another | change_tab
data Try { act: Act, is_offline: Bool }

fn Wording.after(self, latest: Text, number: Int) -> Text {
  match self {
    :same => latest
    :in_capitals => latest.upper_ascii()
    :new => "Kiwi {number}"
    :too_long => "Kiwi {number}" + "!".repeat(80)
  }
}

// Returns her newest wording.
fn make_try(tab: BrowserTab, act: Act, number: Int, original: Text, latest: Text) -> Text {
  match act {
    :correct(chip, wording) => {
      correction = wording.after(latest, number)
      correct_topic(tab, if chip is :original { original } else { latest }, correction)
      return correction
    }
    :open(chip) => open_and_leave(tab, if chip is :original { original } else { latest })
    :add_another => enter_topic(tab, "Pear {number}")
    :change_tab => for title in ["Guests", "Topics"] { tab.click(title) }
  }

  latest
}

fn holders(party: Gathering) -> List<Text> {
  saved_pool(party).filter(topic => starters_of(party, topic) == three_of("B"))
}

test "whatever the tries, one topic has the starters, and in the end it's the last wording" (
  tries: [Try; 4],
) {
  set_time_limit(5m)
  play(() => {
    party = lettered_party()
    tab = open_topics(party)
    var original = "B", latest = "Kiwi"
    in_an_outage(tab, () => correct_topic(tab, original, latest))
    for number, next in tries {
      (act, was) = (next.act, copy latest)
      if next.is_offline and act is not :change_tab {
        in_an_outage(tab, () => { latest = make_try(tab, act, number, original, was) })
      } else {
        latest = make_try(tab, act, number, original, was)
      }

      expect holders(party) == [copy if red_topics(tab).has(latest) { original } else { latest }]
      original = holders(party)[0]
    }

    correct_topic(tab, latest, "Lime")
    expect holders(party) == ["Lime"] and not saved_pool(party).has(original)
  })
}
