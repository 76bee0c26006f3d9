// What the host enters is either saved, or stays on the screen in red until it can be.
import test_tabs { BrowserTab, css }
import server/scenarios
import ../main { play }
import ../moves { ready_party }
import ../parties { gather }
import ../topics { saved_pool }
import ./helpers { correct_topic, enter_topic, in_an_outage, open_topics, red_topics, topic_field }

with scenarios, test_tabs

test "a pasted line that holds only an invisible space is a blank one" {
  play(() => {
    party = gather()
    tab = open_topics(party)
    tab.paste(topic_field(), "One\n\u{200b}\nTwo")
    expect saved_pool(party) == ["One", "Two"] and tab.count(css(".topic")) == 2
  })
}

test "a list that's too big fills the pool, and the rest waits for room" {
  play(() => {
    party = gather()
    (tab, lines) = (open_topics(party), List.filled_by(62, i => "Topic {i}"))
    tab.paste(topic_field(), lines.join("\n"))
    enter_topic(tab, "One more")
    expect saved_pool(party) == lines[..60]
    expect red_topics(tab) == ["Topic 60", "Topic 61", "One more"]
    expect tab.has_text(css(".alert"), "The pool is full")

    tab.click("Remove: Topic 0")
    expect saved_pool(party) == lines[1..61] and red_topics(tab) == ["Topic 61", "One more"]
  })
}

test "topics that are typed in an outage wait to be sent again" {
  play(() => {
    party = gather()
    tab = open_topics(party)
    in_an_outage(tab, () => {
      for topic in ["One", "Twoo", "Oops"] { enter_topic(tab, topic) }
      tab.click("Remove: Oops")
      correct_topic(tab, "Twoo", "Two")
    })

    expect saved_pool(party).is_empty() and red_topics(tab) == ["One", "Two"]
    tab.click("Try again")
    expect saved_pool(party) == ["One", "Two"] and tab.count(css(".danger")) == 0
  })
}

test "a correction that's too long outlasts a change of tab, and so does its original" {
  play(() => {
    party = ready_party(topic_count: 1)
    tab = open_topics(party)
    tab.click(css(".topic"))
    enter_topic(tab, "x".repeat(81))
    for title in ["Guests", "Topics"] { tab.click(title) }
    expect saved_pool(party) == ["Topic 0"] and red_topics(tab) == ["x".repeat(81)]

    tab.click(css(".topic.danger"))
    enter_topic(tab, "Shorter")
    expect saved_pool(party) == ["Shorter"] and tab.texts(css(".topic")) == ["Shorter"]
  })
}

test "a failure after a change of tab loses nothing, and what's unsaved can be discarded" {
  play(() => {
    party = ready_party(topic_count: 1)
    tab = open_topics(party)
    in_an_outage(tab, () => {
      tab.click(css(".topic"))
      enter_topic(tab, "A correction")
      tab.click("Guests")
    })

    tab.click("Topics")
    expect red_topics(tab) == ["A correction"]
    tab.click("Discard the red ones")
    expect saved_pool(party) == ["Topic 0"] and tab.texts(css(".topic")) == ["Topic 0"]
  })
}

test "a topic that's corrected twice stays until its latest correction is saved" {
  play(() => {
    party = ready_party(topic_count: 1)
    tab = open_topics(party)
    in_an_outage(tab, () => {
      tab.click(css(".topic"))
      enter_topic(tab, "First try")
    })

    correct_topic(tab, "Topic 0", "x".repeat(81))
    expect saved_pool(party) == ["Topic 0", "First try"] and red_topics(tab) == ["x".repeat(81)]
  })
}

// ## Any evening of writing

// A chip's place from the end, where the newest are.
type Place = Int where 1 <= it <= 3
type Act = typed | pasted | corrected(Place) | removed(Place) | changed_tab
data Turn { act: Act, is_too_long: Bool, is_offline: Bool }

// Each topic that the host wants, with the saved one that it's a correction of.
type Wanted = Map<Text, Text?>

// Returns the saved topic that this one was a correction of.
fn give_up(edit wanted: Wanted, topic: Str) -> Text? {
  for other in wanted.keys() {
    if wanted[other] == topic { wanted[other] = none }
  }

  try wanted.swap_remove(topic)
}

fn take_turn(tab: BrowserTab, edit wanted: Wanted, act: Act, written: Text) {
  (chips, red) = (tab.texts(css(".topic")), red_topics(tab))
  match act {
    :typed => {
      enter_topic(tab, written)
      wanted[written] = none
    }
    :pasted => {
      tab.paste(topic_field(), "{written}\n \u{feff}\u{200b}\nAlso {written}\n")
      for line in [copy written, "Also {written}"] { wanted[line] = none }
    }
    :corrected(place) => {
      topic = chips[chips.size - place]
      correct_topic(tab, topic, written)
      earlier = give_up(edit wanted, topic)
      wanted[written] = if red.has(topic) { earlier } else { copy topic }
    }
    :removed(place) => {
      tab.click("Remove: {chips[chips.size - place]}")
      _ = give_up(edit wanted, chips[chips.size - place])
    }
    :changed_tab => for title in ["Guests", "Topics"] { tab.click(title) }
  }
}

test "whatever gets in the way, each topic is saved or else shown as unsaved" (turns: [Turn; 6]) {
  set_time_limit(5m)
  play(() => {
    party = ready_party(topic_count: 58)
    tab = open_topics(party)
    var wanted: Wanted = Map.of(saved_pool(party), topic => (topic, none))
    for number, turn in turns {
      written = "New {number}" + "!".repeat(if turn.is_too_long { 80 } else { 0 })
      if turn.is_offline and turn.act is not :changed_tab {
        in_an_outage(tab, () => take_turn(tab, edit wanted, turn.act, written))
      } else {
        take_turn(tab, edit wanted, turn.act, written)
      }

      (pool, chips, red) = (saved_pool(party), tab.texts(css(".topic")), red_topics(tab))
      for topic, original in wanted {
        expect chips.has(topic) and red.has(topic) != pool.has(topic)
        if original is some(replaced) { expect pool.has(replaced) != pool.has(topic) }
      }
    }

    if tab.is_visible("Try again") { tab.click("Try again") }
    expect saved_pool(party).size == 60 or red_topics(tab).all(topic => topic.size > 80)
  })
}
