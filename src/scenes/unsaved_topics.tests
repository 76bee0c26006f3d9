// What the host enters is either saved, or stays on the screen in red until it can be.
import test_tabs { BrowserTab, css }
import server/scenarios { wait }
import ../main { play }
import ../moves { ready_party }
import ../parties { gather }
import ./hosting { enter_topic, open_topics, saved_pool }

with scenarios, test_tabs

fn red_topics(tab: BrowserTab) -> List<Text> { tab.texts(css(".topic.danger")) }

// Lasts until the page has given up on whatever `act` sent.
fn in_an_outage(tab: BrowserTab, act: fn()) {
  tab.set_network(:offline)
  act()
  wait(1m)
  tab.set_network(:ok)
  wait(20s)
}

test "a pasted line that holds only an invisible space is a blank one" {
  play(() => {
    party = gather()
    tab = open_topics(party)
    tab.paste(css("input"), "One\n\u{200b}\nTwo")
    expect saved_pool(party) == ["One", "Two"] and tab.count(css(".topic")) == 2
  })
}

test "a list that's too big fills the pool, and the rest waits for room" {
  play(() => {
    party = gather()
    (tab, lines) = (open_topics(party), List.filled_by(62, i => "Topic {i}"))
    tab.paste(css("input"), lines.join("\n"))
    enter_topic(tab, "One more")
    expect saved_pool(party) == lines[..60]
    expect red_topics(tab) == ["Topic 60", "Topic 61", "One more"]
    expect tab.has_text(css(".alert"), "The pool is full")

    tab.click("Remove: Topic 0")
    expect saved_pool(party) == lines[1..61] and red_topics(tab) == ["Topic 61", "One more"]
  })
}

test "topics that are typed in an outage wait to be sent again" {
  play(() => {
    party = gather()
    tab = open_topics(party)
    in_an_outage(tab, () => {
      for topic in ["One", "Twoo", "Oops"] { enter_topic(tab, topic) }
      tab.click("Remove: Oops")
      tab.click(css(".topic", text: "Twoo"))
      enter_topic(tab, "Two")
    })

    expect saved_pool(party).is_empty() and red_topics(tab) == ["One", "Two"]
    tab.click("Try again")
    expect saved_pool(party) == ["One", "Two"] and tab.count(css(".danger")) == 0
  })
}

test "a correction that's too long outlasts a change of tab, and so does its original" {
  play(() => {
    party = ready_party(topic_count: 1)
    tab = open_topics(party)
    tab.click(css(".topic"))
    enter_topic(tab, "x".repeat(81))
    for title in ["Guests", "Topics"] { tab.click(title) }
    expect saved_pool(party) == ["Topic 0"] and red_topics(tab) == ["x".repeat(81)]

    tab.click(css(".topic"))
    enter_topic(tab, "Shorter")
    expect saved_pool(party) == ["Shorter"] and tab.texts(css(".topic")) == ["Shorter"]
  })
}
