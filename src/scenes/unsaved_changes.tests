// The host's latest change to the pool is saved, or stays on the screen in red until it can be.
import random
import random { Rng }
import sim
import test_tabs { BrowserTab, css }
import server/scenarios { wait }
import ../main { play }
import ../moves { ready_party, seen_by }
import ../parties { Gathering, gather }
import ../topics { lettered_party, letters, saved_pool, starters_of, three_of }
import ./helpers {
  correct_topic, enter_topic, in_an_outage, open_topics, red_topics, toggle_starters, topic_field,
  twenty_seconds_apart,
}

with scenarios, test_tabs

// ## Too long, or no room

test "a topic that's too long stays on the screen, and isn't saved" {
  play(() => {
    party = gather()
    tab = open_topics(party)
    enter_topic(tab, "x".repeat(81))
    enter_topic(tab, "The will")
    expect tab.count(css(".chip")) == 2 and tab.has_text(css(".alert"), "isn't saved yet")
    expect saved_pool(party) == ["The will"]
  })
}

test "a topic with a comma that's too long stays whole, until it's shortened" {
  play(() => {
    party = gather()
    tab = open_topics(party)
    too_long = "a".repeat(40) + "," + "b".repeat(40)
    enter_topic(tab, too_long)
    expect saved_pool(party).is_empty() and red_topics(tab) == [copy too_long]
    expect tab.has_text(css(".alert"), "isn't saved yet")

    tab.click(css(".topic"))
    tab.press("backspace")
    tab.press("enter")
    expect saved_pool(party) == ["a".repeat(40) + "," + "b".repeat(39)]
    expect tab.count(css(".topic")) == 1 and tab.count(css(".danger")) == 0
  })
}

test "a list that's too big fills the pool, and the rest waits for room" {
  play(() => {
    party = gather()
    (tab, lines) = (open_topics(party), List.filled_by(62, i => "Topic {i}"))
    tab.paste(topic_field(), lines.join("\n"))
    enter_topic(tab, "One more")
    expect saved_pool(party) == lines[..60]
    expect red_topics(tab) == ["Topic 60", "Topic 61", "One more"]
    expect tab.has_text(css(".alert"), "The pool is full")

    tab.click("Remove: Topic 0")
    expect saved_pool(party) == lines[1..61] and red_topics(tab) == ["Topic 61", "One more"]
  })
}

// ## Outages

test "topics that are typed on a bad connection are all saved" {
  play(() => {
    party = gather()
    tab = open_topics(party)
    tab.set_network(each(:late_request(3s), :lost_reply(1)))
    for topic in ["One", "Two", "Three"] { enter_topic(tab, topic) }
    expect tab.count(css(".chip")) == 3
    wait(30s)
    expect saved_pool(party).sorted() == ["One", "Three", "Two"]
  })
}

test "topics that are typed in an outage wait to be sent again" {
  play(() => {
    party = gather()
    tab = open_topics(party)
    in_an_outage(tab, () => {
      for topic in ["One", "Twoo", "Oops"] { enter_topic(tab, topic) }
      tab.click("Remove: Oops")
      correct_topic(tab, "Twoo", "Two")
    })

    expect saved_pool(party).is_empty() and red_topics(tab) == ["One", "Two"]
    tab.click("Try again")
    expect saved_pool(party) == ["One", "Two"] and tab.count(css(".danger")) == 0
  })
}

test "a topic that's typed and removed in an outage doesn't come back" {
  play(() => {
    party = lettered_party()
    tab = open_topics(party)
    twenty_seconds_apart(tab, () => enter_topic(tab, "Oops"), () => tab.click("Remove: Oops"))
    expect tab.texts(css(".topic")) == letters and tab.count(css(".danger")) == 0
    expect not tab.screen().contains("Oops")

    enter_topic(tab, "Pear")
    expect saved_pool(party) == letters + ["Pear"]
  })
}

test "a change that's made late in an outage is saved when that ends, with the earlier ones" {
  play(() => {
    party = lettered_party()
    tab = open_topics(party)
    tab.set_network(:offline)
    correct_topic(tab, "A", "Apple")
    wait(20s)
    enter_topic(tab, "Pear")
    wait(15s)
    tab.set_network(:ok)
    wait(20s)
    expect saved_pool(party) == letters[1..] + ["Apple", "Pear"]
    expect not tab.screen().contains("can't be reached")
  })
}

test "a lost removal is red, until it's tried again or discarded" {
  play(() => {
    party = lettered_party()
    tab = open_topics(party)
    in_an_outage(tab, () => tab.click("Remove: A"))
    expect red_topics(tab) == ["A"] and saved_pool(party) == letters
    expect tab.has_text(css(".pool .alert"), "One that's crossed out is still to be removed.")

    (button, left) = each(("Try again", letters[1..]), ("Discard the red ones", letters[..]))
    tab.click(button)
    expect saved_pool(party) == left and tab.texts(css(".topic")) == left
    expect tab.count(css(".danger")) == 0
  })
}

test "a lost removal doesn't undo a pack that's added afterwards" {
  play(() => {
    (party, topic) = (lettered_party(), "Lee is out on bail")
    tab = open_topics(party)
    enter_topic(tab, topic)
    in_an_outage(tab, () => tab.click("Remove: {topic}"))
    tab.click("Dinner party")
    enter_topic(tab, "Pear")
    expect saved_pool(party).has(topic) and red_topics(tab).is_empty()
  })
}

test "a game that's started on a slow line is dealt from the pool as she left it" {
  play(() => {
    party = lettered_party()
    tab = open_topics(party)
    tab.set_network(:offline)
    correct_topic(tab, "A", "Aple")
    correct_topic(tab, "Aple", "Apple")
    tab.click("Game")
    tab.click("Start the game")
    tab.set_network(:ok)
    wait(30s)
    expect seen_by(party.bo, party).candidates.has("Apple")
  })
}

// ## Any evening of writing

// A chip's place from the end, where the newest are.
type Place = Int where 1 <= it <= 3
type Act = typed | pasted | corrected(Place) | removed(Place) | changed_tab
data Turn { act: Act, is_too_long: Bool, is_offline: Bool }

// Each topic that the host wants, with the saved one that it's a correction of.
type Wanted = Map<Text, Text?>

// Returns the saved topic that this one was a correction of.
fn give_up(edit wanted: Wanted, topic: Str) -> Text? {
  for other in wanted.keys() {
    if wanted[other] == topic { wanted[other] = none }
  }

  try wanted.swap_remove(topic)
}

fn take_turn(tab: BrowserTab, edit wanted: Wanted, act: Act, written: Text) {
  (chips, red) = (tab.texts(css(".topic")), red_topics(tab))
  match act {
    :typed => {
      enter_topic(tab, written)
      wanted[written] = none
    }
    :pasted => {
      tab.paste(topic_field(), "{written}\n \u{feff}\u{200b}\nAlso {written}\n")
      for line in [copy written, "Also {written}"] { wanted[line] = none }
    }
    :corrected(place) => {
      topic = chips[chips.size - place]
      correct_topic(tab, topic, written)
      earlier = give_up(edit wanted, topic)
      wanted[written] = if red.has(topic) { earlier } else { copy topic }
    }
    :removed(place) => {
      tab.click("Remove: {chips[chips.size - place]}")
      _ = give_up(edit wanted, chips[chips.size - place])
    }
    :changed_tab => for title in ["Guests", "Topics"] { tab.click(title) }
  }
}

test "whatever gets in the way, each topic is saved or else shown as unsaved" (turns: [Turn; 6]) {
  set_time_limit(5m)
  play(() => {
    party = ready_party(topic_count: 58)
    tab = open_topics(party)
    var wanted: Wanted = Map.of(saved_pool(party), topic => (topic, none))
    for number, turn in turns {
      written = "New {number}" + "!".repeat(if turn.is_too_long { 80 } else { 0 })
      if turn.is_offline and turn.act is not :changed_tab {
        in_an_outage(tab, () => take_turn(tab, edit wanted, turn.act, written))
      } else {
        take_turn(tab, edit wanted, turn.act, written)
      }

      (pool, chips, red) = (saved_pool(party), tab.texts(css(".topic")), red_topics(tab))
      for topic, original in wanted {
        expect chips.has(topic) and red.has(topic) != pool.has(topic)
        if original is some(replaced) { expect pool.has(replaced) != pool.has(topic) }
      }
    }

    if tab.is_visible("Try again") { tab.click("Try again") }
    expect saved_pool(party).size == 60 or red_topics(tab).all(topic => topic.size > 80)
  })
}

// ## Any changes, at any times

// What she writes. A is never removed, and the starters are A's. Each wording begins with its
// item's name, so its chips can be found however it has been corrected.
table Item | start: Str | chip: Str {
  a        | "A"        | ".topic"
  b        | "B"        | ".topic"
  new      | "N"        | ".topic"
  a1       | "A1"       | ".own-starter"
  a2       | "A2"       | ".own-starter"
  a4       | "A4"       | ".own-starter"
}

fn Item.is_topic(self) -> Bool { @chip == ".topic" }

fn Item.among(self, texts: [Text]) -> List<Text> { texts.filter(text => text.starts_with(@start)) }

fn Item.saved(self, party: Gathering) -> List<Text> {
  pool = party.ann.send(Server.topics.pool(party.id))
  if @is_topic() { return @among(pool.map(topic => copy topic.text)) }
  @among(pool.filter(topic => topic.text.starts_with("A")).flat_map(topic => topic.starters))
}

// Returns the field that it's written in.
fn Item.open(self, tab: BrowserTab) -> Text {
  if @is_topic() { return topic_field() }
  field = css(".topic-starters input")
  if not tab.is_visible(field) {
    toggle_starters(tab, Item.a.among(tab.texts(css(".subject")))[0])
  }

  field
}

// A topic's starters are drawn afresh when its correction is saved, so she may have to start over.
fn Item.write(self, tab: BrowserTab, was: Text?, text: Str) {
  for _ in 0..2 {
    field = @open(tab)
    rows = tab.texts(css(".subject"))
    if was is some(wording) { tab.click(css(@chip, text: wording)) }
    if tab.is_visible(field) { tab.type(field, text) }
    if @is_topic() or tab.texts(css(".subject")) == rows { break }

    // The page ignores keys that were meant for a field that has just gone.
    wait(2s)
    tab.click(@open(tab))
  }

  tab.press("enter")
}

// Removing a red correction leaves its original, so she removes that too.
fn Item.remove(self, tab: BrowserTab, wording: Str) {
  _ = @open(tab)
  tab.click("Remove: {wording}")
  for original in @among(tab.texts(css("{@chip}:not(.danger)"))) { tab.click("Remove: {original}") }
}

// Her latest wording of each item, or none if she has removed it.
type Latest = Map<Item, Text?>

fn change_one(tab: BrowserTab, edit rng: Rng, edit wanted: Latest, item: Item, number: Int) {
  if wanted[item] is some(wording) and item is not :a and rng.chance(0.4) {
    item.remove(tab, wording)
    wanted[item] = none
  } else {
    item.write(tab, wanted[item], "{item.start} v{number}")
    wanted[item] = "{item.start} v{number}"
  }
}

fn change_network(tab: BrowserTab, edit rng: Rng) {
  match rng.below(10) {
    0..=4 => tab.set_network(:offline)
    5 => tab.set_network(:lost_reply(2), optional: true)
    6 => tab.set_network(:lost_request(8), optional: true)
    else => tab.set_network(:ok)
  }
}

fn expect_saved_or_red(tab: BrowserTab, party: Gathering, wanted: Latest) {
  for item, latest in wanted {
    _ = item.open(tab)
    (saved, red) = (item.saved(party), item.among(tab.texts(css("{item.chip}.danger"))))

    // A saved wording is only red if it's still to be removed.
    expect red.all(text => text == latest or saved.has(text))
    if latest is some(wording) {
      expect (item, saved == [copy wording]) == (item, not red.has(wording))
    } else {
      expect (item, red) == (item, saved)
    }
  }
}

test "whenever outages begin and end, each latest change is saved or red, and then wins" (
  seed: sim.Seed,
) {
  set_time_limit(5m)
  play(() => {
    party = lettered_party()
    party.ann.send(Server.topics.change_starters(party.id, "A", [], ["A3"]))
    tab = open_topics(party)
    var rng = random.new(seed), item = Item.a, has_lost_b = false
    var wanted: Latest =
      Map.of(Item.all, it => (it, if it is :new | :a4 { none } else { some(Text(it.start)) }))

    for number in 0..12 {
      change_network(tab, edit rng)
      wait([0s, 1s, 8s, 20s, 35s][rng.below(5)])
      if rng.chance(0.5) { item = Item.all[rng.below(Item.all.size)] }
      change_one(tab, edit rng, edit wanted, item, number)
      if wanted[:b] is none { has_lost_b = true }
      wait([0s, 0s, 15s][rng.below(3)])
    }

    tab.set_network(:ok)
    wait(2m)
    expect_saved_or_red(tab, party, wanted)
    for card in [".pool", ".topic-starters"] {
      retry = css("{card} button", text: "Try again")
      if tab.is_visible(retry) { tab.click(retry) }
    }

    expect_saved_or_red(tab, party, wanted)
    expect tab.count(css(".chip .danger")) == 0
    if wanted[:b] is some(b) {
      expect starters_of(party, b) == if has_lost_b { [] } else { three_of("B") }
    }
  })
}
