// The host's latest change is saved or shown in red, whenever an outage ends.
import random
import random { Rng }
import sim
import test_server
import test_tabs { BrowserTab, css }
import server/scenarios { wait }
import ../main { play }
import ../moves { seen_by }
import ../parties { Gathering }
import ../topics { lettered_party, letters, saved_pool, starters_of, three_of }
import ./helpers {
  correct_topic, enter_starter, enter_topic, in_an_outage, open_topics, red_starters, red_topics,
  toggle_starters, topic_field,
}

with scenarios, test_tabs

// The page gives up on a change after 30 s, so the outage may end between the two.
fn twenty_seconds_apart(tab: BrowserTab, first: fn(), second: fn()) {
  tab.set_network(:offline)
  first()
  wait(20s)
  second()
  wait(each(15s, 5s, 2m))
  tab.set_network(:ok)
  wait(1m)
}

test "of two corrections in an outage, the later one wins and has the starters" {
  play(() => {
    party = lettered_party()
    tab = open_topics(party)
    twenty_seconds_apart(
      tab,
      () => correct_topic(tab, "A", "Aple"),
      () => correct_topic(tab, "Aple", "Apple"),
    )

    enter_topic(tab, "Pear")
    expect saved_pool(party) == letters[1..] + ["Apple", "Pear"]
    expect starters_of(party, "Apple") == three_of("A") and tab.count(css(".danger")) == 0
  })
}

test "a topic that's typed and removed in an outage doesn't come back" {
  play(() => {
    party = lettered_party()
    tab = open_topics(party)
    twenty_seconds_apart(tab, () => enter_topic(tab, "Oops"), () => tab.click("Remove: Oops"))
    expect tab.texts(css(".topic")) == letters and tab.count(css(".danger")) == 0
    expect not tab.screen().contains("Oops")

    enter_topic(tab, "Pear")
    expect saved_pool(party) == letters + ["Pear"]
  })
}

test "a starter that's typed and removed in an outage doesn't come back" {
  play(() => {
    party = lettered_party()
    tab = open_topics(party)
    toggle_starters(tab, "D")
    tab.click("Remove: D3")
    twenty_seconds_apart(
      tab,
      () => enter_starter(tab, "D", "Oops"),
      () => tab.click("Remove: Oops"),
    )

    expect tab.texts(css(".own-starter")) == ["D1", "D2"] and tab.count(css(".danger")) == 0
    expect starters_of(party, "D") == ["D1", "D2"]
  })
}

test "a lost correction is red, even if the pool still has its words" {
  play(() => {
    party = lettered_party()
    tab = open_topics(party)
    in_an_outage(tab, () => {
      correct_topic(tab, "A", "Apple")
      correct_topic(tab, "B", "A")
    })

    expect red_topics(tab) == ["Apple", "A"] and saved_pool(party) == letters
    tab.click("Try again")
    expect saved_pool(party) == letters[2..] + ["Apple", "A"]
    expect starters_of(party, "Apple") == three_of("A") and starters_of(party, "A") == three_of("B")
  })
}

test "a lost removal is red, until it's tried again or discarded" {
  play(() => {
    party = lettered_party()
    tab = open_topics(party)
    in_an_outage(tab, () => tab.click("Remove: A"))
    expect red_topics(tab) == ["A"] and saved_pool(party) == letters
    expect tab.has_text(css(".pool .alert"), "One that's crossed out is still to be removed.")

    (button, left) = each(("Try again", letters[1..]), ("Discard the red ones", letters[..]))
    tab.click(button)
    expect saved_pool(party) == left and tab.texts(css(".topic")) == left
    expect tab.count(css(".danger")) == 0
  })
}

test "a change that's made late in an outage is saved when that ends, with the earlier ones" {
  play(() => {
    party = lettered_party()
    tab = open_topics(party)
    tab.set_network(:offline)
    correct_topic(tab, "A", "Apple")
    wait(20s)
    enter_topic(tab, "Pear")
    wait(15s)
    tab.set_network(:ok)
    wait(20s)
    expect saved_pool(party) == letters[1..] + ["Apple", "Pear"]
    expect not tab.screen().contains("can't be reached")
  })
}

test "the later correction wins if the earlier was saved, and the page was never told" {
  play(() => {
    party = lettered_party()
    tab = open_topics(party)
    tab.set_network(:lost_reply(test_server.every_time))
    correct_topic(tab, "A", "Aple")
    wait(20s)
    correct_topic(tab, "Aple", "Apple")
    wait(each(15s, 30s, 2m))
    tab.set_network(:ok)
    wait(1m)
    enter_topic(tab, "Pear")
    expect saved_pool(party) == letters[1..] + ["Apple", "Pear"]
    expect starters_of(party, "Apple") == three_of("A")
  })
}

test "later changes win if a correction may have been saved, and the screen is out of date" {
  play(() => {
    party = lettered_party()
    tab = open_topics(party)
    toggle_starters(tab, "A")
    tab.set_network(:lost_reply(test_server.every_time), only: "/_calls/topics/")
    correct_topic(tab, "A", "Aple")
    wait(90s)
    tab.click("Remove: A1")
    correct_topic(tab, "Aple", "Apple")
    tab.set_network(:ok)
    wait(1m)
    expect saved_pool(party) == letters[1..] + ["Apple"]
    expect starters_of(party, "Apple") == ["A2", "A3"]
  })
}

test "a starter's removal is red if its topic was corrected on another device" {
  play(() => {
    party = lettered_party()
    stale = open_topics(party)
    toggle_starters(stale, "A")
    stale.set_network(:offline)
    stale.click("Remove: A1")
    party.ann.send(
      Server.topics.change(
        party.id,
        ["Apple"],
        ["A"],
        Map.of(["Apple"], it => (Text(it), Text("A"))),
      )
    )
    stale.set_network(:ok)
    wait(30s)
    expect red_starters(stale) == ["A1"]
    stale.click("Discard them")
    expect stale.count(css(".danger")) == 0
  })
}

test "a correction waits in red, and isn't merged, if the topic that gave up its words stays" {
  play(() => {
    party = lettered_party()
    tab = open_topics(party)
    in_an_outage(tab, () => {
      correct_topic(tab, "A", "Apple")
      correct_topic(tab, "B", "A")
    })

    tab.click("Remove: Apple")
    expect red_topics(tab) == ["A"] and saved_pool(party) == letters
    expect tab.has_text(css(".pool .alert"), "One that reads the same as another waits")
    tab.click(css(".topic:not(.danger)", text: "A"))
    enter_topic(tab, "a")
    expect starters_of(party, "a") == three_of("A") and red_topics(tab) == ["A"]
    correct_topic(tab, "a", "Apricot")
    expect starters_of(party, "Apricot") == three_of("A")
    expect starters_of(party, "A") == three_of("B")
  })
}

test "a correction that turns red while it's open still replaces its original" {
  play(() => {
    party = lettered_party()
    tab = open_topics(party)
    in_an_outage(tab, () => {
      correct_topic(tab, "A", "Aple")
      tab.click(css(".topic", text: "Aple"))
    })

    enter_topic(tab, "Apple")
    expect saved_pool(party) == letters[1..] + ["Apple"] and red_topics(tab).is_empty()
    expect starters_of(party, "Apple") == three_of("A")
  })
}

test "a starter follows a correction that's on its way, and is red if its topic was removed" {
  play(() => {
    party = lettered_party()
    tab = open_topics(party)
    toggle_starters(tab, "A")
    tab.click("Remove: A3")
    tab.set_network(:offline)
    correction = each("Apple", "")
    correct_topic(tab, "A", correction)
    enter_starter(tab, "A", "Tea?")
    tab.set_network(:ok)
    wait(30s)
    if correction.is_empty() {
      expect red_starters(tab) == ["Tea?"] and saved_pool(party) == letters[1..]
    } else {
      expect starters_of(party, "Apple") == ["A1", "A2", "Tea?"]
    }
  })
}

test "a lost removal doesn't undo a pack that's added afterwards" {
  play(() => {
    (party, topic) = (lettered_party(), "Lee is out on bail")
    tab = open_topics(party)
    enter_topic(tab, topic)
    in_an_outage(tab, () => tab.click("Remove: {topic}"))
    tab.click("Dinner party")
    enter_topic(tab, "Pear")
    expect saved_pool(party).has(topic) and red_topics(tab).is_empty()
  })
}

test "a game that's started on a slow line is dealt from the pool as she left it" {
  play(() => {
    party = lettered_party()
    tab = open_topics(party)
    tab.set_network(:offline)
    correct_topic(tab, "A", "Aple")
    correct_topic(tab, "Aple", "Apple")
    tab.click("Game")
    tab.click("Start the game")
    tab.set_network(:ok)
    wait(30s)
    expect seen_by(party.bo, party).candidates.has("Apple")
  })
}

// ## Any changes, at any times

// What she writes. A is never removed, and the starters are A's. Each wording begins with its
// item's name, so its chips can be found however it has been corrected.
table Item | start: Str | chip: Str {
  a        | "A"        | ".topic"
  b        | "B"        | ".topic"
  new      | "N"        | ".topic"
  a1       | "A1"       | ".own-starter"
  a2       | "A2"       | ".own-starter"
  a4       | "A4"       | ".own-starter"
}

fn Item.is_topic(self) -> Bool { @chip == ".topic" }

fn Item.among(self, texts: [Text]) -> List<Text> { texts.filter(text => text.starts_with(@start)) }

fn Item.saved(self, party: Gathering) -> List<Text> {
  pool = party.ann.send(Server.topics.pool(party.id))
  if @is_topic() { return @among(pool.map(topic => copy topic.text)) }
  @among(pool.filter(topic => topic.text.starts_with("A")).flat_map(topic => topic.starters))
}

// Returns the field that it's written in.
fn Item.open(self, tab: BrowserTab) -> Text {
  if @is_topic() { return topic_field() }
  field = css(".topic-starters input")
  if not tab.is_visible(field) {
    toggle_starters(tab, Item.a.among(tab.texts(css(".subject")))[0])
  }

  field
}

// A topic's starters are drawn afresh when its correction is saved, so she may have to start over.
fn Item.write(self, tab: BrowserTab, was: Text?, text: Str) {
  for _ in 0..2 {
    field = @open(tab)
    rows = tab.texts(css(".subject"))
    if was is some(wording) { tab.click(css(@chip, text: wording)) }
    if tab.is_visible(field) { tab.type(field, text) }
    if @is_topic() or tab.texts(css(".subject")) == rows { break }

    // The page ignores keys that were meant for a field that has just gone.
    wait(2s)
    tab.click(@open(tab))
  }

  tab.press("enter")
}

// Removing a red correction leaves its original, so she removes that too.
fn Item.remove(self, tab: BrowserTab, wording: Str) {
  _ = @open(tab)
  tab.click("Remove: {wording}")
  for original in @among(tab.texts(css("{@chip}:not(.danger)"))) { tab.click("Remove: {original}") }
}

// Her latest wording of each item, or none if she has removed it.
type Wanted = Map<Item, Text?>

fn change_one(tab: BrowserTab, edit rng: Rng, edit wanted: Wanted, item: Item, number: Int) {
  if wanted[item] is some(wording) and item is not :a and rng.chance(0.4) {
    item.remove(tab, wording)
    wanted[item] = none
  } else {
    item.write(tab, wanted[item], "{item.start} v{number}")
    wanted[item] = "{item.start} v{number}"
  }
}

fn change_network(tab: BrowserTab, edit rng: Rng) {
  match rng.below(10) {
    0..=4 => tab.set_network(:offline)
    5 => tab.set_network(:lost_reply(2), optional: true)
    6 => tab.set_network(:lost_request(8), optional: true)
    else => tab.set_network(:ok)
  }
}

fn expect_saved_or_red(tab: BrowserTab, party: Gathering, wanted: Wanted) {
  for item, latest in wanted {
    _ = item.open(tab)
    (saved, red) = (item.saved(party), item.among(tab.texts(css("{item.chip}.danger"))))

    // A saved wording is only red if it's still to be removed.
    expect red.all(text => text == latest or saved.has(text))
    if latest is some(wording) {
      expect (item, saved == [copy wording]) == (item, not red.has(wording))
    } else {
      expect (item, red) == (item, saved)
    }
  }
}

test "whenever outages begin and end, each latest change is saved or red, and then wins" (
  seed: sim.Seed,
) {
  set_time_limit(5m)
  play(() => {
    party = lettered_party()
    party.ann.send(Server.topics.change_starters(party.id, "A", [], ["A3"]))
    tab = open_topics(party)
    var rng = random.new(seed), item = Item.a, has_lost_b = false
    var wanted: Wanted =
      Map.of(Item.all, it => (it, if it is :new | :a4 { none } else { some(Text(it.start)) }))

    for number in 0..12 {
      change_network(tab, edit rng)
      wait([0s, 1s, 8s, 20s, 35s][rng.below(5)])
      if rng.chance(0.5) { item = Item.all[rng.below(Item.all.size)] }
      change_one(tab, edit rng, edit wanted, item, number)
      if wanted[:b] is none { has_lost_b = true }
      wait([0s, 0s, 15s][rng.below(3)])
    }

    tab.set_network(:ok)
    wait(2m)
    expect_saved_or_red(tab, party, wanted)
    for card in [".pool", ".topic-starters"] {
      retry = css("{card} button", text: "Try again")
      if tab.is_visible(retry) { tab.click(retry) }
    }

    expect_saved_or_red(tab, party, wanted)
    expect tab.count(css(".chip .danger")) == 0
    if wanted[:b] is some(b) {
      expect starters_of(party, b) == if has_lost_b { [] } else { three_of("B") }
    }
  })
}
