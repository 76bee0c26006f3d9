// A topic keeps its wording, from the host's keyboard to the reveal.
import test_tabs { BrowserTab, css }
import server/scenarios { wait }
import ../main { play }
import ../moves { picks, start_game }
import ../parties { Gathering, gather }
import ../topics { saved_pool }
import ./helpers {
  at_party, correct_topic, elephant_topic, enter_topic, open_topics, red_topics, topic_field,
}

with scenarios, test_tabs

fn paste_topics(tab: BrowserTab, text: Str) {
  tab.paste(topic_field(), text)
  tab.press("enter")
}

test "a typed topic isn't ended by its commas, but by Enter" {
  play(() => {
    party = gather()
    tab = open_topics(party)
    tab.type(topic_field(), "Martin, the best man, is drunk")
    expect saved_pool(party).is_empty() and tab.has_text(css(".pool"), "one topic to a line")

    tab.press("enter")
    expect saved_pool(party) == ["Martin, the best man, is drunk"] and tab.is_visible("1 of 60")
    tab.reload()
    expect tab.texts(css(".topic")) == ["Martin, the best man, is drunk"]
    expect tab.is_visible("1 of 60") and tab.value(topic_field()) == ""
  })
}

test "commas, semicolons and quotation marks are part of a topic" {
  play(() => {
    party = gather()
    tab = open_topics(party)
    written: List<Text> = [
      "Sam owes Jo $1,000",
      "Jo quit; nobody noticed",
      `"Doctor" Dana, who isn't one`,
    ]
    for topic in written { enter_topic(tab, topic) }
    expect saved_pool(party) == written and tab.texts(css(".topic")) == written
  })
}

test "a pasted list has a topic on each line, apart from blanks and repeats" {
  play(() => {
    party = gather()
    lines = ["Yes, the toupee", "", "The will; the other will", "  yes, THE toupee  "]
    paste_topics(open_topics(party), lines.join(each("\n", "\r\n", "\r")))
    expect saved_pool(party) == ["Yes, the toupee", "The will; the other will"]
  })
}

test "a pasted line is one topic, however many commas it has" {
  play(() => {
    party = gather()
    paste_topics(open_topics(party), "Cats, dogs, hamsters")
    expect saved_pool(party) == ["Cats, dogs, hamsters"]
  })
}

test "a pasted list is saved at once, and isn't run together with what's being typed" {
  play(() => {
    party = gather()
    tab = open_topics(party)
    tab.paste(topic_field(), "One line,\twith its ending\r\n")
    expect saved_pool(party) == ["One line,\twith its ending"]

    tab.type(topic_field(), "Sam owes Jo ")
    tab.paste(topic_field(), "\"The will\nThe toupee\"\n\"The will\n")
    expect saved_pool(party)[1..] == ["\"The will", "The toupee\""]
    paste_topics(tab, each("$1,000", "$1,000\n"))
    expect saved_pool(party)[3..] == ["Sam owes Jo $1,000"]
  })
}

test "a list that's pasted over a topic takes its place" {
  play(() => {
    party = gather()
    tab = open_topics(party)
    enter_topic(tab, "Café 🐘")
    tab.click(css(".topic"))
    tab.press("ctrl+a")
    tab.paste(topic_field(), "Yes, tea\nNo, coffee")
    expect saved_pool(party) == ["Yes, tea", "No, coffee"] and tab.value(topic_field()) == ""
  })
}

test "a pasted list can fill the pool, and a line that's too long waits to be shortened" {
  play(() => {
    party = gather()
    tab = open_topics(party)
    (longest, too_long) =
      (List.filled_by(60, i => "{i.zero_pad(2)}," + "🐘".repeat(77)), ",".repeat(81))
    paste_topics(tab, "{too_long}\n  {longest.join("  \n  ")}")
    expect saved_pool(party) == longest and tab.is_visible("60 of 60")
    expect red_topics(tab) == [too_long]
  })
}

test "a topic with a comma that's too long stays whole, until it's shortened" {
  play(() => {
    party = gather()
    tab = open_topics(party)
    too_long = "a".repeat(40) + "," + "b".repeat(40)
    enter_topic(tab, too_long)
    expect saved_pool(party).is_empty() and red_topics(tab) == [copy too_long]
    expect tab.has_text(css(".alert"), "isn't saved yet")

    tab.click(css(".topic"))
    tab.press("backspace")
    tab.press("enter")
    expect saved_pool(party) == ["a".repeat(40) + "," + "b".repeat(39)]
    expect tab.count(css(".topic")) == 1 and tab.count(css(".danger")) == 0
  })
}

test "a correction can add a comma" {
  play(() => {
    party = gather()
    tab = open_topics(party)
    enter_topic(tab, "Lee is out on bail")
    tab.click(css(".topic"))
    enter_topic(tab, "Lee is out on bail, again")
    expect saved_pool(party) == ["Lee is out on bail, again"]
  })
}

// The screen's texts have one space for each run of them.
fn as_shown(topic: Str) -> Text { topic.words().list().join(" ") }

// Plays a game with a pool of eight, and compares what the latecomer is shown with `written`.
fn expect_played_whole(party: Gathering, written: List<Text>) {
  start_game(party, "Cy")
  cy = at_party(party.cy, party)
  expect cy.texts(css(".candidate")).sorted() == written.map(topic => as_shown(topic)).sorted()

  picks(party.ann, party, 0)
  picks(party.bo, party, 1)
  wait(2s)
  elephant = elephant_topic(party)
  cy.click(css(".candidate", text: as_shown(elephant)))
  cy.click("Name it for 10")
  cy.click("Say it out loud")
  expect written.has(elephant) and cy.texts(css(".verdict h2")) == [as_shown(elephant)]
}

test "topics with a run of spaces are saved and played with it" {
  play(() => {
    party = gather()
    written = List.filled_by(8, i => ",  {i}")
    paste_topics(open_topics(party), written.join("\n"))
    expect_played_whole(party, written)
  })
}

test "topics with commas are whole among the candidates and at the reveal" {
  play(() => {
    party = gather()
    tab = open_topics(party)
    written = List.filled_by(8, i => "Secret {i + 1}, part two")
    for topic in written { enter_topic(tab, topic) }
    expect_played_whole(party, written)
  })
}

// Every ASCII mark, and some that a phone or another language puts in their place.
const marks = `,;"' !#$%&()*+-./:<=>?@[\]^_{|}~a“”’«»，、；…é🐘` + "`"

type Mark = Int where 0 <= it < marks.char_count()
type Marks = List<Mark> where it.size <= 12
type Way = typed | pasted | pasted_in_a_list | corrected | reopened
data Writing { before: Marks, after: Marks, way: Way }

// The number keeps it from being blank or a repeat.
fn Writing.text(self, number: Int) -> Text {
  all = marks.chars.list()
  spell(all, @before) + "{number}" + spell(all, @after)
}

fn spell(all: [Char], chosen: [Mark]) -> Text { chosen.map(mark => "{all[mark]}").join("") }

test "whatever a topic says, and however it's entered, it's saved and played as written" (
  writings: [Writing; 8],
  has_windows_endings: Bool,
) {
  set_time_limit(120s)
  play(() => {
    party = gather()
    tab = open_topics(party)
    var written: List<Text> = [], list = ""
    for number, writing in writings {
      text = writing.text(number)
      written.push(text.trim())
      match writing.way {
        :typed => enter_topic(tab, text)
        :pasted => paste_topics(tab, text)
        :pasted_in_a_list => list.add(text + if has_windows_endings { "\r\n" } else { "\n" })
        :corrected => {
          enter_topic(tab, "A draft")
          correct_topic(tab, "A draft", text)
        }
        :reopened => {
          enter_topic(tab, text)
          for key in ["backspace", "enter"] { tab.press(key) }
        }
      }
    }

    if not list.is_empty() { paste_topics(tab, list) }
    expect saved_pool(party).sorted() == written.sorted()
    expect_played_whole(party, written)
  })
}
