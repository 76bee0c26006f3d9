// Typing and pasting topics, which keep their wording from the host's keyboard to the reveal.
import test_tabs { BrowserTab, css }
import server/scenarios { wait }
import ../main { play }
import ../moves { picks, start_game }
import ../parties { Gathering, gather }
import ../topics { saved_pool, starters_of }
import ./helpers {
  at_party, correct_topic, elephant_topic, enter_topic, open_topics, red_topics, toggle_starters,
  topic_field,
}

with scenarios, test_tabs

fn paste_topics(tab: BrowserTab, text: Str) {
  tab.paste(topic_field(), text)
  tab.press("enter")
}

test "the host types topics, removes one and adds a pack" {
  play(() => {
    party = gather()
    tab = open_topics(party)
    for topic in ["The toupee", "The will", "the TOUPEE"] { enter_topic(tab, topic) }
    expect tab.texts(css(".topic")) == ["The toupee", "The will"]
    tab.click(css(".chip:nth-of-type(2) .chip-remove"))
    expect saved_pool(party) == ["The toupee"]
    tab.click(each("Dinner party", "Family wedding", "Office party"))
    expect tab.is_visible("13 of 60")
  })
}

test "a guest has no tab of topics, even by its address" {
  play(() => {
    party = gather()
    tab = party.bo.open_tab("/parties/{party.id}?tab=topics")
    expect not tab.is_visible("Topics") and not tab.is_visible("The pool of topics")
  })
}

// ## Typing

test "a typed topic isn't ended by its commas, but by Enter" {
  play(() => {
    party = gather()
    tab = open_topics(party)
    tab.type(topic_field(), "Martin, the best man, is drunk")
    expect saved_pool(party).is_empty() and tab.has_text(css(".pool"), "one topic to a line")

    tab.press("enter")
    expect saved_pool(party) == ["Martin, the best man, is drunk"] and tab.is_visible("1 of 60")
    tab.reload()
    expect tab.texts(css(".topic")) == ["Martin, the best man, is drunk"]
    expect tab.is_visible("1 of 60") and tab.value(topic_field()) == ""
  })
}

test "commas, semicolons and quotation marks are part of a topic" {
  play(() => {
    party = gather()
    tab = open_topics(party)
    written: List<Text> = [
      "Sam owes Jo $1,000",
      "Jo quit; nobody noticed",
      `"Doctor" Dana, who isn't one`,
    ]
    for topic in written { enter_topic(tab, topic) }
    expect saved_pool(party) == written and tab.texts(css(".topic")) == written
  })
}

test "typing only invisible marks enters nothing" {
  play(() => {
    party = gather()
    tab = open_topics(party)
    tab.type(topic_field(), "\u{3164} \u{200e}")
    tab.press("enter")
    expect saved_pool(party).is_empty() and tab.count(css(".chip")) == 0
  })
}

// ## Pasting

test "a pasted list has a topic on each line, apart from blanks and repeats" {
  play(() => {
    party = gather()
    lines = ["Yes, the toupee", "", "The will; the other will", "  yes, THE toupee  "]
    paste_topics(open_topics(party), lines.join(each("\n", "\r\n", "\r")))
    expect saved_pool(party) == ["Yes, the toupee", "The will; the other will"]
  })
}

test "a pasted line is one topic, however many commas it has" {
  play(() => {
    party = gather()
    paste_topics(open_topics(party), "Cats, dogs, hamsters")
    expect saved_pool(party) == ["Cats, dogs, hamsters"]
  })
}

test "a pasted list is saved at once, and isn't run together with what's being typed" {
  play(() => {
    party = gather()
    tab = open_topics(party)
    tab.paste(topic_field(), "One line,\twith its ending\r\n")
    expect saved_pool(party) == ["One line,\twith its ending"]

    tab.type(topic_field(), "Sam owes Jo ")
    tab.paste(topic_field(), "\"The will\nThe toupee\"\n\"The will\n")
    expect saved_pool(party)[1..] == ["\"The will", "The toupee\""]
    paste_topics(tab, each("$1,000", "$1,000\n"))
    expect saved_pool(party)[3..] == ["Sam owes Jo $1,000"]
  })
}

test "a pasted list can fill the pool, and a line that's too long waits to be shortened" {
  play(() => {
    party = gather()
    tab = open_topics(party)
    (longest, too_long) =
      (List.filled_by(60, i => "{i.zero_pad(2)}," + "🐘".repeat(77)), ",".repeat(81))
    paste_topics(tab, "{too_long}\n  {longest.join("  \n  ")}")
    expect saved_pool(party) == longest and tab.is_visible("60 of 60")
    expect red_topics(tab) == [too_long]
  })
}

test "a pasted line that holds only an invisible space is a blank one" {
  play(() => {
    party = gather()
    tab = open_topics(party)
    tab.paste(topic_field(), "One\n\u{200b}\nTwo")
    expect saved_pool(party) == ["One", "Two"] and tab.count(css(".topic")) == 2
  })
}

test "a pasted line is a repeat or a blank whatever its invisible marks, unless they join an emoji" {
  play(() => {
    party = gather()
    tab = open_topics(party)
    lines: List<Text> = ["The ex", "The ex\u{200d}", "\u{3164}", "Our 👩\u{200d}👧", "Our 👩👧"]
    kept = lines[..1] + lines[3..]
    tab.paste(topic_field(), lines.join("\n"))
    expect saved_pool(party) == kept

    toggle_starters(tab, "The ex")
    tab.paste("Starters for The ex", lines.join("\n"))
    expect starters_of(party, "The ex") == kept and tab.count(css(".danger")) == 0
  })
}

// ## Wording, as far as the reveal

// The screen's texts have one space for each run of them.
fn as_shown(topic: Str) -> Text { topic.words().list().join(" ") }

// Plays a game with a pool of eight, and compares what the latecomer is shown with `written`.
fn expect_played_whole(party: Gathering, written: List<Text>) {
  start_game(party, "Cy")
  cy = at_party(party.cy, party)
  expect cy.texts(css(".candidate")).sorted() == written.map(topic => as_shown(topic)).sorted()

  picks(party.ann, party, 0)
  picks(party.bo, party, 1)
  wait(2s)
  elephant = elephant_topic(party)
  cy.click(css(".candidate", text: as_shown(elephant)))
  cy.click("Name it for 10")
  cy.click("Say it out loud")
  expect written.has(elephant) and cy.texts(css(".verdict h2")) == [as_shown(elephant)]
}

test "topics with a run of spaces are saved and played with it" {
  play(() => {
    party = gather()
    written = List.filled_by(8, i => ",  {i}")
    paste_topics(open_topics(party), written.join("\n"))
    expect_played_whole(party, written)
  })
}

test "topics with commas are whole among the candidates and at the reveal" {
  play(() => {
    party = gather()
    tab = open_topics(party)
    written = List.filled_by(8, i => "Secret {i + 1}, part two")
    for topic in written { enter_topic(tab, topic) }
    expect_played_whole(party, written)
  })
}

// Every ASCII mark, and some that a phone or another language puts in their place.
const marks = `,;"' !#$%&()*+-./:<=>?@[\]^_{|}~a“”’«»，、；…é🐘` + "`"

type Mark = Int where 0 <= it < marks.char_count()
type Marks = List<Mark> where it.size <= 12
type Way = typed | pasted | pasted_in_a_list | corrected | reopened
data Writing { before: Marks, after: Marks, way: Way }

// The number keeps it from being blank or a repeat.
fn Writing.text(self, number: Int) -> Text {
  all = marks.chars.list()
  spell(all, @before) + "{number}" + spell(all, @after)
}

fn spell(all: [Char], chosen: [Mark]) -> Text { chosen.map(mark => "{all[mark]}").join("") }

test "whatever a topic says, and however it's entered, it's saved and played as written" (
  writings: [Writing; 8],
  has_windows_endings: Bool,
) {
  set_time_limit(120s)
  play(() => {
    party = gather()
    tab = open_topics(party)
    var written: List<Text> = [], list = ""
    for number, writing in writings {
      text = writing.text(number)
      written.push(text.trim())
      match writing.way {
        :typed => enter_topic(tab, text)
        :pasted => paste_topics(tab, text)
        :pasted_in_a_list => list.add(text + if has_windows_endings { "\r\n" } else { "\n" })
        :corrected => {
          enter_topic(tab, "A draft")
          correct_topic(tab, "A draft", text)
        }
        :reopened => {
          enter_topic(tab, text)
          for key in ["backspace", "enter"] { tab.press(key) }
        }
      }
    }

    if not list.is_empty() { paste_topics(tab, list) }
    expect saved_pool(party).sorted() == written.sorted()
    expect_played_whole(party, written)
  })
}
