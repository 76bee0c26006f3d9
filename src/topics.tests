import random
import random { Rng }
import sim
import tasks
import server/scenarios
import server/two_worlds
import ./dealer
import ./legibility { all_with }
import ./main { play }
import ./names
import ./parties { Gathering, gather }
import ./state { UserName, supper }

fn add(party: Gathering, topics: List<Text>) {
  party.ann.send(Server.topics.change(party.id, topics, []))
}

pub fn saved_pool(party: Gathering) -> List<Text> {
  party.ann.send(Server.topics.pool(party.id)).map(topic => copy topic.text)
}

test "topics are trimmed, and one that's already there is skipped" with scenarios {
  play(() => {
    party = gather()
    add(party, [" The café ", "The will", "THE CAFÉ"])
    party.ann.send(Server.topics.change(party.id, ["The toupee"], ["The will", "Never there"]))
    expect saved_pool(party) == ["The café", "The toupee"]
  })
}

test "a topic that's blank, too long or one too many is refused, with its batch" with scenarios {
  play(() => {
    party = gather()
    for bad in [" ", "x".repeat(81)] {
      expect add(party, ["Fine", bad]) fails e and e.message.contains("up to 80 characters")
    }

    expect saved_pool(party).is_empty()
    add(party, List.filled_by(60, i => "Topic {i}"))
    expect add(party, ["One more"]) fails e and e.message.contains("holds 60 topics")
  })
}

test "only the host sees or changes the pool" with scenarios {
  play(() => {
    party = gather()
    expect party.bo.send(Server.topics.pool(party.id)) fails e and e.kind is :forbidden
    expect party.bo.send(Server.topics.change(party.id, ["Mine"], [])) fails e
      and e.kind is :forbidden
  })
}

test "a guest can tell how many topics there are, and nothing else about them" with scenarios {
  set_time_limit(5m)
  two_worlds.run(play, worlds => {
    party = gather()
    _ = worlds.secretly_either(
      owner: party.ann,
      outsiders: [copy party.bo],
      () => party.ann.post_call(Server.topics.change(party.id, ["The will"], [])),
      () => party.ann.post_call(Server.topics.change(party.id, ["Ann's new toupee"], [])),
    )
  })
}

// ## Starters

pub fn give(party: Gathering, topic: Str, starters: List<Text>) {
  party.ann.send(Server.topics.change_starters(party.id, topic, starters, []))
}

// Returns none if the pool has no such topic.
pub fn starters_of(party: Gathering, topic: Str) -> List<Text>? {
  party.ann.send(Server.topics.pool(party.id)).first_where(saved => saved.text == topic)?.starters
}

pub const letters: List<Text> = ["A", "B", "C", "D", "E", "F", "G", "H"]

pub fn three_of(letter: Str) -> List<Text> { ["{letter}1", "{letter}2", "{letter}3"] }

// Returns a party whose topics are A to H, where A has the starters A1, A2 and A3, and so on.
pub fn lettered_party() -> Gathering {
  party = gather()
  add(party, letters)
  for letter in letters { give(party, letter, three_of(letter)) }
  party
}

test "a starter that's blank, too long or a fourth is refused, with its batch" with scenarios {
  play(() => {
    party = gather()
    add(party, ["The wig", "The will"])
    for bad in [" ", "x".repeat(81)] {
      expect give(party, "The wig", ["Fine", bad]) fails e and e.message.contains("up to 80")
    }

    expect give(party, "The wig", ["1", "2", "3", "4"]) fails e and e.message.contains("holds 3")
    expect starters_of(party, "The wig") == []

    // A repeat takes no room, and another topic may have the same one.
    longest = "🐘".repeat(80)
    give(party, "The wig", [" Windy, no? ", copy longest, "Hats off!", "windy,  NO?"])
    give(party, "The will", ["Hats off!"])
    party.ann.send(Server.topics.change_starters(party.id, "The wig", ["Hats on"], ["Hats off!"]))
    expect starters_of(party, "The wig") == ["Windy, no?", longest, "Hats on"]
    expect starters_of(party, "The will") == ["Hats off!"]
  })
}

fn correct(party: Gathering, original: Text, topic: Text) {
  originals = Map.of([copy topic], corrected => (copy corrected, copy original))
  party.ann.send(Server.topics.change(party.id, [topic], [original], originals))
}

test "a corrected topic keeps its starters, and one that's merged or removed loses them"
    with scenarios {
  play(() => {
    party = lettered_party()
    correct(party, "A", "Apple")
    correct(party, "E", "e")
    expect starters_of(party, "Apple") == three_of("A") and starters_of(party, "e") == three_of("E")

    correct(party, "B", "c")
    party.ann.send(Server.topics.change_starters(party.id, "F", [], three_of("F")))
    correct(party, "G", "F")
    expect saved_pool(party) == ["C", "D", "F", "H", "Apple", "e"]
    expect starters_of(party, "C") == three_of("C") and starters_of(party, "F") == []

    party.ann.send(Server.topics.change(party.id, [], ["D"]))
    expect give(party, "D", ["D4"]) fails e and e.message.contains("no longer in the pool")
    expect starters_of(party, "D") is none
    add(party, ["D", "H"])
    expect starters_of(party, "D") == [] and starters_of(party, "H") == three_of("H")
  })
}

test "only the host changes a topic's starters, and a guest can't tell what they are"
    with scenarios {
  set_time_limit(5m)
  two_worlds.run(play, worlds => {
    party = gather()
    add(party, ["The wig"])
    _ = worlds.secretly_either(
      owner: party.ann,
      outsiders: [copy party.bo],
      () => party.ann.post_call(Server.topics.change_starters(party.id, "The wig", ["Hm"], [])),
      () => party.ann.post_call(Server.topics.change_starters(party.id, "The wig", ["A", "B"], [])),
    )

    for topic in ["The wig", "Not there"] {
      expect party.bo.send(Server.topics.change_starters(party.id, topic, ["Mine"], [])) fails e
        and e.kind is :forbidden
    }
  })
}

test "of five starters that are sent at once, just the three that are accepted are saved" (
  _order: sim.Seed,
) with scenarios {
  set_time_limit(2m)
  play(() => {
    party = gather()
    add(party, ["The wig"])
    replies = simulate(only: [], () => tasks.map_index(5, i => {
      party.ann.post_call(Server.topics.change_starters(party.id, "The wig", ["{i}"], []))
    }))

    accepted = List.filled_by(5, i => i).filter(i => replies[i].status() == 200).map(i => "{i}")
    expect accepted.size == 3 and starters_of(party, "The wig")?.sorted() == accepted
  })
}

// ## Packs

test "each of a pack's topics comes with three starters, and none repeats or names its topic"
    with scenarios {
  play(() => {
    (party, pack) = (gather(), each(Pack.dinner_party, :wedding, :office))
    party.ann.send(Server.topics.add_pack(party.id, pack))
    pool = party.ann.send(Server.topics.pool(party.id))
    expect saved_pool(party) == pack.topics() and pool.all(topic => topic.starters.size == 3)
    expect Set.of(pool.flat_map(topic => topic.starters.map(it => sameness.key(it)))).size == 36
    for topic in pool {
      expect not topic.starters.any(it => sameness.key(it).contains(sameness.key(topic.text)))
    }
  })
}

test "a pack gives starters to its topics that have none, however they're spelled" with scenarios {
  play(() => {
    party = gather()
    add(party, ["Martin's new toupee", "LEE IS OUT  ON BAIL", "The wig", "Layoffs start on Monday"])
    give(party, "Martin's new toupee", ["Hats off!"])
    party.ann.send(Server.topics.add_pack(party.id, :dinner_party))
    pool = party.ann.send(Server.topics.pool(party.id))
    expect pool.map(topic => topic.starters.size) == [1, 3, 0, 0] + List.filled(10, 3)
    expect starters_of(party, "LEE IS OUT  ON BAIL") == pack_starters("Lee is out on bail")
  })
}

test "a pack is refused whole to a guest, or if the pool has no room for it" with scenarios {
  play(() => {
    party = gather()
    adding = Server.topics.add_pack(party.id, :dinner_party)
    expect party.bo.send(adding) fails e and e.kind is :forbidden
    add(party, List.filled_by(49, i => "Topic {i}") + ["Lee is out on bail"])
    expect party.ann.send(adding) fails e and e.message.contains("holds 60 topics")
    expect saved_pool(party).size == 50 and starters_of(party, "Lee is out on bail") == []
  })
}

// ## Topics that read the same

test "a topic that differs only in a doubled or an invisible space is a repeat" with scenarios {
  play(() => {
    party = gather()
    add(party, [
      "Sam was fired",
      each("Sam  was fired", "Sam\u{a0}was fired", "Sam was fired\u{200b}"),
    ])
    expect saved_pool(party) == ["Sam was fired"]
  })
}

// No two of these read the same, though some nearly do. The last three are flags.
const subjects: List<Text> = [
  "the will",
  "thewill",
  "the will?",
  "the wíll",
  "a b c",
  "ab c",
  "👩\u{200d}🚒 quit",
  "👩🚒 quit",
  "👩🏽\u{200d}🚒 quit",
  "👩🏽🚒 quit",
  "❤\u{fe0f}\u{200d}🔥",
  "❤\u{fe0f}🔥",
  "🏴 lost",
  "🏴\u{e0067}\u{e0062}\u{e0073}\u{e0063}\u{e0074}\u{e007f} lost",
  "🏴\u{e0067}\u{e0062}\u{e0077}\u{e006c}\u{e0073}\u{e007f} lost",
]

const gaps: List<Text> = [" ", "  ", "\t", "\u{a0}", " \u{200b} ", "\u{3000}", "\u{2800}"]
const edges: List<Text> = ["", " ", "\u{200b}", "\u{200e} ", "\u{2060}", "\u{ad}", "\u{feff}"]

// Spells a subject in some other way that reads the same.
fn disguised(edit rng: Rng, subject: Str) -> Text {
  spaced = subject.replace(" ", gaps[rng.below(gaps.size)])
  cased = if rng.chance(0.5) { unicode.upper(spaced) } else { spaced }
  edges[rng.below(edges.size)] + cased + edges[rng.below(edges.size)]
}

test "however they're spelled, the pool has each subject once, as it was first written" (
  seed: u32,
) {
  var rng = random.new(seed)
  first = subjects.map(subject => disguised(edit rng, subject))
  again = subjects.map(subject => disguised(edit rng, subject))
  pool = with_added([], (first + again).map(typed => Topic { text: topic_text(typed) }))
  expect pool.map(topic => Text(topic.text)) == first.map(topic => Text(unicode.trim(topic)))
}

test "however they're spelled, past elephants are left out of the deal" (seed: u32) {
  var rng = random.new(seed)
  written = subjects.map(subject => disguised(edit rng, subject))
  past_count = subjects.size - 8
  past = subjects[..past_count].map(subject => disguised(edit rng, subject))
  expect dealer.candidates(edit rng, written, past).sorted() == written[past_count..].sorted()
}

test "two guests' names count as the same just when they would as topics" (seed: u32) {
  var rng = random.new(seed)
  for first in subjects {
    for second in subjects {
      (taken, wanted) = (disguised(edit rng, first), disguised(edit rng, second))
      var db = supper()
      db.names.put("bo", UserName(taken))
      if first == second {
        expect names.check_free(db, "p", "cy", wanted) fails e and e.message.contains("is taken")
      } else {
        names.check_free(db, "p", "cy", wanted)
      }
    }
  }
}

// What's on each side of a mark. In none of these is it part of an emoji.
const surroundings: List<(Text, Text)> = [
  ("", "Bo"), ("B", "o"), ("Bo", ""), ("علی", "رضا"), ("e", "\u{301}"), ("1", "2"), ("👩", "Bo"),
  ("Bo", "👧"), ("👩 ", "👧"), ("🏴", ""), ("👩\u{200d}👧", ""),
]

test "no invisible mark makes another topic or starter, or one by itself" {
  marks = all_with(["Default_Ignorable_Code_Point", "Cc"]).filter(mark => not mark.is_space())
    + ['\u{fff9}', '\u{fffc}']
  for mark in marks {
    expect topic_text("{mark}") fails _
    expect with_starters(Topic { text: "A" }, ["{mark}"], []) fails _
    for (before, after) in surroundings {
      both = [before + after, "{before}{mark}{after}"]
      pool = with_added([], both.map(typed => Topic { text: topic_text(typed) }))
      starters = with_starters(Topic { text: "A" }, both, []).starters
      expect (both, pool.size, starters.size) == (both, 1, 1)
    }
  }
}
