import random
import random { Rng }
import server/scenarios
import server/two_worlds
import ./dealer
import ./main { play }
import ./parties { Gathering, gather }
import ./state { UserName, supper }

fn add(party: Gathering, topics: List<Text>) {
  party.ann.send(Server.topics.change(party.id, topics, []))
}

fn saved(party: Gathering) -> List<Topic> { party.ann.send(Server.topics.pool(party.id)) }

test "topics are trimmed, and one that's already there is skipped" with scenarios {
  play(() => {
    party = gather()
    add(party, [" The café ", "The will", "THE CAFÉ"])
    party.ann.send(Server.topics.change(party.id, ["The toupee"], ["The will", "Never there"]))
    expect saved(party) == ["The café", "The toupee"]
  })
}

test "a topic that's blank, too long or one too many is refused, with its batch" with scenarios {
  play(() => {
    party = gather()
    for bad in [" ", "x".repeat(81)] {
      expect add(party, ["Fine", bad]) fails e and e.message.contains("up to 80 characters")
    }

    expect saved(party).is_empty()
    add(party, List.filled_by(60, i => "Topic {i}"))
    expect add(party, ["One more"]) fails e and e.message.contains("holds 60 topics")
  })
}

test "only the host sees or changes the pool" with scenarios {
  play(() => {
    party = gather()
    expect party.bo.send(Server.topics.pool(party.id)) fails e and e.kind is :forbidden
    expect party.bo.send(Server.topics.change(party.id, ["Mine"], [])) fails e
      and e.kind is :forbidden
  })
}

test "a guest can tell how many topics there are, and nothing else about them" with scenarios {
  set_time_limit(5m)
  two_worlds.run(play, worlds => {
    party = gather()
    _ = worlds.secretly_either(
      owner: party.ann,
      outsiders: [copy party.bo],
      () => party.ann.post_call(Server.topics.change(party.id, ["The will"], [])),
      () => party.ann.post_call(Server.topics.change(party.id, ["Ann's new toupee"], [])),
    )
  })
}

// ## Topics that read the same

test "a topic that differs only in a doubled or an invisible space is a repeat" with scenarios {
  play(() => {
    party = gather()
    add(party, [
      "Sam was fired",
      each("Sam  was fired", "Sam\u{a0}was fired", "Sam was fired\u{200b}"),
    ])
    expect saved(party) == ["Sam was fired"]
  })
}

// No two of these read the same, though some nearly do. The last two are flags.
const subjects: List<Text> = [
  "the will",
  "thewill",
  "the will?",
  "the wíll",
  "a b c",
  "ab c",
  "👩\u{200d}🚒 quit",
  "👩🚒 quit",
  "🏴\u{e0067}\u{e0062}\u{e0073}\u{e0063}\u{e0074}\u{e007f} lost",
  "🏴\u{e0067}\u{e0062}\u{e0077}\u{e006c}\u{e0073}\u{e007f} lost",
]

const gaps: List<Text> = [" ", "  ", "\t", "\u{a0}", " \u{200b} ", "\u{3000}"]
const edges: List<Text> = ["", " ", "\u{200b}", "\u{200e} ", "\u{2060}", "\u{ad}", "\u{feff}"]

// Spells a subject in some other way that reads the same.
fn disguised(edit rng: Rng, subject: Str) -> Text {
  spaced = subject.replace(" ", gaps[rng.below(gaps.size)])
  cased = if rng.chance(0.5) { unicode.upper(spaced) } else { spaced }
  edges[rng.below(edges.size)] + cased + edges[rng.below(edges.size)]
}

test "however they're spelled, the pool has each subject once, as it was first written" (
  seed: u32,
) {
  var rng = random.new(seed)
  first = subjects.map(subject => disguised(edit rng, subject))
  again = subjects.map(subject => disguised(edit rng, subject))
  expect with_added([], first + again) == first.map(topic => Topic(unicode.trim(topic)))
}

test "however they're spelled, past elephants are left out of the deal" (seed: u32) {
  var rng = random.new(seed)
  written = subjects.map(subject => disguised(edit rng, subject))
  past = subjects[..2].map(subject => disguised(edit rng, subject))
  expect dealer.candidates(edit rng, written, past).sorted() == written[2..].sorted()
}

test "two guests' names count as the same just when they would as topics" (seed: u32) {
  var rng = random.new(seed)
  for first in subjects {
    for second in subjects {
      (taken, wanted) = (disguised(edit rng, first), disguised(edit rng, second))
      var db = supper()
      db.set_name("bo", UserName(taken))
      if first == second {
        expect db.set_name("cy", UserName(wanted)) fails e and e.message.contains("is taken")
      } else {
        db.set_name("cy", UserName(wanted))
      }
    }
  }
}
