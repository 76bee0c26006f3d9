// The host's pool of topics, from which each game's candidates are drawn, and their own starters.
import calls
import unicode
import server/backend { User }
import ../share/limits { max_starter_length, max_starters, max_topic_length, max_topics }
import ./access
import ./pack_starters { pack_starters }
import ../share/topic_packs { Pack }
import ../share/sameness
import ./state { Party, Starter, State, Topic, TopicText }

pub data TopicView { key text: Text, starters: List<Text> }

export query pool(user: User, db: State, party_id: Text) -> List<TopicView> {
  claim succeeds
    == (db.has_guest(party_id, user.id) and db.parties.row(party_id)?.host_id == user.id)

  access.hosted_party(db, user, party_id).topics.map(topic => TopicView {
    text: topic.text,
    starters: topic.starters.map(starter => Text(starter)),
  })
}

// This takes what was added and removed, and not the whole pool, so a screen that's out of date
// can't undo what was done on another. `originals` says of each added topic that's a correction
// which removed one it corrects, and so whose starters it keeps.
export mutation change(
  user: User,
  edit db: State,
  party_id: Text,
  added: List<Text>,
  removed: List<Text>,
  originals: Map<Text, Text> = Map(),
) {
  party = access.hosted_party(db, user, party_id)
  kept = party.topics.filter(topic => not removed.has(topic.text))
  new_topics = added.map(typed => Topic {
    text: topic_text(typed),
    starters: if originals.get(typed) is some(original) { party.starters_of(original) } else { [] },
  })

  db.parties.put(party_id, Party { ..party, topics: with_added(kept, new_topics) })
}

// The pack's topics that are already in the pool get its starters too, if they have none.
export mutation add_pack(user: User, edit db: State, party_id: Text, pack: Pack) {
  party = access.hosted_party(db, user, party_id)
  var topics = with_added(party.topics, pack.topics().map(text => Topic { text: topic_text(text) }))
  offered = Map.of(pack.topics(), text => (sameness.key(text), pack_starters(text)))
  for edit topic in topics {
    if topic.starters.is_empty() and offered.get(sameness.key(topic.text)) is some(starters) {
      topic = with_starters(topic, starters, [])
    }
  }

  db.parties.put(party_id, Party { ..party, topics })
}

// The types let in a text that has only invisible marks, since an older pool may have one. These
// two refuse a new one.
fn topic_text(typed: Str) -> TopicText {
  if TopicText.of(unicode.trim(typed)) is some(text) and not sameness.looks_blank(text) {
    return text
  }

  fail calls.invalid("Write each topic in up to {max_topic_length} characters.")
}

fn starter_text(typed: Str) -> Starter {
  if Starter.of(unicode.trim(typed)) is some(text) and not sameness.looks_blank(text) {
    return text
  }

  fail calls.invalid("Write each starter in up to {max_starter_length} characters.")
}

// Two candidates that read the same would make a guess a coin toss, so a repeat is skipped.
fn with_added(take topics: List<Topic>, added: [Topic]) -> List<Topic> {
  var keys = Set.of(topics.map(topic => sameness.key(topic.text)))
  for topic in added {
    if keys.add(sameness.key(topic.text)) { topics.push(topic) }
    if topics.size > max_topics {
      fail calls.invalid("The pool holds {max_topics} topics. Remove some to make room.")
    }
  }

  topics
}

// ## Starters

// Like `change`, this takes only what was added and removed.
export mutation change_starters(
  user: User,
  edit db: State,
  party_id: Text,
  topic: Text,
  added: List<Text>,
  removed: List<Text>,
) {
  claim if succeeds {
    (old db).parties.row(party_id) is some(was)
      and db.parties.row(party_id) is some(now)
      and was.host_id == user.id
      and has_same_but_for_starters(was.topics, now.topics, topic)
  }

  var party = access.hosted_party(db, user, party_id)
  position = party.topics.find_where(saved => saved.text == topic)
    else fail calls.invalid("That topic is no longer in the pool.")
  party.topics[position] = with_starters(party.topics[position], added, removed)
  db.parties.put(party_id, party)
}

// No topic comes or goes, and only this one's starters may differ.
spec fn has_same_but_for_starters(was: [Topic], now: [Topic], text: Str) -> Bool {
  now.size == was.size and every index in 0..was.size {
    now[index].text == was[index].text and (was[index].text == text or now[index] == was[index])
  }
}

fn with_starters(topic: Topic, added: [Text], removed: [Text]) -> Topic {
  var starters = topic.starters.filter(starter => not removed.has(starter))
  var keys = Set.of(starters.map(starter => sameness.key(starter)))
  for typed in added {
    starter = starter_text(typed)
    if not keys.add(sameness.key(starter)) { continue }
    if starters.size >= max_starters {
      fail calls.invalid("A topic holds {max_starters} starters. Remove one to make room.")
    }

    starters.push(starter)
  }

  Topic { ..topic, starters }
}
