// The host's pool of topics, from which each game's candidates are drawn.
import calls
import unicode
import server/backend { User }
import ../share/limits { max_topic_length, max_topics }
import ./access
import ./sameness
import ./state { Party, State, Topic }

export query pool(user: User, db: State, party_id: Text) -> List<Topic> {
  claim succeeds
    == (db.has_guest(party_id, user.id) and db.parties.row(party_id)?.host_id == user.id)

  access.hosted_party(db, user, party_id).topics
}

// This takes what was added and removed, and not the whole pool, so a screen that's out of date
// can't undo what was done on another.
export mutation change(
  user: User,
  edit db: State,
  party_id: Text,
  added: List<Text>,
  removed: List<Text>,
) {
  party = access.hosted_party(db, user, party_id)
  kept = party.topics.filter(topic => not removed.has(topic))
  db.parties.put(party_id, Party { ..party, topics: with_added(kept, added) })
}

// Two candidates that read the same would make a guess a coin toss, so a repeat is skipped.
fn with_added(take topics: List<Topic>, added: [Text]) -> List<Topic> {
  var keys = Set.of(topics.map(topic => sameness.key(topic)))
  for typed in added {
    topic = Topic.of(unicode.trim(typed))
      else fail calls.invalid("Write each topic in up to {max_topic_length} characters.")
    if keys.add(sameness.key(topic)) { topics.push(topic) }
    if topics.size > max_topics {
      fail calls.invalid("The pool holds {max_topics} topics. Remove some to make room.")
    }
  }

  topics
}
