// The lists that the host writes, which are a party's pool and each of its topics' starters.
import ../../share/limits { max_starter_length, max_starters, max_topic_length, max_topics }
import ../../src/topics { TopicView }
import ./list_edits { ListEdit, once_saved }

pub type ListId = pool(party_id: Text) | starters(party_id: Text, topic: Text)

pub fn ListId.party_id(self) -> Str {
  match self {
    :pool(party_id) | :starters(party_id, _) => party_id
  }
}

// What one of its entries is called.
pub fn ListId.noun(self) -> Str {
  if self is :pool(_) { "topic" } else { "starter" }
}

pub data Limits { max_count: Int, max_length: Int }

pub fn Limits.fits(self, text: Str) -> Bool { text.char_count() <= @max_length }

pub fn ListId.limits(self) -> Limits {
  match self {
    :pool(_) => Limits { max_count: max_topics, max_length: max_topic_length }
    :starters(_, _) => Limits { max_count: max_starters, max_length: max_starter_length }
  }
}

// A list as the server has it. Only the pool has `starters_by_topic`.
pub data SavedList { texts: List<Text> = [], starters_by_topic: Map<Text, List<Text>> = Map() }

pub fn saved_topics(pool: [TopicView]) -> SavedList {
  SavedList {
    texts: pool.map(topic => copy topic.text),
    starters_by_topic: Map.of(pool, topic => (copy topic.text, copy topic.starters)),
  }
}

pub fn saved_starters(topic: TopicView) -> SavedList { SavedList { texts: topic.starters } }

// Returns none if the list has no such text.
pub fn SavedList.starters_of(self, text: Str) -> List<Text>? {
  if @texts.has(text) { @starters_by_topic.get(text) else [] } else { none }
}

// Returns the list as the server will have it, where a correction keeps its original's starters.
pub fn SavedList.after(self, edits: [ListEdit]) -> SavedList {
  var after = SavedList { texts: once_saved(@texts, edits) }
  for text in after.texts {
    source = if edits.first_where(it => it.text() == text) is some(written) {
      written.original() else continue
    } else {
      text
    }

    after.starters_by_topic[text] = @starters_by_topic.get(source) else continue
  }

  after
}
