// The host's changes to the pool, and which of them can be saved.
import ../../share/limits { max_topic_length, max_topics }

// A correction names its original, which stays in the pool until the correction is saved.
pub data Entry { topic: Text, original: Text? = none }

pub data Change { entered: List<Entry> = [], removed: List<Text> = [] }

pub fn fits(topic: Str) -> Bool { topic.char_count() <= max_topic_length }

// Returns the entries that are waiting to be saved, once this change has been added to them.
pub fn Change.on_top_of(self, waiting: [Entry]) -> List<Entry> {
  var entries = waiting.filter(entry => not @removed.has(entry.topic))
  for entry in @entered {
    if entries.find_where(earlier => earlier.topic == entry.original) is some(position) {
      entries[position].topic = entry.topic
    } else {
      // Only the latest correction of a topic takes its place.
      for edit earlier in entries {
        if earlier.original == entry.original { earlier.original = none }
      }

      entries.push(entry)
    }
  }

  entries
}

// `pool` is as it will be once `sent` is saved. The entries in `held` are too long, or have no
// room.
pub data Plan { pool: List<Text>, sent: Change, held: List<Entry> = [] }

// The server refuses a whole change if one topic doesn't fit, so it's only sent those that do.
pub fn Change.plan(self, pool: [Text], waiting: [Entry]) -> Plan {
  var planned = Plan {
    pool: pool.filter(topic => not @removed.has(topic)),
    sent: Change { removed: @removed },
  }

  for entry in @on_top_of(waiting) {
    var next = planned.pool.filter(topic => entry.original != topic)
    if not next.has(entry.topic) { next.push(entry.topic) }
    if fits(entry.topic) and next.size <= max_topics {
      planned.pool = next
      planned.sent.entered.push(entry)
    } else {
      planned.held.push(entry)
    }
  }

  planned
}
