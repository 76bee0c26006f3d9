// The host's changes to the pool or to one topic's starters, and which of them can be saved.
import ../../share/limits { max_starter_length, max_starters, max_topic_length, max_topics }
import ../../share/sameness

// What a list holds.
pub table Kind | max_count: Int | max_length: Int {
  topic        | max_topics     | max_topic_length
  starter      | max_starters   | max_starter_length
}

pub fn Kind.fits(self, text: Str) -> Bool { text.char_count() <= @max_length }

// A correction names its original, which stays in the list until the correction is saved.
pub data Entry { text: Text, original: Text? = none }

pub data Change { entered: List<Entry> = [], removed: List<Text> = [] }

// Returns the entries that are waiting to be saved, once this change has been added to them.
pub fn Change.on_top_of(self, waiting: [Entry]) -> List<Entry> {
  var entries = waiting.filter(entry => not @removed.has(entry.text))
  for entry in @entered {
    if entry.original == entry.text { continue }  // It was opened, and left as it was.
    if entries.find_where(earlier => earlier.text == entry.original) is some(position) {
      entries[position].text = entry.text
    } else {
      // A correction that's made again isn't a repeat of its earlier try.
      key = sameness.key(entry.text)
      entries.retain(earlier => {
        entry.original is none
          or earlier.original != entry.original
          or sameness.key(earlier.text) != key
      })

      // Only the latest correction of an original takes its place.
      for edit earlier in entries {
        if earlier.original == entry.original { earlier.original = none }
      }

      entries.push(entry)
    }
  }

  entries
}

// `added`, `removed` and `originals` are how the server is told of `sent`. The entries in `held`
// are too long, or have no room.
pub data Plan {
  added: List<Text> = [],
  removed: List<Text> = [],
  originals: Map<Text, Text> = Map(),
  sent: Change,
  held: List<Entry> = [],
}

// The server refuses a whole change if one entry doesn't fit, so it's only sent those that do.
pub fn Change.plan(self, kind: Kind, list: [Text], waiting: [Entry]) -> Plan {
  var planned = Plan { sent: Change { removed: @removed } }

  // The list as it will be, with how each one reads, since a repeat takes no room.
  var keys =
    Map.of(list.filter(text => not @removed.has(text)), text => (copy text, sameness.key(text)))

  for entry in @on_top_of(waiting) {
    var next = copy keys
    next.retain((text, _) => entry.original != text)
    key = sameness.key(entry.text)
    is_repeat = next.any((_, other) => other == key)
    if not is_repeat { next[entry.text] = key }
    if kind.fits(entry.text) and next.size <= kind.max_count {
      keys = next
      planned.sent.entered.push(entry)
      if not is_repeat and entry.original is some(original) and original != entry.text {
        planned.originals[entry.text] = original
      }
    } else {
      planned.held.push(entry)
    }
  }

  // One correction may take the words that another gave up, and it's then a different entry.
  kept = list.filter(text => keys.has(text) and not planned.originals.has(text))
  planned.added = keys.keys().filter(text => not kept.has(text))
  planned.removed = list.filter(text => not kept.has(text))
  planned
}

// Returns the list as it will be once a change that's on its way has been saved.
pub fn once_saved(list: [Text], added: [Text], removed: [Text]) -> List<Text> {
  kept = list.filter(text => not removed.has(text))
  kept + added.filter(text => not kept.has(text))
}
