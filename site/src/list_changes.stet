// The host's changes to the pool or to one topic's starters, from the field until they're saved.
import ../../share/limits { max_starter_length, max_starters, max_topic_length, max_topics }
import ../../share/sameness
import ../../src/topics { TopicView }

// What a list holds.
pub table Kind | max_count: Int | max_length: Int {
  topic        | max_topics     | max_topic_length
  starter      | max_starters   | max_starter_length
}

pub fn Kind.fits(self, text: Str) -> Bool { text.char_count() <= @max_length }

// One that's `sending` looks as if it were saved. The last two are red.
pub type ChipState = saved | sending | unsaved | unremoved

// A red chip may have the same words as another.
pub data Chip { text: Text, state: ChipState }

pub fn Chip.is_red(self) -> Bool { @state is :unsaved | :unremoved }

pub data Change {
  removed: List<Chip> = [],
  corrected: (Chip, Text)? = none,
  added: List<Text> = [],
}

// An addition has no original, a removal has no text, and a correction has both.
pub data Edit { original: Text? = none, text: Text? = none }

pub fn originals(edits: [Edit]) -> List<Text> { edits.filter_map(it => it.original) }

pub fn texts(edits: [Edit]) -> List<Text> { edits.filter_map(it => it.text) }

fn keys_of(list: [Text]) -> Set<Text> { Set.of(list.map(text => sameness.key(text))) }

// Returns the list as it will be once these edits have been saved, which happens all at once.
pub fn once_saved(list: [Text], edits: [Edit]) -> List<Text> {
  removed = originals(edits)
  kept = list.filter(text => not removed.has(text))
  kept + texts(edits).filter(text => not kept.has(text))
}

// A list as the server has it, with each text's starters if it's a topic.
pub type Saved = Map<Text, List<Text>>

pub fn saved_topics(pool: [TopicView]) -> Saved {
  Map.of(pool, topic => (copy topic.text, copy topic.starters))
}

pub fn saved_starters(starters: [Text]) -> Saved {
  Map.of(starters, text => (copy text, List<Text>()))
}

// One list's unsaved changes. `sent` edits `saved`, and `waiting` edits what that will give. A
// topic that's changed twice has just one edit in `waiting`, so no earlier one is left to undo it.
pub type Outbox {
  kind: Kind,
  saved: Saved = Map(),
  sent: List<Edit> = [],
  waiting: List<Edit> = [],

  // When she last changed the list, unless that has had its try.
  pub due_since: Moment? = none,
}

pub fn Outbox.new(kind: Kind) -> Outbox { Outbox { kind } }

pub fn Outbox.is_empty(self) -> Bool { @sent.is_empty() and @waiting.is_empty() }

fn Outbox.expected(self) -> List<Text> { once_saved(@saved.keys(), @sent) }

fn Outbox.expected_with_starters(self) -> Saved {
  Map.of(@expected(), text => {
    source = if @sent.first_where(it => it.text == text) is some(it) { it.original } else { text }
    (copy text, @saved.get(source else "") else [])
  })
}

pub fn Outbox.chips(self) -> List<Chip> {
  (ready, red) = if @due_since is none { (List<Edit>(), copy @waiting) } else { @sort_out() }
  on_their_way = texts(@sent) + texts(ready)
  shown = once_saved(@expected(), ready).map(text => Chip {
    text,
    state: if on_their_way.has(text) {
      :sending
    } else if red.has(Edit { original: text }) {
      :unremoved
    } else {
      :saved
    },
  })

  shown + Set.of(texts(red)).keys().map(text => Chip { text, state: :unsaved })
}

// ## What the host does

pub fn Outbox.apply(edit self, change: Change, now: Moment) {
  for chip in change.removed { @remove(chip) }
  if change.corrected is some((chip, text)) { @correct(chip, text) }
  @add(change.added)
  @drop_needless()
  @due_since = now
}

pub fn Outbox.discard_red(edit self) {
  @waiting = if @due_since is none { [] } else { @sort_out().0 }
}

// For topics that she has added again in another way, which an earlier removal mustn't undo.
pub fn Outbox.keep(edit self, wanted: [Text]) {
  keys = keys_of(wanted)
  @sent.retain(it => not it.removes_one_of(keys))
  @waiting.retain(it => not it.removes_one_of(keys))
}

fn Edit.removes_one_of(self, keys: Set<Text>) -> Bool {
  @text is none and @original is some(original) and keys.has(sameness.key(original))
}

// Returns none if the chip is one of `expected`.
fn Outbox.edit_behind(self, chip: Chip) -> Size? {
  if chip.state is :saved | :unremoved { return none }
  @waiting.find_where(it => it.text == chip.text)
}

// Removing a red correction leaves its original.
fn Outbox.remove(edit self, chip: Chip) {
  if chip.state is :unsaved {
    @waiting.retain(it => it.text != chip.text)
  } else if @edit_behind(chip) is some(position) {
    @waiting[position].text = none
  } else if chip.state is not :unremoved {
    @waiting.push(Edit { original: chip.text })
  }
}

fn Outbox.correct(edit self, chip: Chip, text: Text) {
  if chip.text == text { return }  // It was opened, and left as it was.
  (key, sendable) = (sameness.key(text), @sendable_given_room())
  var correction = Edit { original: chip.text, text }, place = @waiting.size
  if @edit_behind(chip) is some(position) {
    correction.original = @waiting.remove(position).original
    place = position
  } else {
    // Only the latest correction of an original takes its place.
    for edit earlier in @waiting {
      if earlier.original == chip.text { earlier.original = none }
    }
  }

  // It has starters to keep, so it isn't a repeat of what has only been typed.
  if correction.original is not none {
    @waiting.retain(it => it.original is not none or it.text.map(sameness.key) != key)
  }

  // One that's corrected into another is just removed.
  removal = Edit { original: correction.original }
  others = once_saved(@expected(), sendable.filter(it => @waiting.has(it)) + [copy removal])
  is_merged = @kind.fits(text) and keys_of(others).has(key)
  @waiting.insert(min(place, @waiting.size), if is_merged { removal } else { correction })
}

// A repeat is skipped.
fn Outbox.add(edit self, added: [Text]) {
  var keys = keys_of(once_saved(@expected(), @sendable_given_room()))
  for text in added {
    is_new = if @kind.fits(text) {
      keys.add(sameness.key(text))
    } else {
      not @waiting.has(Edit { text })
    }

    if is_new { @waiting.push(Edit { text }) }
  }
}

// Drops the edits that would change nothing.
fn Outbox.drop_needless(edit self) {
  restored = originals(@waiting.filter(it => it.original == it.text))
  @waiting.retain(it => it.original is not some(original) or not restored.has(original))

  (list, leaving) = (@expected(), originals(@waiting))
  staying = keys_of(list.filter(text => not leaving.has(text)))
  @waiting.retain(it => {
    it.replaces_one_of(list) or (it.text is some(text) and not staying.has(sameness.key(text)))
  })
}

fn Edit.replaces_one_of(self, list: [Text]) -> Bool {
  @original is some(original) and list.has(original)
}

// ## Sending

// The server refuses a whole change if one text is too long or has no room, and drops a repeat with
// its starters. So this returns the waiting edits that can be sent, and those that can't.
fn Outbox.sort_out(self) -> (List<Edit>, List<Edit>) {
  list = @expected()
  ready = @sendable_given_room()
  var room = @kind.max_count - once_saved(list, ready.filter(it => it.replaces_one_of(list))).size
  var sendable = List<Edit>(), held = List<Edit>()
  for waiting in @waiting {
    needs_room = not waiting.replaces_one_of(list)
    if ready.has(waiting) and (room > 0 or not needs_room) {
      sendable.push(waiting)
      if needs_room { room -= 1 }
    } else {
      held.push(waiting)
    }
  }

  (sendable, held)
}

fn Outbox.sendable_given_room(self) -> List<Edit> {
  var edits = @waiting.filter(it => @kind.fits(it.text else ""))
  while find_repeat(@expected(), edits) is some(position) { _ = edits.remove(position) }
  edits
}

// A text wasn't a repeat when it was entered, but becomes one if what gave up those words stays.
// Of two edits to the same words, it's the earlier that has to wait.
fn find_repeat(list: [Text], edits: [Edit]) -> Size? {
  removed = originals(edits)
  var keys = keys_of(list.filter(text => not removed.has(text)))
  for position, next in reverse edits {
    if next.text is some(text) and not keys.add(sameness.key(text)) { return position }
  }

  none
}

// Returns the edits for the server, if there are any. Call `end_send` before sending more.
pub fn Outbox.send(edit self) -> List<Edit> {
  (ready, held) = @sort_out()
  removed = originals(ready)
  @waiting = held.map(it => if it.replaces_one_of(removed) { Edit { text: it.text } } else { it })
  @sent = copy ready
  @due_since = none
  ready
}

pub fn Outbox.end_send(edit self, is_saved: Bool) {
  if is_saved { @saved = @expected_with_starters() } else { @waiting = combined(@sent, @waiting) }
  @sent = []
  @drop_needless()
}

// Whether what was sent has been saved, to judge by the list as the server now has it.
pub fn Outbox.shows_in(self, now: Saved) -> Bool {
  (added, removed, expected) = (texts(@sent), originals(@sent), @expected_with_starters())

  // If topics only traded their words, it takes their starters to tell.
  if added.sorted() == removed.sorted() { return added.all(it => now.get(it) == expected.get(it)) }
  (added + removed).all(text => now.has(text) == expected.has(text))
}

// Catches up with the list on the screen.
pub fn Outbox.see(edit self, saved: Saved) {
  @saved = saved
  @drop_needless()
}

// Returns edits that do at once what these do in turn.
fn combined(first: [Edit], second: [Edit]) -> List<Edit> {
  changed_again = originals(second)
  first.filter(it => it.text is not some(text) or not changed_again.has(text))
    + second.map(later => {
      earlier = first.first_where(it => it.text is not none and it.text == later.original)
      if earlier is some(found) { Edit { ..later, original: found.original } } else { later }
    })
}
