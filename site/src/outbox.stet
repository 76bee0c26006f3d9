// The host's changes to the pool or to one topic's starters, from the field until they're saved.
import ../../share/sameness
import ./host_lists { Limits, SavedList }
import ./list_edits {
  ListEdit, combined, find_repeat, keys_of, once_saved, originals, texts, without_originals,
  writing,
}

// One that's `sending` looks as if it were saved. The last two are red.
pub type ChipState = saved | sending | unsaved | unremoved

// A red chip may have the same words as another.
pub data Chip { text: Text, state: ChipState }

pub fn Chip.is_red(self) -> Bool { @state is :unsaved | :unremoved }

// What she did with one key, click or paste.
pub data Change {
  removed: List<Chip> = [],
  corrected: (Chip, Text)? = none,
  added: List<Text> = [],
}

// Waiting edits are due to be sent from when she changes the list. Once they've had their try,
// they stay in red until she changes it again.
type Turn = due(since: Moment) | tried

// The waiting edits that will be sent next, and those that are red.
data Queue { ready: List<ListEdit> = [], red: List<ListEdit> = [] }

// One list's unsaved changes. `sent` edits `saved`, and `waiting` edits what that will give. A
// topic that's changed twice has just one edit in `waiting`, so no earlier one is left to undo it.
pub type Outbox {
  limits: Limits,
  saved: SavedList = SavedList {},
  sent: List<ListEdit> = [],
  waiting: List<ListEdit> = [],
  turn: Turn = :tried,
}

pub fn Outbox.new(limits: Limits) -> Outbox { Outbox { limits } }

pub fn Outbox.is_empty(self) -> Bool { @sent.is_empty() and @waiting.is_empty() }

pub fn Outbox.is_due(self) -> Bool { @turn is :due(_) }

// The list as it will be if the call that's on its way is saved.
fn Outbox.expected(self) -> List<Text> { once_saved(@saved.texts, @sent) }

pub fn Outbox.chips(self) -> List<Chip> {
  Queue { ready, red } = @queue()
  on_their_way = texts(@sent) + texts(ready)
  shown = once_saved(@expected(), ready).map(text => Chip {
    text,
    state: if on_their_way.has(text) {
      :sending
    } else if red.has(:removal(text)) {
      :unremoved
    } else {
      :saved
    },
  })

  shown + Set.of(texts(red)).keys().map(text => Chip { text, state: :unsaved })
}

// ## What the host does

pub fn Outbox.apply(edit self, change: Change, now: Moment) {
  for chip in change.removed { @remove(chip) }
  if change.corrected is some((chip, text)) { @correct(chip, text) }
  @add(change.added)
  @drop_needless()
  @retry(now)
}

pub fn Outbox.retry(edit self, now: Moment) { @turn = :due(now) }

pub fn Outbox.discard_red(edit self, now: Moment) {
  @waiting = @queue().ready
  @drop_needless()
  @retry(now)
}

// For topics that she has added again in another way, which an earlier removal mustn't undo.
pub fn Outbox.keep(edit self, wanted: [Text]) {
  keys = keys_of(wanted)
  @sent.retain(it => not removes_one_of(it, keys))
  @waiting.retain(it => not removes_one_of(it, keys))
}

fn removes_one_of(unsaved: ListEdit, keys: Set<Text>) -> Bool {
  unsaved is :removal(original) and keys.has(sameness.key(original))
}

// Returns none if the chip is one of `expected`.
fn Outbox.edit_behind(self, chip: Chip) -> Size? {
  if chip.state is :saved | :unremoved { return none }
  @waiting.find_where(it => it.text() == chip.text)
}

// Removing a red correction leaves its original.
fn Outbox.remove(edit self, chip: Chip) {
  if chip.state is :unsaved {
    @waiting.retain(it => it.text() != chip.text)
  } else if @edit_behind(chip) is some(position) {
    withdrawn = @waiting.remove(position)
    if withdrawn.original() is some(original) { @waiting.insert(position, :removal(original)) }
  } else if chip.state is not :unremoved {
    @waiting.push(:removal(chip.text))
  }
}

fn Outbox.correct(edit self, chip: Chip, text: Text) {
  if chip.text == text { return }  // It was opened, and left as it was.
  well_worded = @well_worded()
  place = @edit_behind(chip) else @waiting.size
  original = @take_over(chip)

  // It has starters to keep, so it isn't a repeat of what has only been typed.
  if original is not none { @drop_additions_like(text) }

  // One that's corrected into another is just removed.
  position = min(place, @waiting.size)
  if not @repeats_another(text, original, well_worded.filter(it => @waiting.has(it))) {
    @waiting.insert(position, writing(text, original))
  } else if original is some(merged) {
    @waiting.insert(position, :removal(merged))
  }
}

// Makes way for a new correction of this chip, and returns the text that it will replace on the
// server. That's none if the chip is only an addition.
fn Outbox.take_over(edit self, chip: Chip) -> Text? {
  if @edit_behind(chip) is some(position) { return @waiting.remove(position).original() }

  // Only the latest correction of an original takes its place.
  @waiting = without_originals(@waiting, [copy chip.text])
  chip.text
}

fn Outbox.drop_additions_like(edit self, text: Str) {
  key = sameness.key(text)
  @waiting.retain(it => it is not :addition(added) or sameness.key(added) != key)
}

// Whether it reads the same as anything but its original, once these edits have been saved.
fn Outbox.repeats_another(self, text: Str, original: Text?, edits: [ListEdit]) -> Bool {
  others = once_saved(@expected().filter(it => it != original), edits)
  @limits.fits(text) and keys_of(others).has(sameness.key(text))
}

// A repeat is skipped.
fn Outbox.add(edit self, added: [Text]) {
  var keys = keys_of(once_saved(@expected(), @well_worded()))
  for text in added {
    is_new = if @limits.fits(text) {
      keys.add(sameness.key(text))
    } else {
      not @waiting.has(:addition(text))
    }

    if is_new { @waiting.push(:addition(text)) }
  }
}

// Drops the edits that would change nothing.
fn Outbox.drop_needless(edit self) {
  restored =
    originals(@waiting.filter(it => it is :correction(original, text) and text == original))
  @waiting.retain(it => not it.replaces_one_of(restored))

  (list, leaving) = (@expected(), originals(@waiting))
  staying = keys_of(list.filter(text => not leaving.has(text)))
  @waiting.retain(it => {
    it.replaces_one_of(list) or (it.text() is some(text) and not staying.has(sameness.key(text)))
  })
}

// ## Sending

// The server refuses a whole change if one text is too long or has no room, and drops a repeat with
// its starters. So those edits are red even when the rest are due.
fn Outbox.queue(self) -> Queue {
  if @turn is :tried { return Queue { red: @waiting } }
  (list, well_worded) = (@expected(), @well_worded())
  replacements = well_worded.filter(it => it.replaces_one_of(list))
  var queue = Queue {}, room = @limits.max_count - once_saved(list, replacements).size
  for waiting in @waiting {
    needs_room = not waiting.replaces_one_of(list)
    if well_worded.has(waiting) and (room > 0 or not needs_room) {
      queue.ready.push(waiting)
      if needs_room { room -= 1 }
    } else {
      queue.red.push(waiting)
    }
  }

  queue
}

// The waiting edits, apart from those whose text is too long or would be a repeat.
fn Outbox.well_worded(self) -> List<ListEdit> {
  var edits = @waiting.filter(it => it.text() is not some(text) or @limits.fits(text))
  while find_repeat(@expected(), edits) is some(position) { _ = edits.remove(position) }
  edits
}

// Returns the edits for the server, if there are any. Call `end_send` before sending more.
pub fn Outbox.send(edit self) -> List<ListEdit> {
  Queue { ready, red } = @queue()
  @waiting = without_originals(red, originals(ready))
  @sent = copy ready
  @turn = :tried
  ready
}

pub fn Outbox.end_send(edit self, is_saved: Bool) {
  if is_saved { @saved = @saved.after(@sent) } else { @waiting = combined(@sent, @waiting) }
  @sent = []
  @drop_needless()
}

// Turns the waiting edits red, unless she has changed the list since `cutoff`.
pub fn Outbox.give_up_if_older(edit self, cutoff: Moment) {
  if @turn is :due(since) and since < cutoff { @turn = :tried }
}

// Whether what was sent has been saved, to judge by the list as the server now has it.
pub fn Outbox.shows_in(self, now: SavedList) -> Bool {
  (added, removed, expected) = (texts(@sent), originals(@sent), @saved.after(@sent))

  // If topics only traded their words, it takes their starters to tell.
  if added.sorted() == removed.sorted() {
    return added.all(it => now.starters_of(it) == expected.starters_of(it))
  }

  (added + removed).all(text => now.texts.has(text) == expected.texts.has(text))
}

// Catches up with the list on the screen.
pub fn Outbox.see(edit self, saved: SavedList) {
  @saved = saved
  @drop_needless()
}
