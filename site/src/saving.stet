// Saves the host's changes to the topics and their starters. What's here outlives the Topics tab,
// so a failure after a change of tab loses nothing.
import calls { CallError }
import ../../src/topics
import ./list_edits { ListEdit, corrections, originals, texts }
import ./outbox { Change, Chip, Outbox, Saved, saved_starters, saved_topics }

// A party's pool, or one topic's starters.
pub data ListId { party_id: Text, topic: Text? = none }

var outboxes = Map<ListId, Outbox>()

// A call is tried for 30 s. A change that has waited behind one for most of that has had its try.
const longest_wait = 25s

fn outbox_of(list: ListId, saved: Saved) -> Outbox {
  var found = @outboxes.get(list) else Outbox(if list.topic is none { :topic } else { :starter })
  found.see(saved)
  found
}

// In each of these, `saved` is the list as the server last gave it.
pub fn chips(list: ListId, saved: Saved) -> List<Chip> { outbox_of(list, saved).chips() }

pub fn apply(list: ListId, saved: Saved, change: Change) {
  @outboxes[list] = outbox_of(list, saved)
  @outboxes[list].apply(change, Clock.now())
}

pub fn retry(list: ListId, saved: Saved) {
  @outboxes[list] = outbox_of(list, saved)
  @outboxes[list].retry(Clock.now())
}

pub fn discard_red(list: ListId, saved: Saved) {
  @outboxes[list] = outbox_of(list, saved)
  @outboxes[list].discard_red(Clock.now())
}

// For the starters of a topic that has left the pool.
pub fn red_chips(list: ListId) -> List<Chip> {
  (@outboxes.get(list)?.chips() else []).filter(chip => chip.is_red())
}

pub fn keep_topics(party_id: Text, wanted: List<Text>) {
  if edit @outboxes.get(ListId { party_id }) is some(pool) { pool.keep(wanted) }
}

pub fn topics_with_unsaved_starters(party_id: Text) -> List<Text> {
  @outboxes.keys().filter(list => list.party_id == party_id).filter_map(list => list.topic)
}

pub fn is_saving(party_id: Text) -> Bool { save.running_for(party_id) }

// If the field's own handler made a call that failed, Stet would quote what was typed in a notice,
// and leave that up after she had corrected or removed it.
task start_saving {
  restart on @outboxes

  for list in @outboxes.keys() { save(list.party_id) }
}

// A party has one call on its way at a time, since what the next should say depends on whether
// this one is saved.
action save(party_id: Text) {
  skip if running for party_id

  var failure: CallError? = none
  while next_due(party_id) is some(list) {
    await send(list) catch error {
      give_up_waiting(party_id)
      if not @outboxes[list].is_due() { failure = error }
    }

    if @outboxes.get(list)?.is_empty() == true { _ = @outboxes.swap_remove(list) }
  }

  if failure is some(error) { fail error }
}

// Starters go first, while their topic still has the name that they know it by.
fn next_due(party_id: Text) -> ListId? {
  due = @outboxes.keys().filter(list => { list.party_id == party_id and @outboxes[list].is_due() })

  due.min_by(list => list.topic is none)
}

fn send(list: ListId) {
  edits = @outboxes[list].send()
  if edits.is_empty() { return }
  await call(list, edits) catch error {
    if error.kind is not :uncertain or not await was_saved(list) {
      @outboxes[list].end_send(false)
      fail error
    }
  }

  @outboxes[list].end_send(true)
  if list.topic is none { follow_topics(list.party_id, edits) }
}

fn call(list: ListId, edits: List<ListEdit>) {
  (added, removed) = (texts(edits), originals(edits))
  if list.topic is some(topic) {
    await Server.topics.change_starters(list.party_id, topic, added, removed)
  } else {
    await Server.topics.change(list.party_id, added, removed, corrections(edits))
  }
}

// For a call whose answer was lost. The screen may be from before it, so this waits for the server.
fn was_saved(list: ListId) -> Bool {
  loop {
    pool = await Server.topics.pool(list.party_id) catch error {
      if error.kind is :forbidden | :not_found { return false }
      await sleep(2s)
      continue
    }

    Server.refresh()
    if list.topic is none { return @outboxes[list].shows_in(saved_topics(pool)) }
    topic = pool.first_where(it => it.text == list.topic) else return false
    return @outboxes[list].shows_in(saved_starters(topic.starters))
  }
}

// Turns red the changes that were waiting behind a call that failed, unless they're recent.
fn give_up_waiting(party_id: Text) {
  cutoff = Clock.now() - longest_wait
  for list in @outboxes.keys().filter(list => list.party_id == party_id) {
    @outboxes[list].give_up_if_older(cutoff)
  }
}

// Once a change to the pool is saved, the unsaved starters go the way of the saved ones. They
// follow a corrected topic, go with a removed one, and aren't inherited by a new one.
fn follow_topics(party_id: Text, edits: [ListEdit]) {
  before = copy @outboxes
  for next in edits {
    list = ListId { party_id, topic: next.original() else continue }

    // What she wrote while its topic was being removed is sent, to be refused and shown in red.
    if next is :correction(_, _) or before.get(list)?.is_due() != true {
      _ = @outboxes.swap_remove(list)
    }
  }

  for topic in texts(edits) { _ = @outboxes.swap_remove(ListId { party_id, topic }) }
  for topic, original in corrections(edits) {
    if before.get(ListId { party_id, topic: original }) is some(starters) {
      @outboxes[ListId { party_id, topic }] = starters
    }
  }
}
