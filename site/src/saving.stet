// Saves the host's changes to the topics and their starters. What's here outlives the Topics tab,
// so a failure after a change of tab loses nothing.
import calls { CallError }
import ../../src/topics
import ./host_lists { ListId, SavedList, saved_starters, saved_topics }
import ./list_edits { ListEdit, corrections, originals, texts }
import ./outbox { Change, Chip, Outbox }

var outboxes = Map<ListId, Outbox>()

// A call is tried for 30 s. A change that has waited behind one for most of that has had its try.
const longest_wait = 25s

fn outbox_of(list: ListId, saved: SavedList) -> Outbox {
  var found = @outboxes.get(list) else Outbox(list.limits())
  found.see(saved)
  found
}

// In each of these, `saved` is the list as the server last gave it.
pub fn chips(list: ListId, saved: SavedList) -> List<Chip> { outbox_of(list, saved).chips() }

pub fn apply(list: ListId, saved: SavedList, change: Change) {
  @outboxes[list] = outbox_of(list, saved)
  @outboxes[list].apply(change, Clock.now())
}

pub fn retry(list: ListId, saved: SavedList) {
  @outboxes[list] = outbox_of(list, saved)
  @outboxes[list].retry(Clock.now())
}

pub fn discard_red(list: ListId, saved: SavedList) {
  @outboxes[list] = outbox_of(list, saved)
  @outboxes[list].discard_red(Clock.now())
}

// For the starters of a topic that has left the pool.
pub fn red_chips(list: ListId) -> List<Chip> {
  (@outboxes.get(list)?.chips() else []).filter(chip => chip.is_red())
}

pub fn keep_topics(party_id: Text, wanted: List<Text>) {
  if edit @outboxes.get(:pool(party_id)) is some(pool) { pool.keep(wanted) }
}

pub fn topics_with_unsaved_starters(party_id: Text) -> List<Text> {
  lists_of(party_id).filter_map(list => if list is :starters(_, topic) { topic } else { none })
}

// Those that have an outbox.
fn lists_of(party_id: Text) -> List<ListId> {
  @outboxes.keys().filter(list => list.party_id() == party_id)
}

pub fn is_saving(party_id: Text) -> Bool { save.running_for(party_id) }

// If the field's own handler made a call that failed, Stet would quote what was typed in a notice,
// and leave that up after she had corrected or removed it.
task start_saving {
  restart on @outboxes

  for list in @outboxes.keys() { save(list.party_id()) }
}

// A party has one call on its way at a time, since what the next should say depends on whether
// this one is saved.
action save(party_id: Text) {
  skip if running for party_id

  var failure: CallError? = none
  while next_due(party_id) is some(list) {
    await send(list) catch error {
      give_up_waiting(party_id)
      if not @outboxes[list].is_due() { failure = error }
    }

    if @outboxes.get(list)?.is_empty() == true { _ = @outboxes.swap_remove(list) }
  }

  if failure is some(error) { fail error }
}

// Starters go first, while their topic still has the name that they know it by.
fn next_due(party_id: Text) -> ListId? {
  lists_of(party_id).filter(list => @outboxes[list].is_due()).min_by(list => list is :pool(_))
}

fn send(list: ListId) {
  edits = @outboxes[list].send()
  if edits.is_empty() { return }
  await call(list, edits) catch error {
    if error.kind is not :uncertain or not await was_saved(list) {
      @outboxes[list].end_send(false)
      fail error
    }
  }

  @outboxes[list].end_send(true)
  if list is :pool(party_id) { follow_topics(party_id, edits) }
}

fn call(list: ListId, edits: List<ListEdit>) {
  (added, removed) = (texts(edits), originals(edits))
  match list {
    :pool(party_id) => await Server.topics.change(party_id, added, removed, corrections(edits))
    :starters(party_id, topic) =>
      await Server.topics.change_starters(party_id, topic, added, removed)
  }
}

// For a call whose answer was lost. The screen may be from before it, so this waits for the server.
fn was_saved(list: ListId) -> Bool {
  loop {
    pool = await Server.topics.pool(list.party_id()) catch error {
      if error.kind is :forbidden | :not_found { return false }
      await sleep(2s)
      continue
    }

    Server.refresh()
    saved = match list {
      :pool(_) => saved_topics(pool)
      :starters(_, topic) =>
        saved_starters(pool.first_where(it => it.text == topic) else return false)
    }

    return @outboxes[list].shows_in(saved)
  }
}

// Turns red the changes that were waiting behind a call that failed, unless they're recent.
fn give_up_waiting(party_id: Text) {
  cutoff = Clock.now() - longest_wait
  for list in lists_of(party_id) { @outboxes[list].give_up_if_older(cutoff) }
}

// Once a change to the pool is saved, the unsaved starters go the way of the saved ones. They
// follow a corrected topic, go with a removed one, and aren't inherited by a new one.
fn follow_topics(party_id: Text, edits: [ListEdit]) {
  before = copy @outboxes
  for next in edits {
    list = ListId.starters(party_id, next.original() else continue)

    // What she wrote while its topic was being removed is sent, to be refused and shown in red.
    if next is :correction(_, _) or before.get(list)?.is_due() != true {
      _ = @outboxes.swap_remove(list)
    }
  }

  for topic in texts(edits) { _ = @outboxes.swap_remove(:starters(party_id, topic)) }
  for topic, original in corrections(edits) {
    if before.get(:starters(party_id, original)) is some(starters) {
      @outboxes[:starters(party_id, topic)] = starters
    }
  }
}
