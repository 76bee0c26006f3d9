// Where the host writes the topics. Each one is saved as it's entered.
import icons { Icon }
import ../../share/limits { candidate_count, max_topic_length, max_topics }
import ../../src/topics
import ./pool_changes { Change, Entry, fits }
import ./topic_field { TopicField }
import ./topic_packs { Pack }

// What has been entered and couldn't be saved, by party. It lasts through a change of tab.
var unsaved = Map<Text, List<Entry>>()

pub view TopicPool(party_id: Text, pool: List<Text>) {
  // The pool as it will be once the changes that are on their way have been saved.
  live expected = {
    var upcoming = copy pool
    for call in Server.topics.change.pending {
      if call.args.party_id != party_id { continue }
      upcoming.retain(topic => not call.args.removed.has(topic))
      upcoming.extend(call.args.added.filter(topic => not upcoming.has(topic)))
    }

    upcoming
  }

  live waiting = (@unsaved.get(party_id) else []).filter(entry => not @expected.has(entry.topic))
  live waiting_topics = Set.of(@waiting.map(entry => entry.topic)).keys()

  fn apply(change: Change) {
    planned = change.plan(@expected, @waiting)
    added = planned.pool.filter(topic => not @expected.has(topic))
    removed = @expected.filter(topic => not planned.pool.has(topic))
    @unsaved[party_id] = planned.held
    if added.size + removed.size > 0 { save(party_id, added, removed, planned.sent) }
  }

  <div class="card stack pool">
    <div class="row">
      <h2>"The pool of topics"</h2>
      <span class="badge end">"{pool.size} of {max_topics}"</span>
    </div>
    <p class="muted">
      "Write things that nobody would want brought up. Each game draws {candidate_count} of them, and one is the elephant. Only you can see the whole pool. You can paste a list, with one topic to a line."
    </p>
    <TopicField topics={@expected + @waiting_topics} on.change={apply(value)}>
      view chip(topic) {
        <span class="topic" class.danger={not @expected.has(topic)}>{topic}</span>
      }
    </TopicField>
    if not @waiting_topics.is_empty() {
      <UnsavedNotice
        topics={@waiting_topics}
        is_full={@expected.size >= max_topics}
        on.retry={apply(Change {})}
        on.discard={apply(Change { removed: @waiting_topics })}
      />
    }
    <Packs party_id={party_id} pool={pool}/>
    if pool.size >= candidate_count {
      <div><a class="button primary" href="/parties/{party_id}">"On to the game"</a></div>
    }
  </div>
}

// This outlives the view, so that a failure after a change of tab loses nothing either.
action save(party_id: Text, added: List<Text>, removed: List<Text>, sent: Change) {
  overlap if running

  await Server.topics.change(party_id, added, removed) catch error {
    @unsaved[party_id] = sent.on_top_of(@unsaved.get(party_id) else [])
    fail error
  }
}

view UnsavedNotice(topics: List<Text>, is_full: Bool, on.retry, on.discard) {
  live has_short_ones = topics.any(topic => fits(topic))

  <div class="alert danger stack" role="alert">
    <p>
      "A red topic isn't saved yet."
      if topics.any(topic => not fits(topic)) {
        " A topic can have {max_topic_length} characters, so click a longer one to shorten it."
      }
      if @has_short_ones and is_full { " The pool is full, so remove a topic to make room." }
    </p>
    <div class="row">
      if @has_short_ones { <button on.click={on.retry()}>"Try again"</button> }
      <button on.click={on.discard()}>"Discard the red ones"</button>
    </div>
  </div>
}

view Packs(party_id: Text, pool: List<Text>) {
  <div class="row">
    <span class="muted">"Or add a dozen of ours:"</span>
    for pack in Pack.all {
      <button
        disabled={pack.topics().all(topic => pool.has(topic))}
        on.click={await Server.topics.change(party_id, pack.topics(), [])}
      >
        <Icon name={icons.plus}/>
        {pack.title()}
      </button>
    }
  </div>
}
