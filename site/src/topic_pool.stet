// Where the host writes the topics. Each one is saved as it's entered.
import icons { Icon }
import ../../share/limits { candidate_count, max_topics }
import ../../share/topic_packs { Pack }
import ../../src/topics { TopicView }
import ./chip_field { ChipField }
import ./list_changes { Change, Entry, Plan, once_saved }
import ./topic_starters { follow_topics }
import ./unsaved_notice { UnsavedNotice }

// What has been entered and couldn't be saved, by party. It lasts through a change of tab.
var unsaved = Map<Text, List<Entry>>()

pub view TopicPool(party_id: Text, pool: List<TopicView>) {
  // The pool as it will be once the changes that are on their way have been saved.
  live expected = {
    var upcoming = pool.map(topic => copy topic.text)
    for call in Server.topics.add_pack.pending {
      if call.args.party_id != party_id { continue }
      upcoming = once_saved(upcoming, call.args.pack.topics(), [])
    }

    for call in Server.topics.change.pending {
      if call.args.party_id != party_id { continue }
      upcoming = once_saved(upcoming, call.args.added, call.args.removed)
    }

    upcoming
  }

  live waiting = (@unsaved.get(party_id) else []).filter(entry => not @expected.has(entry.text))
  live waiting_topics = Set.of(@waiting.map(entry => entry.text)).keys()

  fn apply(change: Change) {
    planned = change.plan(:topic, @expected, @waiting)
    @unsaved[party_id] = planned.held
    if planned.added.size + planned.removed.size > 0 { save(party_id, planned) }
  }

  <div class="card stack pool">
    <div class="row">
      <h2>"The pool of topics"</h2>
      <span class="badge end">"{pool.size} of {max_topics}"</span>
    </div>
    <p class="muted">
      "Write things that nobody would want brought up. Each game draws {candidate_count} of them, and one is the elephant. Only you can see the whole pool. You can paste a list, with one topic to a line."
    </p>
    <ChipField
      field_id="topic-field"
      label="Topics"
      placeholder="Type a topic and press Enter"
      items={@expected + @waiting_topics}
      on.change={apply(value)}
    >
      view chip(topic) {
        <span class="topic" class.danger={not @expected.has(topic)}>{topic}</span>
      }
    </ChipField>
    if not @waiting_topics.is_empty() {
      <UnsavedNotice
        kind={:topic}
        texts={@waiting_topics}
        is_full={@expected.size >= max_topics}
        on.retry={apply(Change {})}
        on.discard={apply(Change { removed: @waiting_topics })}
      />
    }
    <Packs party_id={party_id} pool={pool}/>
    if pool.size >= candidate_count {
      <div><a class="button primary" href="/parties/{party_id}">"On to the game"</a></div>
    }
  </div>
}

// This outlives the view, so that a failure after a change of tab loses nothing either.
action save(party_id: Text, planned: Plan) {
  overlap if running

  await Server.topics.change(
    party_id, planned.added, planned.removed, planned.originals,
  ) catch error {
    @unsaved[party_id] = planned.sent.on_top_of(@unsaved.get(party_id) else [])
    fail error
  }

  follow_topics(party_id, planned)
}

view Packs(party_id: Text, pool: List<TopicView>) {
  live with_starters =
    pool.filter(topic => not topic.starters.is_empty()).map(topic => copy topic.text)

  <div class="row">
    <span class="muted">"Or add a dozen of ours, with their starters:"</span>
    for pack in Pack.all {
      <button
        disabled={pack.topics().all(topic => @with_starters.has(topic))}
        on.click={await Server.topics.add_pack(party_id, pack)}
      >
        <Icon name={icons.plus}/>
        {pack.title()}
      </button>
    }
  </div>
}
