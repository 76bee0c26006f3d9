// Where the host writes the topics. Each one is saved as it's entered.
import icons { Icon }
import ../../share/limits { candidate_count, max_topic_length, max_topics }
import ../../src/topics
import ./topic_field { TopicField }
import ./topic_packs { Pack }

pub view TopicPool(party_id: Text, pool: List<Text>) {
  // These stay on the screen unsaved, so that they can be shortened and needn't be typed again.
  var too_long: List<Text> = []

  // The pool as it will be once the changes that are on their way have been saved.
  live expected = {
    var upcoming = copy pool
    for call in Server.topics.change.pending {
      upcoming.retain(topic => not call.args.removed.has(topic))
      upcoming.extend(call.args.added.filter(topic => not upcoming.has(topic)))
    }

    upcoming
  }

  fn choose(chosen: List<Text>) {
    @too_long = chosen.filter(topic => not fits(topic))
    added = chosen.filter(topic => fits(topic) and not @expected.has(topic))
    removed = @expected.filter(topic => not chosen.has(topic))
    if added.size + removed.size > 0 { Server.topics.change(party_id, added, removed) }
  }

  <div class="card stack pool">
    <div class="row">
      <h2>"The pool of topics"</h2>
      <span class="badge end">"{pool.size} of {max_topics}"</span>
    </div>
    <p class="muted">
      "Write things that nobody would want brought up. Each game draws {candidate_count} of them, and one is the elephant. Only you can see the whole pool. You can paste a list, with one topic to a line."
    </p>
    <TopicField topics={@expected + @too_long} on.change={choose(value)}>
      view chip(topic) {
        <span class="topic" class.danger={not fits(topic)}>{topic}</span>
      }
    </TopicField>
    if not @too_long.is_empty() {
      <p class="alert danger" role="alert">
        "A topic can have {max_topic_length} characters. Click a red one to shorten it, since it isn't saved yet."
      </p>
    }
    <Packs party_id={party_id} pool={pool}/>
    if pool.size >= candidate_count {
      <div><a class="button primary" href="/parties/{party_id}">"On to the game"</a></div>
    }
  </div>
}

fn fits(topic: Str) -> Bool { topic.char_count() <= max_topic_length }

view Packs(party_id: Text, pool: List<Text>) {
  <div class="row">
    <span class="muted">"Or add a dozen of ours:"</span>
    for pack in Pack.all {
      <button
        disabled={pack.topics().all(topic => pool.has(topic))}
        on.click={await Server.topics.change(party_id, pack.topics(), [])}
      >
        <Icon name={icons.plus}/>
        {pack.title()}
      </button>
    }
  </div>
}
