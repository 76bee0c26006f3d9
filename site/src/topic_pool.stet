// Where the host writes the topics. Each one is saved as it's entered.
import icons { Icon }
import ../../share/limits { candidate_count, max_topics }
import ../../share/topic_packs { Pack }
import ../../src/topics { TopicView }
import ./host_lists { saved_topics }
import ./list_editor { ListEditor }
import ./saving

pub view TopicPool(party_id: Text, pool: List<TopicView>) {
  // A pack's topics show while it's on its way.
  live saved = {
    var upcoming = saved_topics(pool)
    for call in Server.topics.add_pack.pending {
      if call.args.party_id != party_id { continue }
      upcoming.texts += call.args.pack.topics().filter(topic => not upcoming.texts.has(topic))
    }

    upcoming
  }

  <div class="card stack pool">
    <div class="row">
      <h2>"The pool of topics"</h2>
      <span class="badge end">"{pool.size} of {max_topics}"</span>
    </div>
    <p class="muted">
      "Write things that nobody would want brought up. Each game draws {candidate_count} of them, and one is the elephant. Only you can see the whole pool. You can paste a list, with one topic to a line."
    </p>
    <ListEditor list={:pool(party_id)} saved={@saved} field_id="topic-field" label="Topics">
      view chip(topic) {
        <span class="topic" class.danger={topic.is_red()}>{topic.text}</span>
      }
    </ListEditor>
    <Packs party_id={party_id} pool={pool}/>
    if pool.size >= candidate_count {
      <div><a class="button primary" href="/parties/{party_id}">"On to the game"</a></div>
    }
  </div>
}

view Packs(party_id: Text, pool: List<TopicView>) {
  live with_starters =
    pool.filter(topic => not topic.starters.is_empty()).map(topic => copy topic.text)

  <div class="row">
    <span class="muted">"Or add a dozen of ours, with their starters:"</span>
    for pack in Pack.all {
      <button
        disabled={pack.topics().all(topic => @with_starters.has(topic))}
        on.click={
          saving.keep_topics(party_id, pack.topics())
          await Server.topics.add_pack(party_id, pack)
        }
      >
        <Icon name={icons.plus}/>
        {pack.title()}
      </button>
    }
  </div>
}
