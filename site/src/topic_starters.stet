// Where the host writes each topic's own starters. Each one is saved as it's entered.
import icons { Icon }
import page
import ../../share/limits { max_starters }
import ../../src/topics { TopicView }
import ./chip_field { ChipField }
import ./list_changes { Change, Entry, Plan, once_saved }
import ./unsaved_notice { UnsavedNotice }

// What has been entered and couldn't be saved, by party and topic. It lasts through a change of
// tab.
var unsaved = Map<(Text, Text), List<Entry>>()

pub view TopicStarters(party_id: Text, pool: List<TopicView>) {
  // These are for a topic that was removed or corrected before they reached the server.
  live stranded = @unsaved.keys().filter(key => {
    key.0 == party_id and not pool.any(topic => topic.text == key.1)
  })

  <section class="card stack topic-starters">
    <h2>"Each topic's starters"</h2>
    <p class="muted">
      "A topic can have up to {max_starters} of its own, and our deck fills any gaps. A good one is harmless small talk that would be a blunder if this topic were the elephant. For “Sam was fired”, try “How's work?”"
    </p>
    for key in @stranded key key {
      <Stranded
        topic={key.1}
        entries={@unsaved.get(key) else []}
        on.discard={set_unsaved(key, [])}
      />
    }
    <ul>
      for topic in pool { <TopicRow party_id={party_id} topic={topic}/> }
    </ul>
  </section>
}

view TopicRow(party_id: Text, topic: TopicView) {
  var id = page.uuid()
  var is_open = @unsaved.has((party_id, topic.text))

  // The starters as they will be once the changes that are on their way have been saved.
  live expected = {
    var upcoming = copy topic.starters
    for call in Server.topics.change_starters.pending {
      if (call.args.party_id, call.args.topic) != (party_id, topic.text) { continue }
      upcoming = once_saved(upcoming, call.args.added, call.args.removed)
    }

    upcoming
  }

  live waiting =
    (@unsaved.get((party_id, topic.text)) else []).filter(entry => not @expected.has(entry.text))
  live waiting_texts = Set.of(@waiting.map(entry => entry.text)).keys()

  fn apply(change: Change) {
    planned = change.plan(:starter, @expected, @waiting)
    set_unsaved((party_id, topic.text), planned.held)
    if planned.added.size + planned.removed.size > 0 { save(party_id, topic.text, planned) }
  }

  <li>
    <button class="plain opener" aria-expanded={@is_open} on.click={@is_open = not @is_open}>
      <Icon name={if @is_open { icons.chevron_down } else { icons.chevron_right }}/>
      <span class="subject">{topic.text}</span>
      <span class="badge count" class.primary={not topic.starters.is_empty()}>
        {topic.starters.size.with_noun("starter", "starters")}
      </span>
    </button>
    if @is_open {
      <ChipField
        field_id="starter-field-{@id}"
        label="Starters for {topic.text}"
        placeholder="Type a starter and press Enter"
        items={@expected + @waiting_texts}
        on.change={apply(value)}
      >
        view chip(starter) {
          <span class="own-starter" class.danger={not @expected.has(starter)}>{starter}</span>
        }
      </ChipField>
    } else {
      for starter in @waiting_texts { <p class="own-starter danger">{starter}</p> }
    }
    if not @waiting_texts.is_empty() {
      <UnsavedNotice
        kind={:starter}
        texts={@waiting_texts}
        is_full={@expected.size >= max_starters}
        on.retry={apply(Change {})}
        on.discard={apply(Change { removed: @waiting_texts })}
      />
    }
  </li>
}

view Stranded(topic: Text, entries: List<Entry>, on.discard) {
  <div class="alert danger stack" role="alert">
    <p>"“{topic}” is no longer in the pool, so these starters weren't saved."</p>
    for position, entry in entries key position { <p class="own-starter danger">{entry.text}</p> }
    <div class="row"><button on.click={on.discard()}>"Discard them"</button></div>
  </div>
}

fn set_unsaved(key: (Text, Text), entries: List<Entry>) {
  if entries.is_empty() { _ = @unsaved.swap_remove(key) } else { @unsaved[key] = entries }
}

// This outlives the view, so that a failure after a change of tab loses nothing either.
action save(party_id: Text, topic: Text, planned: Plan) {
  overlap if running

  await Server.topics.change_starters(party_id, topic, planned.added, planned.removed) catch error {
    set_unsaved((party_id, topic), planned.sent.on_top_of(@unsaved.get((party_id, topic)) else []))
    fail error
  }
}

// Once a change to the pool is saved, the red starters go the way of the saved ones. They follow a
// corrected topic, go with a removed one, and aren't inherited by a new one.
pub fn follow_topics(party_id: Text, saved: Plan) {
  before = copy @unsaved
  for topic in saved.removed { set_unsaved((party_id, topic), []) }
  for topic in saved.added {
    inherited = if saved.originals.get(topic) is some(original) {
      before.get((party_id, original)) else []
    } else {
      []
    }

    set_unsaved((party_id, topic), inherited)
  }
}
