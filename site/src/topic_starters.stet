// Where the host writes each topic's own starters. Each one is saved as it's entered.
import icons { Icon }
import page
import ../../share/limits { max_starters }
import ../../src/topics { TopicView }
import ./host_lists { ListId, SavedList, saved_starters }
import ./list_editor { ListEditor }
import ./outbox { Chip }
import ./saving

pub view TopicStarters(party_id: Text, pool: List<TopicView>) {
  // These were removed or corrected before their starters reached the server.
  live gone = saving.topics_with_unsaved_starters(party_id)
    .filter(text => not pool.any(topic => topic.text == text))

  <section class="card stack topic-starters">
    <h2>"Each topic's starters"</h2>
    <p class="muted">
      "A topic can have up to {max_starters} of its own, and our deck fills any gaps. A good one is harmless small talk that would be a blunder if this topic were the elephant. For “Sam was fired”, try “How's work?”"
    </p>
    for topic in @gone { <Stranded party_id={party_id} topic={topic}/> }
    <ul>
      for topic in pool { <TopicRow party_id={party_id} topic={topic}/> }
    </ul>
  </section>
}

view TopicRow(party_id: Text, topic: TopicView) {
  var id = page.uuid()
  var is_open = saving.topics_with_unsaved_starters(party_id).has(topic.text)

  <li>
    <button class="plain opener" aria-expanded={@is_open} on.click={@is_open = not @is_open}>
      <Icon name={if @is_open { icons.chevron_down } else { icons.chevron_right }}/>
      <span class="subject">{topic.text}</span>
      <span class="badge count" class.primary={not topic.starters.is_empty()}>
        {topic.starters.size.with_noun("starter", "starters")}
      </span>
    </button>
    <ListEditor
      list={:starters(party_id, topic.text)}
      saved={saved_starters(topic)}
      field_id="starter-field-{@id}"
      label="Starters for {topic.text}"
      is_open={@is_open}
      closed_chip={RedStarter}
    >
      view chip(starter) {
        <span class="own-starter" class.danger={starter.is_red()}>{starter.text}</span>
      }
    </ListEditor>
  </li>
}

view Stranded(party_id: Text, topic: Text) {
  live list = ListId.starters(party_id, topic)
  live red = saving.red_chips(@list)

  if not @red.is_empty() {
    <div class="alert danger stack" role="alert">
      <p>"“{topic}” is no longer in the pool, so these starters weren't saved."</p>
      for position, starter in @red key position { <RedStarter starter={starter}/> }
      <div class="row">
        <button on.click={saving.discard_red(@list, SavedList {})}>"Discard them"</button>
      </div>
    </div>
  }
}

view RedStarter(starter: Chip) {
  <p class="own-starter danger" class.unremoved={starter.state is :unremoved}>{starter.text}</p>
}
