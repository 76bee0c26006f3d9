import server/scenarios
import server/two_worlds
import ./main { play }
import ./parties { Gathering, gather }

fn add(party: Gathering, topics: List<Text>) {
  party.ann.send(Server.topics.change(party.id, topics, []))
}

fn saved(party: Gathering) -> List<Topic> { party.ann.send(Server.topics.pool(party.id)) }

test "topics are trimmed, and one that's already there is skipped" with scenarios {
  play(() => {
    party = gather()
    add(party, [" The café ", "The will", "THE CAFÉ"])
    party.ann.send(Server.topics.change(party.id, ["The toupee"], ["The will", "Never there"]))
    expect saved(party) == ["The café", "The toupee"]
  })
}

test "a topic that's blank, too long or one too many is refused, with its batch" with scenarios {
  play(() => {
    party = gather()
    for bad in [" ", "x".repeat(81)] {
      expect add(party, ["Fine", bad]) fails e and e.message.contains("up to 80 characters")
    }

    expect saved(party).is_empty()
    add(party, List.filled_by(60, i => "Topic {i}"))
    expect add(party, ["One more"]) fails e and e.message.contains("holds 60 topics")
  })
}

test "only the host sees or changes the pool" with scenarios {
  play(() => {
    party = gather()
    expect party.bo.send(Server.topics.pool(party.id)) fails e and e.kind is :forbidden
    expect party.bo.send(Server.topics.change(party.id, ["Mine"], [])) fails e
      and e.kind is :forbidden
  })
}

test "a guest can tell how many topics there are, and nothing else about them" with scenarios {
  set_time_limit(5m)
  two_worlds.run(play, worlds => {
    party = gather()
    _ = worlds.secretly_either(
      owner: party.ann,
      outsiders: [copy party.bo],
      () => party.ann.post_call(Server.topics.change(party.id, ["The will"], [])),
      () => party.ann.post_call(Server.topics.change(party.id, ["Ann's new toupee"], [])),
    )
  })
}

// ## Topics that read the same

test "a topic that differs only in a doubled or an invisible space is a repeat" with scenarios {
  play(() => {
    party = gather()
    add(party, [
      "Sam was fired",
      each("Sam  was fired", "Sam\u{a0}was fired", "Sam was fired\u{200b}"),
    ])
    expect saved(party) == ["Sam was fired"]
  })
}
