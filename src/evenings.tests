// Whole evenings of generated steps, taken on both the server and the model in model.tests.
import calls { Edit }
import random
import random { Rng }
import sim
import tasks
import server/scenarios { Call, TestClient }
import ./account { UserName, signed_up }
import ./game { Candidate }
import ./games { GameView }
import ./guests
import ./main { play }
import ./model {
  GameSight, Model, Move, Person, Pool, RoundSight, Sight, Step, check_deal, first_names,
  first_pool, owners_in, steps_per_evening,
}
import ./moves { ready_party }
import ./parties
import ./round { Choice }
import ./scores
import ./topics { give }

with scenarios

// `clients` and `ids` are in the order of `Person.all`. `codes` has each that the party has had.
data Evening {
  party_id: Text,
  clients: List<TestClient>,
  ids: List<Text>,
  codes: List<Text>,
  model: Model = Model {},
}

fn begin_evening() -> Evening {
  party = ready_party(topic_count: 9)
  for topic, starters in first_pool() { give(party, topic, starters) }
  di = party.new_guest("Di")
  Evening {
    party_id: party.id,
    clients: [copy party.ann, copy party.bo, copy party.cy, di],
    ids: first_names.map(name => party.guest(name).id),
    codes: [party.code],
  }
}

fn Evening.call_for(self, step: Step) -> Call {
  (client, id) = (@clients[Int(step.by)], @party_id)
  match step.move {
    :join(code, new_name) =>
      client.new_call(Server.guests.join(@codes[code], new_name.map(name => UserName(name))))
    :rename(old_name, new_name) =>
      client.new_call(Server.account.rename(Edit.of(UserName(old_name), UserName(new_name))))
    :change_code => client.new_call(Server.parties.change_code(id))
    :leave => client.new_call(Server.guests.leave(id))
    :remove(guest) => client.new_call(Server.guests.remove(id, @ids[Int(guest)]))
    :make_host(guest) => client.new_call(Server.guests.make_host(id, @ids[Int(guest)]))
    :sit_out(guest, is_out) =>
      client.new_call(Server.guests.set_sitting_out(id, @ids[Int(guest)], is_out))
    :change_pool(added, removed) => {
      var originals = Map<Text, Text>()
      if (added, removed) is (some(topic), some(original)) { originals[topic] = original }
      client.new_call(Server.topics.change(id, listed(added), listed(removed), originals))
    }
    :change_starters(topic, added, removed) =>
      client.new_call(Server.topics.change_starters(id, topic, listed(added), listed(removed)))
    :start(latecomer) => client.new_call(Server.moves.start(id, @ids[Int(latecomer)]))
    :pick(number, round, choice) =>
      client.new_call(Server.moves.pick(id, number, round, Choice(choice)))
    :ask_for_more(number, round) => client.new_call(Server.moves.ask_for_more(id, number, round))
    :guess(number, round, candidate) =>
      client.new_call(Server.moves.guess(id, number, round, Candidate(candidate)))
    :go_on_without(number, round, insider) =>
      client.new_call(Server.moves.go_on_without(id, number, round, @ids[Int(insider)]))
    :call_off(number) => client.new_call(Server.moves.call_off(id, number))
  }
}

fn listed(text: Text?) -> List<Text> {
  if text is some(one) { [one] } else { [] }
}

// A refusal has to be the route's own, and not the 500 of a broken rule.
fn is_accepted(call: Call) -> Bool {
  status = call.send().status()
  expect status is 200 | 400 | 403 | 404
  status == 200
}

fn Evening.take_step(edit self, step: Step) {
  is_allowed = @model.allows(step)
  expect (step, is_accepted(@call_for(step))) == (step, is_allowed)
  if @model.take_step(step) and step.move is :start(_) {
    edit started = @model.games[@model.games.size - 1]
    started.elephant =
      @clients[Int(started.insiders[0])].send(Server.games.latest(@party_id))?.elephant
  }

  if is_allowed and step.move is :guess(_, _, _) | :call_off(_) { @check_starters() }
  code = @clients[Int(@model.host)].send(Server.parties.show(@party_id)).code
  if not @codes.has(code) { @codes.push(code) }
  expect @codes.find(code) == @model.code
}

// The deal is the server's to make, so the model judges it once the game is over.
fn Evening.check_starters(self) {
  seen =
    @clients[Int(@model.host)].send(Server.games.latest(@party_id)) else panic("there's a game")
  played = @model.games[seen.number - 1]
  own = seen.candidates.map(candidate => copy played.pool[candidate])
  check_deal(own, seen.rounds.map(round => copy round.starters))
  for round in seen.rounds {
    expected = round.starters.map(starter => owners_in(own, starter))
    named = round.owners.map(all => all.map(owners => owners.map(owner => Int(owner))))
    expect named == if played.guess is none { none } else { some(expected) }
  }
}

fn Evening.sight_of(self, viewer: Person) -> Sight? {
  client = @clients[Int(viewer)]
  party = client.send(Server.parties.show(@party_id)) catch refusal {
    expect refusal.kind is :not_found
    return none
  }

  host = party.guests.first_where(guest => guest.is_host) else panic("there's no host")
  totals = client.send(Server.scores.board(@party_id)).peanuts_by_guest
  Sight {
    host: @person_with(host.id),
    guests: Map.of(party.guests, guest => (@person_with(guest.id), guest.is_sitting_out)),
    names: Map.of(party.guests, guest => (@person_with(guest.id), copy guest.name)),
    pool: @pool_seen_by(client),
    latest: client.send(Server.games.latest(@party_id)).map(seen => @game_sight(seen)),
    totals: @ids.map(id => totals.get(id) else 0),
  }
}

fn Evening.pool_seen_by(self, client: TestClient) -> Pool? {
  pool = client.send(Server.topics.pool(@party_id)) catch refusal {
    expect refusal.kind is :forbidden
    return none
  }

  Map.of(pool, topic => (copy topic.text, copy topic.starters))
}

fn Evening.person_with(self, id: Str) -> Person {
  Person.all[@ids.find(id) else panic("who is that?")]
}

fn Evening.game_sight(self, seen: GameView) -> GameSight {
  GameSight {
    number: seen.number,
    rounds: seen.rounds.map(round => RoundSight {
      my_pick: round.my_pick,
      tallies: round.tallies.map(
        tallies => tallies.map(tally => (tally.votes, tally.is_neglected))
      ),
    }),
    out_from: Map.of(seen.absentees, absentee => (@person_with(absentee.id), absentee.from_round)),
    guess: if seen.status is :guessed(candidate) { candidate } else { none },
    is_called_off: seen.status is :called_off,
    knows_elephant: seen.elephant is not none,
    peanuts: seen.peanuts,
  }
}

test "the server accepts just the steps that the model does, and shows the same" (seed: sim.Seed) {
  set_time_limit(5m)
  play(() => {
    var evening = begin_evening(), rng = random.new(seed)
    for turn in 0..steps_per_evening {
      evening.take_step(evening.model.next_step(edit rng))
      viewer = Person.all[turn % 4]
      expect evening.sight_of(viewer) == evening.model.sight_of(viewer)
    }
  })
}

// ## Races

const orders_of_three = [[0, 1, 2], [0, 2, 1], [1, 0, 2], [1, 2, 0], [2, 0, 1], [2, 1, 0]]

// Sends the steps at once. Taking them one at a time, in some order, has to explain which were
// accepted and what everyone then sees.
fn Evening.race(self, steps: [Step; 3]) {
  calls = steps.map(step => @call_for(step))
  accepted = simulate(only: [], () => tasks.map(calls, call => is_accepted(call)))
  sights = Person.all.map(viewer => @sight_of(viewer))
  expect orders_of_three.any(order => {
    var model = copy @model
    for i in order {
      if model.take_step(steps[i]) != accepted[i] { return false }
    }

    Person.all.map(viewer => model.sight_of(viewer)) == sights
  })
}

test "any three steps that are sent at once take effect one at a time" (seed: sim.Seed) {
  set_time_limit(5m)
  play(() => {
    var evening = begin_evening(), rng = random.new(seed)
    for _ in 0..rng.below(20) { evening.take_step(evening.model.next_step(edit rng)) }
    evening.race([
      evening.model.next_step(edit rng),
      evening.model.next_step(edit rng),
      evening.model.next_step(edit rng),
    ])
  })
}

fn step_by(by: Person, move: Move) -> Step { Step { by, move } }

test "a game starts while its guests are leaving, being removed or sitting out" (_order: sim.Seed) {
  set_time_limit(5m)
  rivals = each(
    (step_by(:bo, :leave), step_by(:ann, :remove(:cy))),
    (step_by(:bo, :sit_out(:bo, true)), step_by(:di, :leave)),
    (step_by(:ann, :start(:bo)), step_by(:ann, :make_host(:di))),
  )
  play(() => begin_evening().race([step_by(:ann, :start(:cy)), rivals.0, rivals.1]))
}

test "the last pick meets a change of mind, a guess, an ask or a call-off" (_order: sim.Seed) {
  set_time_limit(5m)
  rivals = each(
    (step_by(:bo, :pick(1, 1, 3)), step_by(:cy, :guess(1, 1, 0))),
    (step_by(:cy, :ask_for_more(1, 1)), step_by(:cy, :guess(1, 1, 0))),
    (step_by(:ann, :call_off(1)), step_by(:cy, :guess(1, 1, 0))),
  )
  play(() => {
    var evening = begin_evening()
    for earlier in [
      step_by(:ann, :start(:cy)), step_by(:ann, :pick(1, 1, 0)), step_by(:bo, :pick(1, 1, 1)),
    ] {
      evening.take_step(earlier)
    }

    evening.race([step_by(:di, :pick(1, 1, 2)), rivals.0, rivals.1])
  })
}

test "going on without someone meets a pick, a new host or another such request" (
  _order: sim.Seed,
) {
  set_time_limit(5m)
  rivals = each(
    (step_by(:di, :pick(1, 1, 2)), step_by(:di, :leave)),
    (step_by(:ann, :go_on_without(1, 1, :bo)), step_by(:bo, :pick(1, 1, 1))),
    (step_by(:ann, :make_host(:di)), step_by(:di, :sit_out(:di, false))),
  )
  play(() => {
    var evening = begin_evening()
    for earlier in [step_by(:ann, :start(:cy)), step_by(:ann, :pick(1, 1, 0))] {
      evening.take_step(earlier)
    }

    evening.race([step_by(:ann, :go_on_without(1, 1, :di)), rivals.0, rivals.1])
  })
}

test "a change of code meets a join with the old one, and a change of host" (_order: sim.Seed) {
  set_time_limit(5m)
  play(() => {
    var evening = begin_evening()
    evening.take_step(step_by(:di, :leave))
    evening.race([
      step_by(:ann, :change_code), step_by(:di, :join(0, none)), step_by(:ann, :make_host(:bo)),
    ])
  })
}

test "someone joins under a name while two guests are changing to it" (_order: sim.Seed) {
  set_time_limit(5m)
  play(() => {
    var evening = begin_evening()
    evening.take_step(step_by(:di, :leave))
    evening.race([
      step_by(:di, :join(0, "Lee")),
      step_by(:bo, :rename("Bo", "Lee")),
      step_by(:cy, :rename("Cy", "LEE")),
    ])
  })
}

test "a starter meets its topic's correction, removal or last free place" (_order: sim.Seed) {
  set_time_limit(5m)
  rivals = each(
    (Move.change_pool("Apple", "Topic 0"), Move.change_starters("Apple", "Cake?", none)),
    (Move.change_pool(none, "Topic 0"), Move.change_pool("Topic 0", none)),
    (Move.change_starters("Topic 0", "Cake?", none), Move.start(:cy)),
  )
  play(() => {
    begin_evening().race([
      step_by(:ann, :change_starters("Topic 0", "Tea?", none)),
      step_by(:ann, rivals.0),
      step_by(:ann, rivals.1),
    ])
  })
}
