// A plain model of one party, written from NOTES.md. It calls none of the server's code, so keep it
// that way, however alike the two look.
import random
import random { Rng }
import ./deck { by_theme }

pub type Person = ann | bo | cy | di

// A move in a game names the game and the round that its player was looking at. Joining names a
// code, by how many came before it. A change that adds one topic and removes another is a
// correction.
pub type Move =
  | join(code: Int, new_name: Text?)
  | rename(old_name: Text, new_name: Text)
  | change_code
  | leave
  | remove(Person)
  | make_host(Person)
  | sit_out(Person, Bool)
  | change_pool(added: Text?, removed: Text?)
  | change_starters(topic: Text, added: Text?, removed: Text?)
  | start(Person)
  | pick(game: Int, round: Int, choice: Int)
  | ask_for_more(game: Int, round: Int)
  | guess(game: Int, round: Int, candidate: Int)
  | go_on_without(game: Int, round: Int, insider: Person)
  | call_off(game: Int)

pub data Step { by: Person, move: Move }

// Each topic's starters.
pub type Pool = Map<Text, List<Text>>

// `elephant` is the server's to draw, so the test fills it in. `rounds` has each round's picks,
// and `insiders` and `pool` are as they were when the game began. `out_from` has the round from
// which it went on without someone.
pub data ModelGame {
  latecomer: Person,
  insiders: List<Person>,
  pool: Pool,
  elephant: Int? = none,
  rounds: List<Map<Person, Int>> = [Map()],
  out_from: Map<Person, Int> = Map(),
  guess: Int? = none,
  is_called_off: Bool = false,
}

fn ModelGame.is_going(self) -> Bool { @guess is none and not @is_called_off }

fn ModelGame.voters_in(self, round: Int) -> List<Person> {
  @insiders.filter(insider => @out_from.get(insider) is not some(from) or round < from)
}

fn ModelGame.voters(self) -> List<Person> { @voters_in(@rounds.size) }

fn ModelGame.is_tallied(self) -> Bool { @rounds[@rounds.size - 1].size == @voters().size }

fn ModelGame.has_player(self, person: Person) -> Bool {
  person == @latecomer or @voters().has(person)
}

fn ModelGame.peanuts(self) -> Int {
  if @guess is not none and @guess == @elephant { [10, 7, 5, 3, 2, 1][@rounds.size - 1] } else { 0 }
}

pub const first_names: List<Text> = ["Ann", "Bo", "Cy", "Di"]

// Names that people change to. They're few, so that they often clash.
const new_names: List<Text> = [
  "BO",
  "cy",
  "Di",
  "Mary Jo",
  " mary  jo",
  "MaryJo",
  "Bo\u{200d}",
  "\u{202e}oB",
  "\u{3164}",
  "One\nTwo",
]

// These are few too. The last reads as one of the deck's does.
const new_starters: List<Text> = ["Nice day", "nice  DAY", "Tea?", "Cake?", "Well!", "HOW'S WORK?"]

// Nine topics, of which the first six have starters.
pub fn first_pool() -> Pool {
  Map.of(List.filled_by(9, i => i), i => {
    ("Topic {i}", if i < 6 { new_starters[i..i + 1] + ["Starter {i}"] } else { [] })
  })
}

// `guests` says of each whether they're sitting out.
pub data Model {
  host: Person = :ann,
  guests: Map<Person, Bool> = Map.of(Person.all, person => (person, false)),
  names: Map<Person, Text> = Map.of(Person.all, person => (person, copy first_names[Int(person)])),
  code: Int = 0,
  pool: Pool = first_pool(),
  games: List<ModelGame> = [],
}

// ## What may be done

fn Model.players(self) -> List<Person> { Person.all.filter(person => @guests.get(person) == false) }

fn Model.may_go(self, person: Person) -> Bool {
  @guests.has(person)
    and person != @host
    and not @games.any(game => game.is_going() and game.has_player(person))
}

fn Model.is_free_for(self, person: Person, name: Str) -> Bool {
  @guests.all((guest, _) => guest == person or as_read(@name_of(guest)) != as_read(name))
}

fn Model.name_of(self, person: Person) -> Text { @names.get(person) else panic("they have one") }

// These know only the marks that the steps use.
fn as_read(name: Str) -> Text {
  name.replace("\u{200d}", "").replace("\u{3164}", "").lower_ascii().words().list().join(" ")
}

fn is_legible(name: Str) -> Bool {
  not as_read(name).is_empty() and not name.contains("\u{202e}") and not name.contains("\n")
}

fn edited(list: [Text], added: Text?, removed: Text?) -> List<Text> {
  var kept = list.filter(text => removed != text)
  if added is some(new) and not kept.any(text => as_read(text) == as_read(new)) { kept.push(new) }
  kept
}

fn Model.game_at(self, number: Int, round: Int) -> ModelGame? {
  game = try @games.get(number - 1)
  if game.is_going() and game.rounds.size == round { copy game } else { none }
}

pub fn Model.allows(self, step: Step) -> Bool {
  by = step.by
  if step.move is not :join(_, _) | :rename(_, _) and not @guests.has(by) { return false }
  match step.move {
    :join(code, new_name) => code == @code
      and @is_free_for(by, new_name else @name_of(by))
      and (new_name is not some(name) or is_legible(name))

    // A name that has since been changed on another screen isn't overwritten.
    :rename(old_name, new_name) => @name_of(by) == old_name
      and is_legible(new_name)
      and (not @guests.has(by) or @is_free_for(by, new_name))
    :change_code => by == @host
    :leave => @may_go(by)
    :remove(guest) => by == @host and @may_go(guest)
    :make_host(guest) => by == @host and @guests.has(guest)
    :sit_out(guest, _) => (by == @host or by == guest) and @guests.has(guest)
    :change_pool(_, _) => by == @host
    :change_starters(topic, added, removed) =>
      by == @host and @pool.get(topic) is some(own) and edited(own, added, removed).size <= 3
    :start(latecomer) => by == @host
      and @pool.size >= 8
      and @players().has(latecomer)
      and @players().size >= 3
      and not @games.any(game => game.is_going())
    :pick(number, round, _) =>
      @game_at(number, round) is some(game) and game.voters().has(by) and not game.is_tallied()
    :ask_for_more(number, round) => @game_at(number, round) is some(game)
      and game.latecomer == by
      and game.is_tallied()
      and round < 6
    :guess(number, round, _) =>
      @game_at(number, round) is some(game) and game.latecomer == by and game.is_tallied()
    :go_on_without(number, round, insider) => by == @host
      and @game_at(number, round) is some(game)
      and game.voters().has(insider)
      and not game.rounds[round - 1].has(insider)
      and game.voters().size > 2
    :call_off(number) => by == @host and @games.get(number - 1)?.is_going() == true
  }
}

// Returns false, and changes nothing, if the step is to be refused.
pub fn Model.take_step(edit self, step: Step) -> Bool {
  if not @allows(step) { return false }
  match step.move {
    :join(_, new_name) => {
      _ = @guests.get_or_insert(step.by, false)
      if new_name is some(name) { @names[step.by] = name }
    }
    :rename(_, new_name) => @names[step.by] = new_name
    :change_code => @code += 1
    :leave => _ = @guests.swap_remove(step.by)
    :remove(guest) => {
      _ = @guests.swap_remove(guest)
      @code += 1
    }
    :make_host(guest) => @host = guest
    :sit_out(guest, is_out) => @guests[guest] = is_out
    :change_pool(added, removed) => {
      inherited = @pool.get(removed else "") else []
      @pool = Map.of(edited(@pool.keys(), added, removed), topic => {
        (copy topic, @pool.get(topic) else inherited)
      })
    }
    :change_starters(topic, added, removed) => @pool[topic] = edited(@pool[topic], added, removed)
    :start(latecomer) => @games.push(ModelGame {
      latecomer,
      pool: @pool,
      insiders: @players().filter(player => player != latecomer),
    })
    :pick(number, round, choice) => @games[number - 1].rounds[round - 1][step.by] = choice
    :ask_for_more(number, _) => @games[number - 1].rounds.push(Map())
    :guess(number, _, candidate) => @games[number - 1].guess = candidate
    :go_on_without(number, round, insider) => {
      @games[number - 1].out_from[insider] = round
      @guests[insider] = true
    }
    :call_off(number) => @games[number - 1].is_called_off = true
  }

  true
}

// ## The deal

// How many starters each candidate has given.
type Given = [Int; 8]

// Fails unless these rounds could have been dealt from the candidates' own starters. A shared one
// may have been given by any of its owners, so this follows every way that it could have gone.
pub fn check_deal(own: [List<Text>], rounds: [List<Text>]) {
  var ways: List<Given> = [[0; 8]], dealt = List<Text>()
  for round in rounds {
    expect round.size == 4
    ways = Set.of(ways.flat_map(given => ways_to_deal(own, round, dealt, given, []))).keys()
    expect (round, ways.is_empty()) == (round, false)
    dealt.extend(round.map(as_read))
  }

  expect Set.of(dealt).size == dealt.size
}

// The positions of the candidates that the look back names under this starter.
pub fn owners_in(own: [List<Text>], starter: Str) -> List<Int> {
  List.filled_by(8, i => i).filter(i => own[i].any(it => as_read(it) == as_read(starter)))
}

// `left` is the part of the round that has yet to be explained, and `givers` gave the rest.
fn ways_to_deal(
  own: [List<Text>],
  left: [Text],
  dealt: [Text],
  given: Given,
  givers: [Int],
) -> List<Given> {
  able = List.filled_by(8, i => i).filter(i => {
    not givers.has(i) and own[i].any(starter => not dealt.has(as_read(starter)))
  })

  if left.is_empty() or able.is_empty() {
    themes = left.filter_map(starter => by_theme.find_where(theme => theme.has(starter)))
    return if Set.of(themes).size == left.size { [given] } else { [] }
  }

  var ways = List<Given>()
  for giver in able.filter(i => able.all(other => given[i] <= given[other])) {
    for starter in left.filter(starter => own[giver].has(starter)) {
      var after = given
      after[giver] += 1
      rest = left.filter(other => other != starter)
      ways.extend(ways_to_deal(own, rest, dealt + [as_read(starter)], after, givers + [giver]))
    }
  }

  ways
}

// ## What each person is shown

// `tallies` has each starter's votes, and whether it's highlighted.
pub data RoundSight { my_pick: Int?, tallies: List<(Int, Bool)>? }

pub data GameSight {
  number: Int,
  rounds: List<RoundSight>,
  out_from: Map<Person, Int>,
  guess: Int?,
  is_called_off: Bool,
  knows_elephant: Bool,
  peanuts: Int,
}

// `totals` is in the order of `Person.all`.
pub data Sight {
  host: Person,
  guests: Map<Person, Bool>,
  names: Map<Person, Text>,
  pool: Pool?,
  latest: GameSight?,
  totals: List<Int>,
}

// Returns none for someone who isn't a guest.
pub fn Model.sight_of(self, viewer: Person) -> Sight? {
  if not @guests.has(viewer) { return none }
  Sight {
    host: @host,
    guests: @guests,
    names: Map.of(@guests.keys(), guest => (guest, @name_of(guest))),
    pool: if viewer == @host { copy @pool } else { none },
    latest: @games.last().map(game => GameSight {
      number: @games.size,
      rounds: List.filled_by(game.rounds.size, index => RoundSight {
        my_pick: game.rounds[index].get(viewer),
        tallies: tallies_of(game.rounds[index], game.voters_in(index + 1).size),
      }),
      out_from: game.out_from,
      guess: game.guess,
      is_called_off: game.is_called_off,
      knows_elephant: game.voters().has(viewer) or game.guess is not none,
      peanuts: game.peanuts(),
    }),
    totals: Person.all.map(
      person => @games.filter(game => game.has_player(person)).sum(game => game.peanuts())
    ),
  }
}

fn tallies_of(picks: Map<Person, Int>, insider_count: Int) -> List<(Int, Bool)>? {
  if picks.size < insider_count { return none }
  counts = List.filled_by(4, choice => picks.count((_, picked) => picked == choice))
  counts.map(votes => (votes, counts.all(other => votes <= other)))
}

// ## Choosing steps

pub const steps_per_evening = 130

// Most steps are allowed, or a game would seldom get past its first round.
pub fn Model.next_step(self, edit rng: Rng) -> Step {
  must_be_allowed = rng.chance(0.7)
  loop {
    by = anyone(edit rng)
    step = Step { by, move: @any_move(edit rng, by) }
    if not must_be_allowed or @allows(step) { return step }
  }
}

fn anyone(edit rng: Rng) -> Person { Person.all[rng.below(Person.all.size)] }

fn any_topic(edit rng: Rng) -> Text {
  "{if rng.chance(0.8) { "Topic" } else { "TOP\u{200d}IC" }} {rng.below(14)}"
}

// Now and then a move is meant for the game or the round before, or has an old code.
fn Model.any_move(self, edit rng: Rng, by: Person) -> Move {
  code = if rng.chance(0.3) { rng.below(@code + 1) } else { @code }
  unused_names = new_names.filter(name => name != @name_of(by))
  new_name = unused_names[rng.below(unused_names.size)]
  game = @games.size - if rng.chance(0.1) { 1 } else { 0 }
  round = (@games.last()?.rounds.size else 1) - if rng.chance(0.1) { 1 } else { 0 }
  right_guess = @games.last()?.elephant else 0
  (topic, other_topic) = (any_topic(edit rng), any_topic(edit rng))
  (starter, old_starter) = (rng.choice(new_starters), rng.choice(@pool.get(topic) else []))
  match rng.below(150) {
    0..=2 => :join(code, none)
    3..=4 => :leave
    5..=7 => :remove(anyone(edit rng))
    8..=9 => :make_host(anyone(edit rng))
    10..=12 => :sit_out(anyone(edit rng), rng.chance(0.3))
    13..=32 => :start(anyone(edit rng))
    33..=64 => :pick(game, round, rng.below(4))
    65..=84 => :ask_for_more(game, round)
    85..=97 => :guess(game, round, if rng.chance(0.6) { right_guess } else { rng.below(8) })
    98..=99 => :call_off(game)
    100..=102 => :join(code, new_name)
    103..=106 => :rename(@name_of(by), new_name)
    107..=109 => :change_code
    110..=112 => :change_pool(topic, none)
    113..=116 => :change_pool(other_topic, topic)
    117 => :change_pool(none, topic)
    118..=123 => :change_starters(topic, starter, none)
    124..=126 => :change_starters(topic, starter, old_starter)
    127 => :change_starters(topic, none, old_starter)

    // A game of four can only lose one insider, and there's more to go wrong after its first round.
    _ if round == 1 and rng.chance(0.9) => :pick(game, round, rng.below(4))
    else => :go_on_without(game, round, anyone(edit rng))
  }
}

test "the generated evenings get to a sixth round, a third game and the loss of a player" {
  var evenings = List<Model>()
  for seed in 0..128 {
    var model = Model {}, rng = random.new(seed)
    for _ in 0..steps_per_evening { _ = model.take_step(model.next_step(edit rng)) }
    evenings.push(model)
  }

  games = evenings.flat_map(model => model.games)
  expect games.count(game => game.rounds.size == 6) >= 5
  expect games.count(game => game.is_called_off) >= 50
  expect games.count(game => game.out_from.any((_, round) => round > 1) and game.guess is not none)
    >= 20
  expect games.count(game => game.pool != first_pool()) >= 100
  expect evenings.count(model => model.games.count(game => game.guess is not none) >= 3) >= 20
  expect evenings.count(
    model => model.games.any(game => game.insiders.any(insider => not model.guests.has(insider)))
  ) >= 5
}
