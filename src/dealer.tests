import ../share/scoring { max_rounds }
import ./model { check_deal }
import ./moves { looks_fair }
import ./topics { letters, three_of }

fn theme_of(starter: Str) -> Int {
  by_theme.find_where(theme => theme.has(starter)) else panic("that isn't in the deck")
}

fn six_rounds(edit rng: Rng, own: OwnStarters) -> List<Round> {
  var rounds = List<Round>()
  for _ in 0..max_rounds { rounds.push(next_round(edit rng, own, rounds)) }
  rounds
}

test "a round from the deck has four themes, and the longest game repeats no starter" (seed: u32) {
  var rng = random.new(seed), dealt = List<Text>()
  for round in six_rounds(edit rng, [[]; 8]) {
    expect Set.of(round.starters.map(starter => theme_of(starter))).size == 4
    dealt.extend(round.starters)
  }

  expect Set.of(dealt).size == 24
  expect Set.of(dealt[..12].map(starter => theme_of(starter))).size == 12
}

test "the candidates are eight topics of the pool, with as few past elephants as can be" (
  seed: u32,
) {
  (pool_size, past_count) = (each(8, 10, 60), each(0, 2, 5))
  pool = List.filled_by(pool_size, i => "Topic {i}")
  var rng = random.new(seed)
  drawn = candidates(edit rng, pool, pool[..past_count])
  expect drawn.size == 8 and Set.of(drawn).size == 8 and drawn.all(topic => pool.has(topic))
  expect drawn.count(topic => pool[..past_count].has(topic)) == max(0, 8 - (pool_size - past_count))
}

test "no two of the deck's starters read the same" {
  deck = by_theme.flat_map(theme => theme.map(starter => sameness.key(starter)))
  expect Set.of(deck).size == deck.size
}

// ## The candidates' own starters

fn lettered() -> OwnStarters {
  var own: OwnStarters = [[]; 8]
  for position, letter in letters { own[position] = three_of(letter) }
  own
}

test "every two rounds have a starter of each letter, and six rounds have all 24" (seed: u32) {
  var rng = random.new(seed)
  dealt = six_rounds(edit rng, lettered()).flat_map(round => round.starters)
  for pair in dealt.chunks(8) {
    expect pair.map(starter => Text(starter[..1])).sorted() == letters
  }

  expect dealt.sorted() == letters.flat_map(letter => three_of(letter))
}

test "each of the 24 is as likely in each of round 1's places, and so is each pair of letters" {
  set_time_limit(2m)
  (own, all) = (lettered(), letters.flat_map(letter => three_of(letter)))
  var rng = shuffler(), by_place = [0; 96], by_pair = Map<(u8, u8), Int>()
  for _ in 0..4000 {
    starters = next_round(edit rng, own, []).starters
    for place, starter in starters { by_place[(all.find(starter) else never) * 4 + place] += 1 }
    by_pair.get_or_insert((starters[0][0], starters[1][0]), 0) += 1
  }

  expect by_place.all(count => count > 0) and looks_fair(by_place)
  expect by_pair.size == 56 and looks_fair(by_pair.values())
}

test "a candidate's starter is as likely in any place among the deck's" {
  set_time_limit(2m)
  var rng = shuffler(), own: OwnStarters = [[]; 8], by_place = [0; 4]
  own[5] = ["Mine"]
  for _ in 0..1000 {
    by_place[next_round(edit rng, own, []).starters.find("Mine") else never] += 1
  }

  expect looks_fair(by_place)
}

// These are few, so that candidates often share one. The last three read as the deck's do.
const phrases: List<Text> = [
  "Nice day", "nice  DAY", "One", "Two", "Three", "Four", "Five", "Six", "Seven", "Eight",
  "How's work?", "HOW'S WORK?", "beach or mountains?",
]

test "whatever the candidates have, each round is dealt as the model says" (seed: u32) {
  var rng = random.new(seed), own: OwnStarters = [[]; 8]
  most = rng.between(1, 3)
  for edit starters in own { starters = rng.sample(phrases, rng.between(0, most)) }
  rounds = six_rounds(edit rng, own)
  check_deal(own, rounds.map(round => round.starters.map(starter => copy starter)))
  for round in rounds {
    expect Set.of(round.givers).size == round.givers.size
    expect round.givers.all(giver => own[giver].any(starter => round.starters.has(starter)))
  }
}
