// Chooses a game's candidates and starters. Nothing here is told which candidate is the elephant,
// so what's dealt can't hint at it.
import random
import random { Rng }
import ../share/limits { candidate_count }
import ../share/sameness
import ./starters { by_theme }

// Returns a generator for one deal. Its output can be predicted, so it never picks the elephant.
pub fn shuffler() -> Rng { random.new(Random.bytes(8).load_le64(0)) }

// Prefers topics that haven't been the elephant yet, and returns them in no particular order.
pub fn candidates(edit rng: Rng, pool: [Text], past_elephants: [Text]) -> List<Text> {
  require pool.size >= candidate_count

  claim every candidate in result { pool.has(candidate) }

  var topics: List<Text> = pool
  rng.shuffle(edit topics)

  // The host may have retyped one since, and spelled another way it's still the same topic.
  past_keys = Set.of(past_elephants.map(topic => sameness.key(topic)))
  topics.sort_by(topic => past_keys.has(sameness.key(topic)))
  topics.truncate(candidate_count)
  rng.shuffle(edit topics)
  topics
}

// Deals new starters from the four themes that have come up least, so that each round asks about
// different things.
pub fn starters(edit rng: Rng, already_dealt: [Text]) -> [Text; 4] {
  var themes = by_theme.map(theme => unused(theme, already_dealt))
  rng.shuffle(edit themes)
  themes.sort_by(theme => -theme.size)
  var dealt: [Text; 4] = ["", "", "", ""]
  for i in 0..4 {
    dealt[i] = rng.choice(themes[i]) else panic("the deck outlasts a game")
  }

  dealt
}

fn unused(theme: [Str], already_dealt: [Text]) -> List<Text> {
  theme.map(starter => Text(starter)).filter(starter => not already_dealt.has(starter))
}
