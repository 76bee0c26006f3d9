// Chooses a game's candidates and starters. Nothing here is told which candidate is the elephant,
// so what's dealt can't hint at it.
import random
import random { Rng }
import ../share/limits { candidate_count }
import ../share/sameness
import ./deck { by_theme }
import ./game { Candidate, OwnStarters, every_candidate }
import ./round { Round }

// Returns a generator for one deal. Its output can be predicted, so it never picks the elephant.
pub fn shuffler() -> Rng { random.new(Random.bytes(8).load_le64(0)) }

// Prefers topics that haven't been the elephant yet, and returns them in no particular order.
pub fn candidates(edit rng: Rng, pool: [Text], past_elephants: [Text]) -> List<Text> {
  require pool.size >= candidate_count

  claim every candidate in result { pool.has(candidate) }

  var topics: List<Text> = pool
  rng.shuffle(edit topics)

  // The host may have retyped one since, and spelled another way it's still the same topic.
  past_keys = Set.of(past_elephants.map(topic => sameness.key(topic)))
  topics.sort_by(topic => past_keys.has(sameness.key(topic)))
  topics.truncate(candidate_count)
  rng.shuffle(edit topics)
  topics
}

// Takes one starter from each candidate in turn, and then from each of the deck's themes, until
// there are four. One that has nothing new to give is passed over.
pub fn next_round(edit rng: Rng, own: OwnStarters, earlier: [Round]) -> Round {
  claim result.picks.size == 0
  claim result.starters.all_distinct(starter => sameness.key(starter))
  claim every starter in result.starters {
    every past in earlier {
      every dealt in past.starters { sameness.key(dealt) != sameness.key(starter) }
    }
  }

  already_dealt = earlier.flat_map(past => past.starters)
  var hand = Hand { earlier_keys: Set.of(already_dealt.map(starter => sameness.key(starter))) }
  var givers = List<Candidate>()
  for candidate in giving_order(edit rng, earlier) {
    if hand.draw(edit rng, own[candidate]) { givers.push(candidate) }
  }

  for theme in theme_order(edit rng, already_dealt) { _ = hand.draw(edit rng, theme) }

  // Or a starter's place would tell whether it's the deck's, and whose turn it was.
  rng.shuffle(edit hand.starters)
  [first, second, third, fourth] = hand.starters else panic("the deck outlasts a game")
  Round { starters: [first, second, third, fourth], givers }
}

// The round that's being dealt. `earlier_keys` says how the earlier rounds' starters read.
type Hand { starters: List<Text> = [], earlier_keys: Set<Text> }
  claim @starters.all_distinct(starter => sameness.key(starter))
  claim every starter in @starters { not @earlier_keys.has(sameness.key(starter)) }

fn Hand.is_fresh(self, starter: Str) -> Bool {
  key = sameness.key(starter)
  not @earlier_keys.has(key) and not @starters.any(held => sameness.key(held) == key)
}

// Returns false if the hand is full, or all that's offered has been dealt.
fn Hand.draw(edit self, edit rng: Rng, offered: [Text]) -> Bool {
  if @starters.size == 4 { return false }
  drawn = rng.choice(offered.filter(starter => @is_fresh(starter))) else return false
  @starters.push(drawn)
  true
}

// Those that have given fewest go first, and ties are broken at random.
fn giving_order(edit rng: Rng, earlier: [Round]) -> List<Candidate> {
  var order = copy every_candidate
  rng.shuffle(edit order)
  order.sort_by(candidate => earlier.count(past => past.givers.has(candidate)))
  order
}

// The themes that have come up least go first, so that each round asks about different things.
fn theme_order(edit rng: Rng, already_dealt: [Text]) -> List<List<Text>> {
  var themes = by_theme.map(theme => unused(theme, already_dealt))
  rng.shuffle(edit themes)
  themes.sort_by(theme => -theme.size)
  themes
}

fn unused(theme: [Str], already_dealt: [Text]) -> List<Text> {
  theme.map(starter => Text(starter)).filter(starter => not already_dealt.has(starter))
}
