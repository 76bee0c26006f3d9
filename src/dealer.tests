import ../share/scoring { max_rounds }

fn theme_of(starter: Str) -> Int {
  by_theme.find_where(theme => theme.has(starter)) else panic("that isn't in the deck")
}

test "a round has four themes, and the longest game repeats no starter" (seed: u32) {
  var rng = random.new(seed), dealt = List<Text>()
  for _ in 0..max_rounds {
    round = starters(edit rng, dealt)
    expect Set.of(round.map(starter => theme_of(starter))).size == 4
    dealt.extend(round)
  }

  expect Set.of(dealt).size == 24
  expect Set.of(dealt[..12].map(starter => theme_of(starter))).size == 12
}

test "the candidates are eight topics of the pool, with as few past elephants as can be" (
  seed: u32,
) {
  (pool_size, past_count) = (each(8, 10, 60), each(0, 2, 5))
  pool = List.filled_by(pool_size, i => "Topic {i}")
  var rng = random.new(seed)
  drawn = candidates(edit rng, pool, pool[..past_count])
  expect drawn.size == 8 and Set.of(drawn).size == 8 and drawn.all(topic => pool.has(topic))
  expect drawn.count(topic => pool[..past_count].has(topic)) == max(0, 8 - (pool_size - past_count))
}
