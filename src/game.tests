const a_round = Round { starters: ["a", "b", "c", "d"] }

// Cy is late, and Ann and Bo are in the know.
pub fn new_game() -> Game {
  Game {
    latecomer_id: "cy",
    insider_ids: ["ann", "bo"],
    candidates: List.filled_by(8, i => "Topic {i}"),
    round: a_round,
  }
}

pub fn game_of_five() -> Game {
  Game { ..new_game(), insider_ids: ["ann", "bo", "di", "ed"] }
}

// Returns a game that's waiting for its latecomer after this many rounds.
pub fn after_rounds(count: Int) -> Game {
  var game = new_game()
  for number in 1..=count {
    if number > 1 { game = game.with_another_round(number - 1, a_round) }
    game = game.with_pick(number, "ann", 0).with_pick(number, "bo", 1)
  }

  game
}

test "a right guess scores by its round, and anything else scores nothing" {
  for index, expected in [10, 7, 5, 3, 2, 1] {
    game = after_rounds(index + 1)
    expect game.with_guess(index + 1, 5).peanuts(5) == expected
    expect game.with_guess(index + 1, 4).peanuts(5) == 0
    expect game.called_off().peanuts(5) == 0
  }
}

test "a pick can be changed until the tallies are in" {
  game = new_game().with_pick(1, "ann", 0).with_pick(1, "ann", 3)
  expect game.round.picks.get("ann") == 3 and not game.is_tallied()
  expect game.with_pick(1, "bo", 0).with_pick(1, "ann", 2) fails e
    and e.message.contains("too late")
}

test "the latecomer waits for the tallies, has six rounds at most, and guesses once" {
  expect new_game().with_guess(1, 0) fails e and e.message == "Wait until everyone has picked."
  expect new_game().with_another_round(1, a_round) fails e and e.message.contains("Wait until")
  expect after_rounds(6).with_another_round(6, a_round) fails e and e.message.contains("last round")
  expect after_rounds(1).with_guess(1, 0).with_guess(1, 1) fails e
    and e.message.contains("one guess")
}

test "a move that was meant for an earlier round is refused" {
  expect after_rounds(2).with_guess(1, 0) fails e and e.message.contains("This is round 2.")
  expect after_rounds(1).with_another_round(1, a_round).with_pick(1, "ann", 0) fails _
}

test "a game goes on without one insider after another, until two are left" {
  game = game_of_five().without(1, "bo").with_pick(1, "ann", 0).with_pick(1, "di", 0)
  expect not game.is_tallied() and not game.has_player("bo")
  expect game.without(1, "bo") fails e and e.message.contains("aren't an insider")

  smallest = game.without(1, "ed")
  expect smallest.is_tallied() and smallest.absences.map(absence => absence.id) == ["bo", "ed"]
  for two_left in [new_game(), smallest.with_another_round(1, a_round)] {
    expect two_left.without(two_left.round_number(), "ann") fails e
      and e.message.contains("needs two insiders")
  }
}
