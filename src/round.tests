// Draws the tallies for these picks, with a star on each that's highlighted.
fn drawn(choices: [Choice]) -> Text {
  var round = Round { starters: ["a", "b", "c", "d"] }
  for voter, choice in choices { round.picks["{voter}"] = choice }
  tallies = round.tallies(round.picks.keys()) else panic("everyone has picked")
  tallies.map(tally => "{tally.votes}{if tally.is_neglected { "*" } else { "" }}").join(" ")
}

test "the starters with the fewest votes are highlighted, including ties" {
  expect drawn([0, 0, 1, 2]) == "2 1 1 0*"
  expect drawn([3, 3]) == "0* 0* 0* 2"
  expect drawn([0, 0, 1, 2, 3, 3]) == "2 1* 1* 2"
  expect drawn([0, 1, 2, 3]) == "1* 1* 1* 1*"
}

test "there are no tallies while an insider has yet to pick, whoever else has" {
  var round = Round { starters: ["a", "b", "c", "d"] }
  round.picks["ann"] = 0
  round.picks["stranger"] = 1
  expect round.tallies(["ann", "bo"]) is none
}

test "the tallies stay as they were when a voter is no longer an insider" {
  var round = Round { starters: ["a", "b", "c", "d"] }
  for choice, voter in ["ann", "bo", "di", "ed"] { round.picks[voter] = choice }
  expect round.tallies(["ann", "bo", "di"])
    == List.filled(4, Tally { votes: 1, is_neglected: true })
}
