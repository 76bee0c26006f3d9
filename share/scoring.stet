// What a game is worth. The server awards these, and the page shows what's at stake.
pub const max_rounds = 6

pub type RoundNumber = Int where 1 <= it <= max_rounds

// The peanuts that each player gets if the elephant is named after this round.
pub table prize(round: RoundNumber) -> Int {
  1    => 10
  2    => 7
  3    => 5
  4    => 3
  5    => 2
  else => 1
}

// However late it comes, a right guess also beats a wrong one, which scores nothing.
pub proof fn earlier_scores_more(earlier: RoundNumber, later: RoundNumber) {
  claim if earlier < later { prize(earlier) > prize(later) }
  claim prize(later) > 0
}
