// One round: four conversation starters, the insiders' picks, and the tallies that those make.
import ./game { Candidate }

// A starter's position in its round.
pub type Choice = Int where 0 <= it < 4

// `picks` is by insider. `givers` has the candidates that each gave one of the starters, and the
// deck gave the rest. Neither is ever sent to the page.
pub data Round {
  starters: [Text; 4],
  picks: Map<Text, Choice> = Map(),
  givers: List<Candidate> = [],
}

// A neglected starter is one that the page highlights.
pub data Tally { votes: Int, is_neglected: Bool }

pub fn Round.is_complete(self, insider_ids: [Text]) -> Bool {
  // The rules and the code both call this, so only this claim would notice a mistake in it.
  claim result == every id in insider_ids { @picks.get(id) is not none }

  insider_ids.all(id => @picks.has(id))
}

// Returns a tally for each starter, or none while anyone has yet to pick. Every pick counts, even
// if whoever made it is no longer an insider.
pub fn Round.tallies(self, insider_ids: [Text]) -> List<Tally>? {
  claim (result is none) == any id in insider_ids { @picks.get(id) is none }
  claim if result is some(tallies) {
    tallies.size == 4 and every choice in 0..4 {
      tallies[choice].votes == @picks.values().count(picked => picked == choice)
    }
  }

  claim if result is some(tallies) {
    every tally in tallies {
      tally.is_neglected == every other in tallies { tally.votes <= other.votes }
    }
  }

  // The latecomer is never left without a clue, or with fewer or more votes than there are voters.
  claim if result is some(tallies) {
    any tally in tallies { tally.is_neglected }
  }

  claim if result is some(tallies) {
    tallies[0].votes + tallies[1].votes + tallies[2].votes + tallies[3].votes == @picks.size
  }

  if not @is_complete(insider_ids) { return none }
  choices = @picks.values()
  counts = List.filled_by(4, choice => choices.count(picked => picked == choice))
  fewest = counts.min() else never
  counts.map(votes => Tally { votes, is_neglected: votes == fewest })
}
