// One game and its moves. A Game doesn't hold its elephant, so nothing here can give that away.
// access.stet says who may make each move.
import calls
import ../share/limits { candidate_count, min_players }
import ../share/scoring { RoundNumber, max_rounds, prize }
import ./round { Choice, Round }

// A candidate's position in its game.
pub type Candidate = Int where 0 <= it < candidate_count

pub const every_candidate = List.filled_by(candidate_count, position => Candidate(position))

pub type Status = playing | guessed(Candidate) | called_off

// The starters that each candidate had when the game began. An older game's had none.
pub type OwnStarters = [List<Text>; candidate_count]

// Someone whom the game went on without. `from_round` is the first that didn't wait for them.
pub data Absence { id: Text, from_round: RoundNumber }

// `round` is the latest one, and `earlier` has those before it. `insider_ids` has only those who
// are still in the game, so its picks, its secret and its peanuts are theirs alone.
pub data Game {
  latecomer_id: Text,
  insider_ids: List<Text>,
  candidates: List<Text>,
  own_starters: OwnStarters = [[]; candidate_count],
  earlier: List<Round> = [],
  round: Round,
  status: Status = :playing,
  absences: List<Absence> = [],
}
  where insider_ids.size >= min_players - 1
    and not insider_ids.has(latecomer_id)
    and candidates.size == candidate_count
    and Set.of(candidates).size == candidate_count
    and earlier.size < max_rounds

pub fn Game.round_number(self) -> RoundNumber { @earlier.size + 1 }

pub fn Game.rounds(self) -> List<Round> { @earlier + [copy @round] }

pub fn Game.is_tallied(self) -> Bool {
  // The moves, their claims and the rules all call this, so it needs a claim of its own.
  claim result == every id in @insider_ids { @round.picks.get(id) is not none }

  @round.is_complete(@insider_ids)
}

pub fn Game.has_player(self, id: Str) -> Bool { id == @latecomer_id or @insider_ids.has(id) }

// What each of the game's players scores.
pub fn Game.peanuts(self, elephant: Candidate) -> Int {
  claim result == if @status == :guessed(elephant) { prize(@earlier.size + 1) } else { 0 }

  if @status is :guessed(guess) and guess == elephant { prize(@round_number()) } else { 0 }
}

// ## Moves
// A move names the round that its player was looking at, so a late one can't land in the next. The
// rules in rules.stet would all hold if every move were refused, so each claims when it's accepted.

pub fn Game.with_pick(self, seen_round: Int, insider_id: Str, choice: Choice) -> Game {
  claim succeeds == (@status is :playing and seen_round == @round_number() and not @is_tallied())
  claim if succeeds { result.round.picks.get(insider_id) == choice }

  // The rule about votes in rules.stet relies on these.
  claim if succeeds {
    identical(result.earlier, @earlier) and identical(result.round.starters, @round.starters)
  }

  claim if succeeds {
    result.round.picks.all((id, picked) => id == insider_id or @round.picks.get(id) == picked)
      and @round.picks.all((id, _) => result.round.picks.has(id))
  }

  @check_current(seen_round)
  if @is_tallied() {
    fail calls.invalid("The tallies are in, so it's too late to change your pick.")
  }

  var round = copy @round
  round.picks[insider_id] = choice
  Game { ..self, round }
}

pub fn Game.with_another_round(self, seen_round: Int, next: Round) -> Game {
  claim succeeds
    == (@status is :playing
      and seen_round == @round_number()
      and seen_round < max_rounds
      and @is_tallied())
  claim if succeeds { result.round_number() == seen_round + 1 }

  @check_latecomer_may_move(seen_round)
  if @round_number() == max_rounds {
    fail calls.invalid("That was the last round. It's time to name the elephant.")
  }

  Game { ..self, earlier: @rounds(), round: next }
}

pub fn Game.with_guess(self, seen_round: Int, guess: Candidate) -> Game {
  claim succeeds == (@status is :playing and seen_round == @round_number() and @is_tallied())
  claim if succeeds { result.status == :guessed(guess) }

  @check_latecomer_may_move(seen_round)
  Game { ..self, status: :guessed(guess) }
}

pub fn Game.without(self, seen_round: Int, insider_id: Str) -> Game {
  claim succeeds
    == (@status is :playing
      and seen_round == @round_number()
      and @insider_ids.has(insider_id)
      and @round.picks.get(insider_id) is none
      and @insider_ids.count(id => id != insider_id) >= 2)

  // The rule about taking an insider out, in rules.stet, relies on this.
  claim if succeeds {
    result.absences.last() is some(added) and result.absences == @absences + [copy added]
  }

  @check_current(seen_round)
  if not @insider_ids.has(insider_id) {
    fail calls.invalid("They aren't an insider, so the game isn't waiting for their pick.")
  }

  if @round.picks.has(insider_id) { fail calls.invalid("Their pick is in, so they play on.") }
  insider_ids = @insider_ids.filter(id => id != insider_id)
  if insider_ids.size < min_players - 1 {
    fail calls.invalid("A game needs two insiders, or the tallies would give away a pick.")
  }

  absence = Absence { id: insider_id, from_round: @round_number() }
  Game { ..self, insider_ids, absences: @absences + [absence] }
}

pub fn Game.called_off(self) -> Game {
  @check_playing()
  Game { ..self, status: :called_off }
}

fn Game.check_playing(self) {
  match @status {
    :playing => {}
    :guessed(_) => fail calls.invalid("The one guess has been made, so this game is over.")
    :called_off => fail calls.invalid("The host has called this game off.")
  }
}

fn Game.check_current(self, seen_round: Int) {
  @check_playing()
  if seen_round != @round_number() {
    fail calls.invalid("The conversation has moved on. This is round {@round_number()}.")
  }
}

fn Game.check_latecomer_may_move(self, seen_round: Int) {
  @check_current(seen_round)
  if not @is_tallied() { fail calls.invalid("Wait until everyone has picked.") }
}
