// A party's results. Scores aren't saved, but worked out from the games, so they can't drift.
import fields
import server/backend { User }
import ./access
import ./account
import ./game { Game }
import ./state { State }

// A game in which the guess was made. `peanuts` is what each player scored.
pub data GameResult {
  key number: Int,
  latecomer: Text,
  elephant: Text,
  guess: Text,
  rounds: Int,
  peanuts: Int,
}

pub GameResult is fields.Fields

// `results` has the newest first. `next_latecomer_id` is whoever has waited longest for a turn.
pub data Scoreboard {
  results: List<GameResult> = [],
  peanuts_by_guest: Map<Text, Int> = Map(),
  next_latecomer_id: Text? = none,
}

// `outcome` is none for a game that's still going or was called off.
pub data PastGame { played: Game, outcome: GameResult? }

export query board(user: User, db: State, party_id: Text) -> Scoreboard {
  add_up(history(db, user, party_id), db.player_ids(party_id))
}

// Each of the party's games, oldest first.
pub fn history(db: State, user: User, party_id: Str) -> List<PastGame> {
  access.games(db, user, party_id).map(((number, played)) => {
    PastGame { played, outcome: result_of(db, user, party_id, number, played) }
  })
}

fn add_up(past_games: [PastGame], player_ids: [Text]) -> Scoreboard {
  var scores = Scoreboard {}, last_turns = Map<Text, Int>()
  for past in past_games {
    outcome = past.outcome else continue
    for id in past.played.insider_ids + [copy past.played.latecomer_id] {
      scores.peanuts_by_guest.get_or_insert(id, 0) += outcome.peanuts
    }

    last_turns[past.played.latecomer_id] = outcome.number
    scores.results.push(outcome)
  }

  scores.results.reverse()

  // Among those who have never had a turn, it goes to whoever really did arrive last.
  scores.next_latecomer_id = player_ids.reversed().min_by(id => last_turns.get(id) else 0)
  scores
}

// Returns none for a game that's still going or was called off, even to its insiders.
fn result_of(db: State, user: User, party_id: Str, number: Int, played: Game) -> GameResult? {
  :guessed(guess) = played.status else return none
  elephant = access.elephant(db, user, party_id, number) else panic("a guess reveals the elephant")
  GameResult {
    number,
    latecomer: account.name_of(db, played.latecomer_id),
    elephant: played.candidates[elephant],
    guess: played.candidates[guess],
    rounds: played.round_number(),
    peanuts: played.peanuts(elephant),
  }
}
