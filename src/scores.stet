// A party's results. Scores aren't saved, but worked out from the games, so they can't drift.
import fields
import server/backend { User }
import ./access
import ./account
import ./game { Game }
import ./state { State }

// A game in which the guess was made. `peanuts` is what each player scored.
pub data GameResult {
  key number: Int,
  latecomer: Text,
  elephant: Text,
  guess: Text,
  rounds: Int,
  peanuts: Int,
}

pub GameResult is fields.Fields

// `results` has the newest first. `next_latecomer_id` is whoever has waited longest for a turn.
pub data Scoreboard {
  results: List<GameResult> = [],
  peanuts_by_guest: Map<Text, Int> = Map(),
  next_latecomer_id: Text? = none,
}

// `outcome` is none for a game that's still going or was called off.
pub data PastGame { played: Game, outcome: GameResult? }

export query board(user: User, db: State, party_id: Text) -> Scoreboard {
  claim succeeds == db.has_guest(party_id, user.id)
  claim if succeeds {
    every id: Text {
      (result.peanuts_by_guest.get(id) else 0)
        == earned(db, party_id, access.games(db, user, party_id), id)
    }
  }

  claim if succeeds {
    every outcome in result.results { is_true_result(outcome, db, party_id) }
  }

  add_up(history(db, user, party_id), db.player_ids(party_id))
}

// A guest has the whole worth of every game that they played in, as insider or latecomer.
spec fn earned(db: State, party_id: Str, games: [(Int, Game)], id: Str) -> Int {
  games.sum(((number, played)) => {
    if played.insider_ids.has(id) or played.latecomer_id == id {
      db.worth(party_id, number)
    } else {
      0
    }
  })
}

spec fn is_true_result(outcome: GameResult, db: State, party_id: Str) -> Bool {
  saved = db.games.row((party_id, outcome.number)) else return false
  elephant = db.saved_elephant(party_id, outcome.number) else return false
  :guessed(guess) = saved.status else return false
  outcome.elephant == saved.candidates[elephant]
    and outcome.guess == saved.candidates[guess]
    and outcome.rounds == saved.earlier.size + 1
    and outcome.peanuts == db.worth(party_id, outcome.number)
}

// Each of the party's games, oldest first.
pub fn history(db: State, user: User, party_id: Str) -> List<PastGame> {
  claim succeeds == db.has_guest(party_id, user.id)
  claim if succeeds {
    every id: Text {
      result.sum(past => share_of(past, id))
        == earned(db, party_id, access.games(db, user, party_id), id)
    }
  }

  claim if succeeds {
    every past in result {
      past.outcome is not some(outcome) or is_true_result(outcome, db, party_id)
    }
  }

  access.games(db, user, party_id).map(((number, played)) => {
    PastGame { played, outcome: result_of(db, user, party_id, number, played) }
  })
}

spec fn share_of(past: PastGame, id: Str) -> Int {
  if past.played.has_player(id) { past.outcome?.peanuts else 0 } else { 0 }
}

fn award(edit totals: Map<Text, Int>, played: Game, peanuts: Int) {
  claim every id: Text {
    (totals.get(id) else 0)
      == ((old totals).get(id) else 0) + if played.has_player(id) { peanuts } else { 0 }
  }

  // As a set, they get one share each, whatever was saved.
  player_ids = Set.of(played.insider_ids + [copy played.latecomer_id])
  for player_id in player_ids {
    invariant every id: Text {
      (totals.get(id) else 0)
        == ((old totals).get(id) else 0)
          + if played.has_player(id) and not _rest.has(id) { peanuts } else { 0 }
    }

    totals.get_or_insert(player_id, 0) += peanuts
  }
}

fn add_up(past_games: [PastGame], player_ids: [Text]) -> Scoreboard {
  claim every id: Text {
    (result.peanuts_by_guest.get(id) else 0) == past_games.sum(past => share_of(past, id))
  }

  claim every outcome in result.results {
    any past in past_games { identical(past.outcome, some(outcome)) }
  }

  var scores = Scoreboard {}, last_turns = Map<Text, Int>()
  for done, past in past_games {
    // Each guest has their share of the games so far.
    invariant every id: Text {
      (scores.peanuts_by_guest.get(id) else 0)
        == past_games[..done].sum(earlier => share_of(earlier, id))
    }

    outcome = past.outcome else continue
    award(edit scores.peanuts_by_guest, past.played, outcome.peanuts)
    last_turns[past.played.latecomer_id] = outcome.number
    scores.results.push(outcome)
  }

  scores.results.reverse()

  // Among those who have never had a turn, it goes to whoever really did arrive last.
  scores.next_latecomer_id = player_ids.reversed().min_by(id => last_turns.get(id) else 0)
  scores
}

// Returns none for a game that's still going or was called off, even to its insiders.
fn result_of(db: State, user: User, party_id: Str, number: Int, played: Game) -> GameResult? {
  claim if db.games.row((party_id, number)) is some(saved) and identical(saved, played) {
    (result?.peanuts else 0) == db.worth(party_id, number)
  }

  :guessed(guess) = played.status else return none
  elephant = access.elephant(db, user, party_id, number) else panic("a guess reveals the elephant")
  GameResult {
    number,
    latecomer: account.name_of(db, played.latecomer_id),
    elephant: played.candidates[elephant],
    guess: played.candidates[guess],
    rounds: played.round_number(),
    peanuts: played.peanuts(elephant),
  }
}
