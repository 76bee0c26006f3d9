// Starting a game and playing it. A game is known by its party and its number, which starts at 1.
import calls
import server/backend { User }
import ../share/limits { candidate_count, max_games, min_players }
import ./access
import ./dealer
import ./game { Candidate, Game, OwnStarters }
import ./round { Choice }
import ./scores
import ./scores { PastGame }
import ./state { Party, Seat, State }

// Everyone else who isn't sitting out becomes an insider.
export mutation start(user: User, edit db: State, party_id: Text, latecomer_id: Text) {
  // The elephant is one fair draw among the eight, which comes after the deal and is never refused.
  claim before Random.below(count) { count == 8 and deal returned _ }
  claim Random.below.calls.size <= 1 and deal.calls.size <= 1
  claim if fails { Random.below never called }

  // The deal and the draw are saved as they came, and nothing else is. So no candidate is likelier
  // than another, whatever the latecomer goes on to see.
  spec number = (old db).games.count_in(:under(party_id)) + 1
  claim if succeeds {
    last Random.below returned drawn and db.saved_elephant(party_id, number) == drawn
  }

  claim if succeeds {
    last deal returned dealt and identical(db.games.row((party_id, number)), some(dealt))
  }

  // Anyone else would be an insider, and be told the elephant.
  claim if succeeds {
    db.games.row((party_id, number))?.latecomer_id == latecomer_id
  }

  claim if succeeds { db.games.differs_only_at(old db.games, (party_id, number)) }
  claim identical((db.names, db.parties, db.seats), old (db.names, db.parties, db.seats))

  new_game = deal(db, user, party_id, latecomer_id)
  elephant: Candidate = Random.below(candidate_count)
  db.add_game(party_id, db.games.count_under(party_id) + 1, new_game, elephant)
}

fn deal(db: State, user: User, party_id: Str, latecomer_id: Str) -> Game {
  claim if succeeds and db.parties.row(party_id) is some(saved) {
    every position, candidate in result.candidates {
      any topic in saved.topics {
        topic.text == candidate and topic.starters == result.own_starters[position]
      }
    }
  }

  party = access.hosted_party(db, user, party_id)
  if db.game_in_progress(party_id) is not none { fail calls.invalid("A game is already going.") }
  if db.games.count_under(party_id) >= max_games {
    fail calls.invalid("A party has room for {max_games} games. Throw a new one to play on.")
  }

  if party.topics.size < candidate_count {
    fail calls.invalid("A game needs a pool of at least {candidate_count} topics.")
  }

  var rng = dealer.shuffler()
  revealed = past_elephants(scores.history(db, user, party_id))
  candidates = dealer.candidates(edit rng, party.topic_texts(), revealed)
  own_starters = own_starters_of(party, candidates)
  Game {
    latecomer_id,
    insider_ids: insiders_for(db, party_id, latecomer_id),
    candidates,
    own_starters,
    round: dealer.next_round(edit rng, own_starters, []),
  }
}

fn own_starters_of(party: Party, candidates: [Text]) -> OwnStarters {
  claim every position, candidate in candidates { result[position] == party.starters_of(candidate) }

  var own: OwnStarters = [[]; candidate_count]
  for position, candidate in candidates {
    invariant every done in 0..position { own[done] == party.starters_of(candidates[done]) }

    own[position] = party.starters_of(candidate).map(starter => Text(starter))
  }

  own
}

fn insiders_for(db: State, party_id: Str, latecomer_id: Str) -> List<Text> {
  claim if succeeds { Set.of(result).size == result.size }
  claim if succeeds {
    every id: Text {
      result.has(id) == (db.player_ids(party_id).has(id) and id != latecomer_id)
    }
  }

  claim if succeeds { db.player_ids(party_id).has(latecomer_id) }

  player_ids = db.player_ids(party_id)
  if not player_ids.has(latecomer_id) {
    fail calls.invalid("That guest has left or is sitting out. Choose another latecomer.")
  }

  if player_ids.size < min_players { fail calls.invalid("A game needs {min_players} players.") }
  player_ids.filter(id => id != latecomer_id)
}

// A game that was called off keeps its secret, so it mustn't affect the next deal.
fn past_elephants(history: [PastGame]) -> List<Text> {
  history.filter_map(past => past.outcome?.elephant)
}

// ## Moves
// The rules in rules.stet would hold if a move were refused, or saved as some other move. So each
// claims when it's accepted, and what's saved.

// The game, if this user is a guest of its party, it's going, and it's in that round.
spec fn game_at(db: State, user: User, party_id: Str, number: Int, round_number: Int) -> Game? {
  saved = try db.games.row((party_id, number))
  is_current = saved.status is :playing and saved.earlier.size + 1 == round_number
  if db.has_guest(party_id, user.id) and is_current { saved } else { none }
}

export mutation pick(
  user: User,
  edit db: State,
  party_id: Text,
  number: Int,
  round_number: Int,
  choice: Choice,
) {
  claim succeeds
    == (game_at(old db, user, party_id, number, round_number) is some(was)
      and was.insider_ids.has(user.id)
      and not was.is_tallied())
  claim if succeeds {
    db.games.row((party_id, number)) is some(now) and now.round.picks.get(user.id) == choice
  }

  saved = access.game_to_move_in(db, user, party_id, number, :pick)
  db.games.put((party_id, number), saved.with_pick(round_number, user.id, choice))
}

export mutation ask_for_more(
  user: User,
  edit db: State,
  party_id: Text,
  number: Int,
  round_number: Int,
) {
  claim succeeds
    == (game_at(old db, user, party_id, number, round_number) is some(was)
      and was.latecomer_id == user.id
      and was.is_tallied()
      and round_number < 6)
  claim if succeeds {
    game_at(db, user, party_id, number, round_number + 1) is not none
  }

  // So what's dealt can't depend on which candidate it is.
  claim never uses access.elephant

  saved = access.game_to_move_in(db, user, party_id, number, :ask_for_more)
  var rng = dealer.shuffler()
  next = dealer.next_round(edit rng, saved.own_starters, saved.rounds())
  db.games.put((party_id, number), saved.with_another_round(round_number, next))
}

export mutation guess(
  user: User,
  edit db: State,
  party_id: Text,
  number: Int,
  round_number: Int,
  candidate: Candidate,
) {
  claim succeeds
    == (game_at(old db, user, party_id, number, round_number) is some(was)
      and was.latecomer_id == user.id
      and was.is_tallied())
  claim if succeeds {
    db.games.row((party_id, number)) is some(now)
      and now.status == :guessed(candidate)
      and now.earlier.size + 1 == round_number
  }

  saved = access.game_to_move_in(db, user, party_id, number, :guess)
  db.games.put((party_id, number), saved.with_guess(round_number, candidate))
}

// The insider is out of this game for good, and sits out the next unless that's undone.
export mutation go_on_without(
  user: User,
  edit db: State,
  party_id: Text,
  number: Int,
  round_number: Int,
  insider_id: Text,
) {
  claim succeeds
    == (game_at(old db, user, party_id, number, round_number) is some(was)
      and (old db).parties.row(party_id)?.host_id == user.id
      and (old db).has_guest(party_id, insider_id)
      and was.insider_ids.has(insider_id)
      and was.round.picks.get(insider_id) is none
      and was.insider_ids.count(id => id != insider_id) >= 2)

  // It's the insider who was named that goes, and nothing else in the game changes.
  claim if succeeds {
    (old db).games.row((party_id, number)) is some(was)
      and db.games.row((party_id, number)) is some(now)
      and identical(now, Game { ..was, insider_ids: now.insider_ids, absences: now.absences })
      and now.insider_ids == was.insider_ids.filter(id => id != insider_id)
      and now.absences.size == was.absences.size + 1
      and now.absences[was.absences.size].id == insider_id
      and now.absences[was.absences.size].from_round == round_number
  }

  claim if succeeds { db.seats.row((party_id, insider_id))?.is_sitting_out == true }
  claim db.games.differs_only_at(old db.games, (party_id, number))
  claim db.seats.differs_only_at(old db.seats, (party_id, insider_id))
  claim if fails { identical((db.games, db.seats), old (db.games, db.seats)) }

  // Whoever is left, the tallies aren't one person's pick, and nobody waits for the one who went.
  claim if succeeds {
    db.games.row((party_id, number)) is some(now)
      and now.insider_ids.size >= 2
      and not now.has_player(insider_id)
  }

  // So a late host learns nothing of it from the answer.
  claim never uses access.elephant

  _ = access.hosted_party(db, user, party_id)
  going_on = access.game(db, user, party_id, number).without(round_number, insider_id)
  seat = access.seat(db, user, party_id, insider_id)
  db.games.put((party_id, number), going_on)
  db.seats.put((party_id, insider_id), Seat { ..seat, is_sitting_out: true })
}

export mutation call_off(user: User, edit db: State, party_id: Text, number: Int) {
  _ = access.hosted_party(db, user, party_id)
  db.games.put((party_id, number), access.game(db, user, party_id, number).called_off())
}
