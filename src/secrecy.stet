// Proves that nothing which a guest is sent depends on an elephant that they may not know. Each
// proof makes a call twice, the second time with that elephant swapped for any other, and compares
// the replies or refusals. main.stet claims that no other code can reach an elephant at all. The
// last proof does the same for the candidates' own starters.
import server/backend { User }
import ./game { Candidate, Game, OwnStarters }
import ./games
import ./round { Round }
import ./scores
import ./state { State }

// The game whose elephant is swapped, and what it's swapped for.
pub data Swap { party_id: Text, number: Int, elephant: Candidate }

// This is about the latecomer, an onlooker or a stranger, in a game that's going or was called off.
pub fn views_keep_the_secret(
  db: State,
  user: User,
  swap: Swap,
  party_id: Text,
  number: Int,
) -> ProofOnly<Bool> fails nothing {
  claim result

  if is_guessed(db, swap) or is_insider(db, user, swap) { return proof_only(true) }
  other = db.with_elephant(swap.party_id, swap.number, swap.elephant)
  shown = outcome(() => games.show(user, db, party_id, number))
  other_shown = outcome(() => games.show(user, other, party_id, number))
  latest = outcome(() => games.latest(user, db, party_id))
  other_latest = outcome(() => games.latest(user, other, party_id))
  proof_only(identical(shown, other_shown) and identical(latest, other_latest))
}

// This goes for insiders too, since the host's history decides the candidates that everyone sees.
pub fn results_keep_the_secret(db: State, user: User, swap: Swap, party_id: Text) -> ProofOnly<Bool>
    fails nothing {
  claim result

  if is_guessed(db, swap) { return proof_only(true) }
  other = db.with_elephant(swap.party_id, swap.number, swap.elephant)
  history = outcome(() => scores.history(db, user, party_id))
  other_history = outcome(() => scores.history(other, user, party_id))
  board = outcome(() => scores.board(user, db, party_id))
  other_board = outcome(() => scores.board(user, other, party_id))
  proof_only(identical(history, other_history) and identical(board, other_board))
}

// Until the guess, nobody's view of a game depends on the starters that its candidates have, or on
// which of them gave those that were dealt.
pub fn views_keep_the_starters(
  db: State,
  user: User,
  party_id: Text,
  number: Int,
  own_starters: OwnStarters,
  givers: List<Candidate>,
) -> ProofOnly<Bool> fails nothing {
  claim result

  saved = db.games.get((party_id, number)) else return proof_only(true)
  if saved.status is :guessed(_) { return proof_only(true) }
  spec real = saved
  swapped = Game {
    ..saved,
    own_starters,
    earlier: saved.earlier.map(past => Round { ..past, givers }),
    round: Round { ..saved.round, givers },
  }

  prove every index, past in real.rounds() {
    identical(swapped.rounds()[index], Round { ..past, givers })
  }

  other = with_game(db, party_id, number, swapped)
  shown = outcome(() => games.show(user, db, party_id, number))
  other_shown = outcome(() => games.show(user, other, party_id, number))
  latest = outcome(() => games.latest(user, db, party_id))
  other_latest = outcome(() => games.latest(user, other, party_id))
  proof_only(identical(shown, other_shown) and identical(latest, other_latest))
}

fn with_game(db: State, party_id: Str, number: Int, swapped: Game) -> State {
  var other = copy db
  other.games.put((party_id, number), swapped)
  other
}

// These two don't call access.stet, or a mistake there would change the rule along with the code.
fn is_guessed(db: State, swap: Swap) -> Bool {
  db.games.get((swap.party_id, swap.number)) is some(saved) and saved.status is :guessed(_)
}

fn is_insider(db: State, user: User, swap: Swap) -> Bool {
  db.games.get((swap.party_id, swap.number)) is some(saved) and saved.insider_ids.has(user.id)
}

type Outcome<T, E> = replied(T) | refused(E)

fn outcome<T, E>(call: fn() -> T fails E) -> Outcome<T, E> {
  :replied(call() catch refusal { return :refused(refusal) })
}
