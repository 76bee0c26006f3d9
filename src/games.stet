// What each guest is shown of a game.
import server/backend { User }
import ./access
import ./access { Role }
import ./account
import ./game { Candidate, Game, Status }
import ./round { Choice, Round, Tally }
import ./state { State }

pub data Insider { key id: Text, name: Text, has_picked: Bool }

// `tallies` has one for each starter, once every insider has picked.
pub data RoundView {
  key number: Int,
  starters: List<Text>,
  my_pick: Choice?,
  tallies: List<Tally>?,
}

// `elephant` is none for whoever may not know it yet. `peanuts` is what each player scored.
pub data GameView {
  party_id: Text,
  number: Int,
  role: Role,
  latecomer: Text,
  insiders: List<Insider>,
  candidates: List<Text>,
  rounds: List<RoundView>,
  status: Status,
  elephant: Candidate?,
  peanuts: Int,
}

// Returns the game that's going, or else the last one, or none before the first.
export query latest(user: User, db: State, party_id: Text) -> GameView? {
  _ = access.party(db, user, party_id)
  number = db.games.count_under(party_id)
  if number == 0 { none } else { view_of(db, user, party_id, number) }
}

export query show(user: User, db: State, party_id: Text, number: Int) -> GameView {
  view_of(db, user, party_id, number)
}

fn view_of(db: State, user: User, party_id: Str, number: Int) -> GameView {
  claim if succeeds and db.games.row((party_id, number)) is some(stored) {
    if stored.latecomer_id == user.id and stored.status is not :guessed(_) {
      result.elephant is none and result.peanuts == 0
    }
  }

  saved = access.game(db, user, party_id, number)
  elephant = access.elephant(db, user, party_id, number)
  GameView {
    party_id,
    number,
    role: access.role(user, saved),
    latecomer: account.name_of(db, saved.latecomer_id),
    insiders: insiders(db, saved),
    candidates: saved.candidates,
    rounds: rounds_seen_by(user, saved),
    status: saved.status,
    elephant,
    peanuts: if elephant is some(known) { saved.peanuts(known) } else { 0 },
  }
}

fn insiders(db: State, saved: Game) -> List<Insider> {
  saved.insider_ids.map(id => Insider {
    id,
    name: account.name_of(db, id),
    has_picked: saved.round.picks.has(id),
  })
}

fn rounds_seen_by(user: User, saved: Game) -> List<RoundView> {
  claim result.size == saved.earlier.size + 1
  claim every index in 0..result.size {
    round = saved.rounds()[index]
    result[index].starters == round.starters
      and result[index].my_pick == round.picks.get(user.id)
      and result[index].tallies == round.tallies(saved.insider_ids)
  }

  rounds = saved.rounds()
  List.filled_by(rounds.size, index => RoundView {
    number: index + 1,
    starters: rounds[index].starters,
    my_pick: rounds[index].picks.get(user.id),
    tallies: rounds[index].tallies(saved.insider_ids),
  })
}
