// What each guest is shown of a game.
import server/backend { User }
import ../share/sameness
import ./access
import ./access { Role }
import ./account
import ./game { Candidate, Game, Status, every_candidate }
import ./round { Choice, Round, Tally }
import ./state { State }

pub data Insider { key id: Text, name: Text, has_picked: Bool }

// Someone whom the game went on without.
pub data Absentee { key id: Text, name: Text, from_round: Int, is_me: Bool }

// `tallies` has one for each starter, once every insider has picked. `owners` has, for each
// starter, the candidates that had it among their own, once the guess is made.
pub data RoundView {
  key number: Int,
  starters: List<Text>,
  my_pick: Choice?,
  tallies: List<Tally>?,
  owners: List<List<Candidate>>?,
}

// `elephant` is none for whoever may not know it yet. `peanuts` is what each player scored.
pub data GameView {
  party_id: Text,
  number: Int,
  role: Role,
  latecomer: Text,
  insiders: List<Insider>,
  absentees: List<Absentee>,
  candidates: List<Text>,
  rounds: List<RoundView>,
  status: Status,
  elephant: Candidate?,
  peanuts: Int,
}

// Returns the game that's going, or else the last one, or none before the first.
export query latest(user: User, db: State, party_id: Text) -> GameView? {
  spec count = db.games.count_in(:under(party_id))
  claim succeeds
    == (db.has_guest(party_id, user.id)
      and (count == 0 or db.games.row((party_id, count)) is not none))
  claim if succeeds { (result is none) == (count == 0) }

  claim if succeeds and result is some(seen) {
    seen.party_id == party_id and seen.number == count and is_true_view(seen, db, user.id)
  }

  _ = access.party(db, user, party_id)
  number = db.games.count_under(party_id)
  if number == 0 { none } else { view_of(db, user, party_id, number) }
}

export query show(user: User, db: State, party_id: Text, number: Int) -> GameView {
  claim succeeds
    == (db.has_guest(party_id, user.id) and db.games.row((party_id, number)) is not none)
  claim if succeeds {
    result.party_id == party_id and result.number == number and is_true_view(result, db, user.id)
  }

  view_of(db, user, party_id, number)
}

// What a guest has to be shown of a saved game.
spec fn is_true_view(seen: GameView, db: State, user_id: Str) -> Bool {
  saved = db.games.row((seen.party_id, seen.number)) else return false
  elephant = db.saved_elephant(seen.party_id, seen.number)
  may_know = saved.insider_ids.has(user_id) or saved.status is :guessed(_)
  db.seats.row((seen.party_id, user_id)) is not none
    and seen.candidates == saved.candidates
    and seen.status == saved.status
    and (seen.role is :latecomer) == (saved.latecomer_id == user_id)
    and (seen.role is :insider) == saved.insider_ids.has(user_id)
    and seen.elephant == (if may_know { elephant } else { none })
    and seen.peanuts == db.worth(seen.party_id, seen.number)
    and are_true_insiders(seen.insiders, saved)
    and are_true_absentees(seen.absentees, saved, user_id)
    and are_true_rounds(seen.rounds, saved, user_id)
}

spec fn are_true_insiders(seen: [Insider], saved: Game) -> Bool {
  seen.size == saved.insider_ids.size and every index in 0..seen.size {
    id = saved.insider_ids[index]
    seen[index].id == id and seen[index].has_picked == (saved.round.picks.get(id) is not none)
  }
}

spec fn are_true_absentees(seen: [Absentee], saved: Game, user_id: Str) -> Bool {
  seen.size == saved.absences.size and every index, absence in saved.absences {
    seen[index].id == absence.id
      and seen[index].from_round == absence.from_round
      and seen[index].is_me == (absence.id == user_id)
  }
}

// The only pick is the guest's own. `Round.tallies` claims what the tallies are, and when.
spec fn are_true_rounds(seen: [RoundView], saved: Game, user_id: Str) -> Bool {
  seen.size == saved.earlier.size + 1 and every index in 0..seen.size {
    round = saved.earlier.get(index) else saved.round
    seen[index].number == index + 1
      and seen[index].starters == round.starters
      and seen[index].my_pick == round.picks.get(user_id)
      and seen[index].tallies == round.tallies(saved.insider_ids)
      and are_true_owners(seen[index].owners, round, saved)
  }
}

// After the guess, a starter's owners are just the candidates that had one that reads the same.
spec fn are_true_owners(seen: List<List<Candidate>>?, round: Round, saved: Game) -> Bool {
  owners = seen else return saved.status is not :guessed(_)
  saved.status is :guessed(_) and owners.size == 4 and every place in 0..4 {
    every candidate: Candidate {
      owners[place].has(candidate) == any own in saved.own_starters[candidate] {
        sameness.key(own) == sameness.key(round.starters[place])
      }
    }
  }
}

fn view_of(db: State, user: User, party_id: Str, number: Int) -> GameView {
  claim if succeeds and db.games.row((party_id, number)) is some(stored) {
    if stored.latecomer_id == user.id and stored.status is not :guessed(_) {
      result.elephant is none and result.peanuts == 0
    }
  }

  saved = access.game(db, user, party_id, number)
  elephant = access.elephant(db, user, party_id, number)
  GameView {
    party_id,
    number,
    role: access.role(user, saved),
    latecomer: account.name_of(db, saved.latecomer_id),
    insiders: insiders(db, saved),
    absentees: absentees(db, user, saved),
    candidates: saved.candidates,
    rounds: rounds_seen_by(user, saved),
    status: saved.status,
    elephant,
    peanuts: if elephant is some(known) { saved.peanuts(known) } else { 0 },
  }
}

fn insiders(db: State, saved: Game) -> List<Insider> {
  saved.insider_ids.map(id => Insider {
    id,
    name: account.name_of(db, id),
    has_picked: saved.round.picks.has(id),
  })
}

fn absentees(db: State, user: User, saved: Game) -> List<Absentee> {
  saved.absences.map(absence => Absentee {
    id: absence.id,
    name: account.name_of(db, absence.id),
    from_round: absence.from_round,
    is_me: absence.id == user.id,
  })
}

fn rounds_seen_by(user: User, saved: Game) -> List<RoundView> {
  claim are_true_rounds(result, saved, user.id)

  rounds = saved.rounds()
  own_keys = if saved.status is :guessed(_) { some(keys_by_candidate(saved)) } else { none }
  List.filled_by(rounds.size, index => RoundView {
    number: index + 1,
    starters: rounds[index].starters,
    my_pick: rounds[index].picks.get(user.id),
    tallies: rounds[index].tallies(saved.insider_ids),
    owners: own_keys.map(keys => rounds[index].starters.map(starter => owners_of(starter, keys))),
  })
}

fn keys_by_candidate(saved: Game) -> List<List<Text>> {
  claim result.size == 8 and every candidate: Candidate {
    every key: Text {
      result[candidate].has(key)
        == any own in saved.own_starters[candidate] { sameness.key(own) == key }
    }
  }

  saved.own_starters.map(own => own.map(starter => sameness.key(starter)))
}

fn owners_of(starter: Str, own_keys: [List<Text>]) -> List<Candidate> {
  claim every candidate: Candidate {
    result.has(candidate) == own_keys[candidate].has(sameness.key(starter))
  }

  key = sameness.key(starter)
  every_candidate.filter(candidate => own_keys[candidate].has(key))
}
