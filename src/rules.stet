// How saved rows may change. The rules run after every change, and if one is broken, nothing is
// saved. Each `proved require` has `stet prove` show that no mutation ever breaks that rule.
part of state

pub State is saved_state.Stored {
  keeps_members = true

  fn rules(before: State, after: State, edit tx: saved_state.Tx) {
    // A new table won't compile until it's listed here, so give it a rule too.
    State { names: _, parties: _, seats: _, games: _, elephants: _ } = after

    keep_name_rules(before, after, edit tx)
    keep_party_rules(before, after, edit tx)
    keep_seat_rules(before, after, edit tx)
    keep_start_rules(before, after, edit tx)
    keep_starter_rules(before, after, edit tx)
    keep_fixed_game_rules(before, after, edit tx)
    keep_move_rules(before, after, edit tx)

    // A function only passes its helpers' `proved require` lines on to its callers, which are the
    // mutations, if it has one of its own (stet doc 18.2).
    proved require true
  }

  // A release also tests these on the rows that it starts with.
  fn invariants(before: State, after: State, edit checks: saved_state.Checks) {
    State { parties, seats, games, elephants, .. } = after

    host_is_seated = checks.keeps_rule(
      "a party's host is on its guest list",
      parties.all_changes(before.parties, (id, old_party, new_party) => {
        new_party is not some(party)
          or old_party?.host_id == party.host_id
          or seats.has((id, party.host_id))
      })
        and seats.all_changes(before.seats, ((party_id, guest_id), _, new_seat) => {
          new_seat is not none or not after.is_host(party_id, guest_id)
        }),
    )
    proved require host_is_seated

    has_elephant = checks.keeps_rule(
      "a game starts with an elephant",
      games.all_changes(before.games, (key, old_game, _) => {
        old_game is not none or elephants.get(key)?.owner == key.0
      }),
    )
    proved require has_elephant
  }
}

// ## Names

// These aren't invariants, since an older name may be illegible, and an older party may have two
// guests of one name.
fn keep_name_rules(before: State, after: State, edit tx: saved_state.Tx) {
  State { names, seats, .. } = after
  user_id = tx.user_id

  is_own_name = tx.keeps_rule(
    "nobody sets someone else's name",
    names.all_changes(before.names, (id, _, _) => id == user_id),
  )
  proved require is_own_name

  is_legible = tx.keeps_rule(
    "a new name is visible, and disturbs no other text",
    names.all_changes(before.names, (_, old_name, new_name) => {
      new_name == old_name or new_name is not some(name) or legibility.fault_in(name) is none
    }),
  )
  proved require is_legible

  joins_under_free_name = tx.keeps_rule(
    "nobody joins under another guest's name",
    seats.all_changes(before.seats, ((party_id, guest_id), old_seat, _) => {
      old_seat is not none or after.stands_out(party_id, guest_id)
    }),
  )
  proved require joins_under_free_name

  changes_to_free_name = tx.keeps_rule(
    "nobody changes to another guest's name",
    names.all_changes(before.names, (id, old_name, new_name) => {
      old_name is none
        or new_name == old_name
        or seats.all_with_key(it => it.guest, id).keys().all(key => after.stands_out(key.0, id))
    }),
  )
  proved require changes_to_free_name
}

// Whether this guest has a name, and nobody else's at the party reads the same. It's `pub` for a
// claim in names.stet.
pub fn State.stands_out(self, party_id: Str, guest_id: Str) -> Bool {
  name = @names.get(guest_id) else return false
  @seats.keys_in(:under(party_id)).all(((_, id)) => {
    id == guest_id or @names.get(id) is not some(other) or sameness.key(other) != sameness.key(name)
  })
}

// ## Parties

fn keep_party_rules(before: State, after: State, edit tx: saved_state.Tx) {
  State { parties, seats, games, elephants, .. } = after
  user_id = tx.user_id

  is_changed_by_host = tx.keeps_rule(
    "only its host changes a party",
    parties.all_changes(before.parties, (_, old_party, new_party) => {
      if old_party is some(party) {
        party.host_id == user_id
      } else {
        new_party?.host_id == user_id
      }
    }),
  )
  proved require is_changed_by_host

  leaves_nothing_behind = tx.keeps_rule(
    "a party that ends leaves nothing behind",
    parties.all_changes(before.parties, (id, _, new_party) => {
      new_party is not none
        or (seats.count_under(id) == 0
          and games.count_under(id) == 0
          and elephants.count_under(id) == 0)
    }),
  )
  proved require leaves_nothing_behind
}

fn State.is_host(self, party_id: Str, user_id: Str) -> Bool {
  @parties.get(party_id) is some(party) and party.host_id == user_id
}

// ## Guest lists

fn keep_seat_rules(before: State, after: State, edit tx: saved_state.Tx) {
  State { parties, seats, .. } = after
  user_id = tx.user_id

  is_moved_by_self_or_host = tx.keeps_rule(
    "guests join by themselves, and only the host moves one",
    seats.all_changes(before.seats, ((party_id, guest_id), old_seat, _) => {
      guest_id == user_id or (old_seat is not none and before.is_host(party_id, user_id))
    }),
  )
  proved require is_moved_by_self_or_host

  party_has_room = tx.keeps_rule(
    "nobody joins a party that's full",
    seats.all_changes(before.seats, ((party_id, _), old_seat, _) => {
      old_seat is not none or seats.count_under(party_id) <= max_guests
    }),
  )
  proved require party_has_room

  // Every party has a seat for its host, so this limits the parties too.
  is_within_party_limit = tx.keeps_rule(
    "nobody is at too many parties",
    seats.all_changes(before.seats, ((_, guest_id), old_seat, _) => {
      old_seat is not none or seats.count_by(it => it.guest, guest_id) <= max_parties
    }),
  )
  proved require is_within_party_limit

  no_player_leaves = tx.keeps_rule(
    "nobody leaves or is removed while they're playing",
    seats.all_changes(before.seats, ((party_id, guest_id), _, new_seat) => {
      new_seat is not none or not after.is_playing(party_id, guest_id)
    }),
  )
  proved require no_player_leaves

  removal_changes_code = tx.keeps_rule(
    "removing a guest changes the invitation code",
    seats.all_changes(before.seats, ((party_id, guest_id), _, new_seat) => {
      new_seat is not none
        or guest_id == user_id
        or parties.get(party_id)?.code != before.parties.get(party_id)?.code
    }),
  )
  proved require removal_changes_code
}

// Only a party's latest game can be going, since the next starts once it's over. This doesn't call
// the helpers that the mutations do, or a mistake there would change the rule too.
fn State.is_playing(self, party_id: Str, user_id: Str) -> Bool {
  @games.get((party_id, @games.count_under(party_id))) is some(latest)
    and latest.status is :playing
    and (latest.latecomer_id == user_id or latest.insider_ids.has(user_id))
}

// ## Starting a game

fn keep_start_rules(before: State, after: State, edit tx: saved_state.Tx) {
  State { games, .. } = after
  user_id = tx.user_id

  is_fresh_start_by_host = tx.keeps_rule(
    "the host starts a fresh game once the last is over",
    games.all_changes(before.games, (key, old_game, new_game) => {
      old_game is not none
        or new_game is not some(started)
        or before.may_start(key, started, user_id)
    }),
  )
  proved require is_fresh_start_by_host

  is_within_game_limit = tx.keeps_rule(
    "no party has too many games",
    games.all_changes(before.games, ((_, number), old_game, _) => {
      old_game is not none or number <= max_games
    }),
  )
  proved require is_within_game_limit

  players_are_ready_guests = tx.keeps_rule(
    "a game's players are the guests who aren't sitting out",
    all_starts(before, after, (party_id, started) => before.is_cast(party_id, started)),
  )
  proved require players_are_ready_guests

  insiders_are_distinct = tx.keeps_rule(
    "no insider is listed twice",
    all_starts(before, after, (_, started) => {
      Set.of(started.insider_ids).size == started.insider_ids.size
    }),
  )
  proved require insiders_are_distinct

  candidates_are_from_pool = tx.keeps_rule(
    "a game's candidates are topics of the pool",
    all_starts(before, after, (party_id, started) => {
      before.parties.get(party_id) is some(party)
        and started.candidates.all(candidate => party.topics.any(topic => topic.text == candidate))
    }),
  )
  proved require candidates_are_from_pool
}

fn State.may_start(self, key: (Text, Int), started: Game, user_id: Str) -> Bool {
  (party_id, number) = key
  @is_host(party_id, user_id)
    and number == @games.count_under(party_id) + 1
    and @games.get((party_id, number - 1))?.status != :playing
    and started.status is :playing
    and started.earlier.is_empty()
    and started.absences.is_empty()
    and started.round.picks.size == 0
}

fn State.is_cast(self, party_id: Str, started: Game) -> Bool {
  @is_ready(party_id, started.latecomer_id)
    and started.insider_ids.all(id => @is_ready(party_id, id))
    and @seats.keys_in(:under(party_id)).all(
      ((_, id)) => not @is_ready(party_id, id)
        or id == started.latecomer_id
        or started.insider_ids.has(id)
    )
}

fn State.is_ready(self, party_id: Str, user_id: Str) -> Bool {
  @seats.get((party_id, user_id)) is some(seat) and not seat.is_sitting_out
}

// Tests each game that was added, given its party's id.
fn all_starts(before: State, after: State, is_fair: pure fn(Str, Game) -> Bool) -> Bool {
  after.games.all_changes(before.games, ((party_id, _), old_game, new_game) => {
    old_game is not none or new_game is not some(started) or is_fair(party_id, started)
  })
}

// ## Starters

fn keep_starter_rules(before: State, after: State, edit tx: saved_state.Tx) {
  starters_are_from_pool = tx.keeps_rule(
    "a game starts with its candidates' own starters",
    all_starts(before, after, (party_id, started) => {
      before.parties.get(party_id) is some(party) and has_starters_of(party, started)
    }),
  )
  proved require starters_are_from_pool

  // The rule about picks keeps a round's starters as they were dealt.
  no_starter_repeats = tx.keeps_rule(
    "no game has two starters that read the same",
    all_starts(before, after, (_, started) => has_fresh_round(started))
      and all_moves(before, after, (_, was, now) => {
        now.earlier == was.earlier or has_fresh_round(now)
      }),
  )
  proved require no_starter_repeats
}

fn has_starters_of(party: Party, started: Game) -> Bool {
  claim result == every position, candidate in started.candidates {
    any topic in party.topics {
      topic.text == candidate and topic.starters == started.own_starters[position]
    }
  }

  every_candidate.all(candidate => party.topics.any(topic => {
    topic.text == started.candidates[candidate]
      and topic.starters == started.own_starters[candidate]
  }))
}

// Whether the latest round's starters read differently from each other and from all earlier ones.
fn has_fresh_round(played: Game) -> Bool {
  claim result
    == (played.round.starters.all_distinct(starter => sameness.key(starter))
      and every starter in played.round.starters {
        every past in played.earlier {
          every dealt in past.starters { sameness.key(dealt) != sameness.key(starter) }
        }
      })

  keys = played.round.starters.map(starter => sameness.key(starter))
  Set.of(keys).size == keys.size
    and played.earlier.all(past => past.starters.all(it => not keys.has(sameness.key(it))))
}

// ## What never changes in a game

fn keep_fixed_game_rules(before: State, after: State, edit tx: saved_state.Tx) {
  State { parties, games, elephants, .. } = after

  finished_game_is_fixed = tx.keeps_rule(
    "a game that's over never changes, so there's one guess",
    games.all_changes(before.games, ((party_id, _), old_game, new_game) => {
      match (old_game, new_game) {
        (none, _) => true
        (_, none) => not parties.has(party_id)
        (some(was), some(now)) => was.status is :playing or now == was
      }
    }),
  )
  proved require finished_game_is_fixed

  setup_is_fixed = tx.keeps_rule(
    "a game's latecomer, candidates and their starters never change",
    all_moves(before, after, (_, was, now) => has_same_setup(was, now)),
  )
  proved require setup_is_fixed

  elephant_is_fixed = tx.keeps_rule(
    "a game's elephant never changes",
    elephants.all_changes(before.elephants, (key, old_row, new_row) => {
      match (old_row, new_row) {
        (none, _) => not before.games.has(key)
        (_, none) => not parties.has(key.0)
        else => old_row == new_row
      }
    }),
  )
  proved require elephant_is_fixed

  tallies_are_fixed = tx.keeps_rule(
    "tallies that have appeared never change",
    all_moves(before, after, (_, was, now) => has_same_tallies(was, now)),
  )
  proved require tallies_are_fixed
}

// The insiders aren't part of it, since a game can go on without one.
fn has_same_setup(was: Game, now: Game) -> Bool {
  now.latecomer_id == was.latecomer_id
    and now.candidates == was.candidates
    and now.own_starters == was.own_starters
}

fn has_same_tallies(was: Game, now: Game) -> Bool {
  // Losing an insider is safe, since a round's tallies count its picks.
  claim if identical((now.earlier, now.round), (was.earlier, was.round))
      and now.insider_ids.all(id => was.insider_ids.has(id)) {
    result
  }

  (old_rounds, new_rounds) = (was.rounds(), now.rounds())
  for index, round in old_rounds {
    tallies = round.tallies(was.insider_ids) else continue
    if new_rounds.get(index)?.tallies(now.insider_ids) != tallies { return false }
  }

  true
}

// ## Who makes each move

fn keep_move_rules(before: State, after: State, edit tx: saved_state.Tx) {
  user_id = tx.user_id

  votes_are_fair = tx.keeps_rule(
    "a pick is its insider's own, and final once tallied",
    all_moves(before, after, (_, was, now) => has_fair_votes(was, now, user_id)),
  )
  proved require votes_are_fair

  latecomer_moves_in_turn = tx.keeps_rule(
    "only the latecomer asks or guesses, after the tallies",
    all_moves(before, after, (_, was, now) => is_in_turn(was, now, user_id)),
  )
  proved require latecomer_moves_in_turn

  insider_is_taken_out_by_host = tx.keeps_rule(
    "only the host takes an insider out, and not once they've picked",
    all_moves(before, after, (party_id, was, now) => {
      (now.insider_ids == was.insider_ids and now.absences == was.absences)
        or (before.is_host(party_id, user_id) and after.has_gone_on(party_id, was, now))
    }),
  )
  proved require insider_is_taken_out_by_host

  is_called_off_by_host = tx.keeps_rule(
    "only the host calls a game off",
    all_moves(before, after, (party_id, _, now) => {
      now.status is not :called_off or before.is_host(party_id, user_id)
    }),
  )
  proved require is_called_off_by_host
}

fn has_fair_votes(was: Game, now: Game, user_id: Str) -> Bool {
  if now.earlier != was.earlier {
    return now.earlier == was.rounds() and now.round.picks.size == 0
  }

  (old_picks, new_picks) = (was.round.picks, now.round.picks)
  may_pick = was.insider_ids.has(user_id) and not was.is_tallied()
  now.round.starters == was.round.starters
    and new_picks.all((id, choice) => old_picks.get(id) == choice or (id == user_id and may_pick))
    and old_picks.all((id, _) => new_picks.has(id))
}

fn is_in_turn(was: Game, now: Game, user_id: Str) -> Bool {
  has_asked = now.earlier != was.earlier
  has_guessed = now.status is :guessed(_)
  if has_asked and has_guessed { return false }
  not (has_asked or has_guessed) or (user_id == was.latecomer_id and was.is_tallied())
}

// Whether the game has lost one insider who had yet to pick, who is now sitting out.
fn State.has_gone_on(self, party_id: Str, was: Game, now: Game) -> Bool {
  absence = now.absences.last() else return false
  was.insider_ids.has(absence.id)
    and not was.round.picks.has(absence.id)
    and not now.round.picks.has(absence.id)
    and absence.from_round == was.earlier.size + 1
    and now.absences == was.absences + [copy absence]
    and now.insider_ids == was.insider_ids.filter(id => id != absence.id)
    and not @is_ready(party_id, absence.id)
}

// Tests each game that was edited, given its party's id, and the game as it was and as it is now.
fn all_moves(before: State, after: State, is_fair: pure fn(Str, Game, Game) -> Bool) -> Bool {
  after.games.all_changes(before.games, ((party_id, _), old_game, new_game) => {
    old_game is not some(was) or new_game is not some(now) or is_fair(party_id, was, now)
  })
}
