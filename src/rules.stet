// How saved rows may change. The rules run after every change, and if one is broken, nothing is
// saved. Each `proved require` has `stet prove` show that no mutation ever breaks that rule.
part of state

pub State is saved_state.Stored {
  keeps_members = true

  fn rules(before: State, after: State, edit tx: saved_state.Tx) {
    // A new table won't compile until it's listed here, so give it a rule too.
    State { names, parties, seats, games, elephants } = after
    user_id = tx.user_id

    own_name = names.all_changes(before.names, (id, _, _) => id == user_id)
    kept_names = tx.keeps_rule("nobody sets someone else's name", own_name)
    proved require kept_names

    // This isn't an invariant, since an older name may break it.
    is_legible = names.all_changes(before.names, (_, old_name, new_name) => {
      new_name == old_name or new_name is not some(name) or legibility.fault_in(name) is none
    })

    kept_legible = tx.keeps_rule("a new name is visible, and disturbs no other text", is_legible)
    proved require kept_legible

    own_party = parties.all_changes(before.parties, (_, old_party, new_party) => {
      if old_party is some(party) {
        party.host_id == user_id
      } else {
        new_party?.host_id == user_id
      }
    })

    kept_parties = tx.keeps_rule("only its host changes a party", own_party)
    proved require kept_parties

    own_seat = seats.all_changes(before.seats, ((party_id, guest_id), old_seat, _) => {
      guest_id == user_id or (old_seat is not none and before.is_host(party_id, user_id))
    })

    kept_seats = tx.keeps_rule("guests join by themselves, and only the host moves one", own_seat)
    proved require kept_seats

    has_room = seats.all_changes(before.seats, ((party_id, _), old_seat, _) => {
      old_seat is not none or seats.count_under(party_id) <= max_guests
    })

    kept_room = tx.keeps_rule("nobody joins a party that's full", has_room)
    proved require kept_room

    // Every party has a seat for its host, so this limits the parties too.
    within_quota = seats.all_changes(before.seats, ((_, guest_id), old_seat, _) => {
      old_seat is not none or seats.count_by(it => it.guest, guest_id) <= max_parties
    })

    kept_quota = tx.keeps_rule("nobody is at too many parties", within_quota)
    proved require kept_quota

    // These two aren't invariants, since an older party may have two guests of one name.
    joins_apart = seats.all_changes(before.seats, ((party_id, guest_id), old_seat, _) => {
      old_seat is not none or after.stands_out(party_id, guest_id)
    })

    kept_joins = tx.keeps_rule("nobody joins under another guest's name", joins_apart)
    proved require kept_joins

    renames_apart = names.all_changes(before.names, (id, old_name, new_name) => {
      old_name is none
        or new_name == old_name
        or seats.all_with_key(it => it.guest, id).keys().all(key => after.stands_out(key.0, id))
    })

    kept_renames = tx.keeps_rule("nobody changes to another guest's name", renames_apart)
    proved require kept_renames

    stays = seats.all_changes(before.seats, ((party_id, guest_id), _, new_seat) => {
      new_seat is not none or not after.is_playing(party_id, guest_id)
    })

    kept_players = tx.keeps_rule("nobody leaves or is removed while they're playing", stays)
    proved require kept_players

    locked_out = seats.all_changes(before.seats, ((party_id, guest_id), _, new_seat) => {
      new_seat is not none
        or guest_id == user_id
        or parties.get(party_id)?.code != before.parties.get(party_id)?.code
    })

    kept_codes = tx.keeps_rule("removing a guest changes the invitation code", locked_out)
    proved require kept_codes

    all_gone = parties.all_changes(before.parties, (id, _, new_party) => {
      new_party is not none
        or (seats.count_under(id) == 0
          and games.count_under(id) == 0
          and elephants.count_under(id) == 0)
    })

    kept_endings = tx.keeps_rule("a party that ends leaves nothing behind", all_gone)
    proved require kept_endings

    fair_start = games.all_changes(before.games, (key, old_game, new_game) => {
      old_game is not none
        or new_game is not some(started)
        or before.may_start(key, started, user_id)
    })

    kept_starts = tx.keeps_rule("the host starts a fresh game once the last is over", fair_start)
    proved require kept_starts

    few_games = games.all_changes(before.games, ((_, number), old_game, _) => {
      old_game is not none or number <= max_games
    })

    kept_size = tx.keeps_rule("no party has too many games", few_games)
    proved require kept_size

    full_cast = all_starts(before, after, (party_id, started) => before.is_cast(party_id, started))
    kept_players_in =
      tx.keeps_rule("a game's players are the guests who aren't sitting out", full_cast)
    proved require kept_players_in

    one_vote = all_starts(
      before,
      after,
      (_, started) => Set.of(started.insider_ids).size == started.insider_ids.size,
    )
    kept_once = tx.keeps_rule("no insider is listed twice", one_vote)
    proved require kept_once

    from_pool = all_starts(before, after, (party_id, started) => {
      before.parties.get(party_id) is some(party)
        and started.candidates.all(candidate => party.topics.any(topic => topic.text == candidate))
    })

    kept_topics = tx.keeps_rule("a game's candidates are topics of the pool", from_pool)
    proved require kept_topics

    own_starters = all_starts(before, after, (party_id, started) => {
      before.parties.get(party_id) is some(party) and has_starters_of(party, started)
    })

    kept_starters = tx.keeps_rule("a game starts with its candidates' own starters", own_starters)
    proved require kept_starters

    // The rule about picks keeps a round's starters as they were dealt.
    no_repeats = all_starts(before, after, (_, started) => has_fresh_round(started))
      and all_moves(
        before,
        after,
        (_, was, now) => now.earlier == was.earlier or has_fresh_round(now),
      )
    kept_deals = tx.keeps_rule("no game has two starters that read the same", no_repeats)
    proved require kept_deals

    is_kept = games.all_changes(before.games, ((party_id, _), old_game, new_game) => {
      match (old_game, new_game) {
        (none, _) => true
        (_, none) => not parties.has(party_id)
        (some(was), some(now)) => was.status is :playing or now == was
      }
    })

    kept_results = tx.keeps_rule("a game that's over never changes, so there's one guess", is_kept)
    proved require kept_results

    same_cast = all_moves(before, after, (_, was, now) => has_same_cast(was, now))
    kept_cast =
      tx.keeps_rule("a game's latecomer, candidates and their starters never change", same_cast)
    proved require kept_cast

    same_insiders = all_moves(before, after, (party_id, was, now) => {
      (now.insider_ids == was.insider_ids and now.absences == was.absences)
        or (before.is_host(party_id, user_id) and after.has_gone_on(party_id, was, now))
    })

    kept_insiders = tx.keeps_rule(
      "only the host takes an insider out, and not once they've picked",
      same_insiders,
    )
    proved require kept_insiders

    same_tallies = all_moves(before, after, (_, was, now) => has_same_tallies(was, now))
    kept_tallies = tx.keeps_rule("tallies that have appeared never change", same_tallies)
    proved require kept_tallies

    fair_votes = all_moves(before, after, (_, was, now) => has_fair_votes(was, now, user_id))
    kept_votes = tx.keeps_rule("a pick is its insider's own, and final once tallied", fair_votes)
    proved require kept_votes

    in_turn = all_moves(before, after, (_, was, now) => is_in_turn(was, now, user_id))
    kept_turns = tx.keeps_rule("only the latecomer asks or guesses, after the tallies", in_turn)
    proved require kept_turns

    by_host = all_moves(before, after, (party_id, _, now) => {
      now.status is not :called_off or before.is_host(party_id, user_id)
    })

    kept_call_offs = tx.keeps_rule("only the host calls a game off", by_host)
    proved require kept_call_offs

    same_elephant = elephants.all_changes(before.elephants, (key, old_row, new_row) => {
      match (old_row, new_row) {
        (none, _) => not before.games.has(key)
        (_, none) => not parties.has(key.0)
        else => old_row == new_row
      }
    })

    kept_elephants = tx.keeps_rule("a game's elephant never changes", same_elephant)
    proved require kept_elephants
  }

  // A release also tests these on the rows that it starts with.
  fn invariants(before: State, after: State, edit checks: saved_state.Checks) {
    State { parties, seats, games, elephants, .. } = after

    host_is_seated = parties.all_changes(before.parties, (id, old_party, new_party) => {
      new_party is not some(party)
        or old_party?.host_id == party.host_id
        or seats.has((id, party.host_id))
    })
      and seats.all_changes(before.seats, ((party_id, guest_id), _, new_seat) => {
        new_seat is not none or not after.is_host(party_id, guest_id)
      })

    kept_hosts = checks.keeps_rule("a party's host is on its guest list", host_is_seated)
    proved require kept_hosts

    has_elephant = games.all_changes(before.games, (key, old_game, _) => {
      old_game is not none or elephants.get(key)?.owner == key.0
    })

    kept_draws = checks.keeps_rule("a game starts with an elephant", has_elephant)
    proved require kept_draws
  }
}

fn State.is_host(self, party_id: Str, user_id: Str) -> Bool {
  @parties.get(party_id) is some(party) and party.host_id == user_id
}

// Whether this guest has a name, and nobody else's at the party reads the same. It's `pub` for a
// claim in names.stet.
pub fn State.stands_out(self, party_id: Str, guest_id: Str) -> Bool {
  name = @names.get(guest_id) else return false
  @seats.keys_in(:under(party_id)).all(((_, id)) => {
    id == guest_id or @names.get(id) is not some(other) or sameness.key(other) != sameness.key(name)
  })
}

// Only a party's latest game can be going, since the next starts once it's over. This doesn't call
// the helpers that the mutations do, or a mistake there would change the rule too.
fn State.is_playing(self, party_id: Str, user_id: Str) -> Bool {
  @games.get((party_id, @games.count_under(party_id))) is some(latest)
    and latest.status is :playing
    and (latest.latecomer_id == user_id or latest.insider_ids.has(user_id))
}

fn State.may_start(self, key: (Text, Int), started: Game, user_id: Str) -> Bool {
  (party_id, number) = key
  @is_host(party_id, user_id)
    and number == @games.count_under(party_id) + 1
    and @games.get((party_id, number - 1))?.status != :playing
    and started.status is :playing
    and started.earlier.is_empty()
    and started.absences.is_empty()
    and started.round.picks.size == 0
}

fn State.is_cast(self, party_id: Str, started: Game) -> Bool {
  @is_ready(party_id, started.latecomer_id)
    and started.insider_ids.all(id => @is_ready(party_id, id))
    and @seats.keys_in(:under(party_id)).all(
      ((_, id)) => not @is_ready(party_id, id)
        or id == started.latecomer_id
        or started.insider_ids.has(id)
    )
}

fn State.is_ready(self, party_id: Str, user_id: Str) -> Bool {
  @seats.get((party_id, user_id)) is some(seat) and not seat.is_sitting_out
}

// Tests each game that was added, given its party's id.
fn all_starts(before: State, after: State, is_fair: pure fn(Str, Game) -> Bool) -> Bool {
  after.games.all_changes(before.games, ((party_id, _), old_game, new_game) => {
    old_game is not none or new_game is not some(started) or is_fair(party_id, started)
  })
}

// Tests each game that was edited, given its party's id, and the game as it was and as it is now.
fn all_moves(before: State, after: State, is_fair: pure fn(Str, Game, Game) -> Bool) -> Bool {
  after.games.all_changes(before.games, ((party_id, _), old_game, new_game) => {
    old_game is not some(was) or new_game is not some(now) or is_fair(party_id, was, now)
  })
}

fn has_same_cast(was: Game, now: Game) -> Bool {
  now.latecomer_id == was.latecomer_id
    and now.candidates == was.candidates
    and now.own_starters == was.own_starters
}

// Whether the game has lost one insider who had yet to pick, who is now sitting out.
fn State.has_gone_on(self, party_id: Str, was: Game, now: Game) -> Bool {
  absence = now.absences.last() else return false
  was.insider_ids.has(absence.id)
    and not was.round.picks.has(absence.id)
    and not now.round.picks.has(absence.id)
    and absence.from_round == was.earlier.size + 1
    and now.absences == was.absences + [copy absence]
    and now.insider_ids == was.insider_ids.filter(id => id != absence.id)
    and not @is_ready(party_id, absence.id)
}

fn has_same_tallies(was: Game, now: Game) -> Bool {
  // Losing an insider is safe, since a round's tallies count its picks.
  claim if identical((now.earlier, now.round), (was.earlier, was.round))
      and now.insider_ids.all(id => was.insider_ids.has(id)) {
    result
  }

  (old_rounds, new_rounds) = (was.rounds(), now.rounds())
  for index, round in old_rounds {
    tallies = round.tallies(was.insider_ids) else continue
    if new_rounds.get(index)?.tallies(now.insider_ids) != tallies { return false }
  }

  true
}

fn has_starters_of(party: Party, started: Game) -> Bool {
  claim result == every position, candidate in started.candidates {
    any topic in party.topics {
      topic.text == candidate and topic.starters == started.own_starters[position]
    }
  }

  every_candidate.all(candidate => party.topics.any(topic => {
    topic.text == started.candidates[candidate]
      and topic.starters == started.own_starters[candidate]
  }))
}

// Whether the latest round's starters read differently from each other and from all earlier ones.
fn has_fresh_round(played: Game) -> Bool {
  claim result
    == (played.round.starters.all_distinct(starter => sameness.key(starter))
      and every starter in played.round.starters {
        every past in played.earlier {
          every dealt in past.starters { sameness.key(dealt) != sameness.key(starter) }
        }
      })

  keys = played.round.starters.map(starter => sameness.key(starter))
  Set.of(keys).size == keys.size
    and played.earlier.all(past => past.starters.all(it => not keys.has(sameness.key(it))))
}

fn has_fair_votes(was: Game, now: Game, user_id: Str) -> Bool {
  if now.earlier != was.earlier {
    return now.earlier == was.rounds() and now.round.picks.size == 0
  }

  (old_picks, new_picks) = (was.round.picks, now.round.picks)
  may_pick = was.insider_ids.has(user_id) and not was.is_tallied()
  now.round.starters == was.round.starters
    and new_picks.all((id, choice) => old_picks.get(id) == choice or (id == user_id and may_pick))
    and old_picks.all((id, _) => new_picks.has(id))
}

fn is_in_turn(was: Game, now: Game, user_id: Str) -> Bool {
  has_asked = now.earlier != was.earlier
  has_guessed = now.status is :guessed(_)
  if has_asked and has_guessed { return false }
  not (has_asked or has_guessed) or (user_id == was.latecomer_id and was.is_tallied())
}
