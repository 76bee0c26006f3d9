// A round's starters, first to pick from and then with their tallies.
import icons { Icon }
import ../../src/game { Candidate }
import ../../src/games { GameView, RoundView }
import ../../src/moves
import ../../src/round { Choice, Tally }

pub view OpenRound(game: GameView, round: RoundView) {
  <section class="card stack open-round">
    <hgroup>
      <p class="eyebrow muted">"Round {round.number}"</p>
      if game.role is :insider {
        <h2>"Which is furthest from the elephant?"</h2>
      } else {
        <h2>"They're choosing what to talk about…"</h2>
      }
    </hgroup>
    if game.role is :insider {
      <Ballot game={game} round={round}/>
    } else {
      <div class="starters">
        for starter in round.starters { <p class="starter">{starter}</p> }
      </div>
    }
    <p class="muted waiting" role="status">{waiting_for(game, round)}</p>
  </section>
}

view Ballot(game: GameView, round: RoundView) {
  // A pick shows at once, and goes back if it can't be saved.
  live on_its_way = Server.moves.pick.pending.last_where(call => {
    (call.args.party_id, call.args.number, call.args.round_number)
      == (game.party_id, game.number, round.number)
  })

  live picked = @on_its_way?.args.choice else round.my_pick

  <div class="starters">
    for position, starter in round.starters key position {
      choice = Choice.of(position) else continue
      <button
        class="plain starter"
        aria-pressed={@picked == choice}
        on.click={Server.moves.pick(game.party_id, game.number, round.number, choice)}
      >
        {starter}
        if @picked == choice { <Icon name={icons.circle_check}/> }
      </button>
    }
  </div>
}

fn waiting_for(game: GameView, round: RoundView) -> Text {
  names = game.insiders.filter(insider => not insider.has_picked).map(insider => insider.name)
  hint = if round.my_pick is none { "" } else { " You can change your mind until everyone has." }
  "Still to pick: {names.join(", ")}.{hint}"
}

// Draws each of these rounds that has its tallies.
pub view TalliedRounds(game: GameView, rounds: List<RoundView>) {
  for round in rounds {
    tallies = round.tallies else continue
    <section class="card stack tallies" data-round={round.number}>
      <h3 class="eyebrow muted">"Round {round.number}"</h3>
      <ul>
        for position, tally in tallies key position {
          <TallyRow
            starter={round.starters[position]}
            tally={tally}
            voter_count={tallies.sum(it => it.votes)}
            is_mine={round.my_pick == position}
          >
            if round.owners is some(owners) { <Owners game={game} owners={owners[position]}/> }
          </TallyRow>
        }
      </ul>
    </section>
  }
}

view TallyRow(starter: Str, tally: Tally, voter_count: Int, is_mine: Bool, children: view()) {
  <li class.neglected={tally.is_neglected}>
    <span class="bar" style.width="{tally.votes * 100 / max(voter_count, 1)}%"></span>
    <div>
      <p class="words">{starter}</p>
      children()
      if is_mine { <p class="mine">"Your pick"</p> }
    </div>
    if tally.is_neglected { <span class="badge avoided">"Avoided"</span> }
    <span class="votes">{tally.votes.with_noun("vote", "votes")}</span>
  </li>
}

// The candidates that had a starter among their own.
view Owners(game: GameView, owners: List<Candidate>) {
  for owner in owners {
    if owner == game.elephant {
      <p class="owner of-elephant">"The elephant: {game.candidates[owner]}"</p>
    } else {
      <p class="owner">{game.candidates[owner]}</p>
    }
  }
}
