// The eight candidates. The latecomer narrows them down here, and decides whether to guess.
import icons { Icon }
import widgets/dialog
import ../../share/scoring { RoundNumber, max_rounds, prize }
import ../../src/game { Candidate }
import ../../src/games { GameView }
import ../../src/moves

// The latecomer's own notes, by party, game and candidate. They last through a change of tab.
var ruled_out = Set<(Text, Int, Int)>()

// Everyone but the latecomer gets this. It never marks the elephant, so it's safe to be seen.
pub view CandidateList(game: GameView) {
  <section class="card stack">
    <h2>"{game.latecomer}'s eight candidates"</h2>
    <ul class="candidates">
      for topic in game.candidates { <li><span class="candidate">{topic}</span></li> }
    </ul>
  </section>
}

pub view GuessPanel(game: GameView, is_tallied: Bool) {
  var chosen: Candidate? = none

  <section class="card stack">
    <h2>"Which one is the elephant?"</h2>
    <ul class="candidates">
      for position, topic in game.candidates key position {
        candidate = Candidate.of(position) else continue
        <CandidateRow game={game} candidate={candidate} topic={topic} chosen={edit @chosen}/>
      }
    </ul>
    if is_tallied {
      <Decision game={game} round={game.rounds.size} chosen={@chosen}/>
    } else {
      <p class="muted">"You can guess, or ask for another round, once everyone has picked."</p>
    }
  </section>
}

view CandidateRow(game: GameView, candidate: Candidate, topic: Str, edit chosen: Candidate?) {
  live note = (game.party_id, game.number, Int(candidate))
  live is_ruled_out = @ruled_out.has(@note)

  fn choose() {
    @chosen = candidate
    _ = @ruled_out.swap_remove(@note)
  }

  fn toggle_ruled_out() {
    if not @ruled_out.add(@note) { _ = @ruled_out.swap_remove(@note) }
    if @chosen == candidate { @chosen = none }
  }

  <li class.ruled-out={@is_ruled_out}>
    <button class="plain candidate" aria-pressed={@chosen == candidate} on.click={choose()}>
      {topic}
    </button>
    <button
      class="ghost icon"
      aria-label="{if @is_ruled_out { "Bring back" } else { "Rule out" }} {topic}"
      on.click={toggle_ruled_out()}
    >
      <Icon name={if @is_ruled_out { icons.undo_2 } else { icons.x }}/>
    </button>
  </li>
}

view Decision(game: GameView, round: RoundNumber, chosen: Candidate?) {
  <div class="decision">
    <button
      class="primary"
      disabled={chosen is none}
      on.click={if chosen is some(candidate) { await confirm_guess(game, candidate) }}
    >
      "Name it for {prize(round)}"
    </button>
    if round < max_rounds {
      <button on.click={await Server.moves.ask_for_more(game.party_id, game.number, round)}>
        "Another round, for {prize(round + 1)}"
      </button>
    }
  </div>
  if round == max_rounds {
    <p class="muted">"That was the last round, so it's time to guess."</p>
  }
}

// `seen` is the game as it was at the click, so the guess is refused if the prize has since fallen.
fn confirm_guess(seen: GameView, candidate: Candidate) {
  if await dialog.confirm(
    "Is it “{seen.candidates[candidate]}”?",
    detail: "You only get one guess.",
    accept: "Say it out loud",
    decline: "Not yet",
  ) {
    await Server.moves.guess(seen.party_id, seen.number, seen.rounds.size, candidate)
  }
}
