// A game that's going.
import widgets/dialog
import ../../src/games { GameView }
import ../../src/moves
import ./absences { GoOnControls }
import ./banner { Banner }
import ./candidates { CandidateList, GuessPanel }
import ./rounds { OpenRound, TalliedRounds }

pub view GameBoard(game: GameView, is_host: Bool) {
  latest = game.rounds.last() else return

  <div class="stack">
    <Banner game={game}/>
    <div class="board">
      <div class="stack">
        if latest.tallies is none {
          <OpenRound game={game} round={latest} key={latest.number}/>
        } else {
          <TalliedRounds game={game} rounds={[copy latest]}/>
          if game.role is not :latecomer {
            <p class="muted" role="status">"{game.latecomer} is thinking. Keep a straight face."</p>
          }
        }
        if is_host { <GoOnControls game={game}/> }
      </div>
      <div class="suspects">
        if game.role is :latecomer {
          <GuessPanel game={game} is_tallied={latest.tallies is not none}/>
        } else {
          <CandidateList game={game}/>
        }
      </div>
      if latest.number > 1 {
        <div class="stack">
          <TalliedRounds game={game} rounds={game.rounds[..latest.number - 1].reversed()}/>
        </div>
      }
    </div>
    if is_host {
      <button class="ghost end" on.click={await call_off(game.party_id, game.number)}>
        "Call this game off"
      </button>
    }
  </div>
}

fn call_off(party_id: Text, number: Int) {
  if await dialog.confirm(
    "Call this game off?",
    detail: "Nobody scores, and the elephant isn't revealed.",
    accept: "Call it off",
    decline: "Play on",
    is_destructive: true,
  ) {
    await Server.moves.call_off(party_id, number)
  }
}
