// Going on without someone who has wandered off.
import widgets/dialog
import ../../share/limits { min_players }
import ../../src/games { GameView, Insider }
import ../../src/moves

// `round` is the one that the host was looking at, so she's refused if it has since ended.
data Request { round: Int, insider: Insider }

// This stays when the round ends, and has a dialog of its own. `dialog.confirm` would go with its
// button if they picked while she was being asked, and she wouldn't be told why they play on.
pub view GoOnControls(game: GameView) {
  var asking: Request? = none
  live waiting_for = game.insiders.filter(insider => not insider.has_picked)

  action go_on(request: Request) {
    overlap if running

    @asking = none
    await Server.moves.go_on_without(game.party_id, game.number, request.round, request.insider.id)
  }

  if not @waiting_for.is_empty() {
    if game.insiders.size < min_players {
      <small class="muted">
        "A game needs two insiders, so this one can't go on without either."
      </small>
    } else {
      <div class="row go-on">
        for insider in @waiting_for {
          <button class="small" on.click={@asking = Request { round: game.rounds.size, insider }}>
            "Go on without {insider.name}"
          </button>
        }
      </div>
    }
  }
  if @asking is some(request) {
    <GoOnDialog name={request.insider.name} on.accept={go_on(request)} on.close={@asking = none}/>
  }
}

view GoOnDialog(name: Str, on.accept, on.close) {
  <dialog.AlertDialog aria-label="Go on without {name}?" on.close={on.close()}>
    <h2>"Go on without {name}?"</h2>
    <p class="muted">
      "They'll be out of this game for good, get none of its peanuts, and be marked as sitting out."
    </p>
    <footer>
      <button on.click={on.close()}>"Keep waiting"</button>
      <button class="danger" on.click={on.accept()}>"Go on without them"</button>
    </footer>
  </dialog.AlertDialog>
}

pub view Absences(game: GameView) {
  for absentee in game.absentees {
    <p class="absence">
      "The game went on without {absentee.name} from round {absentee.from_round}."
    </p>
  }
}
