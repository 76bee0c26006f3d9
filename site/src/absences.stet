// Going on without someone who has wandered off.
import ../../src/games { GameView }

pub view Absences(game: GameView) {
  for absentee in game.absentees {
    <p class="absence">"The game went on without {absentee.name} from round {absentee.from_round}."</p>
  }
}
