// The top of a game that's going: each person's part in it, and what's at stake.
import icons { Icon }
import ../../share/scoring { RoundNumber, max_rounds, prize }
import ../../src/games { GameView }
import ./absences { Absences }
import ./elephant { Elephant }

pub view Banner(game: GameView) {
  <div class="wallpaper banner">
    <Elephant class="mascot"/>
    <div class="briefing">
      if game.elephant is some(elephant) {
        <Secret topic={game.candidates[elephant]} latecomer={game.latecomer}/>
      } else if game.role is :latecomer {
        <p class="eyebrow">"You're late"</p>
        <h2>"Why has everyone gone quiet?"</h2>
        <p>"Watch what they won't talk about."</p>
      } else if game.absentees.any(absentee => absentee.is_me) {
        <p class="eyebrow">"You're watching the rest"</p>
        <h2>"The game went on without you"</h2>
        <p>"You get none of its peanuts. Don't tell {game.latecomer} what you know."</p>
      } else {
        <p class="eyebrow">"You're watching this one"</p>
        <h2>"{game.latecomer} has just walked in"</h2>
        <p>"You know no more than they do."</p>
      }
    </div>
    <Stakes round_number={game.rounds.size}/>
    if not game.absentees.is_empty() {
      <div class="absences" role="status"><Absences game={game}/></div>
    }
  </div>
}

// It starts out covered, since the latecomer may be on the same sofa.
view Secret(topic: Str, latecomer: Str) {
  var is_showing = false

  <p class="eyebrow">"Don't tell {latecomer}"</p>
  <h2 class="secret" aria-live="polite">
    if @is_showing { {topic} } else { "You're in on the secret" }
  </h2>
  <button class="cheerful" on.click={@is_showing = not @is_showing}>
    if @is_showing {
      <Icon name={icons.eye_off}/>
      "Hide the elephant"
    } else {
      <Icon name={icons.eye}/>
      "Peek at the elephant"
    }
  </button>
}

view Stakes(round_number: RoundNumber) {
  <div class="stakes">
    <ol aria-hidden="true">
      for round in 1..=max_rounds {
        <li class.lost={round < round_number} class.current={round == round_number}>
          {prize(round)}
        </li>
      }
    </ol>
    <p>"Playing for {prize(round_number).with_noun("peanut", "peanuts")} each"</p>
  </div>
}
