// How a game ended.
import ../../src/game { Candidate }
import ../../src/games { GameView }
import ./absences { Absences }
import ./elephant { Elephant }

pub view Reveal(game: GameView, children: view()) {
  live is_revealed = game.status is :guessed(_)

  <div class="wallpaper reveal" class.triumph={game.peanuts > 0}>
    <Elephant class="mascot" is_revealed={@is_revealed}/>
    <div class="verdict" role="status">
      if game.status is :guessed(guess) and game.elephant is some(elephant) {
        <Verdict game={game} guess={guess} elephant={elephant}/>
      } else if game.status is :called_off {
        <p class="eyebrow">"Game {game.number} was called off"</p>
        <h2>"Let's never speak of it"</h2>
      } else {
        <p class="eyebrow">"Game {game.number} is still going"</p>
        <h2>"Nobody has mentioned it yet"</h2>
      }
      <Absences game={game}/>
      children()
    </div>
  </div>
}

view Verdict(game: GameView, guess: Candidate, elephant: Candidate) {
  live who = if game.role is :latecomer { "You" } else { game.latecomer }
  live rounds = game.rounds.size.with_noun("round", "rounds")

  <p class="eyebrow">"The elephant was"</p>
  <h2>{game.candidates[elephant]}</h2>
  <p class="outcome">
    if guess == elephant {
      "{@who} got it after {@rounds}! "
      <strong>"Every player gets {game.peanuts.with_noun("peanut", "peanuts")}."</strong>
    } else {
      "{@who} blurted out “{game.candidates[guess]}” after {@rounds}. No peanuts for anyone."
    }
  </p>
}
