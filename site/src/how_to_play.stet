// The rules of the game, as a player needs them.
import ../../share/scoring { max_rounds, prize }
import ./layout { Shell }

view HowToPlayScreen() at "/how-to-play" in Shell {
  <title>"How to play"</title>
  <main class="flow">
    <hgroup>
      <h1>"How to play"</h1>
      <p>"For 3 to 12 friends, each with their own screen. You win or lose together."</p>
    </hgroup>
    <Steps/>
    <section>
      <h2>"For example"</h2>
      <p>
        "The elephant is “Sam got fired”. Nobody goes near “How's work?”, so that starter is highlighted, and the latecomer begins to wonder. But “Shall we split the bill?” got no votes either. Is it worth another round?"
      </p>
    </section>
    <section>
      <h2>"Peanuts"</h2>
      <p>"A right guess feeds everyone who played. A wrong one scores nothing."</p>
      <dl class="stats">
        for round in 1..=max_rounds {
          <div><dt>"After round {round}"</dt><dd>{prize(round)}</dd></div>
        }
      </dl>
    </section>
  </main>
}

pub view Steps() {
  <ol class="steps">
    <Step title="Someone's late">
      "Everyone else is told the awkward subject, which comes from the host's pool of topics."
    </Step>
    <Step title="Steer well clear">
      "Each round has four conversation starters. The insiders privately pick the one that's furthest from the subject."
    </Step>
    <Step title="Name the elephant">
      "The latecomer sees what everyone avoided, and gets one guess among eight. The sooner it comes, the more you all score."
    </Step>
  </ol>
}

view Step(title: Str, children: view()) {
  <li><h3>{title}</h3><p class="muted">children()</p></li>
}
