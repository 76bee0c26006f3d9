// The rules of the game, as a player needs them.
import ../../share/limits { max_starters }
import ../../share/scoring { max_rounds, prize }
import ./layout { Shell }

view HowToPlayScreen() at "/how-to-play" in Shell {
  <title>"How to play"</title>
  <main class="flow">
    <hgroup>
      <h1>"How to play"</h1>
      <p>"For 3 to 12 friends, each with their own screen. You win or lose together."</p>
    </hgroup>
    <Steps/>
    <section>
      <h2>"For example"</h2>
      <p>
        "The elephant is “Sam got fired”. Nobody goes near “How's work?”, so that starter is highlighted, and the latecomer begins to wonder. But “Shall we split the bill?” got no votes either. Is it worth another round?"
      </p>
    </section>
    <section>
      <h2>"Where the starters come from"</h2>
      <p>
        "The host can give each topic up to {max_starters} starters of its own: harmless small talk that would be a blunder if that topic were the elephant. The topics in our packs come with theirs."
      </p>
      <p>
        "Each round, four of the eight candidates give one starter each, and those that have given fewest go first. If they run short, our deck fills the round. The deal takes no notice of which is the elephant, so a round may have nothing that comes near it."
      </p>
      <p>
        "The starters all look alike. After the guess, “Look back at the tallies” shows whose each one was."
      </p>
    </section>
    <section>
      <h2>"If someone wanders off"</h2>
      <p>
        "The host can go on without an insider who has yet to pick, as long as two are left. That person watches the rest of the game, gets none of its peanuts and is marked as sitting out, but their earlier votes still count."
      </p>
    </section>
    <section>
      <h2>"Peanuts"</h2>
      <p>"A right guess feeds everyone who played to the end. A wrong one scores nothing."</p>
      <dl class="stats">
        for round in 1..=max_rounds {
          <div><dt>"After round {round}"</dt><dd>{prize(round)}</dd></div>
        }
      </dl>
    </section>
  </main>
}

pub view Steps() {
  <ol class="steps">
    <Step title="Someone's late">
      "Everyone else is told the awkward subject, which comes from the host's pool of topics."
    </Step>
    <Step title="Steer well clear">
      "Each round has four conversation starters. The insiders privately pick the one that's furthest from the subject."
    </Step>
    <Step title="Name the elephant">
      "The latecomer sees what everyone avoided, and gets one guess among eight. The sooner it comes, the more you all score."
    </Step>
  </ol>
}

view Step(title: Str, children: view()) {
  <li><h3>{title}</h3><p class="muted">children()</p></li>
}
