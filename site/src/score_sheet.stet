// The party's totals and past games, and the screen that replays one of those.
import avatar { Avatar }
import icons { Icon }
import extra/data_table
import ../../src/games
import ../../src/parties { Guest, PartyView }
import ../../src/scores { GameResult, Scoreboard }
import ./layout { Shell }
import ./reveal { Reveal }
import ./rounds { TalliedRounds }

const columns = [
  data_table.column("elephant", "The elephant", width: 320, cell_class: "wrap"),
  data_table.column("latecomer", "Latecomer", cell_class: "wrap"),
  data_table.column("guess", "Their guess", width: 300, cell_class: "wrap"),
  data_table.column("rounds", "Rounds", width: 110),
  data_table.column("peanuts", "Peanuts", width: 110),
]

pub view ScoreSheet(party: PartyView, board: Scoreboard) {
  <div class="stack">
    <Standings guests={party.guests} totals={board.peanuts_by_guest}/>
    <PastGames party_id={party.id} results={board.results}/>
  </div>
}

view Standings(guests: List<Guest>, totals: Map<Text, Int>) {
  // The sort is stable, so ties stay in the guest list's order.
  live ranked = guests.map(guest => (guest, totals.get(guest.id) else 0)).sorted_by(row => -row.1)

  <section class="card stack">
    <h2>"Each guest's peanuts"</h2>
    <ol class="list standings">
      for (guest, peanuts) in @ranked key guest.id {
        <li>
          <Avatar name={guest.name}/>
          <div><strong>{guest.name}</strong></div>
          <span class="number">{peanuts}</span>
        </li>
      }
    </ol>
  </section>
}

view PastGames(party_id: Text, results: List<GameResult>) {
  live table = data_table.table(results, game => "{game.number}", columns, is_paged: false)

  if results.is_empty() {
    <p class="empty">"No elephant has been revealed yet. Each game's result will be here."</p>
  } else {
    <div class="card stack">
      <Totals results={results}/>
      <data_table.Table table={@table} label="Past games" style.max-height="70vh">
        view cell(game, field) {
          match field {
            "elephant" => <a class="row-link" href="/parties/{party_id}/games/{game.number}">
              {game.elephant}
            </a>
            "guess" if game.peanuts > 0 => <span class="badge success">"Spot on"</span>
            else => "{@table.cell_text(game, field)}"
          }
        }
      </data_table.Table>
    </div>
  }
}

view Totals(results: List<GameResult>) {
  live wins = results.filter(game => game.peanuts > 0)

  <dl class="stats">
    <div><dt>"Party peanuts"</dt><dd>{results.sum(game => game.peanuts)}</dd></div>
    <div><dt>"Elephants named"</dt><dd>"{@wins.size} of {results.size}"</dd></div>
    if @wins.min_by(game => (game.rounds, game.number)) is some(best) {
      <div class="quickest">
        <dt>"Quickest guess"</dt>
        <dd>{best.latecomer}</dd>
        <dd>"After {best.rounds.with_noun("round", "rounds")}"</dd>
      </div>
    }
  </dl>
}

view ReplayScreen(id: Text, number: Int) at "/parties/{id}/games/{number}" in Shell {
  live game = await Server.games.show(id, number)

  <title>"Game {number}"</title>
  <main class="flow">
    <header>
      <h1>"Game {number}"</h1>
      <a class="button" href="/parties/{id}"><Icon name={icons.arrow_left}/>"Back to the party"</a>
    </header>
    <Reveal game={@game}/>
    <div class="replay"><TalliedRounds game={@game} rounds={@game.rounds}/></div>
  </main>
}
