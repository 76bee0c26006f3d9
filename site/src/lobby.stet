// Between games: who's playing, what's still needed, and the host's button to start.
import avatar { Avatar }
import icons { Icon }
import ../../share/limits { candidate_count, min_players }
import ../../src/moves
import ../../src/parties { Guest, PartyView }
import ./saving

// Whom the host has chosen to be late, and for which game.
data ChosenLatecomer { game_number: Int, guest_id: Text }

// By party, so that it lasts through a change of tab or screen.
var choices = Map<Text, ChosenLatecomer>()

// For good, so that they aren't late after all if they come back.
pub fn forget_choice_unless_playing(party: PartyView) {
  choice = @choices.get(party.id) else return
  if not party.guests.any(guest => guest.id == choice.guest_id and not guest.is_sitting_out) {
    _ = @choices.swap_remove(party.id)
  }
}

pub view Lobby(party: PartyView, game_number: Int, next_latecomer_id: Text?) {
  live players = party.guests.filter(guest => not guest.is_sitting_out)
  live has_players = @players.size >= min_players
  live has_topics = party.topic_count >= candidate_count
  live host = party.guests.first_where(guest => guest.is_host)?.name else "the host"

  <section class="card stack wide">
    <h2>"The next game"</h2>
    <ul class="players">
      for player in @players {
        <li><Avatar name={player.name}/><span>{player.name}</span></li>
      }
    </ul>
    <ul class="needs">
      <Need is_met={@has_players}>{progress(@players.size, min_players, "player", "players")}</Need>
      <Need is_met={@has_topics}>
        {progress(party.topic_count, candidate_count, "topic", "topics")}
      </Need>
    </ul>
    if not party.is_host {
      <p class="muted">"Waiting for {@host} to start the game."</p>
    } else if not @has_topics {
      <div><a class="button primary" href="/parties/{party.id}?tab=topics">"Add topics"</a></div>
    } else if @has_players {
      <StartForm
        party_id={party.id}
        game_number={game_number}
        players={@players}
        suggested_id={next_latecomer_id else ""}
      />
    } else {
      <p class="muted">"You can start as soon as there are {min_players} of you."</p>
    }
  </section>
}

fn progress(count: Int, needed: Int, one: Str, many: Str) -> Text {
  so_far = count.with_noun(one, many)
  if count >= needed { so_far } else { "{so_far}, and it takes {needed}" }
}

view Need(is_met: Bool, children: view()) {
  <li class.met={is_met}>
    <Icon name={if is_met { icons.circle_check } else { icons.circle_dashed }}/>
    children()
  </li>
}

view StartForm(party_id: Text, game_number: Int, players: List<Guest>, suggested_id: Text) {
  // The suggestion follows the guest list until the host chooses someone for this game.
  live latecomer_id = match @choices.get(party_id) {
    some(choice) if choice.game_number == game_number => copy choice.guest_id
    else => suggested_id
  }

  <form class="row" on.submit={await start(party_id, @latecomer_id)}>
    <label>
      "Who's late?"
      <select
        value={@latecomer_id}
        on.change={@choices[party_id] = ChosenLatecomer { game_number, guest_id: value }}
      >
        for player in players { <option value={player.id}>{player.name}</option> }
      </select>
    </label>
    <button class="primary">"Start the game"</button>
  </form>
}

// The game is dealt from the pool as she left it, so it waits for her changes.
fn start(party_id: Text, latecomer_id: Text) {
  await until not saving.is_saving(party_id)
  await Server.moves.start(party_id, latecomer_id)
}
