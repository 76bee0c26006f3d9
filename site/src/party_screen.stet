// A party, with a tab for each of its parts.
import widgets/tabs
import ../../src/games { GameView }
import ../../src/parties { PartyView }
import ../../src/scores { Scoreboard }
import ../../src/topics
import ./game_board { GameBoard }
import ./guest_list { GuestList }
import ./invitation { InviteCard }
import ./layout { Shell }
import ./lobby { Lobby, forget_choice_unless_playing }
import ./party_menu { PartyMenu }
import ./reveal { Reveal }
import ./score_sheet { ScoreSheet }
import ./topic_pool { TopicPool }
import ./topic_starters { TopicStarters }

table Tab | title: Str {
  game    | "Game"
  guests  | "Guests"
  topics  | "Topics"
  scores  | "Scores"
}

view PartyScreen(id: Text, edit tab: Tab = :game) at "/parties/{id}" in Shell {
  live party = await Server.parties.show(id)
  live board = await Server.scores.board(id)
  live latest = await Server.games.latest(id)
  live offered = Tab.all.filter(it => it is not :topics or @party.is_host)
  live shown: Tab = if @offered.has(@tab) { @tab } else { :game }
  live is_my_move = @latest is some(game) and is_waiting_for_me(game)

  // This is here, and not in the lobby, since they may sit out while she's on another tab.
  task follow_guests {
    restart on @party

    forget_choice_unless_playing(@party)
  }

  <title>"{if @is_my_move { "Your move · " } else { "" }}{@party.name}"</title>
  <main class="flow">
    <header>
      <h1 id="party-name">{@party.name}</h1>
      <PartyMenu party={@party}/>
    </header>
    <tabs.Tabs
      id="party"
      aria-label="Parts of the party"
      items={@offered}
      selected={@shown}
      on.select={@tab = value}
    >
      view label(item) {
        {item.title}
        if item is :game and @shown is not :game and @is_my_move {
          <span class="badge primary">"Your move"</span>
        }
      }
    </tabs.Tabs>
    <tabs.Panel id="party">
      match @shown {
        :game => <GameTab party={@party} board={@board} latest={@latest}/>
        :guests => <div class="columns">
          <GuestList party={@party} board={@board}/>
          <InviteCard party={@party}/>
        </div>
        :scores => <ScoreSheet party={@party} board={@board}/>
        :topics => <TopicsTab party_id={id}/>
      }
    </tabs.Panel>
  </main>
}

fn is_waiting_for_me(game: GameView) -> Bool {
  round = game.rounds.last() else return false
  game.status is :playing and match game.role {
    :insider => round.my_pick is none
    :latecomer => round.tallies is not none
    :onlooker => false
  }
}

view GameTab(party: PartyView, board: Scoreboard, latest: GameView?) {
  live stage = latest.map(game => (game.number, game.rounds.size, game.status))

  // On a phone, a new round or the reveal would otherwise appear above what's being looked at.
  task show_stage {
    restart on @stage

    Window.scroll_into_view("party-name")
  }

  if latest is some(game) and game.status is :playing {
    <GameBoard game={game} is_host={party.is_host} key={game.number}/>
  } else {
    <div class="stack">
      if latest is some(last) {
        <Reveal game={last}>
          <a href="/parties/{party.id}/games/{last.number}">"Look back at the tallies"</a>
        </Reveal>
      }
      <div class="columns">
        <Lobby
          party={party}
          game_number={(latest?.number else 0) + 1}
          next_latecomer_id={board.next_latecomer_id}
        />
        <InviteCard party={party}/>
      </div>
    </div>
  }
}

// Only the host may ask for the pool, so the screen doesn't wait for it, or for its code.
lazy view TopicsTab(party_id: Text) {
  live pool = Server.topics.pool(party_id)

  if @pool is some(saved) {
    <div class="stack">
      <TopicPool party_id={party_id} pool={saved}/>
      <TopicStarters party_id={party_id} pool={saved}/>
    </div>
  }
}
