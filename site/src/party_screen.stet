// A party, with a tab for each of its parts.
import ../../src/parties
import ../../src/scores
import ./guest_list { GuestList }
import ./invitation { InviteCard }
import ./layout { Shell }
import ./party_menu { PartyMenu }

view PartyScreen(id: Text) at "/parties/{id}" in Shell {
  live party = await Server.parties.show(id)
  live board = await Server.scores.board(id)

  <title>{@party.name}</title>
  <main class="flow">
    <header>
      <h1>{@party.name}</h1>
      <PartyMenu party={@party}/>
    </header>
    <div class="columns">
      <GuestList party={@party} board={@board}/>
      <InviteCard code={@party.code}/>
    </div>
  </main>
}
