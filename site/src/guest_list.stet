// Who is at the party, and what the host and each guest can do about that.
import avatar { Avatar }
import icons { Icon }
import widgets/dialog
import widgets/menus
import ../../src/guests
import ../../src/parties { Guest, PartyView }
import ../../src/scores { Scoreboard }

pub view GuestList(party: PartyView, board: Scoreboard) {
  <section class="card stack wide">
    <h2>"Guest list"</h2>
    <ul class="list guests">
      for guest in party.guests {
        <GuestRow
          party={party}
          guest={guest}
          peanuts={board.peanuts_by_guest.get(guest.id) else 0}
        />
      }
    </ul>
  </section>
}

view GuestRow(party: PartyView, guest: Guest, peanuts: Int) {
  <li>
    <Avatar name={guest.name}/>
    <div>
      <strong>
        {guest.name} if guest.is_me { " (you)" }
      </strong>
      <small>{peanuts.with_noun("peanut", "peanuts")}</small>
    </div>
    if guest.is_host { <span class="badge primary">"Host"</span> }
    if guest.is_sitting_out { <span class="badge">"Sitting out"</span> }
    if party.is_host or guest.is_me { <GuestMenu party_id={party.id} guest={guest}/> }
  </li>
}

view GuestMenu(party_id: Text, guest: Guest) {
  action make_host() {
    skip if running

    detail = "They'll have the topics and start the games, and you'll be a guest."
    if await dialog.confirm("Make {guest.name} the host?", detail: detail, accept: "Hand over") {
      await Server.guests.make_host(party_id, guest.id)
    }
  }

  action remove() {
    skip if running

    question = "Remove {guest.name}?"
    detail = "The party gets a new invitation code, and the old one stops working."
    if await dialog.confirm(question, detail: detail, accept: "Remove", is_destructive: true) {
      await Server.guests.remove(party_id, guest.id)
    }
  }

  <menus.Menu class="ghost icon" aria-label="Options for {guest.name}">
    view label() { <Icon name={icons.ellipsis}/> }
    <menus.MenuItem
      on.click={await Server.guests.set_sitting_out(party_id, guest.id, not guest.is_sitting_out)}
    >
      if guest.is_sitting_out { "Play from the next game" } else { "Sit out from the next game" }
    </menus.MenuItem>
    if not guest.is_me {
      <menus.MenuItem on.click={make_host()}>"Make them the host"</menus.MenuItem>
      <menus.MenuItem on.click={remove()}>"Remove from the party"</menus.MenuItem>
    }
  </menus.Menu>
}
