// The host renames or ends the party here, and a guest leaves it.
import editing { Draft }
import icons { Icon }
import router
import widgets/dialog
import widgets/menus
import ../../src/guests
import ../../src/parties { PartyView }
import ./layout { Field }

pub view PartyMenu(party: PartyView) {
  var is_renaming = false

  <menus.Menu class="ghost icon" aria-label="Party options">
    view label() { <Icon name={icons.settings}/> }
    if party.is_host {
      <menus.MenuItem on.click={@is_renaming = true}>"Rename the party"</menus.MenuItem>
      <menus.MenuItem on.click={end_party(party.id, party.name)}>"End the party"</menus.MenuItem>
    } else {
      <menus.MenuItem on.click={leave(party.id, party.name)}>"Leave the party"</menus.MenuItem>
    }
  </menus.Menu>
  if @is_renaming {
    <RenameDialog party={party} on.close={@is_renaming = false}/>
  }
}

// These two outlive the menu, which goes as soon as the party can't be shown.
action end_party(id: Text, name: Text) {
  skip if running

  detail = "Its topics, games and scores are deleted for everyone."
  if await dialog.confirm("End {name}?", detail: detail, accept: "End it", is_destructive: true) {
    await Server.parties.end(id)
    router.replace("/")
  }
}

action leave(id: Text, name: Text) {
  skip if running

  detail = "You'll need the invitation code to come back."
  if await dialog.confirm("Leave {name}?", detail: detail, accept: "Leave") {
    await Server.guests.leave(id)
    router.replace("/")
  }
}

view RenameDialog(party: PartyView, on.close) {
  var draft = Draft.of(party.name)

  <dialog.Dialog aria-label="Rename the party" on.close={on.close()}>
    <form
      edits={edit @draft}
      key={party.id}
      on.submit={
        await Server.parties.rename(party.id, form)
        on.close()
      }
    >
      <Field label="Party name" value={edit @draft} required autofocus/>
      <footer>
        <button type="button" on.click={on.close()}>"Cancel"</button>
        <button class="primary">"Save"</button>
      </footer>
    </form>
  </dialog.Dialog>
}
